// Draws the issue as a strip of spreads. Each is as it lies open: the even page is on the right,
// and the page that follows it is on the left. A spread takes one line, unless it has a page that's
// shared or partly filled.
import unicode
import extra/tui { Run, Style }
import ./bill { Bill }
import ./lengths
import ./piece { whole_page }
import ./plan { Plan }
import ./press { Side }
import ./styles
import ./words { Reordering }

pub data Picture {
  plan: read Plan,
  bill: Bill,
  selected: Size?,
  // The sides that the selected piece is printed on.
  shared_sides: Set<Side>,
  // The sides that the move or pin being previewed would turn to color.
  newly_color: Set<Side>,
  reordering: Reordering,
}

pub fn Picture.of(
  plan: Plan,
  selected: Size,
  reordering: Reordering,
  newly_color: [Side] = [],
) -> Picture {
  pages = plan.places.get(selected) else []
  Picture {
    plan,
    bill: Bill.of(plan),
    selected: if pages.is_empty() { none } else { selected },
    shared_sides: Set.of(pages.map(page => plan.side_of(page))),
    newly_color: Set.of(newly_color),
    reordering,
  }
}

// Each cover has a line to itself.
pub fn Picture.spread_count(self) -> Size { @plan.page_count() / 2 + 1 }

// A spread's first row has its page numbers. Any others list what's on its pages.
pub data Line { spread: Size, row: Size }

pub fn Picture.lines(self) -> List<Line> {
  var lines = List<Line>()
  for spread in 0..@spread_count() {
    for row in 0..@row_count(spread) { lines.push(Line { spread, row }) }
  }

  lines
}

fn Picture.row_count(self, spread: Size) -> Size {
  entries = max(@entry_count(spread * 2), @entry_count(spread * 2 + 1))
  if entries > 1 { 1 + entries } else { 1 }
}

// A page has an entry for each of its pieces, and one for any room that's left.
fn Picture.entry_count(self, page: Int) -> Size {
  if not @has_page(page) { return 0 }
  @plan.owners_on(page).size + Int(@plan.room_on(page) > 0)
}

fn Picture.has_page(self, page: Int) -> Bool { 1 <= page <= @plan.page_count() }

// Returns the line on which the selected piece starts, or else the first.
pub fn Picture.selected_line(self) -> Line {
  index = @selected else return Line { spread: 0, row: 0 }
  page = @plan.first_page(index)
  at = @plan.parts_on(page).find_where(part => part.index == index) else panic("it's on that page")
  Line { spread: page / 2, row: if @row_count(page / 2) > 1 { 1 + at } else { 0 } }
}

pub fn Picture.draw(self, line: Line, columns: Size) -> List<Run> {
  margin = @margin(1).sum(run => tui.display_width(run.text))
  width = max((columns - 1) / 2 - margin, 1)
  if @row_count(line.spread) == 1 { return @whole_pages(line.spread, margin, width) }

  (right, left) = (line.spread * 2, line.spread * 2 + 1)
  gutter = if not (@has_page(left) and @has_page(right)) {
    " "
  } else if line.row == 0 {
    "┬"
  } else {
    "│"
  }

  @divided_page(left, line.row, margin, width)
    + [Run { text: gutter, style: styles.muted }]
    + @divided_page(right, line.row, margin, width)
}

// Draws one row of one page. The entries spread over the margin, so that titles can be read.
fn Picture.divided_page(self, page: Int, row: Size, margin: Size, width: Size) -> List<Run> {
  if not @has_page(page) or row > @entry_count(page) {
    return [Run { text: " ".repeat(margin + width) }]
  }

  is_right = press.is_right_hand(page)
  if row == 0 {
    rule = Run { text: "─".repeat(width), style: styles.muted }
    return if is_right { [rule] + @margin(page) } else { @margin(page) + [rule] }
  }

  is_selected = @selected is not none and @plan.parts_on(page).get(row - 1)?.index == @selected
  arrow = if not is_selected { " " } else if is_right { "◀" } else { "▶" }
  (mark, block) =
    (Run { text: arrow, style: styles.strong }, @block(page, margin + width - 1, row - 1))
  if is_right { [block, mark] } else { [mark, block] }
}

// Draws a spread whose pages each have one piece or none.
fn Picture.whole_pages(self, spread: Size, margin: Size, width: Size) -> List<Run> {
  (right, left) = (spread * 2, spread * 2 + 1)
  if right < 1 { return @margin(left) + [@block(left, width)] }

  outer = @margin(right)
  if left > @plan.page_count() {
    return [Run { text: " ".repeat(margin + width + 1) }, @block(right, width)] + outer
  }

  // A piece that has both pages is drawn straight across the gutter.
  owners = @plan.owners_on(left)
  if not owners.is_empty() and owners == @plan.owners_on(right) {
    return @margin(left) + [@block(left, width * 2 + 1)] + outer
  }

  gutter = Run { text: "│", style: styles.muted }
  @margin(left) + [@block(left, width), gutter, @block(right, width)] + outer
}

// What's written beside a page: its side and its number, with the number nearer the page.
fn Picture.margin(self, page: Int) -> List<Run> {
  digits = "{@plan.page_count()}".size
  is_selected = @selected is some(index) and @plan.owners_on(page).has(index)
  style = if is_selected { styles.strong } else { styles.plain }
  number = "{page}".pad_start(digits)
  side = @side_label(@plan.side_of(page))
  if press.is_right_hand(page) {
    [Run { text: "{if is_selected { "◀" } else { " " }}{number} ", style }, side]
  } else {
    [side, Run { text: " {number}{if is_selected { "▶" } else { " " }}", style }]
  }
}

pub fn Picture.side_label(self, side: Side) -> Run {
  width = press.side_name(@bill.is_color.size - 1).size
  (mark, style) = if @newly_color.has(side) {
    ("!", styles.alarm)
  } else if @bill.is_color[side] {
    ("●", styles.color_ink)
  } else {
    ("○", styles.muted)
  }

  Run {
    text: "{press.side_name(side).pad_start(width)}{mark}",
    style: Style { ..style, underline: @shared_sides.has(side) },
  }
}

// Draws one of a page's entries.
fn Picture.block(self, page: Int, width: Size, entry: Size = 0) -> Run {
  part = @plan.parts_on(page).get(entry) else {
    text = tui.truncate("{share_label(@plan.room_on(page))}unfilled", width)
    return Run { text: unicode.center(text, width, '░'), style: styles.muted }
  }

  // A terminal that reorders would swap two Hebrew titles across the gutter.
  (piece, share) = (@plan.issue.pieces[part.index], share_label(part.quarters))
  columns = max(width - share.char_count(), 1)
  name = if @reordering is :by_program {
    words.title(piece.title, columns, @reordering)
  } else {
    tui.truncate(piece.kind.name, columns)
  }

  Run { text: share + centered(name, columns), style: @page_style(part.index) }
}

// A whole page needs none.
fn share_label(quarters: Size) -> Text {
  if quarters == whole_page { "" } else { "{lengths.text(quarters)} " }
}

// `unicode.center` gives a control character no width, but the screen draws it as a question mark.
fn centered(text: Str, width: Size) -> Text {
  spare = max(width - tui.display_width(text), 0)
  "{" ".repeat(spare / 2)}{text}{" ".repeat(spare - spare / 2)}"
}

// The style of the pages of the piece at this index.
pub fn Picture.page_style(self, index: Size) -> Style {
  is_color = @plan.issue.pieces[index].is_color
  styles.page(is_color, is_selected: some(index) == @selected, is_odd: index % 2 == 1)
}
