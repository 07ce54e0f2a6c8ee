// Draws the issue as a strip of spreads, one to a line. Each is as it lies open: the even page is
// on the right, and the page that follows it is on the left.
import unicode
import extra/tui { Run, Style }
import ./bill { Bill }
import ./plan { Plan }
import ./press { Side }
import ./styles
import ./words { Reordering }

pub data Picture {
  plan: read Plan,
  bill: Bill,
  selected: Size?,
  // The sides that the selected piece is printed on.
  shared_sides: Set<Side>,
  // The sides that the move being tried would turn to color.
  newly_color: Set<Side>,
  reordering: Reordering,
}

pub fn Picture.of(
  plan: Plan,
  selected: Size,
  reordering: Reordering,
  newly_color: [Side] = [],
) -> Picture {
  pages = plan.places.get(selected) else []
  Picture {
    plan,
    bill: Bill.of(plan),
    selected: if pages.is_empty() { none } else { selected },
    shared_sides: Set.of(pages.map(page => plan.side_of(page))),
    newly_color: Set.of(newly_color),
    reordering,
  }
}

// Each cover has a line to itself.
pub fn Picture.spread_count(self) -> Size { @plan.page_count() / 2 + 1 }

pub fn spread_of(page: Int) -> Int { page / 2 }

pub fn Picture.spread_line(self, spread: Size, columns: Size) -> List<Run> {
  (right, left) = (spread * 2, spread * 2 + 1)
  margin = @margin(1).sum(run => tui.display_width(run.text))
  width = max((columns - 1) / 2 - margin, 1)
  if right < 1 { return @margin(left) + [@block(left, width)] }

  outer = @margin(right)
  if left > @plan.page_count() {
    return [Run { text: " ".repeat(margin + width + 1) }, @block(right, width)] + outer
  }

  // A piece that has both pages is drawn straight across the gutter.
  owners = @plan.owners_on(left)
  if not owners.is_empty() and owners == @plan.owners_on(right) {
    return @margin(left) + [@block(left, width * 2 + 1)] + outer
  }

  gutter = Run { text: "│", style: styles.muted }
  @margin(left) + [@block(left, width), gutter, @block(right, width)] + outer
}

// What's written beside a page: its side and its number, with the number nearer the page.
fn Picture.margin(self, page: Int) -> List<Run> {
  digits = "{@plan.page_count()}".size
  is_selected = @selected is some(index) and @plan.owners_on(page).has(index)
  style = if is_selected { styles.strong } else { styles.plain }
  number = "{page}".pad_start(digits)
  side = @side_label(@plan.side_of(page))
  if press.is_right_hand(page) {
    [Run { text: "{if is_selected { "◀" } else { " " }}{number} ", style }, side]
  } else {
    [side, Run { text: " {number}{if is_selected { "▶" } else { " " }}", style }]
  }
}

pub fn Picture.side_label(self, side: Side) -> Run {
  width = press.side_name(@bill.is_color.size - 1).size
  (mark, style) = if @newly_color.has(side) {
    ("!", styles.alarm)
  } else if @bill.is_color[side] {
    ("●", styles.color_ink)
  } else {
    ("○", styles.muted)
  }

  Run {
    text: "{press.side_name(side).pad_start(width)}{mark}",
    style: Style { ..style, underline: @shared_sides.has(side) },
  }
}

fn Picture.block(self, page: Int, width: Size) -> Run {
  index = @plan.owners_on(page).first() else return Run {
    text: unicode.center(tui.truncate("unfilled", width), width, '░'),
    style: styles.muted,
  }

  // A terminal that reorders would swap two Hebrew titles across the gutter.
  piece = @plan.issue.pieces[index]
  name = if @reordering is :by_program {
    words.title(piece.title, width, @reordering)
  } else {
    tui.truncate(piece.kind.name, width)
  }

  Run { text: centered(name, width), style: @page_style(index) }
}

// `unicode.center` gives a control character no width, but the screen draws it as a question mark.
fn centered(text: Str, width: Size) -> Text {
  spare = max(width - tui.display_width(text), 0)
  "{" ".repeat(spare / 2)}{text}{" ".repeat(spare - spare / 2)}"
}

// The style of the pages of the piece at this index.
pub fn Picture.page_style(self, index: Size) -> Style {
  is_color = @plan.issue.pieces[index].is_color
  styles.page(is_color, is_selected: some(index) == @selected, is_odd: index % 2 == 1)
}
