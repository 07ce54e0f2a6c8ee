// Draws the issue as the printer sees it: each side of each sheet, with its charge and its pages.
import extra/tui { Run }
import ./press { Side }
import ./strip { Picture }
import ./styles
import ./words

pub type Sheets { picture: read Picture, pages_by_side: List<List<Int>>, pages_per_line: Size }

pub fn Sheets.of(picture: Picture, columns: Size) -> Sheets {
  plan = picture.plan
  var pages_by_side = List.filled(picture.bill.is_color.size, List<Int>())
  for page in 1..=plan.page_count() { pages_by_side[plan.side_of(page)].push(page) }

  // A side has a power of two of pages, so halving keeps its lines even.
  cell_width = "{plan.page_count()}".size + 2
  var pages_per_line: Size = plan.issue.press.section_size / 2
  while pages_per_line > 1 and pages_per_line * cell_width > columns { pages_per_line /= 2 }
  Sheets { picture, pages_by_side, pages_per_line }
}

// A heading, and then the pages.
fn Sheets.lines_per_side(self) -> Size { 1 + @pages_by_side[0].size / @pages_per_line }

pub fn Sheets.line_count(self) -> Size { @pages_by_side.size * @lines_per_side() }

pub fn Sheets.first_line_of(self, side: Side) -> Size { side * @lines_per_side() }

pub fn Sheets.line(self, at: Size) -> List<Run> {
  (side, row) = (at / @lines_per_side(), at % @lines_per_side())
  if row == 0 { return @heading(side) }
  pages = @pages_by_side[side][(row - 1) * @pages_per_line..row * @pages_per_line]
  pages.map(page => @cell(page))
}

fn Sheets.heading(self, side: Side) -> List<Run> {
  press = @picture.plan.issue.press
  charge = if @picture.bill.is_color[side] {
    "color {words.money(press.color_price)}"
  } else {
    "mono {words.money(press.mono_price)}"
  }

  [@picture.side_label(side), Run { text: " {charge}" }]
}

fn Sheets.cell(self, page: Int) -> Run {
  plan = @picture.plan
  number = "{page}".pad_start("{plan.page_count()}".size + 1)

  // A shared page is styled as the selected piece if that's on it, or else as one that has color.
  index = plan.owners_on(page)
      .max_by(owner => (some(owner) == @picture.selected, plan.issue.pieces[owner].is_color))
    else return Run { text: "{number}░", style: styles.muted }
  mark = if plan.is_color_page(page) { "●" } else { " " }
  Run { text: "{number}{mark}", style: @picture.page_style(index) }
}
