// How titles, money, pages and sides are written on the screen.
import extra/tui
import ./bidi
import ./press { Side }

// Who puts Hebrew letters in drawing order. If both did, they'd be backward again.
pub type Reordering = by_program | by_terminal

// A title is cut before it's reordered, so that Hebrew loses its end and not its beginning.
pub fn title(text: Str, columns: Size, reordering: Reordering) -> Text {
  // A tab's width depends on where it's drawn, so it couldn't be measured here.
  cut = tui.truncate(text.replace("\t", " "), columns)
  if reordering is :by_program { bidi.drawn_text(cut) } else { cut }
}

pub fn money(shekels: Int) -> Text { "₪{shekels.with_commas()}" }

pub fn cost_change(shekels: Int) -> Text {
  if shekels == 0 { return "Costs the same." }
  if shekels > 0 { "Costs {money(shekels)} more." } else { "Saves {money(-shekels)}." }
}

// A longer list would leave no room on the screen for the table.
const max_listed = 24

fn listed(items: [Text], separator: Str) -> Text {
  named = items.first_items(max_listed).join(separator)
  if items.size > max_listed { "{named} and {items.size - max_listed} more" } else { named }
}

// Writes rising page numbers, as in "4-7, 9".
pub fn page_ranges(pages: [Int]) -> Text {
  var ranges = List<Text>(), start = 0
  for at, page in pages {
    if pages.get(at + 1) == some(page + 1) { continue }
    ranges.push(if at == start { "{page}" } else { "{pages[start]}-{page}" })
    start = at + 1
  }

  listed(ranges, ", ")
}

pub fn side_names(sides: [Side]) -> Text { listed(sides.map(side => press.side_name(side)), " ") }

expect page_ranges([4, 5, 6, 7, 9, 11, 12]) == "4-7, 9, 11-12"
expect page_ranges(List.filled_by(30, at => at * 2 + 1)).ends_with("45, 47 and 6 more")
expect title("\u{5d0}\u{5d1}\u{5d2}\u{5d3}", 3, :by_program) == "…\u{5d1}\u{5d0}"
expect title("\u{5d0}\u{5d1}\u{5d2}\u{5d3}", 3, :by_terminal) == "\u{5d0}\u{5d1}…"
