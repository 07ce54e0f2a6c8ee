// The page list for the printer, with a row for each piece on each page, and for any room that's
// left.
import csv
import ./bill { Bill }
import ./lengths
import ./plan { Part, Plan, filled_on }
import ./press

const headings: List<Text> = [
  "Page", "Hand", "Sheet", "Side", "Side ink", "Kind", "Piece page", "Piece length", "Page ink",
  "Title", "Share",
]

// Without the byte-order mark, Excel garbles Hebrew.
pub fn to_csv(plan: Plan) -> Text {
  bill = Bill.of(plan)
  var writer = csv.Writer.for_people(',')
  writer.write_row(headings)
  for page in 1..=plan.page_count() {
    for cells in content_rows(plan, page) {
      writer.write_row(position_cells(plan, bill, page) + cells)
    }
  }

  "\u{feff}{writer.take_text()}"
}

fn position_cells(plan: Plan, bill: Bill, page: Int) -> List<Text> {
  side = plan.side_of(page)
  [
    "{page}",
    if press.is_right_hand(page) { "right" } else { "left" },
    "{press.sheet_of(side)}",
    press.face_of(side),
    ink(bill.is_color[side]),
  ]
}

fn content_rows(plan: Plan, page: Int) -> List<List<Text>> {
  // Each piece on the page has a row, and then any room that's left has one.
  spec parts = plan.parts_on(page)
  spec is_full = filled_on(plan.places, plan.shares, page) == 4
  claim result.size == parts.size + Int(not is_full)
  claim every at, part in parts { result[at] == piece_cells(plan, part, page) }
  claim is_full
    or result[parts.size] == ["unfilled", "", "", "", "", lengths.decimal(plan.room_on(page))]

  var rows = plan.parts_on(page).map(part => piece_cells(plan, part, page))
  room = plan.room_on(page)
  if room > 0 {
    rows.push(["unfilled", "", "", "", "", lengths.decimal(room)])
  }

  rows
}

fn piece_cells(plan: Plan, part: Part, page: Int) -> List<Text> {
  spec listed = plan.issue.pieces[part.index]

  // The cells describe the piece, and say which of its pages this is.
  claim every k, place in plan.places[part.index] {
    if place == page {
      result == [
        "{listed.kind.name}",
        "{k + 1}",
        lengths.decimal(listed.quarters),
        if has_color(plan, page) { "color" } else { "mono" },
        listed.title,
        lengths.decimal(part.quarters),
      ]
    }
  }

  piece = plan.issue.pieces[part.index]
  [
    "{piece.kind.name}",
    "{plan.pages_before(part.index, page) + 1}",
    lengths.decimal(piece.quarters),
    ink(plan.is_color_page(page)),
    piece.title,
    lengths.decimal(part.quarters),
  ]
}

spec fn has_color(plan: Plan, page: Int) -> Bool {
  any index, piece in plan.issue.pieces { piece.is_color and plan.places[index].has(page) }
}

fn ink(is_color: Bool) -> Text {
  if is_color { "color" } else { "mono" }
}
