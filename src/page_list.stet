// The page list for the printer, with a row for every page.
import csv
import ./bill { Bill }
import ./lengths
import ./plan { Plan }
import ./press

const headings: List<Text> = [
  "Page", "Hand", "Sheet", "Side", "Side ink", "Kind", "Piece page", "Piece length", "Page ink",
  "Title",
]

// Without the byte-order mark, Excel garbles Hebrew.
pub fn to_csv(plan: Plan) -> Text {
  bill = Bill.of(plan)
  var writer = csv.Writer.for_people(',')
  writer.write_row(headings)
  for page in 1..=plan.page_count() {
    writer.write_row(position_cells(plan, bill, page) + content_cells(plan, page))
  }

  "\u{feff}{writer.take_text()}"
}

fn position_cells(plan: Plan, bill: Bill, page: Int) -> List<Text> {
  side = plan.side_of(page)
  [
    "{page}",
    if press.is_right_hand(page) { "right" } else { "left" },
    "{press.sheet_of(side)}",
    press.face_of(side),
    ink(bill.is_color[side]),
  ]
}

fn content_cells(plan: Plan, page: Int) -> List<Text> {
  // A page's cells describe the piece that's placed on it, and say which of its pages this is.
  claim every index, piece in plan.issue.pieces {
    every k, place in plan.places[index] {
      if place == page {
        result == [
          "{piece.kind.name}",
          "{k + 1}",
          lengths.decimal(piece.quarters),
          if piece.is_color { "color" } else { "mono" },
          piece.title,
        ]
      }
    }
  }

  claim if every pages in plan.places { not pages.has(page) } {
    result == ["unfilled", "", "", "", ""]
  }

  index = plan.owners[page - 1] else return ["unfilled", "", "", "", ""]
  piece = plan.issue.pieces[index]
  earlier_pages = plan.places[index].partition_point(other => other < page)
  [
    "{piece.kind.name}",
    "{earlier_pages + 1}",
    lengths.decimal(piece.quarters),
    ink(piece.is_color),
    piece.title,
  ]
}

fn ink(is_color: Bool) -> Text {
  if is_color { "color" } else { "mono" }
}
