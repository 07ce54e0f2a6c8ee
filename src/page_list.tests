import ./by_hand
import ./piece { Piece }
import ./press { Press }
import ./samples { Sketch, ad, essay, in_color, plan_from, plan_of, shared_pages }

test "the list has every page, filled or not" {
  plan = plan_of([Piece { ..essay(3), title: "Jaffa, \"1948\"" }, in_color(ad(1, pin: 2))])
  expect to_csv(plan).starts_with("\u{feff}")
  expect to_csv(plan).lines() == [
    "Page,Hand,Sheet,Side,Side ink,Kind,Piece page,Piece length,Page ink,Title,Share",
    `1,left,1,A,mono,essay,1,3,mono,"Jaffa, ""1948""",1`,
    "2,right,1,B,color,ad,1,1,color,Ad,1",
    `3,left,1,B,color,essay,2,3,mono,"Jaffa, ""1948""",1`,
    `4,right,1,A,mono,essay,3,3,mono,"Jaffa, ""1948""",1`,
    "5,left,1,A,mono,unfilled,,,,,1",
    "6,right,1,B,color,unfilled,,,,,1",
    "7,left,1,B,color,unfilled,,,,,1",
    "8,right,1,A,mono,unfilled,,,,,1",
  ]
}

test "a shared page has a row for each piece, and then one for the room that's left" {
  list = to_csv(plan_of(shared_pages()))
  expect list.lines().size == 1 + 11
  expect list.lines()[4..9] == [
    "4,right,1,A,color,essay,3,2.5,color,Essay,0.5",
    "4,right,1,A,color,ad,1,0.25,color,Cafe,0.25",
    "4,right,1,A,color,unfilled,,,,,0.25",
    "5,left,1,A,color,poem,1,0.5,mono,Rain,0.5",
    "5,left,1,A,color,poem,1,0.5,mono,Dusk,0.5",
  ]
}

test "a title can't run as a formula" {
  expect to_csv(plan_of([Piece { ..essay(1), title: "=1+1" }])).contains("'=1+1")
}

test "a title that looks like a date or a number is exported as it is" {
  title = each("3-4", "7.10")
  expect to_csv(plan_of([Piece { ..essay(1), title }])).lines()[1].ends_with(",mono,{title},1")
}

fn quarters_in(share: Str) -> Int {
  1 + (["0.25", "0.5", "0.75", "1"].find(share) else panic("{share} isn't a share"))
}

test "a printer who adds up the list gets our bill" (sketches: List<Sketch>, setup: Press) {
  plan = plan_from(sketches, setup)
  rows = csv.rows(to_csv(plan), ',')[1..].group_by(row => "{row[2]}{row[3]}")
  var total = 0
  for _, pages in rows {
    has_color = pages.any(row => row[8] == "color")
    expect Set.of(pages.map(row => row[0])).size == setup.section_size / 2
    expect pages.sum(row => quarters_in(row[10])) == setup.section_size / 2 * 4
    expect pages.all(row => (row[4] == "color") == has_color)
    total += if has_color { setup.color_price } else { setup.mono_price }
  }

  expect total == Bill.of(plan).total
}

test "each row has its own page's piece, title, share and page within the piece" (
  titled: List<(Sketch, Text)>,
  setup: Press,
) {
  var issue = plan_from(titled.map(((sketch, _)) => sketch), setup).issue
  for index, (_, title) in titled { issue.replace(index, Piece { ..issue.pieces[index], title }) }
  plan = Plan.of(issue)
  pages = csv.rows(to_csv(plan), ',')[1..].chunks_by(row => row[0]).map(rows => copy rows)
  expect pages.size == plan.page_count()

  // Leafs through the issue, counting the pages and the quarters of each piece as they come.
  var pages_seen = List.filled(titled.size, 0), quarters_seen = List.filled(titled.size, 0)
  for at, rows in pages {
    side = plan.side_of(at + 1)
    for row in rows {
      expect row.size == 11 and row[0] == "{at + 1}" and row[1] == ["left", "right"][at % 2]
      expect row[2] == "{side / 2 + 1}" and row[3] == ["A", "B"][side % 2]
    }

    indexes = by_hand.indexes_on(plan, at + 1)
    has_color = indexes.any(index => issue.pieces[index].is_color)
    for position, index in indexes {
      (row, piece) = (rows[position], issue.pieces[index])
      pages_seen[index] += 1
      quarters_seen[index] += quarters_in(row[10])
      expect row[5..9] == [
        piece.kind.name,
        "{pages_seen[index]}",
        "{F64(piece.quarters) / 4.0}",
        if has_color { "color" } else { "mono" },
      ]

      // A title that a spreadsheet would run as a formula is written with an apostrophe.
      expect csv.unescape_formula(row[9]) == piece.title
      expect quarters_in(row[10]) == by_hand.share_on(plan, index, at + 1)
    }

    expect rows.sum(row => quarters_in(row[10])) == 4 and rows.size <= indexes.size + 1
    for row in rows[indexes.size..] { expect row[5..10] == ["unfilled", "", "", "", ""] }
  }

  expect quarters_seen == issue.pieces.map(piece => Int(piece.quarters))
}
