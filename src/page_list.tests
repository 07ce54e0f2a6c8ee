import ./piece { Piece }
import ./press { Press }
import ./samples { Sketch, ad, essay, in_color, plan_from, plan_of }

test "the list has every page, filled or not" {
  plan = plan_of([Piece { ..essay(3), title: "Jaffa, \"1948\"" }, in_color(ad(1, pin: 2))])
  expect to_csv(plan).starts_with("\u{feff}")
  expect to_csv(plan).lines() == [
    "Page,Hand,Sheet,Side,Side ink,Kind,Piece page,Piece length,Page ink,Title",
    `1,left,1,A,mono,essay,1,3,mono,"Jaffa, ""1948"""`,
    "2,right,1,B,color,ad,1,1,color,Ad",
    `3,left,1,B,color,essay,2,3,mono,"Jaffa, ""1948"""`,
    `4,right,1,A,mono,essay,3,3,mono,"Jaffa, ""1948"""`,
    "5,left,1,A,mono,unfilled,,,,",
    "6,right,1,B,color,unfilled,,,,",
    "7,left,1,B,color,unfilled,,,,",
    "8,right,1,A,mono,unfilled,,,,",
  ]
}

test "a title can't run as a formula" {
  expect to_csv(plan_of([Piece { ..essay(1), title: "=1+1" }])).contains("'=1+1")
}

test "a title that looks like a date or a number is exported as it is" {
  title = each("3-4", "7.10")
  expect to_csv(plan_of([Piece { ..essay(1), title }])).lines()[1].ends_with(",mono,{title}")
}

test "a printer who adds up the list gets our bill" (sketches: List<Sketch>, setup: Press) {
  plan = plan_from(sketches, setup)
  rows = csv.rows(to_csv(plan), ',')[1..].group_by(row => "{row[2]}{row[3]}")
  var total = 0
  for _, pages in rows {
    has_color = pages.any(row => row[8] == "color")
    expect pages.size == setup.section_size / 2
    expect pages.all(row => (row[4] == "color") == has_color)
    total += if has_color { setup.color_price } else { setup.mono_price }
  }

  expect total == Bill.of(plan).total
}

test "each row has its own page's piece, title and page within the piece" (
  titled: List<(Sketch, Text)>,
  setup: Press,
) {
  var issue = plan_from(titled.map(((sketch, _)) => sketch), setup).issue
  for index, (_, title) in titled { issue.replace(index, Piece { ..issue.pieces[index], title }) }
  plan = Plan.of(issue)
  rows = csv.rows(to_csv(plan), ',')[1..]
  expect rows.size == plan.page_count()

  // Leafs through the issue, counting the pages of each piece as they come.
  var pages_seen = List.filled(titled.size, 0)
  for at, owner in plan.owners {
    row = rows[at]
    expect row[0] == "{at + 1}" and row[1] == ["left", "right"][at % 2]
    side = plan.side_of(at + 1)
    expect row[2] == "{side / 2 + 1}" and row[3] == ["A", "B"][side % 2]
    if owner is some(index) {
      piece = issue.pieces[index]
      pages_seen[index] += 1
      expect row[5..9] == [
        piece.kind.name,
        "{pages_seen[index]}",
        "{F64(piece.quarters) / 4.0}",
        if piece.is_color { "color" } else { "mono" },
      ]

      // A title that a spreadsheet would run as a formula is written with an apostrophe.
      expect row.size == 10 and csv.unescape_formula(row[9]) == piece.title
    } else {
      expect row[5..] == ["unfilled", "", "", "", ""]
    }
  }

  expect pages_seen == issue.pieces.map(piece => piece.run_size())
}
