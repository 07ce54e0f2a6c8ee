// Compares what the screen says of a move or an edit with what comes of making it.
import ./by_hand
import ./keyboard { down, up }
import ./outcomes { cost_sentence, listed, outcome_of, sides_colored }
import ./piece { Piece }
import ./press { Press, side_name }
import ./samples { Sketch, ad, essay, in_color, issue_of, plan_from, promised }
import ./screens { Screen }

// Returns the "Move here" cell of each row, from the top.
fn move_cells(edit screen: Screen) -> List<Text> {
  text = screen.frame().text()
  lines = text.lines()
  (before, _) = lines[1].cut_text("Move here")
  at = before.char_count()
  lines[2..2 + screen.app.plan.places.size].map(line => {
    "{line.pad_end(at + 10).char_list()[at..at + 10].map(c => "{c}").join("").trim()}"
  })
}

type Sketches = List<Sketch> where 1 <= it.size <= 10

test "every row says what moving the selected piece there would do" (
  sketches: Sketches,
  press: Press,
  row: u8,
) {
  plan = plan_from(sketches, press)
  var screen = Screen.of_issue(plan.issue, (80, 24))
  screen.type_keys(down.repeat(row % sketches.size))
  (from, pieces) = (screen.app.selected, plan.issue.pieces)
  expect move_cells(edit screen) == plan.reading_order().map(to => {
    is_offered = to != from and pieces[from].pin is none and pieces[to].pin is none
    if is_offered { outcome_of(plan, from, to).cell() } else { "" }
  })
}

test "a carried piece's warning is what happens when it's dropped" (
  sketches: Sketches,
  press: Press,
  row: u8,
  goes_down: List<Bool>,
) {
  plan = plan_from(sketches, press)
  var screen = Screen.of_issue(plan.issue, (80, 24))
  screen.type_keys(down.repeat(row % sketches.size) + "m")
  from = screen.app.selected
  if plan.issue.pieces[from].pin is not none { return }

  for is_down in goes_down.first_items(6) {
    screen.type_keys(if is_down { down } else { up })
    outcome = outcome_of(plan, from, screen.app.cursor())
    expect screen.footer().contains("Moving ↑↓ {outcome.line()}")
  }

  (to, preview) = (screen.app.cursor(), screen.app.shown_plan())
  screen.type_keys("\r")
  expect screen.app.plan == preview and preview == Frozen.of(outcome_of(plan, from, to).after)
}

type Length = Int where 1 <= it <= 200

test "an edit's warning has all that it did to the bill, and the piece's sides are all named" (
  sketches: Sketches,
  first_length: Length,
  press: Press,
  row: u8,
) {
  var issue = plan_from(sketches, press).issue
  issue.insert(0, Piece {
    ..essay(samples.Length(first_length)),
    title: "A title that is thirty letters",
  })

  var screen = Screen.of_issue(issue, (80, 24))
  screen.type_keys(down.repeat(row % issue.pieces.size))
  for key in ["c", "+", "g", "t", "p", "d", "u"] {
    before = screen.app.plan
    screen.type_keys(key)
    if screen.app.is_previewing_pin() { screen.type_keys("\r") }
    footer = screen.footer()
    after = screen.app.plan
    if after == before { continue }

    (sides, extra_cost) = (sides_colored(before, after), by_hand.cost(after) - by_hand.cost(before))
    expect footer.contains("Color is now on {listed(sides)}.") == not sides.is_empty()
    expect footer.contains(cost_sentence(extra_cost)) == (extra_cost != 0)

    own = Set.of(after.places[screen.app.selected].map(page => after.side_of(page))).keys().sorted()
    expect footer.contains("printed on {listed(own.map(side => side_name(side)))}")
  }
}

test "a row counts the sides if naming them would cut off the broken promises" {
  (count, cell) = each((10, "●1B 2A ✗10"), (100, "●×2 ✗100"))
  rest = List.filled_by(count, at => promised(ad(1), :on_page(6 + at)))
  issue = issue_of([ad(3), in_color(ad(2))] + rest, Press { section_size: 4 })
  var screen = Screen.of_issue(issue, (80, 120))
  expect move_cells(edit screen)[1] == cell
}
