// Compares what the screen says of a move or an edit with what comes of making it.
import ./by_hand
import ./keyboard { down, up }
import ./piece { Piece }
import ./plan { Plan }
import ./press { Press, side_name }
import ./samples { Sketch, ad, essay, in_color, issue_of, plan_from, promised }
import ./screens { Screen }

data Outcome { after: Plan, new_sides: List<Text>, lost_promises: Int, extra_cost: Int }

// One piece's index went from `from` to `to`, and the piece may have changed too.
fn Outcome.between(before: Plan, from: Size, after: Plan, to: Size) -> Outcome {
  var old_indexes = List.filled_by(before.places.size, index => Size(index))
  _ = old_indexes.remove(from)
  old_indexes.insert(to, from)

  var lost_promises = 0
  for index, old_index in old_indexes {
    lost_promises += by_hand.broken(after, index).count(promise => {
      before.issue.pieces[old_index].promises.has(promise)
        and by_hand.is_kept(promise, before, old_index)
    })
  }

  extra_cost = by_hand.cost(after) - by_hand.cost(before)
  Outcome { after, new_sides: sides_colored(before, after), lost_promises, extra_cost }
}

// What she should be told before she makes such a change.
pub fn warning_for(before: Plan, from: Size, after: Plan, to: Size) -> Text {
  Outcome.between(before, from, after, to).line()
}

// Enters the pieces again in their new order.
fn outcome_of(before: Plan, from: Size, to: Size) -> Outcome {
  var pieces = copy before.issue.pieces
  piece = pieces.remove(from)
  pieces.insert(to, piece)
  Outcome.between(before, from, Plan.of(issue_of(pieces, before.issue.press)), to)
}

fn sides_colored(before: Plan, after: Plan) -> List<Text> {
  by_hand.color_sides(after).filter(side => not by_hand.color_sides(before).has(side))
}

// How a list of sides should be written below the table.
fn listed(sides: [Text]) -> Text {
  named = sides.first_items(24).join(" ")
  if sides.size > 24 { "{named} and {sides.size - 24} more" } else { named }
}

fn cost_sentence(extra_cost: Int) -> Text {
  amount = extra_cost.abs().with_commas()
  ["Saves ₪{amount}.", "Costs the same.", "Costs ₪{amount} more."][extra_cost.sign() + 1]
}

// What the "Move here" column should say.
fn Outcome.cell(self) -> Text {
  broken = if @lost_promises > 0 { " ✗{@lost_promises}" } else { "" }
  if not @new_sides.is_empty() {
    names = @new_sides.join(" ")
    named = "●{names}{broken}"
    return if names.size <= 5 and named.char_count() <= 10 {
      named
    } else {
      "●×{@new_sides.size}{broken}"
    }
  }

  if @lost_promises > 0 { return broken.trim() }
  ["saves", "ok", "costs more"][@extra_cost.sign() + 1]
}

// What should be written below the table while the piece is carried.
fn Outcome.line(self) -> Text {
  breaks = if @lost_promises == 0 {
    ""
  } else {
    " Breaks {@lost_promises.with_noun("promise", "promises")}."
  }

  color = if @new_sides.is_empty() {
    "No new color side."
  } else {
    "Puts color on mono {listed(@new_sides)}."
  }

  "{cost_sentence(@extra_cost)}{breaks} {color}"
}

// Returns the "Move here" cell of each row, from the top.
fn move_cells(edit screen: Screen) -> List<Text> {
  text = screen.frame().text()
  lines = text.lines()
  (before, _) = lines[1].cut_text("Move here")
  at = before.char_count()
  lines[2..2 + screen.app.plan.places.size].map(line => {
    "{line.pad_end(at + 10).char_list()[at..at + 10].map(c => "{c}").join("").trim()}"
  })
}

type Sketches = List<Sketch> where 1 <= it.size <= 10

test "every row says what moving the selected piece there would do" (
  sketches: Sketches,
  press: Press,
  row: u8,
) {
  plan = plan_from(sketches, press)
  var screen = Screen.of_issue(plan.issue, (80, 24))
  screen.type_keys(down.repeat(row % sketches.size))
  (from, pieces) = (screen.app.selected, plan.issue.pieces)
  expect move_cells(edit screen) == plan.reading_order().map(to => {
    is_offered = to != from and pieces[from].pin is none and pieces[to].pin is none
    if is_offered { outcome_of(plan, from, to).cell() } else { "" }
  })
}

test "a carried piece's warning is what happens when it's dropped" (
  sketches: Sketches,
  press: Press,
  row: u8,
  goes_down: List<Bool>,
) {
  plan = plan_from(sketches, press)
  var screen = Screen.of_issue(plan.issue, (80, 24))
  screen.type_keys(down.repeat(row % sketches.size) + "m")
  from = screen.app.selected
  if plan.issue.pieces[from].pin is not none { return }

  for is_down in goes_down.first_items(6) {
    screen.type_keys(if is_down { down } else { up })
    outcome = outcome_of(plan, from, screen.app.cursor())
    expect screen.footer().contains("Moving ↑↓ {outcome.line()}")
  }

  (to, preview) = (screen.app.cursor(), screen.app.shown_plan())
  screen.type_keys("\r")
  expect screen.app.plan == preview and preview == Frozen.of(outcome_of(plan, from, to).after)
}

type Length = Int where 1 <= it <= 200

test "an edit's warning has all that it did to the bill, and the piece's sides are all named" (
  sketches: Sketches,
  first_length: Length,
  press: Press,
  row: u8,
) {
  var issue = plan_from(sketches, press).issue
  issue.insert(0, Piece {
    ..essay(samples.Length(first_length)),
    title: "A title that is thirty letters",
  })

  var screen = Screen.of_issue(issue, (80, 24))
  screen.type_keys(down.repeat(row % issue.pieces.size))
  for key in ["c", "+", "g", "t", "p", "d", "u"] {
    before = screen.app.plan
    screen.type_keys(key)
    if screen.app.is_previewing_pin() { screen.type_keys("\r") }
    footer = screen.footer()
    after = screen.app.plan
    if after == before { continue }

    (sides, extra_cost) = (sides_colored(before, after), by_hand.cost(after) - by_hand.cost(before))
    expect footer.contains("Color is now on {listed(sides)}.") == not sides.is_empty()
    expect footer.contains(cost_sentence(extra_cost)) == (extra_cost != 0)

    own = Set.of(after.places[screen.app.selected].map(page => after.side_of(page))).keys().sorted()
    expect footer.contains("printed on {listed(own.map(side => side_name(side)))}")
  }
}

test "a row counts the sides if naming them would cut off the broken promises" {
  (count, cell) = each((10, "●1B 2A ✗10"), (100, "●×2 ✗100"))
  rest = List.filled_by(count, at => promised(ad(1), :on_page(6 + at)))
  issue = issue_of([ad(3), in_color(ad(2))] + rest, Press { section_size: 4 })
  var screen = Screen.of_issue(issue, (80, 120))
  expect move_cells(edit screen)[1] == cell
}
