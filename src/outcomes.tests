// A plain model of what a change does to the bill and the promises, and of how the screen should
// say so. It states those rules a second time, so it calls neither forecasts.stet nor the views.
import ./by_hand
import ./plan { Plan }
import ./samples { issue_of }

pub data Outcome { after: Plan, new_sides: List<Text>, lost_promises: Int, extra_cost: Int }

// One piece's index went from `from` to `to`, and the piece may have changed too.
fn Outcome.between(before: Plan, from: Size, after: Plan, to: Size) -> Outcome {
  var old_indexes = List.filled_by(before.places.size, index => Size(index))
  _ = old_indexes.remove(from)
  old_indexes.insert(to, from)

  var lost_promises = 0
  for index, old_index in old_indexes {
    lost_promises += by_hand.broken(after, index).count(promise => {
      before.issue.pieces[old_index].promises.has(promise)
        and by_hand.is_kept(promise, before, old_index)
    })
  }

  extra_cost = by_hand.cost(after) - by_hand.cost(before)
  Outcome { after, new_sides: sides_colored(before, after), lost_promises, extra_cost }
}

// What she should be told before she makes such a change.
pub fn warning_for(before: Plan, from: Size, after: Plan, to: Size) -> Text {
  Outcome.between(before, from, after, to).line()
}

// Enters the pieces again in their new order.
pub fn outcome_of(before: Plan, from: Size, to: Size) -> Outcome {
  var pieces = copy before.issue.pieces
  piece = pieces.remove(from)
  pieces.insert(to, piece)
  Outcome.between(before, from, Plan.of(issue_of(pieces, before.issue.press)), to)
}

pub fn sides_colored(before: Plan, after: Plan) -> List<Text> {
  by_hand.color_sides(after).filter(side => not by_hand.color_sides(before).has(side))
}

// How a list of sides should be written below the table.
pub fn listed(sides: [Text]) -> Text {
  named = sides.first_items(24).join(" ")
  if sides.size > 24 { "{named} and {sides.size - 24} more" } else { named }
}

pub fn cost_sentence(extra_cost: Int) -> Text {
  amount = extra_cost.abs().with_commas()
  ["Saves ₪{amount}.", "Costs the same.", "Costs ₪{amount} more."][extra_cost.sign() + 1]
}

// What the "Move here" column should say.
pub fn Outcome.cell(self) -> Text {
  broken = if @lost_promises > 0 { " ✗{@lost_promises}" } else { "" }
  if not @new_sides.is_empty() {
    names = @new_sides.join(" ")
    named = "●{names}{broken}"
    return if names.size <= 5 and named.char_count() <= 10 {
      named
    } else {
      "●×{@new_sides.size}{broken}"
    }
  }

  if @lost_promises > 0 { return broken.trim() }
  ["saves", "ok", "costs more"][@extra_cost.sign() + 1]
}

// What should be written below the table while the piece is carried.
pub fn Outcome.line(self) -> Text {
  breaks = if @lost_promises == 0 {
    ""
  } else {
    " Breaks {@lost_promises.with_noun("promise", "promises")}."
  }

  color = if @new_sides.is_empty() {
    "No new color side."
  } else {
    "Puts color on mono {listed(@new_sides)}."
  }

  "{cost_sentence(@extra_cost)}{breaks} {color}"
}
