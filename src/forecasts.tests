import ./by_hand
import ./press { Press, side_name }
import ./samples { Sketch, ad, essay, in_color, plan_from, plan_of, poem, promised }

fn Forecast.side_names(self) -> List<Text> { @newly_color.map(side => side_name(side)) }

test "a move within a color side is free, and one onto a monochrome side is flagged" {
  plan = plan_of([in_color(poem(1)), poem(1), essay(2), in_color(ad(1, pin: 8))])
  expect Forecast.of_move(plan, 0, 2).side_names().is_empty()
    and Forecast.of_move(plan, 0, 2).extra_cost == 0
  expect Forecast.of_move(plan, 0, 1).side_names() == ["1B"]
    and Forecast.of_move(plan, 0, 1).extra_cost == 600
}

test "moving a black poem is flagged if it pushes another piece's color" {
  plan = plan_of([in_color(poem(1)), poem(1)])
  expect Forecast.of_move(plan, 1, 0).side_names() == ["1B"]
}

test "a move is flagged even if it frees another side, and so costs nothing" {
  move = Forecast.of_move(plan_of([in_color(poem(1)), poem(1)]), 0, 1)
  expect move.side_names() == ["1B"] and move.extra_cost == 0
}

test "a move that adds a section flags the color on the new sheet" {
  press = Press { section_size: 4, binding: :glued }
  move = Forecast.of_move(plan_of([poem(1), poem(2), in_color(poem(1))], press), 0, 1)
  expect move.after.page_count() == 8 and move.side_names() == ["2A"] and move.extra_cost == 800
}

test "a broken promise counts even if the move mends another, but not if it was already broken" {
  right = promised(poem(1), :right_hand)
  expect Forecast.of_move(plan_of([right, right]), 0, 1).newly_broken == 1
  expect Forecast.of_move(plan_of([right, poem(1), poem(1)]), 0, 2).newly_broken == 0
}

test "a pinned ad has no moves" {
  expect Forecast.of_move(plan_of([ad(1, pin: 3), poem(1)]), 0, 1) fails :is_pinned
}

test "no move disturbs a pinned ad" (sketches: List<Sketch>, press: Press, a: u8, b: u8) {
  plan = plan_from(sketches, press)
  if sketches.is_empty() or plan.issue.pieces[a % sketches.size].pin is not none { return }
  after = Forecast.of_move(plan, a % sketches.size, b % sketches.size).after
  expect by_hand.keeps_pinned_ads(plan, after)
}
