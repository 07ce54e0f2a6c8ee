import ./press { Press, side_name }
import ./samples { ad, essay, in_color, plan_of, poem }

fn color_sides(plan: Plan) -> List<Text> {
  Bill.of(plan).newly_color(Bill { is_color: [], total: 0 }).map(side => side_name(side))
}

test "with no color, every side is charged as monochrome, even an unfilled one" {
  expect Bill.of(plan_of([])).total == 2 * 400
  expect Bill.of(plan_of([essay(9)])).total == 4 * 400
}

test "one color page makes its whole side color, and leaves the other side alone" {
  plan = plan_of([essay(1), in_color(poem(1))])
  expect color_sides(plan) == ["1B"] and Bill.of(plan).total == 1000 + 400
}

test "a quarter page of color makes its side color, whatever shares the page" {
  plan = plan_of([essay(1.75), in_color(ad(0.25)), poem(0.25)])
  expect color_sides(plan) == ["1B"] and Bill.of(plan).total == 1000 + 400
}

test "pages far apart share the cost of their side" {
  covers = [in_color(ad(1, pin: 1)), in_color(ad(1, pin: 32))]
  expect color_sides(plan_of(covers)) == ["1A"]
  expect color_sides(plan_of(covers, Press { section_size: 8, binding: :glued })) == ["1A", "4A"]
}

test "a color spread that crosses two sheets makes a side of each color" {
  expect color_sides(plan_of([in_color(ad(2, pin: 4)), essay(14)])) == ["1A", "2A"]
}

test "the page that a color essay skips isn't charged as color" {
  plan = plan_of([essay(3), in_color(essay(3)), ad(1, pin: 6)], Press { section_size: 4 })
  expect color_sides(plan) == ["1B", "2B"]
}
