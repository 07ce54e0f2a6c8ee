import ./samples { ad, in_color, plan_of, poem }

test "the strip shows facing pages from the right, with their sides and the unfilled ones" {
  plan = plan_of([poem(1), ad(1), in_color(poem(2)), ad(1, pin: 8)])
  picture = Picture.of(plan, 2, :by_program)
  lines = List.filled_by(picture.spread_count(), spread => {
    picture.spread_line(spread, 33).map(run => run.text).join("")
  })

  expect lines == [
    "1A● 1    Poem   ",
    "1B○ 3 ░unfilled░│    Ad     2 1B○",
    "1A● 5▶        Poem         ◀4 1A●",
    "1B○ 7 ░unfilled░│░unfilled░ 6 1B○",
    "                     Ad     8 1A●",
  ]
}
