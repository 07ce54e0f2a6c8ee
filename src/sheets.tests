import ./samples { ad, essay, in_color, plan_of }

fn drawn(columns: Size) -> List<Text> {
  plan = plan_of([essay(9), in_color(ad(1, pin: 16))])
  picture = Picture.of(plan, 0, :by_program)
  sheets = Sheets.of(picture, columns)
  List.filled_by(sheets.line_count(), at => sheets.line(at).map(run => run.text).join(""))
}

test "each side lists its charge and the pages that share it" {
  expect drawn(30) == [
    "1A● color ₪1,000",
    "  1   4  13░ 16●",
    "1B○ mono ₪400",
    "  2   3  14░ 15░",
    "2A○ mono ₪400",
    "  5   8   9  12░",
    "2B○ mono ₪400",
    "  6   7  10░ 11░",
  ]
}

test "a shared page is marked as color if any piece on it is" {
  plan = plan_of([essay(0.5), in_color(ad(0.25))])
  picture = Picture.of(plan, 0, :by_program)
  expect Sheets.of(picture, 30).line(1)[0] == Run { text: " 1●", style: picture.page_style(0) }
}

test "in a narrow pane, a side takes more lines" {
  expect drawn(15)[..3] == ["1A● color ₪1,000", "  1   4 ", " 13░ 16●"]
}
