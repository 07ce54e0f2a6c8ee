import ./by_hand
import ./piece { Piece }
import ./press { Press }
import ./samples { Length, ShortLength, Sketch, ad, essay, in_color, plan_from, plan_of, poem }
import ./screens { Screen }

test "the strip shows facing pages from the right, with their sides and the unfilled ones" {
  plan = plan_of([poem(1), ad(1), in_color(poem(2)), ad(1, pin: 8)])
  picture = Picture.of(plan, 2, :by_program)
  lines = List.filled_by(picture.spread_count(), spread => {
    picture.spread_line(spread, 33).map(run => run.text).join("")
  })

  expect lines == [
    "1A● 1    Poem   ",
    "1B○ 3 ░unfilled░│    Ad     2 1B○",
    "1A● 5▶        Poem         ◀4 1A●",
    "1B○ 7 ░unfilled░│░unfilled░ 6 1B○",
    "                     Ad     8 1A●",
  ]
}

test "a control character in a title doesn't push its page's side off the screen" {
  var screen = Screen.of([poem(1), Piece { ..in_color(ad(1)), title: each("a\u{1f}b", "\tb") }])
  expect screen.shows("2 1B●")
}

// Writes a spread from left to right, with no padding, gutter or arrows.
fn spread_by_hand(plan: Plan, right: Int) -> Text {
  (left, color_sides) = (right + 1, by_hand.color_sides(plan))
  var parts = List<Text>()
  for page in [left, right] {
    if page < 1 or page > plan.page_count() { continue }
    side = press.side_name(plan.side_of(page))
    label = "{side}{if color_sides.has(side) { "●" } else { "○" }}"
    title =
      plan.owners_on(page).first().map(index => "{plan.issue.pieces[index].title}") else "unfilled"
    if page == left {
      parts += [label, "{page}", title]
    } else {
      is_shared = left <= plan.page_count()
        and title != "unfilled"
        and plan.owners_on(left) == plan.owners_on(right)
      if not is_shared { parts.push(title) }
      parts += ["{page}", label]
    }
  }

  parts.join(" ")
}

test "leafing through the strip shows every page, filled or not, with the even one on the right" (
  sketches: List<Sketch>,
  setup: Press,
) {
  plan = plan_from(sketches.first_items(8), setup)
  var screen = Screen.of_issue(plan.issue, (160, 16)), seen = List<Text>()
  screen.press(screens.right.repeat(plan.page_count() / 8 + 1))
  for _ in 0..=plan.page_count() / 8 {
    text = screen.frame().text()
    for line in text.lines() {
      var pane = ""
      for at, c in line.char_list() {
        if at >= 96 {
          pane.push_char(if c is '░' | '│' | '◀' | '▶' { ' ' } else { c })
        }
      }

      seen.push(pane.words().list().join(" "))
    }

    screen.press(screens.left)
  }

  for right in 0..=plan.page_count() by 2 { expect seen.has(spread_by_hand(plan, right)) }
}

type Columns = Int where 20 <= it <= 80

test "a spread is as wide with any titles as with plain ones" (
  right: Text,
  left: Text,
  length: ShortLength,
  columns: Columns,
) {
  widths = [(right, left), ("A", "B")].map(((first, second)) => {
    plan = plan_of([
      poem(1),
      Piece { ..essay(Length(length)), title: first },
      Piece { ..ad(1), title: second },
    ])
    picture = Picture.of(plan, 0, :by_program)
    List.filled_by(
      picture.spread_count(),
      spread => tui.row_width(picture.spread_line(spread, columns)),
    )
  })

  expect widths[0] == widths[1]
}
