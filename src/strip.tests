import ./bidi
import ./by_hand
import ./keyboard
import ./piece { Piece }
import ./press { Press }
import ./samples {
  Length, ShortLength, Sketch, ad, essay, in_color, plan_from, plan_of, poem, shared_pages, titled,
}
import ./screens { Screen }

fn drawn(
  plan: Plan,
  selected: Size,
  columns: Size,
  reordering: Reordering = :by_program,
) -> List<Text> {
  picture = Picture.of(plan, selected, reordering)
  picture.lines().map(line => picture.draw(line, columns).map(run => run.text).join(""))
}

test "the strip shows facing pages from the right, with their sides and the unfilled ones" {
  plan = plan_of([poem(1), ad(1), in_color(poem(2)), ad(1, pin: 8)])
  expect drawn(plan, 2, 33) == [
    "1A● 1    Poem   ",
    "1B○ 3 ░unfilled░│    Ad     2 1B○",
    "1A● 5▶        Poem         ◀4 1A●",
    "1B○ 7 ░unfilled░│░unfilled░ 6 1B○",
    "                     Ad     8 1A●",
  ]
}

test "a shared page lists each piece with its share, and the room that's left" {
  expect drawn(plan_of(shared_pages()), 2, 32) == [
    "1A● 1   Cover  ",
    "1B○ 3        Essay        2 1B○",
    "1A● 5 ─────────┬─────────◀4 1A●",
    " ½     Rain    │½    Essay     ",
    " ½     Dusk    │¼     Cafe    ◀",
    "               │░░¼ unfilled░░ ",
    "1B○ 7 unfilled░│ Letter   6 1B○",
    "                unfilled░ 8 1A●",
  ]
}

test "a cover can be shared, and a page that faces a shared one needs no share" {
  plan = plan_of([poem(0.25), essay(1.5), ad(0.5, pin: 4)], Press { section_size: 4 })
  expect drawn(plan, 0, 32, :by_terminal) == [
    "1A○ 1▶─────────                ",
    "▶¼     poem                    ",
    " ░░¾ unfilled░░                ",
    "1B○ 3 ─────────┬───────── 2 1B○",
    " ½    essay    │    essay      ",
    " ░░½ unfilled░░│               ",
    "                ───────── 4 1A○",
    "                ½      ad      ",
    "                ░░½ unfilled░░ ",
  ]
}

test "shares and Hebrew titles can be read at 80 by 24, however long the issue is" {
  title = "\u{5d2}\u{5e9}\u{5dd} \u{5d1}\u{5d9}\u{5e8}\u{5d5}\u{5e9}\u{5dc}\u{5d9}\u{5dd}"
  pieces = shared_pages() + [titled(title, :poem, 0.75), ad(1, pin: each(8, 9999))]
  var screen = Screen.of(pieces)
  expect screen.shows("½ Rain │½ Essay") and screen.shows("½ Dusk │¼ Cafe")
  expect screen.shows("│░░¼ unfilled░░") and screen.shows("¾ {bidi.drawn_text(title)}")
}

test "a control character in a title doesn't push its page's side off the screen" {
  var screen = Screen.of([poem(1), Piece { ..in_color(ad(1)), title: each("a\u{1f}b", "\tb") }])
  expect screen.shows("2 1B●")
}

// Returns what's on a page, and the room that's left, with a share for anything less than all of
// it.
fn entries_by_hand(plan: Plan, page: Int) -> List<Text> {
  if page < 1 or page > plan.page_count() { return [] }
  var entries = List<Text>(), room = 4
  for index in by_hand.indexes_on(plan, page) {
    share = by_hand.share_on(plan, index, page)
    entries.push("{["¼ ", "½ ", "¾ ", ""][share - 1]}{plan.issue.pieces[index].title}")
    room -= share
  }

  if room > 0 { entries.push("{["¼ ", "½ ", "¾ ", ""][room - 1]}unfilled") }
  entries
}

// Writes a spread's lines from left to right, with no padding, gutter, rules or arrows.
fn spread_by_hand(plan: Plan, right: Int) -> List<Text> {
  (left, color_sides) = (right + 1, by_hand.color_sides(plan))
  (on_left, on_right) = (entries_by_hand(plan, left), entries_by_hand(plan, right))
  rows = max(on_left.size, on_right.size)
  var parts = List<Text>()
  for page in [left, right] {
    if page < 1 or page > plan.page_count() { continue }
    side = press.side_name(plan.side_of(page))
    label = "{side}{if color_sides.has(side) { "●" } else { "○" }}"
    if page == left {
      parts += [label, "{page}"]
      if rows == 1 { parts.push(on_left[0]) }
    } else {
      is_one_piece = on_left == on_right and on_right[0] != "unfilled"
      if rows == 1 and not is_one_piece { parts.push(on_right[0]) }
      parts += ["{page}", label]
    }
  }

  var lines: List<Text> = [parts.join(" ")]
  for row in 0..if rows > 1 { rows } else { 0 } {
    lines.push("{on_left.get(row) else ""} {on_right.get(row) else ""}".trim())
  }

  lines
}

// Returns the strip's lines that are on the screen. It has the last two fifths of the columns.
fn pane_lines(edit screen: Screen, columns: Size) -> List<Text> {
  text = screen.frame().text()
  lines = text.lines()
  footer = lines.find_where(line => line.starts_with("───")) else panic("there's a footer")
  lines[2..footer].map(line => {
    chars = line.pad_end(columns).char_list()[columns * 3 / 5..].map(c => "{c}")
    chars.join("")
  })
}

fn without_marks(line: Str) -> Text {
  var plain = ""
  for c in line.chars {
    plain.push_char(if c is '░' | '│' | '─' | '┬' | '◀' | '▶' { ' ' } else { c })
  }

  plain.words().list().join(" ")
}

fn drawn_plan(sketches: [Sketch], is_crowded: Bool, setup: Press) -> Plan {
  if is_crowded {
    return plan_from(sketches.first_items(40).map(sketch => sketch.crowded()), setup)
  }

  plan_from(sketches.first_items(8), setup)
}

test "leafing through the strip shows every page, piece and gap, with the even page on the right" (
  sketches: List<Sketch>,
  is_crowded: Bool,
  is_narrow: Bool,
  setup: Press,
) {
  plan = drawn_plan(sketches, is_crowded, setup)
  wanted = List.filled_by(plan.page_count() / 2 + 1, at => spread_by_hand(plan, at * 2)).join([])

  // At 80 columns, a title on a spread's one line may be cut.
  has_narrow_margins = plan.page_count() / setup.section_size < 10
  (columns, rows) = if is_narrow and has_narrow_margins { (80, 24) } else { (160, 16) }
  var screen = Screen.of_issue(plan.issue, (columns, rows)), seen = 0
  screen.type_keys(keyboard.right.repeat(wanted.size / 4 + 1))
  for _ in 0..=wanted.size / 4 {
    lines =
      pane_lines(edit screen, columns).map(line => without_marks(line)).filter(line => line != "")
    top = screen.app.pane_top else panic("she has leafed")
    expect top <= seen and lines == wanted[top..top + lines.size]
    seen = top + lines.size
    screen.type_keys(keyboard.left)
  }

  expect seen == wanted.size
}

test "the selected piece is in view, wherever she had leafed to" (
  sketches: List<Sketch>,
  is_crowded: Bool,
) {
  plan = drawn_plan(sketches, is_crowded, Press {})
  var screen = Screen.of_issue(plan.issue, (80, 24))
  for row, index in plan.reading_order() {
    if row > 0 {
      screen.type_keys(keyboard.left.repeat(row % 4) + keyboard.down)
    }

    expect pane_lines(edit screen, 80).any(line => {
      (line.contains("▶") or line.contains("◀"))
        and "{without_marks(line)} ".contains("Piece {index} ")
    })
  }
}

type Columns = Int where 20 <= it <= 80

test "a spread is as wide with any titles as with plain ones" (
  right: Text,
  left: Text,
  length: ShortLength,
  is_shared: Bool,
  columns: Columns,
) {
  cut: Length = if is_shared { 0.5 } else { 0 }
  widths = [(right, left), ("A", "B")].map(((first, second)) => {
    plan = plan_of([
      poem(1),
      Piece { ..essay(Length(length) - cut), title: first },
      Piece { ..ad(1 - cut), title: second },
    ])
    picture = Picture.of(plan, 0, :by_program)
    picture.lines().map(line => tui.row_width(picture.draw(line, columns)))
  })

  expect widths[0] == widths[1]
}
