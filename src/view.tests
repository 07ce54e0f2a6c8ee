import io
import ./keyboard { ctrl_z, down, end, escape, left, right }
import ./piece { Piece, Promise }
import ./press { Press }
import ./samples { Sketch, ad, essay, in_color, issue_of, plan_from, poem, promised, shared_pages }
import ./screens { Screen }

test "the top line sums up the issue" {
  var screen = Screen.of([in_color(poem(1)), promised(essay(8), :left_hand)])
  expect screen.shows("16 pages (2×8 stitched) 7 unfilled ● 1 of 4 sides ₪2,200 ✗ 1 broken")
}

test "the top line counts the room on partly filled pages" {
  var screen = Screen.of(shared_pages())
  expect screen.shows("8 pages (1×8 stitched) 2¼ unfilled ● 1 of 2 sides ₪1,400 ✓ all kept")
}

test "the table is in reading order, and marks pins, color and broken promises" {
  var screen = Screen.of([promised(ad(1, pin: 3), :right_hand), in_color(essay(4))])
  expect screen.shows("1 Essay essay 4 ●") and screen.shows("3 Ad ad ⚑ 1 ✗")
  expect screen.shows("Essay color essay, pages 1-2, 4-5, printed on 1A 1B")
  screen.type_keys(down)
  expect screen.shows("Ad pinned black ad, page 3, printed on 1B")
  expect screen.shows("✗ right-hand page")
}

test "a Hebrew title is drawn from the right" {
  var screen = Screen.of([Piece { ..poem(1), title: "\u{5d0}\u{5d1} 12" }])
  expect screen.shows("12 \u{5d1}\u{5d0} poem")
}

test "the strip leafs onward with the left arrow, and returns to the selected piece" {
  var screen = Screen.of([poem(1), essay(1), essay(46)])
  expect screen.shows("1A○ 1▶") and not screen.shows("48 1A○")
  screen.type_keys(left + left + left)
  expect not screen.shows("1A○ 1▶") and screen.shows("48 1A○")
  screen.type_keys(right)
  expect screen.shows("1A○ 1▶")
  screen.type_keys(left + down)
  expect screen.shows("1A○ 1 ") and screen.shows("◀ 2 1B○")
}

test "Tab switches between the spreads and the sheets" {
  var screen = Screen.of([in_color(poem(1))])
  screen.type_keys("\t")
  expect screen.shows("1A● color ₪1,000") and not screen.shows("Spreads")
  screen.type_keys("\t")
  expect screen.shows("Spreads")
}

test "? lists the keys, which do nothing until it's closed" {
  var screen = Screen.of([poem(1)])
  screen.type_keys("?d")
  expect screen.shows("pin or unpin an ad") and screen.pages() == "P......."
  screen.type_keys(escape + "d")
  expect screen.pages() == "........"
}

test "Ctrl-Z undoes, but not from under a form" {
  var screen = Screen.of([])
  screen.type_keys("aNew\re{ctrl_z}\r")
  expect screen.pages() == "N......."
  screen.type_keys(ctrl_z)
  expect screen.pages() == "........"
}

test "a screen of any size can be drawn" (columns: u8, rows: u8, sketches: List<Sketch>) {
  var screen = Screen.of(plan_from(sketches, Press {}).issue.pieces, (Int(columns), Int(rows)))
  for keys in [down, "m" + down + escape, "\t" + left, "?", escape + "a\u{5d0}", escape + "s"] {
    screen.type_keys(keys)
  }
}

test "the longest numbers aren't cut off" {
  var screen = Screen.of([essay(9999), poem(1)])
  expect screen.shows("1 Essay essay 9999") and screen.shows("10000 Poem")
}

test "a length's fraction isn't cut off" {
  (length, shown) = each((samples.Length(100.5), "100½"), (samples.Length(9000.75), "9000¾"))
  var screen = Screen.of([essay(length)])
  expect screen.shows("1 Essay essay {shown}")
}

test "the count of broken promises is shown however long the top line is" {
  press = Press { section_size: 4, mono_price: each(20_000, 999_999_999) }
  pieces = [promised(essay(each(117, 9999)), :right_hand), in_color(ad(9)), ad(1, pin: 9998)]
  var screen = Screen.of_issue(issue_of(pieces, press), (80, 24))
  expect screen.shows("✗ 1 broken")
}

test "a top line that's too long drops the sections before the total" {
  press = Press { section_size: 4, mono_price: 20_000 }
  var screen = Screen.of_issue(issue_of([promised(essay(997), :right_hand)], press), (78, 24))
  expect screen.shows("1000 pages 3 unfilled ● 0 of 500 sides ₪10,000,000 ✗ 1 broken")
}

test "a piece's promises take a second line if they need it, and none is named twice" {
  promises: List<Promise> = [
    :right_hand,
    :center_spread,
    :back_cover,
    :faces_editorial,
    :on_page(12),
  ]
  var screen = Screen.of([Piece { ..poem(1), promises }, ad(1)])
  text = screen.frame().text().words().list().join(" ")
  expect promises.all(promise => text.count("✗ {promise.label()}") == 1)
}

test "a warning names the sides that get color, even if that takes a second line" {
  var pieces: List<Piece> = [poem(1)]
  for _ in 0..12 { pieces += [in_color(ad(1)), essay(7)] }
  var screen =
    Screen.of_issue(issue_of(pieces, Press { section_size: 8, binding: :glued }), (80, 24))
  screen.type_keys(each("d", "m" + end))
  expect screen.footer().contains("1A 2A 3A 4A 5A 6A 7A 8A 9A 10A 11A 12A.")
}

test "a failure's reason is shown after a long path" {
  path = "Documents/magazine/issues/2027/spring-and-passover-double/plan.json"
  error = io.Error { path, reason: :full }
  reason = error.unquoted()
  var screen = Screen.of([poem(1)])
  if each(false, true) { screen.files.save_error = error } else { screen.app.warn(reason) }
  expect screen.footer().contains(reason)
}

// Here H stands for a Hebrew word, and the second of each pair is as drawn from left to right.
test "signs in a Hebrew title are drawn in their places, in the table, the strip and the form" {
  (typed, drawn) = each(
    ("H CO₂", "CO₂ H"),
    ("H (CO₂)", "(CO₂) H"),
    ("H E=mc²", "E=mc² H"),
    ("H 10²³", "10²³ H"),
    ("H ±5", "±5 H"),
    ("H ¥50", "¥50 H"),
    ("H 50¢", "50¢ H"),
    ("H 5‰", "5‰ H"),
    ("‹H›", "‹H›"),
    ("H ⟨H⟩", "⟨H⟩ H"),
    ("H ≤ H", "H ≥ H"),
    ("H 20%", "20% H"),
  )
  (title, expected) = (typed.replace("H", "\u{5e2}\u{5dc}"), drawn.replace("H", "\u{5dc}\u{5e2}"))
  var screen = Screen.of([], (100, 24))
  screen.type_keys("a{title}")
  expect screen.shows("Title {expected} │")
  screen.type_keys("\r")
  expect screen.shows("1 {expected} essay") and screen.shows("1▶ {expected}")
  expect screen.app.plan.issue.pieces[0].title == title
}
