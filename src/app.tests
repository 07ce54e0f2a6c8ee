// These drive the app by its keys.
import ./keyboard { click_first_row, ctrl_z, delete, down, end, escape, left, up }
import ./samples { ad, cover, essay, in_color, poem, promised, shared_pages, titled }
import ./screens { Screen }

test "a longer piece reflows the issue around a pin, and flags what that breaks" {
  var screen = Screen.of([essay(3), promised(poem(1), :right_hand), ad(1, pin: 6)])
  expect screen.pages() == "EEEP.A.." and screen.shows("all kept")
  screen.type_keys("+")
  expect screen.pages() == "EEEEPA.." and screen.shows("✗ 1 broken")
  screen.type_keys("+++")
  expect screen.pages() == "EEEEEAEEP......."
  expect screen.shows("Now 16 pages, not 8. Costs ₪800 more.")
}

test "a length stays within its range" {
  var screen = Screen.of([poem(1)])
  screen.type_keys("-")
  expect screen.pages() == "P......." and screen.shows("A piece has ¼ to 9,999 pages.")
}

test "g and t go by a quarter, and + and - by a page, in either layout" {
  (grow, trim) = each(("g", "t"), ("\u{5e2}", "\u{5d0}"))
  var screen = Screen.of([poem(1), essay(1)])
  screen.type_keys(down)
  for (keys, length) in [(grow, "1¼"), ("+", "2¼"), (trim + trim, "1¾"), ("-", "¾"), ("u", "1¾")] {
    screen.type_keys(keys)
    expect screen.shows("2 Essay essay {length}") and screen.app.selected == 1
  }
}

test "a quarter can't take a length out of its range either" {
  (piece, key) = each((poem(0.25), "t"), (poem(9999), "g"), (poem(9998.25), "+"))
  var screen = Screen.of([piece])
  screen.type_keys(key)
  expect screen.app.past.is_empty() and screen.shows("A piece has ¼ to 9,999 pages.")
}

test "an edit says which sides it turned to color" {
  var screen = Screen.of([essay(1), in_color(poem(1))])
  screen.type_keys("c")
  expect screen.shows("Costs ₪600 more. Color is now on 1A.")
  screen.type_keys("c")
  expect screen.shows("Saves ₪600.")
}

test "an ad is pinned where it is, and flows from there once it's unpinned" {
  var screen = Screen.of([essay(3), ad(1), poem(1)])
  screen.type_keys(down + "p" + up + "--")
  expect screen.pages() == "EP.A...."
  screen.type_keys(down + down + "p\r")
  expect screen.pages() == "EPA....." and screen.app.selected_piece() == ad(1)
}

test "a pin's preview lets her leaf and switch panes, and leaving it keeps undo and redo" {
  var screen = Screen.of([ad(1, pin: 48), poem(1)])
  screen.type_keys("c+u" + down + "p")
  expect screen.shows("Pin preview Saves ₪4,000.") and screen.shows("8 pages")
  screen.type_keys(ctrl_z + " m+-gtcpdaesurx?" + delete + click_first_row + up)
  expect screen.shows("Pin preview") and not screen.app.wants_export
  screen.type_keys("\t" + left)
  expect screen.shows("Pages that share a sheet side") and screen.app.pane_top is not none
  screen.type_keys(each(escape, "q"))
  expect screen.app.selected_piece() == ad(1, pin: 48) and not screen.session.has_quit()
  expect (screen.app.past.size, screen.app.future.size) == (1, 1)
}

test "an edit that a pin couldn't survive is refused, with the reason" {
  var screen = Screen.of([poem(1), ad(1, pin: 3)])
  screen.type_keys("p")
  expect screen.shows("Only an advertisement can be pinned.")
  screen.type_keys(down + "+")
  expect screen.shows("an even, right-hand page") and screen.pages() == "P.A....."
}

test "deleting selects the next row, and undo and redo go back and forth" {
  var screen = Screen.of([ad(1, pin: 5), essay(1), poem(1)])
  screen.type_keys("d")
  expect screen.pages() == "P...A..." and screen.app.selected_piece() == poem(1)
  screen.type_keys("ddd")
  expect screen.pages() == "........"
  screen.type_keys("uuuu")
  expect screen.pages() == "EP..A..." and screen.shows("There's nothing to undo.")
  screen.type_keys("r")
  expect screen.pages() == "P...A..."
  screen.type_keys("+r")
  expect screen.shows("There's nothing to redo.")
}

test "=, Space and Delete do as +, m and d do" {
  var screen = Screen.of([cover, essay(3), titled("Rain", :poem, 1)])
  screen.type_keys(down + "=")
  expect screen.pages() == "CEEEER.." and screen.shows("pages 2-5") and screen.shows(") 2 unfilled")
  screen.type_keys(" {down} ")
  expect screen.pages() == "CREEEE.." and screen.shows("pages 3-6")
  screen.type_keys(delete)
  expect screen.pages() == "CR......" and screen.shows("Deleted; u brings it back.")
  expect screen.shows("Rain black poem, page 2")
  expect screen.shows(") 6 unfilled") and screen.shows("₪1,400")
}

test "the keys work in the Hebrew layout" {
  var screen = Screen.of([poem(1)])
  screen.type_keys("\u{5d2}")
  expect screen.pages() == "........"
  screen.type_keys("\u{5d5}/")
  expect screen.pages() == "P......." and screen.session.has_quit()
}

test "each row says what moving the selected piece there would do" {
  var screen = Screen.of([in_color(poem(1)), promised(ad(1), :right_hand), essay(2), essay(1)])
  expect screen.shows("2 Ad ad 1 ✓ ●1B ✗1")
  expect screen.shows("4 Essay essay 2 ✗1")
  expect screen.shows("6 Essay essay 1 ✗1")
}

test "a carried piece shows the move, which isn't made until it's dropped" {
  var screen = Screen.of([in_color(poem(1)), promised(ad(1), :right_hand)])
  screen.type_keys("m" + down)
  expect screen.shows("Costs the same. Breaks 1 promise. Puts color on mono 1B.")
  expect screen.shows("Poem ◀2 1B!") and screen.pages() == "PA......"
  screen.type_keys(escape)
  expect screen.shows("all kept") and screen.pages() == "PA......"
  screen.type_keys("m" + down + "\r")
  expect screen.pages() == "AP......" and screen.app.selected_piece() == in_color(poem(1))
  screen.type_keys("u")
  expect screen.pages() == "PA......"
}

test "a carried piece passes over pinned ads, which can't be picked up" {
  var screen = Screen.of([ad(1, pin: 8), poem(1), ad(1, pin: 2), essay(1)])
  screen.type_keys("m" + each(down, down + down, end) + "m")
  expect screen.pages() == "EAP....A"
  screen.type_keys("m" + up + "m")
  expect screen.pages() == "PAE....A"
  screen.type_keys(down + "m")
  expect screen.shows("A pinned ad never moves.") and screen.app.preview is none
}

test "a piece is carried among the pieces of a shared page, and off it" {
  var screen = Screen.of(shared_pages())
  screen.type_keys(down + down)
  expect screen.shows("5 Dusk poem ½ ok") and screen.shows("6 Letter essay 1 ●1B")
  screen.type_keys("m" + down + down + down)
  expect screen.shows("4 Rain") and screen.shows("5 Dusk")
  expect screen.shows("6 Letter") and screen.shows("7 Cafe")
  expect screen.shows("Costs ₪600 more. Puts color on mono 1B.")
  screen.type_keys("\r")
  expect screen.pages() == "CEE(ER)DLC." and screen.shows("₪2,000")
}

test "a carried piece passes over a pinned ad on its own page" {
  var screen = Screen.of([poem(0.25), ad(0.25, pin: 1), essay(1)])
  screen.type_keys("m" + down + "m")
  expect screen.pages() == "(EA)(EP)......"
}
