// These fill in the forms by their keys.
import server/scenarios { read_file }
import ./form_keys { PieceField, add_piece, choose, edit_piece, fill, fill_press, toggle }
import ./keyboard { backspace, click_second_row, down, escape, right, wheel_down }
import ./main
import ./samples { ad, essay, file_of, poem, promised, titled }
import ./screens { Screen }
import ./windows { Window }

test "every field of a new piece can be filled in" {
  var screen = Screen.of([])
  keys = add_piece([
    (:title, " Bank  quest "),
    (:kind, choose(:ad)),
    (:length, "2"),
    (:color, toggle),
    (:pin, "4"),
    (:right_hand, toggle),
    (:faces_editorial, toggle),
    (:on_page, "4"),
    (:by_page, "10"),
  ])
  screen.type_keys(keys.replace("\t", each("\t", down)))
  expect screen.app.form() is none and screen.pages() == "...BB..."
  expect screen.app.selected_piece() == Piece {
    title: "Bank quest",
    kind: :ad,
    quarters: 8,
    is_color: true,
    pin: 4,
    promises: [:right_hand, :faces_editorial, :on_page(4), :by_page(10)],
  }
}

test "a new piece goes after the selected one, even if that's pinned" {
  var screen = Screen.of([ad(1, pin: 2), essay(1), poem(1)])
  screen.type_keys(down + "aNew\r")
  expect screen.pages() == "EANP...."
  screen.type_keys("aLater\r")
  expect screen.pages() == "EANLP..."
}

test "on a shared page, a new piece goes right after the selected one" {
  var screen = Screen.of([poem(0.25), essay(0.25)])
  screen.type_keys(add_piece([(:title, "New"), (:length, "1/4")]))
  expect screen.pages() == "(PNE)......."
}

test "a form that's refused stays open and says why, and Esc changes nothing" {
  var screen = Screen.of([ad(1, pin: 2)])
  screen.type_keys("a\r")
  expect screen.shows("Give it a title.")
  length = each("0", "10000", "x", "-1", "1.3")
  screen.type_keys(fill([(:title, "New"), (:kind, choose(:ad)), (:length, length)]))
  expect screen.shows("The length has to be a multiple of ¼, from ¼ to 9,999.")
  screen.type_keys(fill([(:length, backspace.repeat(5)), (:pin, "2")], from: :length))
  expect screen.shows("Another ad is pinned to page 2.")
  screen.type_keys(escape)
  expect screen.app.form() is none and screen.pages() == ".A......"
}

test "a length can be typed in quarters, in several ways" {
  (typed, quarters, shown) = each(
    ("3.5", 14, "3½"),
    ("3 1/2", 14, "3½"),
    ("3½", 14, "3½"),
    ("0.25", 1, "¼"),
    ("1/4", 1, "¼"),
    ("¼", 1, "¼"),
  )
  var screen = Screen.of([])
  screen.type_keys(add_piece([(:title, "New"), (:length, typed)]))
  expect screen.app.selected_piece()?.quarters == quarters and screen.shows("New essay {shown}")
  screen.type_keys("e")
  expect screen.shows("Length {shown}")
}

test "any other fraction is refused, and the form stays open" {
  var screen = Screen.of([poem(1)])
  screen.type_keys(edit_piece([(:length, backspace + each("1/3", "0.3", "0", "9999.25"))]))
  expect screen.shows("The length has to be a multiple of ¼, from ¼ to 9,999.")
  expect screen.app.form() is not none and screen.app.plan.issue.pieces == [poem(1)]
}

test "a page number that's refused is named, and nothing is saved" with scenarios {
  (field, typed, name) = each(
    (PieceField.pin, "0", "The pin"),
    (PieceField.on_page, "10000", `"Starts on page"`),
    (PieceField.by_page, "x", `"Starts by page"`),
  )
  original = file_of([titled("Bank", :ad, 1)])
  scenarios.run(main.main, autostart: false, () => {
    window = Window.open(original)
    window.type_keys(edit_piece([(field, typed)]))
    window.wait_for("{name} has to be a number from 1 to 9,999.")
    expect window.shows("Edit the piece") and read_file("spring/plan.json") == original
  })
}

test "the editor can pin an ad to another page herself" {
  var screen = Screen.of([ad(1, pin: 2)])
  screen.type_keys("\r" + fill([(:pin, "{backspace}7")]) + "\r")
  expect screen.pages() == "......A."
}

test "a pin's preview doesn't count a promise that its form adds or takes away" {
  var screen = Screen.of([promised(promised(ad(1, pin: 2), :right_hand), :by_page(2))])
  screen.type_keys(edit_piece([
    (:pin, "{backspace}3"),
    (:right_hand, toggle),
    (:back_cover, toggle),
  ]))
  expect screen.shows("✗ back cover ✗ by page 2") and screen.shows("✗ 2 broken")
  expect screen.shows("Breaks 1 promise.")
}

test "a form has no preview unless it changes both a pin and some piece's pages" {
  (keys, pages) = each(
    (edit_piece([(:color, toggle), (:pin, "1")]), "AP......"),
    (edit_piece([(:length, "{backspace}3")]), "AAAP...."),
    (add_piece([(:title, "New"), (:kind, choose(:ad)), (:pin, "1")]), "NAP....."),
  )
  var screen = Screen.of([ad(1), poem(1)])
  screen.type_keys(keys)
  expect screen.app.preview is none and screen.app.past.size == 1 and screen.pages() == pages
}

// A form changes whichever piece is selected when it's finished, and no claim says which that is.
test "the mouse can't select another piece from under a form" {
  mouse = each(click_second_row, wheel_down)
  var screen = Screen.of([poem(1), ad(1, pin: 2)])
  screen.type_keys("e{mouse}s\r")
  expect screen.app.plan.issue.pieces == [Piece { ..poem(1), title: "Poems" }, ad(1, pin: 2)]
  screen.type_keys(mouse)
  expect screen.app.selected == 1
}

test "a piece goes through its form unchanged" (piece: Piece) {
  back = PieceForm.of(Piece { ..piece, title: "A title" }).piece()
  expect Piece { ..back, title: piece.title, promises: piece.promises } == piece
  expect Set.of(back.promises) == Set.of(piece.promises) and back.title == "A title"
}

test "the printing form changes the sections and the prices, and can be undone" {
  var screen = Screen.of([essay(9)])
  keys = fill_press([
    (:section_size, right + right),
    (:binding, right),
    (:mono_price, "0"),
    (:color_price, "x"),
  ])
  screen.type_keys("s" + keys.replace("\t", each("\t", down)))
  expect screen.shows("A price is whole shekels")
  screen.type_keys("{backspace}\r")
  expect screen.shows("32 pages (1×32 glued) 23 unfilled ● 0 of 2 sides ₪8,000")
  screen.type_keys("u")
  expect screen.shows("16 pages (2×8 stitched)")
}

test "a press goes through its form unchanged" (press: Press) {
  expect PressForm.of(press).press() == press
}
