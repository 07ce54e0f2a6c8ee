// Runs the whole program on issues with a piece that's promised the back cover.
import server/scenarios { read_file, read_file_bytes }
import ./form_keys { add_piece, choose, edit_piece, retype, toggle }
import ./keyboard { down, end, up }
import ./main
import ./piece { Piece }
import ./samples { Length, cover, essay, file_of, for_back_cover, in_color, sample_file, titled }
import ./screens { Screen }
import ./windows { Window, stale }

fn with_wine(length: Length = 1) -> List<Piece> {
  [cover, essay(4), for_back_cover(in_color(titled("Wine", :ad, length)))]
}

fn pinned_ad(title: Str, length: Length, pin: Int) -> Piece {
  Piece { ..titled(title, :ad, length), pin }
}

test "a saved plan opens with the piece on the back cover, and isn't rewritten" with scenarios {
  original = file_of(with_wine())
  scenarios.run(main.main, autostart: false, () => {
    window = Window.open(original)
    expect window.shows_all(["8 pages", ") 2 unfilled", "₪1,400", "✓ all kept", "8 Wine"])
    window.type_keys(down, wait_for: "pages 2-5")
    expect window.export().last_items(3) == [
      "6,right,1,B,mono,unfilled,,,,,1",
      "7,left,1,B,mono,unfilled,,,,,1",
      "8,right,1,A,color,ad,1,1,color,Wine,1",
    ]

    expect window.quit() == 0
    expect read_file("spring/plan.json") == original
  })
}

test "the piece follows the last page as the issue grows and shrinks" with scenarios {
  scenarios.run(main.main, autostart: false, () => {
    window = Window.open(file_of(with_wine()))
    window.type_keys(down + "++", wait_for: "pages 2-7")
    expect window.shows_all(["8 pages", ") 0 unfilled", "8 Wine"])
    window.type_keys("+", wait_for: "16 pages")
    expect window.shows_all([") 7 unfilled", "₪2,200", "16 Wine", "✓ all kept"])
    window.type_keys("u", wait_for: "Now 8 pages")
    expect window.shows_all(["8 pages (1×8", "8 Wine"])
  })
}

test "clearing or ticking the promise is an ordinary edit" with scenarios {
  toggle_promise = edit_piece([(:back_cover, toggle)])
  original = file_of(with_wine())
  scenarios.run(main.main, autostart: false, () => {
    window = Window.open(original)
    _ = window.export()
    window.type_keys(end + toggle_promise, wait_for: stale)
    expect window.shows_all(["6 Wine", "₪2,000", "Costs ₪600 more. Color is now on 1B."])
    window.type_keys(each(toggle_promise, "u"), wait_for: "Saves ₪600.")
    scenarios.wait(100ms)
    expect window.shows_all(["8 Wine", "₪1,400", "✓ all kept"]) and not window.shows(stale)
    expect read_file("spring/plan.json") == original
  })
}

test "a piece after it holds it back, until that one is carried ahead of it" with scenarios {
  scenarios.run(main.main, autostart: false, () => {
    window = Window.open(file_of(with_wine()))
    add_rain = add_piece([(:title, "Rain"), (:kind, choose(:poem)), (:length, "1/2")])
    window.type_keys(end + add_rain, wait_for: "black poem, page 7")
    expect window.shows_all(["6 Wine ad 1 ● ✗ saves", "₪2,000", "✗ 1 broken"])
    window.type_keys("m" + up, wait_for: "Saves ₪600.")
    expect window.shows_all(["Moving", "6 Rain", "8 Wine"])
    window.type_keys("\r", wait_for: "x export")
    expect window.shows_all(["6 Rain", "8 Wine", "1½ unfilled", "✓ all kept"])
  })
}

test "it shares the last page with a pin, while there's room enough" with scenarios {
  original = file_of(with_wine(0.5) + [pinned_ad("Bank", 1, 7), pinned_ad("Shop", 0.5, 8)])
  scenarios.run(main.main, autostart: false, () => {
    window = Window.open(original)
    expect window.shows_all(["₪1,400", "✓ all kept", "½ Wine", "½ Shop"])
    expect window.export().last_items(4) == [
      "6,right,1,B,mono,unfilled,,,,,1",
      "7,left,1,B,mono,ad,1,1,mono,Bank,1",
      "8,right,1,A,color,ad,1,0.5,color,Wine,0.5",
      "8,right,1,A,color,ad,1,0.5,color,Shop,0.5",
    ]

    window.type_keys(end + up + "g", wait_for: "color ad, page 6")
    expect window.shows_all(["6 Wine", ") ¾ unfilled", "₪2,000", "✗ 1 broken"])
  })
}

test "it stays where it was if a pin has part of a page that it needs whole" with scenarios {
  original = file_of([cover, essay(3), for_back_cover(titled("Index", :other, 1.5))])
  scenarios.run(main.main, autostart: false, () => {
    window = Window.open(original)
    expect window.shows_all(["2½ unfilled", "✓ all kept"])
    expect window.export().last_items(3) == [
      "7,left,1,B,mono,other,1,1.5,mono,Index,1",
      "8,right,1,A,color,other,2,1.5,mono,Index,0.5",
      "8,right,1,A,color,unfilled,,,,,0.5",
    ]

    add_bank = add_piece([(:title, "Bank"), (:kind, choose(:ad)), (:length, "1/4"), (:pin, "7")])
    window.type_keys(end + add_bank, wait_for: "pinned black ad, page 7")
    expect window.shows_all(["2¼ unfilled", "✗ 1 broken"])
    expect window.export()[4..6] == [
      "5,left,1,A,color,other,1,1.5,mono,Index,1",
      "6,right,1,B,mono,other,2,1.5,mono,Index,0.5",
    ]
  })
}

test "the sample's last ad needs no pin to stay on the back cover" with scenarios {
  scenarios.run(main.main, autostart: false, () => {
    window = Window.open(sample_file)
    expect window.shows_all(["32 pages", ") 2 unfilled", "₪4,400", "✗ 1 broken"])
    expect read_file_bytes("spring/plan.json") == sample_file
    window.type_keys(end + "p", wait_for: "  color ad, page 32")
    expect window.shows("x export")
    window.type_keys(up + up, wait_for: "pages 22-27")
    window.type_keys("+++", wait_for: "pages 22-30")
    expect window.shows_all(["40 pages", ") 7 unfilled", "₪5,800"])
    window.type_keys(end, wait_for: "  color ad, page 40")
  })
}

test "its other promises go by its new pages" {
  wine = Piece { ..titled("Wine", :ad, 1), promises: [:left_hand, :back_cover, :on_page(8)] }
  var screen = Screen.of([essay(4), wine])
  screen.type_keys(end)
  expect screen.shows("✗ left-hand page ✓ back cover ✓ on page 8")
}

test "a pin that would take the back cover from it is previewed" {
  var screen = Screen.of(with_wine() + [pinned_ad("Bank", 0.25, 7)])
  screen.type_keys(down + down + edit_piece([(:pin, retype("8"))]))
  expect screen.shows("Pin preview Costs ₪600 more. Breaks 1 promise. Puts color on mono 1B.")
  expect screen.shows("6 Wine") and screen.pages() == "CEEEE.BW"
}

test "an ad in the room that it left joins the order ahead of it, and so does a piece added there" {
  add_rain = add_piece([(:title, "Rain"), (:length, "1")])
  (keys, pages) = each(("p\r", "CEEEEB.W"), (add_rain, "CEEEERBW"))
  var screen = Screen.of(with_wine() + [pinned_ad("Bank", 1, 7)])
  screen.type_keys(down + down + keys)
  expect screen.pages() == pages
}
