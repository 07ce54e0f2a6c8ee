// Runs the whole program, to see what she's shown before a pin moves pages.
import server/scenarios { read_file, read_file_bytes }
import ./form_keys { edit_piece, retype }
import ./keyboard { down, escape }
import ./main
import ./piece { Piece }
import ./samples { ad, cover, essay, file_of, in_color, promised, sample_file, titled }
import ./windows { Window }

test "p previews a pin or an unpinning that moves pages" with scenarios {
  contents = Piece { title: "Contents", kind: :other, quarters: 4 }
  bank = Piece { ..in_color(ad(2)), title: "Bank" }
  unpinned = file_of([cover, contents, bank, essay(3)])
  pinned = file_of([cover, contents, Piece { ..bank, pin: 4 }, essay(3)])
  scenarios.run(main.main, autostart: false, () => {
    window = Window.open(unpinned)
    window.type_keys(down + down + "p", wait_for: "Costs the same. No new color side.")
    expect window.shows_all(["3 Essay essay 3", "7 Essay 6", "pinned color ad, pages 4-5"])
    expect read_file("spring/plan.json") == unpinned
    window.type_keys("\r", wait_for: "x export")
    expect read_file("spring/plan.json") == pinned

    window.type_keys("p", wait_for: "Costs ₪600 more. Puts color on mono 1B.")
    expect window.shows_all(["₪2,000", "3 Essay essay 3", "Bank color ad, pages 6-7", "1B!"])
    previewed = window.text()
    window.type_keys("dcux" + down)
    scenarios.wait(3s)
    expect window.text() == previewed
    expect read_file("spring/plan.json") == pinned and read_file("spring/pages.csv") is none

    window.type_keys(escape, wait_for: "pinned color ad, pages 4-5")
    expect window.shows("₪1,400")
    window.type_keys("u", wait_for: "Bank  color ad, pages 4-5")
    expect window.shows("6 Essay essay 3") and read_file("spring/plan.json") == unpinned
  })
}

test "a form's new pin is previewed with its other changes, and Esc returns to it" with scenarios {
  bank = Piece { ..in_color(ad(1, pin: 5)), title: "Bank" }
  original = file_of([cover, promised(essay(3), :uninterrupted), bank])
  warning = "Costs ₪600 more. Breaks 1 promise. Puts color on mono 1B."
  scenarios.run(main.main, autostart: false, () => {
    window = Window.open(original)
    window.type_keys(
      down + down + edit_piece([(:title, " North"), (:pin, retype("3"))]),
      wait_for: warning,
    )
    expect window.shows_all(["Bank North pinned color ad, page 3", "5 Essay 4", "Essay 2 1B!"])
    window.type_keys(escape, wait_for: "Edit the piece")
    expect window.shows_all(["Title Bank North", "Pin to page 3"])
    window.type_keys("\r", wait_for: warning)
    expect read_file("spring/plan.json") == original

    window.type_keys("\r", wait_for: "x export")
    expect window.shows_all(["₪2,000", "Bank North pinned color ad, page 3"])
    window.type_keys("u", wait_for: "Bank  pinned color ad, page 5")
    expect window.shows("₪1,400") and read_file("spring/plan.json") == original
  })
}

test "a pin that moves no page takes effect at once" with scenarios {
  scenarios.run(main.main, autostart: false, () => {
    window = Window.open(sample_file)
    window.type_keys(down.repeat(3) + "p", wait_for: "pinned color ad, page 4")
    expect window.shows("x export")
    expect read_file("spring/plan.json") is some(saved) and saved.contains(`"pin": 4`)
    window.type_keys("p", wait_for: "  color ad, page 4")
    expect window.shows("x export") and read_file_bytes("spring/plan.json") == sample_file
  })
}

test "a pin that's refused has no preview" with scenarios {
  scenarios.run(main.main, autostart: false, () => {
    window = Window.open(sample_file)
    window.type_keys(
      down + edit_piece([(:pin, retype("7"))]),
      wait_for: "Another ad is pinned to page 7.",
    )
    expect window.shows("Edit the piece") and not window.shows("Costs")
  })
}

test "p is refused past the last page that a pin can name" with scenarios {
  original = file_of([essay(9999), titled("Bank", :ad, 1)])
  scenarios.run(main.main, autostart: false, () => {
    window = Window.open(original)
    window.type_keys(down, wait_for: "Bank  black ad, page 10000")
    window.type_keys("p", wait_for: "A pin is on page 1 to 9,999.")
    expect read_file("spring/plan.json") == original
  })
}
