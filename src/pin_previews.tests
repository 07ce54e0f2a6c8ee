// Runs the whole program, to see what she's shown before a pin moves pages.
import server/scenarios { read_file, read_file_bytes }
import ./form_keys { edit_piece, retype }
import ./keyboard { down, escape }
import ./main
import ./piece { Piece }
import ./samples { ad, cover, essay, file_of, in_color, promised, sample_file }
import ./windows { open_plan, press, screen, shows }

test "p previews a pin or an unpinning that moves pages" with scenarios {
  contents = Piece { title: "Contents", kind: :other, quarters: 4 }
  bank = Piece { ..in_color(ad(2)), title: "Bank" }
  unpinned = file_of([cover, contents, bank, essay(3)])
  pinned = file_of([cover, contents, Piece { ..bank, pin: 4 }, essay(3)])
  scenarios.run(main.main, autostart: false, () => {
    window = open_plan(unpinned)
    press(window, down + down + "p", "Costs the same. No new color side.")
    expect shows(window, ["3 Essay essay 3", "7 Essay 6", "pinned color ad, pages 4-5"])
    expect read_file("spring/plan.json") == unpinned
    press(window, "\r", "x export")
    expect read_file("spring/plan.json") == pinned

    press(window, "p", "Costs ₪600 more. Puts color on mono 1B.")
    expect shows(window, ["₪2,000", "3 Essay essay 3", "Bank color ad, pages 6-7", "1B!"])
    previewed = screen(window)
    window.type_text("dcux" + down)
    scenarios.wait(3s)
    expect screen(window) == previewed
    expect read_file("spring/plan.json") == pinned and read_file("spring/pages.csv") is none

    press(window, escape, "pinned color ad, pages 4-5")
    expect shows(window, ["₪1,400"])
    press(window, "u", "Bank  color ad, pages 4-5")
    expect shows(window, ["6 Essay essay 3"]) and read_file("spring/plan.json") == unpinned
  })
}

test "a form's new pin is previewed with its other changes, and Esc returns to it" with scenarios {
  bank = Piece { ..in_color(ad(1, pin: 5)), title: "Bank" }
  original = file_of([cover, promised(essay(3), :uninterrupted), bank])
  warning = "Costs ₪600 more. Breaks 1 promise. Puts color on mono 1B."
  scenarios.run(main.main, autostart: false, () => {
    window = open_plan(original)
    press(window, down + down + edit_piece([(:title, " North"), (:pin, retype("3"))]), warning)
    expect shows(window, ["Bank North pinned color ad, page 3", "5 Essay 4", "Essay 2 1B!"])
    press(window, escape, "Edit the piece")
    expect shows(window, ["Title Bank North", "Pin to page 3"])
    press(window, "\r", warning)
    expect read_file("spring/plan.json") == original

    press(window, "\r", "x export")
    expect shows(window, ["₪2,000", "Bank North pinned color ad, page 3"])
    press(window, "u", "Bank  pinned color ad, page 5")
    expect shows(window, ["₪1,400"]) and read_file("spring/plan.json") == original
  })
}

test "a pin that moves no page takes effect at once" with scenarios {
  scenarios.run(main.main, autostart: false, () => {
    window = open_plan(sample_file)
    press(window, down.repeat(3) + "p", "pinned color ad, page 4")
    expect shows(window, ["x export"])
    expect read_file("spring/plan.json") is some(saved) and saved.contains(`"pin": 4`)
    press(window, "p", "  color ad, page 4")
    expect shows(window, ["x export"]) and read_file_bytes("spring/plan.json") == sample_file
  })
}

test "a pin that's refused has no preview" with scenarios {
  scenarios.run(main.main, autostart: false, () => {
    window = open_plan(sample_file)
    press(window, down + edit_piece([(:pin, retype("7"))]), "Another ad is pinned to page 7.")
    expect shows(window, ["Edit the piece"]) and not shows(window, ["Costs"])
  })
}
