// Runs the whole program on issues whose pieces share pages.
import csv
import server/scenarios { read_file, read_file_bytes, write_file }
import ./form_keys { add_piece, choose, edit_piece, fill, retype, toggle }
import ./keyboard { down, end, up }
import ./main
import ./piece { Piece }
import ./samples { cover, essay, file_of, in_color, promised, sample_file, shared_pages, titled }
import ./windows { Window, refusal_to_open, stale }

test "g and t reflow shared pages, and the list's warning follows them" with scenarios {
  original = file_of(shared_pages())
  scenarios.run(main.main, autostart: false, () => {
    window = Window.open(original)
    expect window.export().size == 11
    expect window.shows_all(["with 2¼ unfilled pages", "½ Essay", "¼ Cafe", "¼ unfilled░"])
    window.type_keys(down + "g", wait_for: stale)
    expect window.shows_all(["2 Essay essay 2¾", "4 Cafe", "5 Rain", "5 Dusk", "6 Letter"])
    expect window.shows_all([") 2 unfilled", "pages 2-4"])
    window.type_keys("g", wait_for: "1¾ unfilled")
    expect window.shows_all(["5 Cafe", "5 Rain", "6 Dusk", "7 Letter"])
    window.type_keys("uu", wait_for: "2¼ unfilled")
    expect read_file("spring/plan.json") == original and not window.shows(stale)

    window.type_keys("t", wait_for: "2½ unfilled")
    expect window.shows_all(["pages 2-4", "4 Cafe", "4 Rain", "5 Dusk", "6 Letter"])
    trimmed = read_file("spring/plan.json")
    for (key, selected) in [("t", "Cafe color ad"), ("-", "Rain black poem")] {
      window.type_keys(down + key, wait_for: "A piece has ¼ to 9,999 pages.")
      scenarios.wait(100ms)
      expect window.shows_all([selected, "A piece has"])
        and read_file("spring/plan.json") == trimmed
    }
  })
}

fn essay_around_bank() -> List<Piece> {
  bank = Piece { ..in_color(titled("Bank", :ad, 0.5)), pin: 3 }
  [cover, promised(essay(3), :uninterrupted), bank, titled("Rain", :poem, 0.5)]
}

test "an essay shares a page with a pin, and moving the pin is previewed" with scenarios {
  scenarios.run(main.main, autostart: false, () => {
    window = Window.open(file_of(essay_around_bank()))
    expect window.shows_all([") 3 unfilled", "₪2,000", "✗ 1 broken"])
    expect window.export()[1..7] == [
      "2,right,1,B,color,essay,1,3,mono,Essay,1",
      "3,left,1,B,color,essay,2,3,color,Essay,0.5",
      "3,left,1,B,color,ad,1,0.5,color,Bank,0.5",
      "4,right,1,A,color,essay,3,3,mono,Essay,1",
      "5,left,1,A,color,essay,4,3,mono,Essay,0.5",
      "5,left,1,A,color,poem,1,0.5,mono,Rain,0.5",
    ]

    window.type_keys(
      down + down + edit_piece([(:pin, retype("5"))]),
      wait_for: "Pin preview Saves ₪600. No new color side.",
    )
    expect window.shows_all(["✓ all kept", "3 Essay 2", "½ Rain │ Essay", "▶½ Bank │"])
  })
}

test "lengths, pins and pages are as they were when the issue is reopened" with scenarios {
  add_essay = add_piece([(:title, "Essay"), (:length, "3"), (:uninterrupted, toggle)])
  add_bank = add_piece([
    (:title, "Bank"),
    (:kind, choose(:ad)),
    (:length, "1/2"),
    (:color, toggle),
    (:pin, "3"),
  ])
  add_rain = add_piece([(:title, "Rain"), (:kind, choose(:poem)), (:length, "0.5")])
  scenarios.run(main.main, autostart: false, () => {
    first = Window.open(file_of([cover]))
    first.type_keys(add_essay, wait_for: "✓ uninterrupted")
    first.type_keys(add_bank, wait_for: "pinned color ad")
    first.type_keys(add_rain, wait_for: "black poem, page 5")
    list = first.export()
    expect first.quit() == 0
    expect read_file("spring/plan.json") == file_of(essay_around_bank())

    second = Window.open()
    expect second.shows("3 unfilled")
    expect not second.shows(stale) and second.export() == list
  })
}

test "pins fill a page, and an edit that would overfill it is refused" with scenarios {
  original = file_of([
    cover,
    titled("Ode", :poem, 1.5),
    in_color(titled("Photo", :other, 2)),
    titled("Haiku", :poem, 0.25),
    Piece { ..titled("Bank", :ad, 0.5), pin: 3 },
    Piece { ..titled("Shop", :ad, 0.25), pin: 5 },
  ])
  refusal = "Another ad is pinned to page 3. Too little room is left."
  scenarios.run(main.main, autostart: false, () => {
    window = Window.open(original)
    expect window.shows_all(["2½ unfilled", "₪2,000", "½ Ode │ Ode", "7 Photo 6", "8 Haiku"])
    add_ad = add_piece([(:title, "New"), (:kind, choose(:ad)), (:length, "3/4"), (:pin, "3")])
    window.type_keys(end + add_ad, wait_for: refusal)
    expect window.shows("Add a piece") and read_file("spring/plan.json") == original

    window.type_keys(
      fill([(:length, retype("1/2"))], from: :pin),
      wait_for: "pinned black ad, page 3",
    )
    expect window.shows_all([
      ") 2 unfilled",
      "4 Ode",
      "½ Bank │░░░unfilled",
      "▶½ New",
      "½ Ode │ Ode",
    ])
    accepted = read_file("spring/plan.json")
    window.type_keys(up + "g", wait_for: refusal)
    expect window.shows("Bank pinned") and read_file("spring/plan.json") == accepted
  })
}

test "a plan whose lengths or pins break the rules is refused, and left alone" with scenarios {
  pieces = essay_around_bank() + [Piece { ..titled("Shop", :ad, 0.25), pin: 3 }]
  (length, reason) = each(("0.3", "must be a multiple of 0.25"), ("0.75", "pinned to page 3"))
  broken = file_of(pieces).replace("0.25", length)
  scenarios.run(main.main, autostart: false, () => {
    write_file("spring/plan.json", broken)
    expect refusal_to_open().contains(reason)
    expect read_file("spring/plan.json") == broken
  })
}

test "the sample opens as it did before quarters, and isn't rewritten" with scenarios {
  scenarios.run(main.main, autostart: false, () => {
    window = Window.open(sample_file)
    expect window.shows("32 pages (4×8 stitched) 2 unfilled ● 2 of 8 sides ₪4,400 ✗ 1 broken")
    rows = csv.rows(window.export().join("\n"), ',')
    expect rows.size == 32 and rows.all(row => row[10] == "1")

    // Each page's kind, and which of its piece's pages it is.
    expect rows.map(row => row[5].first_bytes(1) + row[6]).join(" ")
      == "o1 a1 o1 a1 e1 e2 a1 e3 e4 e5 p1 e1 e2 e3 e4 o1 "
        + "o2 p1 p2 p3 a1 e1 e2 e3 e4 e5 e6 p1 p2 u u a1"
    expect window.quit() == 0
    expect read_file_bytes("spring/plan.json") == sample_file
  })
}
