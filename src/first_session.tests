// Runs the example in README.md.
import server/scenarios { read_file }
import ./keyboard { down, escape }
import ./main
import ./samples { sample_file }
import ./windows { Window }

test "the first session opens the sample, weighs a move and exports the list" with scenarios {
  scenarios.run(main.main, autostart: false, () => {
    window = Window.open(sample_file)
    expect window.shows("32 pages (4×8 stitched) 2 unfilled ● 2 of 8 sides ₪4,400 ✗ 1 broken")
    window.type_keys(down.repeat(3), wait_for: "color ad, page 4")
    expect window.shows("essay 5 ✓ ●3B")
    window.type_keys("m" + down, wait_for: "Costs ₪600 more. Puts color on mono 3B.")
    expect window.shows("color ad, page 10")
    window.type_keys(escape, wait_for: "₪4,400")
    window.type_keys("x", wait_for: "Wrote pages.csv, with 2 unfilled pages and 1 broken promise.")
    expect window.quit() == 0 and read_file("spring/pages.csv") is not none
  })
}
