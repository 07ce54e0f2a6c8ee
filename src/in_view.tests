// Checks that the warnings about the files stay in view, whatever else is on the screen.
import server/scenarios { HostProcess, write_file }
import ./main
import ./rescues { disturb, open_window }
import ./samples { sample_file }
import ./screens { down, escape }
import ./windows { press, screen }

const headings = ["NOT SAVED", "PAGE LIST OUT OF DATE", "RESCUED PLAN"]

const piece_fields = [
  "Title",
  "Kind",
  "Length",
  "Ink",
  "Pin to page",
  "Promises",
  "left-hand page",
  "center spread",
  "back cover",
  "faces editorial",
  "uninterrupted",
  "Starts on page",
  "Starts by page",
]

// Types the keys, and then the screen has to show the text and all three warnings.
fn press_with_warnings(window: HostProcess, keys: Str, expected: Str) {
  press(window, keys, expected)
  shown = screen(window)
  for heading in headings { expect shown.count(heading) == 1 }
  expect not shown.contains("already saved")
}

test "all three warnings stay in view beside the help, the forms and a carried piece"
    with scenarios {
  scenarios.run(main.main, autostart: false, () => {
    write_file("spring/plan.json", sample_file)
    write_file("spring/unsaved-1799364860123.json", sample_file)
    window = open_window()
    press(window, "xc", "black other")
    _ = disturb()
    scenarios.wait(2s)
    for (keys, expected) in [
      ("", "a add"),
      ("?", "Keys and marks"),
      ("\t", "Sharing a page"),
      ("\t", "The back cover"),
      (escape, "a add"),
      ("s", "₪ a color side"),
      (escape, "a add"),
      ("m" + down, "Moving"),
      (escape, "a add"),
      (each("a", "e"), "▶ Title"),
    ] {
      press_with_warnings(window, keys, expected)
    }

    for field in piece_fields[1..] {
      press_with_warnings(window, down, field)
      expect screen(window).lines().any(line => {
        line.cut_text("│ ▶").1 is some(rest) and rest.contains(field)
      })
    }

    press_with_warnings(
      window,
      "\tRain\t\t\x150\r",
      "The length has to be a multiple of ¼, from ¼ to 9,999.",
    )
  })
}
