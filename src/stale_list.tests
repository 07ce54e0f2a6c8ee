// Runs the whole program, to see when it says that pages.csv is out of date.
import server/scenarios { HostProcess, read_file, remove_file, start_command, write_file }
import ./main
import ./screens { down, escape }
import ./windows { press, screen }

const sample: [u8] = embed "../sample/plan.json"
const stale = "PAGE LIST OUT OF DATE"

fn is_warning(window: HostProcess) -> Bool { screen(window).contains(stale) }

// Opens the sample, exports it, and selects the contents on page 3.
fn export_the_sample() -> HostProcess {
  write_file("spring/plan.json", sample)
  window = start_command("spring", has_terminal: true)
  press(window, "", "32 pages")
  expect not is_warning(window)
  press(window, "x", "Wrote pages.csv")
  press(window, down + down, "page 3, printed on 1B")
  expect not is_warning(window)
  window
}

test "the warning follows an edit, an undo, a redo and an export" with scenarios {
  scenarios.run(main.main, autostart: false, () => {
    window = export_the_sample()
    colored = "Costs ₪600 more. Color is now on 1B."
    for (key, notice) in [("c", colored), ("u", "Saves ₪600."), ("r", colored), ("x", "Wrote")] {
      press(window, key, notice)
      expect is_warning(window) == (key is "c" | "r")
    }
  })
}

test "prices, promises and a carried piece aren't in the list, but titles are" with scenarios {
  scenarios.run(main.main, autostart: false, () => {
    window = export_the_sample()
    press(window, "s\t\t\t\x151200\r", "Costs ₪400 more.")
    press(window, "e\t\t\t\t\t\t \r", "✓ left-hand page")
    press(window, "m" + down, "Moving")
    scenarios.wait(3s)
    expect not is_warning(window)
    press(window, escape, "x export")
    press(window, "e!\r", stale)
  })
}

test "she's told at the end, when she reopens, and when someone changes the list" with scenarios {
  scenarios.run(main.main, autostart: false, () => {
    first = export_the_sample()
    exported = read_file("spring/pages.csv")
    first.type_text("cq")
    expect first.wait_for_exit(1s) == 0 and read_file("spring/pages.csv") == exported
    expect first.terminal_output().count("pages.csv is out of date") == 1

    window = start_command("spring", has_terminal: true)
    press(window, "", "32 pages")
    expect is_warning(window)
    press(window, "x", "Wrote")
    expect not is_warning(window)
    write_file("spring/pages.csv", "old")
    scenarios.wait(2s)
    expect is_warning(window)
    remove_file("spring/pages.csv")
    scenarios.wait(2s)
    expect not is_warning(window)
  })
}
