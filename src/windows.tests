// Runs whole copies of the program on a simulated machine.
import extra/tui
import server/scenarios {
  HostProcess, becomes_true, read_file, remove_file, start_command, write_file,
}
import ./main
import ./plan_file
import ./samples { essay, issue_of }

fn screen(window: HostProcess) -> Text {
  var pane = tui.Pane.new(80, 24, 0)
  _ = pane.push(window.terminal_output().bytes)
  pane.frame(0).text()
}

// Types the keys, and waits for the screen to show the text.
fn press(window: HostProcess, keys: Str, expected: Str) {
  window.type_text(keys)
  expect becomes_true(1s, () => screen(window).contains(expected))
}

fn plan_with_essay(length: Int) -> Text { plan_file.encode(issue_of([essay(length)])) }

// Returns what's in the file that a window named as it ended, if it named one.
fn rescued_plan(window: HostProcess) -> Text? {
  output = window.terminal_output()
  rest = try output.cut_text("unsaved-").1
  read_file("spring/unsaved-{rest.cut('.').0}.json")
}

test "an edit that's on the screen survives a kill" with scenarios {
  scenarios.run(main.main, autostart: false, () => {
    write_file("spring/plan.json", plan_with_essay(3))
    window = start_command("spring", has_terminal: true)
    press(window, "+", "pages 1-4")
    window.signal(:kill)
    press(start_command("spring", has_terminal: true), "", "pages 1-4")
  })
}

test "when two windows edit one issue, the second is told, and both plans are kept" with scenarios {
  scenarios.run(main.main, autostart: false, () => {
    write_file("spring/plan.json", plan_with_essay(3))
    first = start_command("spring", has_terminal: true)
    second = start_command("spring", has_terminal: true)
    press(second, "", "pages 1-3")
    press(first, "+", "pages 1-4")
    press(second, "-", "NOT SAVED")
    second.type_text("q")
    expect second.wait_for_exit(1s) == 1
    expect read_file("spring/plan.json") == plan_with_essay(4)
    expect rescued_plan(second) == plan_with_essay(2)
  })
}

test "a saved plan that's then replaced or removed isn't lost in silence" with scenarios {
  (is_removed, keys) = (each(false, true), each("", "+u"))
  scenarios.run(main.main, autostart: false, () => {
    write_file("spring/plan.json", plan_with_essay(3))
    window = start_command("spring", has_terminal: true)
    press(window, "+", "pages 1-4")
    if is_removed {
      remove_file("spring/plan.json")
    } else {
      write_file("spring/plan.json", plan_with_essay(3))
    }

    window.type_text(keys)
    scenarios.wait(3s)
    expect screen(window).contains("NOT SAVED")
    window.type_text("q")
    expect window.wait_for_exit(1s) == 1 and rescued_plan(window) == plan_with_essay(4)
  })
}
