// Runs whole copies of the program, to see what becomes of a plan that plan.json doesn't hold.
import server/scenarios { HostProcess, main_host, read_file, start_command, write_file }
import ./main
import ./samples { sample_file }
import ./windows { press }

// Opens a window on the issue, and waits for it to be drawn.
pub fn open_window() -> HostProcess {
  window = start_command("spring", has_terminal: true)
  press(window, "", "unfilled")
  window
}

// Adds a blank line to plan.json from outside, and returns what it then holds.
pub fn disturb() -> Text {
  text = (read_file("spring/plan.json") else panic("there's a plan")) + "\n"
  write_file("spring/plan.json", text)
  text
}

// Returns the name and the contents of each unsaved-….json.
pub fn rescued_files() -> Map<Text, Text> {
  var files = Map<Text, Text>()
  for path in main_host().edit_disk(disk => disk.files.keys()).sorted() {
    if path.strip_prefix("spring/") is some(name)
        and name.starts_with("unsaved-")
        and name.ends_with(".json") {
      files[name] = read_file(path) else panic("it's listed")
    }
  }

  files
}

// The simulated machine runs one program at a time, so no two would read the same millisecond.
fn crowd_the_clock() { main_host().set_clock_speed(1) }

test "two unsaved windows that quit together each leave a file" with scenarios {
  scenarios.run(main.main, autostart: false, () => {
    write_file("spring/plan.json", sample_file)
    windows = [open_window(), open_window()]
    theirs = disturb()
    press(windows[0], "aRain\r", "NOT SAVED")
    press(windows[1], "aDusk\r", "NOT SAVED")
    crowd_the_clock()
    for window in windows { window.type_text("q") }
    for window in windows {
      expect window.wait_for_exit(1s) == 1 and not window.terminal_output().contains("\"pieces\"")
    }

    found = rescued_files().values().map(plan => (plan.contains("Rain"), plan.contains("Dusk")))
    expect found.sorted() == [(false, true), (true, false)]
    expect read_file("spring/plan.json") == theirs
  })
}

test "closing the terminal just after q doesn't stop the rescue" with scenarios {
  scenarios.run(main.main, autostart: false, () => {
    write_file("spring/plan.json", sample_file)
    window = open_window()
    _ = disturb()
    press(window, "aRain\r", "NOT SAVED")
    window.type_text("q")
    scenarios.wait(each(0..10) * 1ms)
    window.signal(:hup)
    expect window.wait_for_exit(1s) is not none
    expect rescued_files().values() is [plan] and plan.contains("Rain")
  })
}
