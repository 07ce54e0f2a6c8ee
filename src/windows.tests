// Helpers for the tests that run the whole program on a simulated machine. The issue's folder is
// always spring, and the screen is 80 by 24.
import extra/tui
import server/scenarios {
  HostProcess, becomes_true, main_host, read_file, start_command, write_file,
}

pub const stale = "PAGE LIST OUT OF DATE"

// Opens a window on the issue, and waits for it to be drawn.
pub fn open_window() -> HostProcess {
  window = start_command("spring", has_terminal: true)
  press(window, "", "unfilled")
  window
}

pub fn open_plan(contents: [u8]) -> HostProcess {
  write_file("spring/plan.json", contents)
  window = start_command("spring", has_terminal: true)
  press(window, "", "stitched")
  window
}

pub fn screen(window: HostProcess) -> Text {
  var pane = tui.Pane.new(80, 24, 0)
  _ = pane.push(window.terminal_output().bytes)
  pane.frame(0).text()
}

// Types the keys, and waits for the screen to show the text.
pub fn press(window: HostProcess, keys: Str, expected: Str) {
  window.type_text(keys)
  expect becomes_true(1s, () => screen(window).contains(expected))
}

// Returns whether the screen has all of these, with each run of spaces taken as one.
pub fn shows(window: HostProcess, texts: [Str]) -> Bool {
  shown = screen(window).words().list().join(" ")
  texts.all(text => shown.contains(text))
}

// Exports the list, and returns its lines without the headings.
pub fn exported(window: HostProcess) -> List<Text> {
  press(window, "x", "Wrote pages.csv")
  list = read_file("spring/pages.csv") else panic("it was exported")
  list.lines()[1..].map(line => "{line}")
}

pub fn quit(window: HostProcess) {
  window.type_text("q")
  expect window.wait_for_exit(1s) == 0
}

// Adds a blank line to plan.json from outside, and returns what it then holds.
pub fn disturb() -> Text {
  text = (read_file("spring/plan.json") else panic("there's a plan")) + "\n"
  write_file("spring/plan.json", text)
  text
}

// Returns the name and the contents of each unsaved-….json.
pub fn rescued_files() -> Map<Text, Text> {
  var files = Map<Text, Text>()
  for path in main_host().edit_disk(disk => disk.files.keys()).sorted() {
    if path.strip_prefix("spring/") is some(name)
        and name.starts_with("unsaved-")
        and name.ends_with(".json") {
      files[name] = read_file(path) else panic("it's listed")
    }
  }

  files
}
