// Helpers for the tests that run the whole program on a simulated machine. The issue's folder is
// always spring, and the screen is 80 by 24.
import extra/tui
import server/scenarios {
  HostProcess, becomes_true, main_host, read_file, start_command, write_file,
}
import ./screens { has_line_with }

pub const stale = "PAGE LIST OUT OF DATE"

// These tell a terminal to stop its own reordering of Hebrew, and to resume it.
pub const stop_reordering = "\x1b[8l"
pub const resume_reordering = "\x1b[8h"

// One running copy of the program.
pub type Window { pub process: HostProcess }

// Starts the program, and waits for it to be drawn. If there's a `plan`, it's written first.
pub fn Window.open(plan: [u8]? = none, arguments: Str = "spring") -> Window {
  if plan is some(contents) { write_file("spring/plan.json", contents) }
  window = Window { process: start_command(arguments, has_terminal: true) }
  window.wait_for("unfilled")
  window
}

// Returns what the program says as it refuses to open the issue.
pub fn refusal_to_open() -> Text {
  process = start_command("spring", has_terminal: true)
  expect process.wait_for_exit(1s) == 1
  process.terminal_output()
}

// Returns all that the program has sent to its terminal, including its closing messages.
pub fn Window.output(self) -> Text { @process.terminal_output() }

// Returns what's on the screen now.
pub fn Window.text(self) -> Text {
  var pane = tui.Pane.new(80, 24, 0)
  _ = pane.push(@output().bytes)
  pane.frame(0).text()
}

pub fn Window.shows(self, text: Str) -> Bool { has_line_with(@text(), text) }

pub fn Window.shows_all(self, texts: [Str]) -> Bool {
  shown = @text()
  texts.all(text => has_line_with(shown, text))
}

// Unlike `shows`, this counts every space.
pub fn Window.wait_for(self, text: Str) { expect becomes_true(1s, () => @text().contains(text)) }

pub fn Window.type_keys(self, keys: Str, wait_for: Str? = none) {
  @process.type_text(keys)
  if wait_for is some(text) { @wait_for(text) }
}

// Returns the exit code, or none if the program keeps running.
pub fn Window.wait_for_exit(self, time: Duration = 1s) -> Int? { @process.wait_for_exit(time) }

pub fn Window.quit(self) -> Int? {
  @type_keys("q")
  @wait_for_exit()
}

// Exports the list, and returns its lines without the headings.
pub fn Window.export(self) -> List<Text> {
  @type_keys("x", wait_for: "Wrote pages.csv")
  list = read_file("spring/pages.csv") else panic("it was exported")
  list.lines()[1..].map(line => "{line}")
}

// Adds a blank line to plan.json from outside, and returns what it then holds.
pub fn disturb() -> Text {
  text = (read_file("spring/plan.json") else panic("there's a plan")) + "\n"
  write_file("spring/plan.json", text)
  text
}

// Returns the name and the contents of each unsaved-….json.
pub fn rescued_files() -> Map<Text, Text> {
  var files = Map<Text, Text>()
  for path in main_host().edit_disk(disk => disk.files.keys()).sorted() {
    if path.strip_prefix("spring/") is some(name)
        and name.starts_with("unsaved-")
        and name.ends_with(".json") {
      files[name] = read_file(path) else panic("it's listed")
    }
  }

  files
}
