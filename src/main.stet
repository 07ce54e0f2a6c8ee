// pageplan FOLDER
//
// Plans the pages of the magazine issue that's kept in FOLDER.
import cli
import io
import json
import screen_io { ScreenIo }
import system
import terminal
import extra/term_ui as ui
import ./app { App }
import ./plan_file { BadPiece, PlanFile }
import ./view

// Plans the pages of a right-to-left magazine. The issue is kept in FOLDER.
data Options {
  folder: cli.File,
  terminal_bidi: Bool,  // leave Hebrew for the terminal to reorder, if it shows backward
}

Options is cli.Cli { folder as "FOLDER", terminal_bidi as "--terminal-bidi" }

// How long the program has to finish after a signal such as SIGTERM.
const time_to_stop = 5s

// ECMA-48's bidirectional support mode. A terminal that reordered whole rows would mix the table's
// columns with the spreads.
const stop_reordering = "\x1b[8l"
const resume_reordering = "\x1b[8h"

// Takes over the terminal, runs the view until it ends, and then puts the terminal back.
fn run_on_screen(edit app: App) -> ui.Ending {
  (ending, received) = terminal.full_screen(time_to_stop, screen => with ScreenIo = screen.io() {
    if app.reordering is :by_program { Stdout.write(stop_reordering) }
    ended = ui.run(edit app, (edit draft, edit provider) => with ui.View = edit provider {
      view.show(edit draft)
    })

    if app.reordering is :by_program { Stdout.write(resume_reordering) }
    ended
  })

  // If a signal stopped the program, it exits by that signal once main has returned.
  if received is some(signal) { Signals.exit_with_signal(signal) }
  ending
}

fn main() -> u8 {
  options = cli.read<Options>("pageplan") catch e { return cli.report(e) }
  file = PlanFile.open(options.folder.path()) catch e {
    reason: LogLine = match e {
      io.Error(problem) => "{problem}"
      json.Error(problem) => "{problem}"
      BadPiece(bad) => "piece {bad.number}: {system.unquoted_line(bad.refusal.message())}"
    }

    return io.report(1, "pageplan: can't open plan.json: {reason}")
  }

  var app = App.new(file.issue, if options.terminal_bidi { :by_terminal } else { :by_program })
  ending = run_on_screen(edit app) catch e {
    return io.report(1, "pageplan: can't use the terminal: {e}")
  }

  match ending {
    :quit => 0
    :interrupted => 130  // as a shell reports Ctrl-C
  }
}
