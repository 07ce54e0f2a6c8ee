// pageplan FOLDER
//
// Plans the pages of the magazine issue that's kept in FOLDER.
import cli
import io
import json
import screen_io { ScreenIo }
import system
import terminal
import extra/term_ui as ui
import ./app { App, ListStatus }
import ./list_file
import ./plan { Plan }
import ./plan_file { BadPiece, OutsideChange, PlanFile }
import ./rescued_plans { Rescued }
import ./view
import ./words

// Plans the pages of a right-to-left magazine. The issue is kept in FOLDER.
data Options {
  folder: cli.File,
  terminal_bidi: Bool,  // leave Hebrew for the terminal to reorder, if it shows backward
}

Options is cli.Cli { folder as "FOLDER", terminal_bidi as "--terminal-bidi" }

// How long the program has to finish after a signal such as SIGTERM.
const time_to_stop = 5s

// ECMA-48's bidirectional support mode. A terminal that reordered whole rows would mix the table's
// columns with the spreads.
const stop_reordering = "\x1b[8l"
const resume_reordering = "\x1b[8h"

// This leaves time to notice and draw someone else's change to a file within two seconds.
const watch_interval = 1s

// `compared` is the plan that the page list was last compared with, if it has been since it was
// exported. `unsaved` is set at the end.
type State { app: App, file: PlanFile, compared: Frozen<Plan>? = none, unsaved: Unsaved? = none }

// Why plan.json doesn't hold the plan, and the file that does, if the folder could take one.
data Unsaved { reason: io.Error, rescued_as: Text? }

// Saves each edit before it's drawn. The editor can go on working after a failure. It also saves on
// a timer, which retries a save that failed, and notices if someone else has changed the file.
fn autosave(folder: Path, edit state: State) {
  is_due = ui.every("save", watch_interval)
  if is_due or (state.app.save_error is none and state.app.plan.issue != state.file.issue) {
    state.app.save_error = none
    state.file.save(folder, state.app.plan.issue) catch e {
      state.app.save_error = "{e.unquoted()}"
    }
  }
}

// The list is read first, so if it's another window's, that window's plan is seen too.
fn list_status(folder: Path, state: State) -> ListStatus {
  if not list_file.is_stale(folder, state.app.plan) { return :current }
  change = state.file.outside_change(folder) catch _ { OutsideChange.replaced }
  :stale(change)
}

// Compares the page list with each new plan before that's drawn, and again on a timer.
fn watch_list(folder: Path, edit state: State) {
  is_due = ui.every("list", watch_interval)
  if is_due or state.compared?.issue != state.app.plan.issue {
    state.app.list = list_status(folder, state)
    state.compared = state.app.plan
  }
}

// While the folder can't be listed, what was last found there stays on the screen.
fn watch_rescued(folder: Path, edit app: App) {
  if ui.every("rescued", watch_interval) {
    app.rescued = rescued_plans.find(folder) catch _ { return }
  }
}

fn export(folder: Path, file: PlanFile, edit app: App) {
  app.wants_export = false
  list_file.save(folder, app.plan, file) catch e {
    reason: Text = match e {
      OutsideChange(_) => "someone else has changed plan.json. Quit and reopen to see it."
      io.Error(problem) => problem.unquoted()
    }

    return app.warn("NOT EXPORTED: {reason}")
  }

  app.note_export(list_file.name)
}

// Saves the plan for the last time, beside plan.json if it can't go there.
fn save_or_rescue(folder: Path, edit state: State) {
  issue = state.app.plan.issue
  state.file.save(folder, issue) catch reason {
    rescued_as: Text? = rescued_plans.save(folder, issue) catch _ { none }
    state.unsaved = Unsaved { reason, rescued_as }
  }
}

// Says where the plan is, and prints it if it's in no file.
fn report_unsaved(app: App, unsaved: Unsaved) -> u8 {
  Unsaved { reason, rescued_as } = unsaved
  aside: LogLine = if app.has_edits() { "" } else { " (this window made no edits)" }
  name = rescued_as else {
    Console.print(plan_file.encode(app.plan.issue))
    return io.report(1, "pageplan: can't save the plan, so it's printed above{aside}: {reason}")
  }

  io.report(1, "pageplan: can't save the plan, so it's in {name} instead{aside}: {reason}")
}

// Takes over the terminal, runs the view until it ends, keeps the plan, and puts the terminal back.
fn run_on_screen(folder: Path, edit state: State) -> ui.Ending {
  reorders = state.app.reordering is :by_program
  (ending, received) = terminal.full_screen(time_to_stop, screen => with ScreenIo = screen.io() {
    if reorders { Stdout.write(stop_reordering) }
    ended = ui.run(edit state, (edit draft, edit provider) => with ui.View = edit provider {
      autosave(folder, edit draft)
      watch_list(folder, edit draft)
      watch_rescued(folder, edit draft.app)
      view.show(edit draft.app)
      if draft.app.wants_export {
        export(folder, draft.file, edit draft.app)
        draft.compared = none
      }
    })

    // Once the terminal is put back, a Ctrl-C or a hangup would end the program at once.
    as_cleanup(() => save_or_rescue(folder, edit state))
    if reorders { Stdout.write(resume_reordering) }
    ended
  })

  // If a signal stopped the program, it exits by that signal once main has returned.
  if received is some(signal) { Signals.exit_with_signal(signal) }
  ending
}

fn main() -> u8 {
  // Only these write, so the claims on them are about the whole program.
  claim never uses files except [files.read, PlanFile.save, list_file.save, rescued_plans.save]

  options = cli.read<Options>("pageplan") catch e { return cli.report(e) }
  folder = options.folder.path()
  rescued: Rescued? = rescued_plans.find(folder) catch _ { none }
  file = PlanFile.open(folder) catch e {
    reason: LogLine = match e {
      io.Error(problem) => "{problem}"
      json.Error(problem) => "{problem}"
      BadPiece(bad) => "piece {bad.number}: {system.unquoted_line(bad.refusal.message())}"
    }

    aside: LogLine = if rescued is some(found) {
      ". There's a {system.unquoted_line(words.rescued_plans(found.newest, found.others))}"
    } else {
      ""
    }

    return io.report(1, "pageplan: can't open plan.json: {reason}{aside}")
  }

  var app = App.new(file.issue, if options.terminal_bidi { :by_terminal } else { :by_program })
  app.rescued = rescued
  var state = State { app, file }
  ending = run_on_screen(folder, edit state) catch e {
    if state.unsaved is some(unsaved) { _ = report_unsaved(state.app, unsaved) }
    return io.report(1, "pageplan: can't use the terminal: {e}")
  }

  match list_status(folder, state) {
    :current => {}
    :stale(:untouched | :removed) =>
      Log.line("pageplan: pages.csv is out of date. Open the issue and press x to export it again.")
    :stale(:replaced) => Log.line(
      "pageplan: pages.csv is out of date for this window, but plan.json may have a newer plan."
    )
  }

  if state.unsaved is some(unsaved) { return report_unsaved(state.app, unsaved) }

  match ending {
    :quit => 0
    :interrupted => 130  // as a shell reports Ctrl-C
  }
}
