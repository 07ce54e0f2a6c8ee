// pageplan FOLDER
//
// Plans the pages of the magazine issue that's kept in FOLDER.
import cli
import io
import json
import screen_io { ScreenIo }
import system
import terminal
import extra/term_ui as ui
import ./app { App }
import ./file_messages
import ./issue_folder { IssueFolder }
import ./list_file
import ./plan { Plan }
import ./plan_file { BadPiece, OutsideChange, PlanFile }
import ./rescued_plans { Rescued }
import ./view
import ./words

// Plans the pages of a right-to-left magazine. The issue is kept in FOLDER.
data Options {
  folder: cli.File,
  terminal_bidi: Bool,  // leave Hebrew for the terminal to reorder, if it shows backward
}

Options is cli.Cli { folder as "FOLDER", terminal_bidi as "--terminal-bidi" }

// How long the program has to finish after a signal such as SIGTERM.
const time_to_stop = 5s

// ECMA-48's bidirectional support mode. A terminal that reordered whole rows would mix the table's
// columns with the spreads.
const stop_reordering = "\x1b[8l"
const resume_reordering = "\x1b[8h"

// This leaves time to notice and draw someone else's change to a file within two seconds.
const watch_interval = 1s

type State { app: App, folder: IssueFolder }

// Each edit is saved, and compared with the page list, before it's drawn. The timers retry a save
// that failed, and notice what others have done.
fn watch_files(edit folder: IssueFolder, plan: Frozen<Plan>) {
  if ui.every("save", watch_interval) { folder.save(plan.issue) }
  folder.save_if_edited(plan.issue)

  if ui.every("list", watch_interval) { folder.compare_list(plan) }
  folder.compare_list_if_edited(plan)

  if ui.every("rescued", watch_interval) { folder.look_for_rescued() }
}

fn export(edit folder: IssueFolder, edit app: App) {
  app.wants_export = false
  folder.export(app.plan) catch e {
    reason: Text = match e {
      OutsideChange(_) => file_messages.plan_was_replaced
      io.Error(problem) => problem.unquoted()
    }

    return app.warn(file_messages.not_exported(reason))
  }

  app.note_export(list_file.name)
}

// This runs several times for each key and each timer.
fn run_pass(edit state: State) {
  watch_files(edit state.folder, state.app.plan)
  view.show(edit state.app, state.folder.status)
  if state.app.wants_export { export(edit state.folder, edit state.app) }
}

// Says where the plan is if it isn't in plan.json, and prints it if it's in no file.
fn report_unsaved(app: App, folder: IssueFolder) {
  reason = folder.status.save_error else return
  if folder.rescued_as is none { Console.print(plan_file.encode(app.plan.issue)) }
  Log.line(file_messages.not_saved_at_exit(reason, folder.rescued_as, app.has_edits()))
}

// Takes over the terminal, runs the view until it ends, keeps the plan, and puts the terminal back.
fn run_on_screen(edit state: State) -> ui.Ending {
  reorders = state.app.reordering is :by_program
  (ending, received) = terminal.full_screen(time_to_stop, screen => with ScreenIo = screen.io() {
    if reorders { Stdout.write(stop_reordering) }
    ended = ui.run(edit state, (edit draft, edit provider) => with ui.View = edit provider {
      run_pass(edit draft)
    })

    // Once the terminal is put back, a Ctrl-C or a hangup would end the program at once.
    as_cleanup(() => state.folder.save_or_rescue(state.app.plan.issue))
    if reorders { Stdout.write(resume_reordering) }
    ended
  })

  // If a signal stopped the program, it exits by that signal once main has returned.
  if received is some(signal) { Signals.exit_with_signal(signal) }
  ending
}

fn main() -> u8 {
  // Only these write, so the claims on them are about the whole program.
  claim never uses files except [files.read, PlanFile.save, list_file.save, rescued_plans.save]

  options = cli.read<Options>("pageplan") catch e { return cli.report(e) }
  path = options.folder.path()
  folder = IssueFolder.open(path) catch e {
    reason: LogLine = match e {
      io.Error(problem) => "{problem}"
      json.Error(problem) => "{problem}"
      BadPiece(bad) => file_messages.bad_piece(bad)
    }

    rescued: Rescued? = rescued_plans.find(path) catch _ { none }
    return io.report(1, file_messages.cannot_open(reason, rescued))
  }

  app = App.new(
    folder.saved_issue(),
    if options.terminal_bidi { :by_terminal } else { :by_program },
  )
  var state = State { app, folder }
  ending = run_on_screen(edit state) catch e {
    report_unsaved(state.app, state.folder)
    return io.report(1, "pageplan: can't use the terminal: {e}")
  }

  state.folder.compare_list(state.app.plan)
  if file_messages.stale_list_at_exit(state.folder.status.list) is some(line) { Log.line(line) }
  report_unsaved(state.app, state.folder)
  if state.folder.status.save_error is not none { return 1 }

  match ending {
    :quit => 0
    :interrupted => 130  // as a shell reports Ctrl-C
  }
}
