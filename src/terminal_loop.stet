// Runs the view on the terminal, and keeps the issue's folder in step with it.
import io
import screen_io { ScreenIo }
import terminal
import extra/term_ui as ui
import ./app { App }
import ./file_messages
import ./issue_folder { IssueFolder }
import ./list_file
import ./plan { Plan }
import ./plan_file { OutsideChange }
import ./view

// How long the program has to finish after a signal such as SIGTERM.
const time_to_stop = 5s

// ECMA-48's bidirectional support mode. A terminal that reordered whole rows would mix the table's
// columns with the spreads.
const stop_reordering = "\x1b[8l"
const resume_reordering = "\x1b[8h"

// This leaves time to notice and draw someone else's change to a file within two seconds.
const watch_interval = 1s

pub data State { app: App, folder: IssueFolder }

// Takes over the terminal, runs the view until it ends, keeps the plan, and puts the terminal back.
pub fn run(edit state: State) -> ui.Ending {
  reorders = state.app.reordering is :by_program
  (ending, received) = terminal.full_screen(time_to_stop, screen => with ScreenIo = screen.io() {
    if reorders { Stdout.write(stop_reordering) }
    ended = ui.run(edit state, (edit draft, edit provider) => with ui.View = edit provider {
      run_pass(edit draft)
    })

    // Once the terminal is put back, a Ctrl-C or a hangup would end the program at once.
    as_cleanup(() => state.folder.save_or_rescue(state.app.plan.issue))
    if reorders { Stdout.write(resume_reordering) }
    ended
  })

  // If a signal stopped the program, it exits by that signal once main has returned.
  if received is some(signal) { Signals.exit_with_signal(signal) }
  ending
}

// This runs several times for each key and each timer.
fn run_pass(edit state: State) {
  watch_files(edit state.folder, state.app.plan)
  view.show(edit state.app, state.folder.status)
  if state.app.wants_export { export(edit state.folder, edit state.app) }
}

// Each edit is saved, and compared with the page list, before it's drawn. The timers retry a save
// that failed, and notice what others have done.
fn watch_files(edit folder: IssueFolder, plan: Frozen<Plan>) {
  if ui.every("save", watch_interval) { folder.save(plan.issue) }
  folder.save_if_edited(plan.issue)

  if ui.every("list", watch_interval) { folder.compare_list(plan) }
  folder.compare_list_if_edited(plan)

  if ui.every("rescued", watch_interval) { folder.look_for_rescued() }
}

fn export(edit folder: IssueFolder, edit app: App) {
  app.wants_export = false
  folder.export(app.plan) catch e {
    reason: Text = match e {
      OutsideChange(_) => file_messages.plan_was_replaced
      io.Error(problem) => problem.unquoted()
    }

    return app.warn(file_messages.not_exported(reason))
  }

  app.note_export(list_file.name)
}
