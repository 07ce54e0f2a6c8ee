// pageplan FOLDER
//
// Plans the pages of the magazine issue that's kept in FOLDER.
import cli
import io
import json
import ./app { App }
import ./file_messages
import ./issue_folder { IssueFolder }
import ./list_file
import ./plan_file { BadPiece, PlanFile }
import ./rescued_plans { Rescued }
import ./terminal_loop { State }
import ./words { Reordering }

// Plans the pages of a right-to-left magazine. The issue is kept in FOLDER.
data Options {
  folder: cli.File,
  terminal_bidi: Bool,  // leave Hebrew for the terminal to reorder, if it shows backward
}

Options is cli.Cli { folder as "FOLDER", terminal_bidi as "--terminal-bidi" }

// Says where the plan is if it isn't in plan.json, and prints it if it's in no file.
fn report_unsaved(state: State) {
  State { app, folder } = state
  reason = folder.status.save_error else return
  if folder.rescued_as is none { Console.print(plan_file.encode(app.plan.issue)) }
  Log.line(file_messages.not_saved_at_exit(reason, folder.rescued_as, app.has_edits()))
}

fn main() -> u8 {
  // Only these write, so the claims on them are about the whole program.
  claim never uses files except [files.read, PlanFile.save, list_file.save, rescued_plans.save]

  options = cli.read<Options>("pageplan") catch e { return cli.report(e) }
  path = options.folder.path()
  folder = IssueFolder.open(path) catch e {
    reason: LogLine = match e {
      io.Error(problem) => "{problem}"
      json.Error(problem) => "{problem}"
      BadPiece(bad) => file_messages.bad_piece(bad)
    }

    rescued: Rescued? = rescued_plans.find(path) catch _ { none }
    return io.report(1, file_messages.cannot_open(reason, rescued))
  }

  reordering: Reordering = if options.terminal_bidi { :by_terminal } else { :by_program }
  var state = State { app: App.new(folder.saved_issue(), reordering), folder }
  ending = terminal_loop.run(edit state) catch e {
    report_unsaved(state)
    return io.report(1, "pageplan: can't use the terminal: {e}")
  }

  state.folder.compare_list(state.app.plan)
  if file_messages.stale_list_at_exit(state.folder.status.list) is some(line) { Log.line(line) }
  report_unsaved(state)
  if state.folder.status.save_error is not none { return 1 }

  match ending {
    :quit => 0
    :interrupted => 130  // as a shell reports Ctrl-C
  }
}
