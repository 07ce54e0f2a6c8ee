// Decides where on the screen each warning about the files goes.
import extra/tui { Run }
import ./app { App }
import ./file_messages
import ./issue_folder { FileStatus }
import ./styles
import ./words

// At 24 rows a dialog leaves just the first two and the last two. So the list's warning has the
// second, and while a dialog is open the other two share the last.
pub data FileWarnings {
  second_row: Text?,
  above_table: Run? = none,
  // This takes the place of the rule below the table.
  below_table: Text? = none,
  // This takes the place of the list of keys, which do nothing while a dialog is open.
  last_row: List<Run>? = none,
}

pub fn FileWarnings.of(files: FileStatus, app: App) -> FileWarnings {
  stale = file_messages.stale_list(files.list)
  rescued = files.rescued.map(found => {
    name = words.title(found.newest, found.newest.size, app.reordering)
    Run { text: file_messages.rescued_plan(name, found.others), style: styles.warning }
  })

  if not app.has_dialog() {
    unsaved = files.save_error.map(reason => file_messages.not_saved_because(reason))
    return FileWarnings { second_row: stale, above_table: rescued, below_table: unsaved }
  }

  // A save's reason is left out, since its path may be long enough to fill the row.
  var last_row = List<Run>()
  if files.save_error is not none {
    last_row.push(Run { text: "{file_messages.not_saved}  ", style: styles.bad })
  }

  if rescued is some(run) { last_row.push(run) }
  FileWarnings { second_row: stale, last_row }
}
