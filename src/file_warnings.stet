// Decides where on the screen each warning about the files goes.
import extra/tui { Run }
import ./app { App }
import ./file_messages
import ./issue_folder { FileStatus }
import ./styles
import ./words

// At 24 rows a dialog leaves just the first two and the last two. So the list's warning has the
// second, and while a dialog is open the other two share the last.
pub data FileWarnings {
  // Each begins a line of its own.
  above_table: List<Run>,
  // This takes the place of the rule below the table.
  below_table: Run? = none,
  // This takes the place of the list of keys, which do nothing while a dialog is open.
  last_row: List<Run>? = none,
}

pub fn FileWarnings.of(files: FileStatus, app: App) -> FileWarnings {
  stale = file_messages.stale_list(files.list).map(text => Run { text, style: styles.bad })
  rescued = files.rescued.map(found => {
    name = words.title(found.newest, found.newest.size, app.reordering)
    Run { text: file_messages.rescued_plan(name, found.others), style: styles.warning }
  })

  if app.has_dialog() {
    // The reason is left out, since its path may be long enough to fill the row.
    unsaved =
      files.save_error.map(_ => Run { text: "{file_messages.not_saved}  ", style: styles.bad })
    FileWarnings { above_table: present([stale]), last_row: present([unsaved, rescued]) }
  } else {
    unsaved = files.save_error.map(reason => Run {
      text: file_messages.not_saved_because(reason),
      style: styles.bad,
    })

    FileWarnings { above_table: present([stale, rescued]), below_table: unsaved }
  }
}

fn present(warnings: [Run?]) -> List<Run> { warnings.filter_map(warning => warning) }
