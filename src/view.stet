// The whole screen, and what each key does.
import extra/term_ui as ui
import extra/tui { Run }
import ./app { App }
import ./bill { Bill }
import ./file_warnings { FileWarnings }
import ./forecasts { Forecast }
import ./form_view
import ./help_view
import ./issue_folder { FileStatus }
import ./keys
import ./lengths
import ./pane_view
import ./piece { whole_page }
import ./plan { Plan }
import ./promises
import ./styles
import ./table_view
import ./words

// This runs again after every key, so change the state only inside a handler.
pub fn show(edit app: App, files: FileStatus) {
  warnings = FileWarnings.of(files, app)
  summary(app.shown_plan())
  if warnings.second_row is some(text) { ui.text(text, style: styles.bad) }
  if warnings.above_table is some(run) { ui.styled_text([run]) }

  ui.row(height: :fill, gap: 1, () => {
    table_view.show(edit app)
    pane_view.show(edit app)
  })

  // What's below the table wraps, so that no warning is cut off.
  if warnings.below_table is some(text) { ui.text(text, style: styles.bad) } else { ui.separator() }
  selected_piece(app)
  if app.preview is some(preview) {
    is_carried = preview.cause is :carry
    preview_warning(if is_carried { "Moving ↑↓" } else { "Pin preview" }, preview.forecast)
    if is_carried { carry_keys(edit app) } else { pin_keys(edit app) }
  } else {
    ui.text(
      app.notice.text,
      style: if app.notice.is_warning { styles.warning } else { styles.plain },
    )
    table_keys(edit app)
  }

  if warnings.last_row is some(runs) { ui.styled_text(runs, wraps: false) } else { ui.key_help() }
  form_view.show(edit app)
  help_view.show(edit app, is_saved: files.save_error is none)

  // Ctrl-Z undoes. Suspending would leave the shell with its Hebrew reordering turned off.
  ui.intercept_keys(event => {
    if event is not :key(:char('z'), :ctrl) { return false }
    if app.preview is none and not app.has_dialog() { app.undo() }
    true
  })
}

fn carry_keys(edit app: App) {
  if ui.is_pressed(:enter, help: "drop it here")
      or ui.is_pressed(:char(' '))
      or keys.is_pressed('m') {
    app.confirm_preview()
  }

  if ui.is_pressed(:escape, help: "put it back") or keys.is_pressed('q') { app.cancel_preview() }
}

fn pin_keys(edit app: App) {
  if ui.is_pressed(:enter, help: "make this change") { app.confirm_preview() }
  if ui.is_pressed(:escape, help: "go back") or keys.is_pressed('q') { app.cancel_preview() }
}

fn table_keys(edit app: App) {
  if keys.is_pressed('a', help: "add") { app.start_adding() }
  if keys.is_pressed('e', help: "edit") or ui.is_pressed(:enter) { app.start_editing() }
  if keys.is_pressed('m', help: "move") or ui.is_pressed(:char(' ')) { app.pick_up() }
  if ui.is_pressed(:char('+')) or ui.is_pressed(:char('=')) { app.lengthen(whole_page) }
  if ui.is_pressed(:char('-')) { app.lengthen(-whole_page) }
  if keys.is_pressed('g') { app.lengthen(1) }
  if keys.is_pressed('t') { app.lengthen(-1) }
  if keys.is_pressed('c', help: "color") { app.toggle_color() }
  if keys.is_pressed('p', help: "pin") { app.toggle_pin() }
  if keys.is_pressed('d') or ui.is_pressed(:delete) { app.delete_selected() }
  if keys.is_pressed('s') { app.start_press_setup() }
  if keys.is_pressed('u', help: "undo") { app.undo() }
  if keys.is_pressed('r') { app.redo() }
  if keys.is_pressed('x', help: "export") { app.wants_export = true }
  if ui.is_pressed(:char('?'), help: "help") { app.open_help(:keys) }
  if keys.is_pressed('q', help: "quit") { ui.quit() }
}

fn summary(plan: Plan) {
  (bill, press) = (Bill.of(plan), plan.issue.press)
  sections = "{plan.page_count() / press.section_size}×{press.section_size} {press.binding.name}"
  unfilled = plan.unfilled_quarters()
  broken = promises.broken_count(plan)
  totals: List<Run> = [
    Run { text: "{plan.page_count()} pages", style: styles.strong },
    Run { text: " ({sections})  " },
    Run {
      text: "{lengths.text(unfilled)} unfilled  ",
      style: if unfilled > 0 { styles.warning } else { styles.plain },
    },
    Run { text: "● {bill.color_count()} of {bill.is_color.size} sides  ", style: styles.color_ink },
    Run { text: "{words.money(bill.total)}  ", style: styles.strong },
  ]

  verdict = if broken > 0 {
    Run { text: "✗ {broken} broken", style: styles.bad }
  } else {
    Run { text: "✓ all kept", style: styles.good }
  }

  // A line that's too long loses the sections, and then the end of the totals, but not the verdict.
  ui.with_size(height: :fixed(1), (columns, _) => ui.row(() => {
    room = max(columns - tui.display_width(verdict.text), 0)
    runs = if tui.row_width(totals) <= room {
      totals
    } else {
      [totals[0], Run { text: "  " }] + totals[2..]
    }

    ui.styled_text(runs, wraps: false, width: :at_most(room))
    ui.styled_text([verdict], wraps: false)
  }))
}

fn selected_piece(app: App) {
  plan = app.shown_plan()
  piece = plan.issue.pieces.get(app.cursor()) else return ui.column(height: :fixed(2), () => {})
  pages = plan.places[app.cursor()]
  ink = if piece.is_color { "color" } else { "black" }
  pinned = if piece.pin is none { "" } else { "pinned " }
  noun = if pages.size == 1 { "page" } else { "pages" }
  sides = Set.of(pages.map(page => plan.side_of(page))).keys().sorted()
  ui.styled_text([
    Run { text: words.title(piece.title, 30, app.reordering), style: styles.strong },
    Run { text: "  {pinned}{ink} {piece.kind.name}, {noun} {words.page_ranges(pages)}" },
    Run { text: ", printed on {words.side_names(sides)}" },
  ])

  ui.styled_text(table_view.promise_runs(plan, app.cursor()))
}

fn preview_warning(heading: Str, forecast: Forecast) {
  var runs: List<Run> = [
    Run { text: heading, style: styles.alarm },
    Run { text: " {words.cost_change(forecast.extra_cost)} " },
  ]
  if forecast.newly_broken > 0 {
    runs.push(Run {
      text: "Breaks {forecast.newly_broken.with_noun("promise", "promises")}. ",
      style: styles.bad,
    })
  }

  runs.push(
    if forecast.newly_color.is_empty() {
      Run { text: "No new color side.", style: styles.good }
    } else {
      Run {
        text: "Puts color on mono {words.side_names(forecast.newly_color)}.",
        style: styles.warning,
      }
    }
  )

  ui.styled_text(runs)
}
