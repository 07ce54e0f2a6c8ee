// The whole screen, and what each key does.
import extra/term_ui as ui
import extra/tui { Run }
import ./app { App }
import ./bill { Bill }
import ./keys
import ./pane_view
import ./plan { Plan }
import ./promises
import ./styles
import ./table_view
import ./words

// This runs again after every key, so change the state only inside a handler.
pub fn show(edit app: App) {
  summary(app.plan)
  ui.row(height: :fill, gap: 1, () => {
    table_view.show(edit app)
    pane_view.show(edit app)
  })

  if app.save_error is some(reason) {
    ui.label("NOT SAVED: {reason}", style: styles.bad)
  } else {
    ui.separator()
  }

  ui.column(height: :fixed(2), () => selected_piece(app))
  ui.label(
    app.notice.text,
    style: if app.notice.is_warning { styles.warning } else { styles.plain },
  )
  table_keys(edit app)
  ui.key_help()
}

fn table_keys(edit app: App) {
  if ui.is_pressed(:char('+')) or ui.is_pressed(:char('=')) { app.lengthen(1) }
  if ui.is_pressed(:char('-')) { app.lengthen(-1) }
  if keys.is_pressed('c', help: "color") { app.toggle_color() }
  if keys.is_pressed('p', help: "pin") { app.toggle_pin() }
  if keys.is_pressed('d') or ui.is_pressed(:delete) { app.delete_selected() }
  if keys.is_pressed('u', help: "undo") { app.undo() }
  if keys.is_pressed('r') { app.redo() }
  if keys.is_pressed('q', help: "quit") { ui.quit() }
}

fn summary(plan: Plan) {
  (bill, press) = (Bill.of(plan), plan.issue.press)
  sections = "{plan.page_count() / press.section_size}×{press.section_size} {press.binding.name}"
  unfilled = plan.unfilled_count()
  broken = promises.broken_count(plan)
  line([
    Run { text: "{plan.page_count()} pages", style: styles.strong },
    Run { text: " ({sections})  " },
    Run {
      text: "{unfilled} unfilled  ",
      style: if unfilled > 0 { styles.warning } else { styles.plain },
    },
    Run { text: "● {bill.color_count()} of {bill.is_color.size} sides  ", style: styles.color_ink },
    Run { text: "{words.money(bill.total)}  ", style: styles.strong },
    if broken > 0 {
      Run { text: "✗ {broken} broken", style: styles.bad }
    } else {
      Run { text: "✓ all kept", style: styles.good }
    },
  ])
}

fn selected_piece(app: App) {
  piece = app.selected_piece() else return
  pages = app.plan.places[app.selected]
  ink = if piece.is_color { "color" } else { "black" }
  pinned = if piece.pin is none { "" } else { "pinned " }
  noun = if pages.size == 1 { "page" } else { "pages" }
  sides = Set.of(pages.map(page => app.plan.side_of(page))).keys().sorted()
  line([
    Run { text: words.title(piece.title, 30, app.reordering), style: styles.strong },
    Run { text: "  {pinned}{ink} {piece.kind.name}, {noun} {words.page_ranges(pages)}" },
    Run { text: ", printed on {words.side_names(sides)}" },
  ])

  line(table_view.promise_runs(app.plan, app.selected))
}

fn line(take runs: List<Run>) { ui.styled_text(runs, wraps: false) }
