// The whole screen, and what each key does.
import extra/term_ui as ui
import extra/tui { Run }
import ./app { App }
import ./bill { Bill }
import ./pane_view
import ./plan { Plan }
import ./promises
import ./styles
import ./table_view
import ./words

// This runs again after every key, so change the state only inside a handler.
pub fn show(edit app: App) {
  summary(app.plan)
  ui.row(height: :fill, gap: 1, () => {
    table_view.show(edit app)
    pane_view.show(edit app)
  })

  ui.separator()
  ui.column(height: :fixed(2), () => selected_piece(app))
  if ui.is_pressed(:char('q'), help: "quit") { ui.quit() }
  ui.key_help()
}

fn summary(plan: Plan) {
  (bill, press) = (Bill.of(plan), plan.issue.press)
  sections = "{plan.page_count() / press.section_size}×{press.section_size} {press.binding.name}"
  unfilled = plan.unfilled_count()
  broken = promises.broken_count(plan)
  line([
    Run { text: "{plan.page_count()} pages", style: styles.strong },
    Run { text: " ({sections})  " },
    Run {
      text: "{unfilled} unfilled  ",
      style: if unfilled > 0 { styles.warning } else { styles.plain },
    },
    Run { text: "● {bill.color_count()} of {bill.is_color.size} sides  ", style: styles.color_ink },
    Run { text: "{words.money(bill.total)}  ", style: styles.strong },
    if broken > 0 {
      Run { text: "✗ {broken} broken", style: styles.bad }
    } else {
      Run { text: "✓ all kept", style: styles.good }
    },
  ])
}

fn selected_piece(app: App) {
  piece = app.selected_piece() else return
  pages = app.plan.places[app.selected]
  ink = if piece.is_color { "color" } else { "black" }
  pinned = if piece.pin is none { "" } else { "pinned " }
  noun = if pages.size == 1 { "page" } else { "pages" }
  sides = Set.of(pages.map(page => app.plan.side_of(page))).keys().sorted()
  line([
    Run { text: words.title(piece.title, 30, app.reordering), style: styles.strong },
    Run { text: "  {pinned}{ink} {piece.kind.name}, {noun} {words.page_ranges(pages)}" },
    Run { text: ", printed on {words.side_names(sides)}" },
  ])

  line(table_view.promise_runs(app.plan, app.selected))
}

fn line(take runs: List<Run>) { ui.styled_text(runs, wraps: false) }
