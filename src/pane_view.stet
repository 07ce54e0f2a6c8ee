// The pane beside the table, which shows either the spreads or the sheets.
import extra/term_ui as ui
import extra/tui { Run }
import ./app { App }
import ./sheets { Sheets }
import ./strip { Picture }
import ./styles

pub fn show(edit app: App) {
  ui.with_size(width: :percent(40), (columns, rows) => {
    plan = app.shown_plan()
    newly_color = if app.preview is some(preview) { preview.forecast.newly_color } else { [] }
    picture = Picture.of(plan, app.cursor(), app.reordering, newly_color)
    match app.pane {
      :spreads => {
        ui.label("◀ Spreads read right to left", style: styles.strong, align: :center)
        lines = picture.lines()
        focus = lines.find(picture.selected_line()) else panic("every line is listed")
        scrolled(
          edit app.pane_top,
          lines.size,
          focus,
          rows - 1,
          at => picture.draw(lines[at], columns),
        )
      }
      :sheets => {
        ui.label("Pages that share a sheet side", style: styles.strong)
        sheets = Sheets.of(picture, columns)
        page = if picture.selected is some(index) { plan.first_page(index) } else { 1 }
        focus = sheets.first_line_of(plan.side_of(page))
        scrolled(edit app.pane_top, sheets.line_count(), focus, rows - 1, at => sheets.line(at))
      }
    }
  })

  if ui.is_pressed(:tab) { app.switch_pane() }
}

// Draws the lines around `focus`, unless the editor has leafed to others.
fn scrolled(
  edit leafed_to: Size?,
  count: Size,
  focus: Int,
  rows: Int,
  line: fn(Size) -> List<Run>,
) {
  last_top = max(count - rows, 0)
  top = (leafed_to else (focus - rows / 3)).clamp(0, last_top)
  for at in top..min(top + rows, count) { ui.styled_text(line(at), wraps: false) }

  // Leftward is onward, as in the magazine.
  step = max(rows / 2, 1)
  if ui.is_pressed(:left) { leafed_to = min(top + step, last_top) }
  if ui.is_pressed(:right) { leafed_to = max(top - step, 0) }
}
