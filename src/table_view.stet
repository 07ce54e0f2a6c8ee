// The table of pieces.
import extra/term_ui as ui
import extra/tui { Run }
import ./app { App }
import ./bidi
import ./forecasts { Forecast }
import ./lengths
import ./plan { Plan }
import ./promises
import ./styles
import ./words

type Column = page | title | kind | length | ink | promises | move

// With this many columns, the table has room to spell out the promises.
const wide = 72

// `digits` is how many the last page's number has.
fn heading(column: Column, digits: Size, length_width: Size, is_wide: Bool) -> ui.TableColumn {
  match column {
    :page => ui.TableColumn { title: "Page", width: :fixed(max(digits, 4)), align: :right }
    :title => ui.TableColumn { title: "Title" }
    :kind => ui.TableColumn { title: "Kind", width: :fixed(5) }
    :length => ui.TableColumn { title: "Len", width: :fixed(max(length_width, 3)), align: :right }
    :ink => ui.TableColumn { title: "●", width: :fixed(1) }
    :promises if is_wide => ui.TableColumn { title: "Promises" }
    :promises => ui.TableColumn { title: "✓", width: :fixed(1) }
    :move => ui.TableColumn { title: "Move here", width: :fixed(10) }
  }
}

pub fn show(edit app: App) {
  if app.selected_piece() is none {
    return ui.text("This issue has no pieces yet. Press a to add one.", width: :fill)
  }

  ui.with_size((columns, _) => {
    rows = app.shown_plan().reading_order()
    row = rows.find(app.cursor()) else panic("every piece has a row")
    is_wide = columns >= wide
    digits = "{app.shown_plan().page_count()}".size
    length_width = length_width_of(app.shown_plan(), digits)
    headings = Column.all.map(column => heading(column, digits, length_width, is_wide))
    chosen = ui.table_list("pieces", headings, rows.size, row, (at, column) => {
      cell(app, rows[at], Column.all[column], is_wide)
    })

    if chosen != row { app.go_to_row(chosen) }
  })
}

// A fraction's sign may make a length wider than any page number.
fn length_width_of(plan: Plan, digits: Size) -> Size {
  has_wider = plan.issue.pieces.any(piece => lengths.text(piece.quarters).char_count() > digits)
  digits + Int(has_wider)
}

fn cell(app: App, index: Size, column: Column, is_wide: Bool) {
  plan = app.shown_plan()
  piece = plan.issue.pieces[index]
  match column {
    :page => ui.label("{plan.first_page(index)}", align: :right)
    :title => ui.with_size(height: :fixed(1), (columns, _) => {
      align: ui.Align = if bidi.is_right_to_left(piece.title) { :right } else { :left }
      ui.label(words.title(piece.title, columns, app.reordering), align: align)
    })
    :kind => ui.label(if piece.pin is none { "{piece.kind.name}" } else { "{piece.kind.name} ⚑" })
    :length => ui.label(lengths.text(piece.quarters), align: :right)
    :ink => ui.label(if piece.is_color { "●" } else { "" }, style: styles.color_ink)
    :promises => {
      runs = promise_runs(plan, index)
      ui.styled_text(if is_wide { runs } else { copy runs.first_items(1) }, wraps: false)
    }
    :move if app.is_previewing_pin() or (index == app.selected and app.preview is none) => {}
    :move => if app.forecast_move_to(index) is some(forecast) {
      ui.styled_text(move_runs(forecast), wraps: false)
    }
  }
}

// Sums up a move in ten columns. The lines below the table spell it out once the piece is carried.
fn move_runs(forecast: Forecast) -> List<Run> {
  var runs = List<Run>()
  if not forecast.newly_color.is_empty() {
    names = words.side_names(forecast.newly_color)
    has_room = names.size <= 5 and names.size + "{forecast.newly_broken}".size <= 7
    text = if has_room { "●{names} " } else { "●×{forecast.newly_color.size} " }
    runs.push(Run { text, style: styles.warning })
  }

  if forecast.newly_broken > 0 {
    runs.push(Run { text: "✗{forecast.newly_broken} ", style: styles.bad })
  }

  if runs.is_empty() and forecast.extra_cost > 0 {
    return [Run { text: "costs more", style: styles.warning }]
  }

  if runs.is_empty() {
    return [Run { text: if forecast.extra_cost < 0 { "saves" } else { "ok" }, style: styles.good }]
  }

  runs
}

// Lists a piece's promises. The broken ones come first, so the first run sums them all up.
pub fn promise_runs(plan: Plan, index: Size) -> List<Run> {
  broken = promises.broken(plan, index)
  var runs = List<Run>()
  for promise in plan.issue.pieces[index].promises.sorted_by(promise => not broken.has(promise)) {
    (mark, style) = if broken.has(promise) { ("✗", styles.bad) } else { ("✓", styles.good) }
    runs.push(Run { text: mark, style })
    runs.push(Run { text: " {promise.label()}  ", style })
  }

  runs
}
