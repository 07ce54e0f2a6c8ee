// The dialogs in which the editor types.
import extra/term_ui as ui
import ./app { App }
import ./forms { PieceForm }
import ./piece { Kind }
import ./styles
import ./title_input
import ./words { Reordering }

pub fn show(edit app: App) {
  if app.form is none { return }

  // Enter finishes the form from any field, even a checkbox.
  ui.intercept_keys(event => {
    match event {
      :key(:enter, :plain) => app.submit_form()
      :key(:escape, :plain) => app.close_form()
      else => return false
    }

    true
  })

  edit form = app.form else return
  ui.dialog(
    "piece",
    if form.is_new { "Add a piece" } else { "Edit the piece" },
    width: :fixed(68),
    () => {
      piece_fields(edit form, app.reordering)
      ui.label(app.form_error, style: styles.bad)
      ui.label("↑↓ field  ←→ choose  Space tick  Enter done  Esc cancel", style: styles.muted)
    },
  )
}

fn piece_fields(edit form: PieceForm, reordering: Reordering) {
  field("Title", "title", () => title_input.show("title", edit form.title, reordering))
  field("Kind", "kind", () => ui.tabs("kind", Kind.all.map(kind => kind.name), edit form.kind))
  number_field("Length", edit form.length, "1 page (2 is a double page)")
  field("Ink", "color", () => ui.checkbox("color", "color", edit form.is_color))
  number_field("Pin to page", edit form.pin, "not pinned (for ads only)")
  ui.separator()
  for index, edit tick in form.ticks {
    label = tick.promise.label()
    field(
      if index == 0 { "Promises" } else { "" },
      label,
      () => ui.checkbox(label, label, edit tick.is_on),
    )
  }

  number_field("Starts on page", edit form.on_page, "any")
  number_field("Starts by page", edit form.by_page, "any")
}

fn number_field(label: Str, edit value: Text, placeholder: Str = "") {
  field(label, label, () => _ = ui.text_input(label, edit value, placeholder: placeholder))
}

// `control` is the name of the control that `children` draws.
fn field(label: Str, control: Str, children: fn()) {
  ui.row(gap: 1, () => {
    (mark, style) = if ui.has_focus(control) {
      ("▶", ui.theme().focus)
    } else {
      (" ", styles.plain)
    }

    ui.label("{mark} {label}", style: style, width: :fixed(18))
    children()
  })
}
