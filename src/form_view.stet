// The dialogs in which the editor types.
import extra/term_ui as ui
import ./app { App }
import ./forms { Form, PieceForm, PressForm, section_sizes }
import ./piece { Kind }
import ./press { Binding }
import ./styles
import ./title_input
import ./words { Reordering }

pub fn show(edit app: App) {
  if app.dialog is not some(:form(_, _)) { return }

  // Enter finishes the form from any field, even a checkbox.
  ui.intercept_keys(event => {
    match event {
      :key(:enter, :plain) => app.submit_form()
      :key(:escape, :plain) => app.close_dialog()
      else => return false
    }

    true
  })

  if edit app.dialog is some(:form(form, error)) { dialog(edit form, error, app.reordering) }
}

fn dialog(edit form: Form, error: Str, reordering: Reordering) {
  title = match form {
    :new_piece(_) => "Add a piece"
    :piece(_) => "Edit the piece"
    :press(_) => "Printing"
  }

  ui.dialog("form", title, width: :fixed(68), () => {
    match edit form {
      :new_piece(fields) | :piece(fields) => piece_fields(edit fields, reordering)
      :press(fields) => press_fields(edit fields)
    }

    ui.label(error, style: styles.bad)
    ui.label("↑↓ field  ←→ choose  Space tick  Enter done  Esc cancel", style: styles.muted)
  })
}

fn piece_fields(edit form: PieceForm, reordering: Reordering) {
  field("Title", "title", () => title_input.show("title", edit form.title, reordering))
  field("Kind", "kind", () => ui.tabs("kind", Kind.all.map(kind => kind.name), edit form.kind))
  number_field("Length", edit form.length, "1 page (or 1/4, 3.5; 2 is a double page)")
  field("Ink", "color", () => ui.checkbox("color", "color", edit form.is_color))
  number_field("Pin to page", edit form.pin, "not pinned (for ads only)")
  ui.separator()
  for index, edit tick in form.ticks {
    label = tick.promise.label()
    field(
      if index == 0 { "Promises" } else { "" },
      label,
      () => ui.checkbox(label, label, edit tick.is_on),
    )
  }

  number_field("Starts on page", edit form.on_page, "any")
  number_field("Starts by page", edit form.by_page, "any")
}

fn press_fields(edit form: PressForm) {
  sizes = section_sizes.map(size => "{size}")
  field(
    "Section pages",
    "size",
    () => ui.tabs("size", sizes.map(size => size[..]), edit form.section_size),
  )
  field(
    "Binding",
    "binding",
    () => ui.tabs("binding", Binding.all.map(binding => binding.name), edit form.binding),
  )
  number_field("₪ a mono side", edit form.mono_price)
  number_field("₪ a color side", edit form.color_price)
}

fn number_field(label: Str, edit value: Text, placeholder: Str = "") {
  field(label, label, () => _ = ui.text_input(label, edit value, placeholder: placeholder))
}

// `control` is the name of the control that `children` draws.
fn field(label: Str, control: Str, children: fn()) {
  ui.row(gap: 1, () => {
    (mark, style) = if ui.has_focus(control) {
      ("▶", ui.theme().focus)
    } else {
      (" ", styles.plain)
    }

    ui.label("{mark} {label}", style: style, width: :fixed(18))
    children()
  })
}
