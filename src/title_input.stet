// A text field that shows Hebrew from right to left as it's typed, which the library's doesn't.
import unicode
import extra/term_ui as ui
import extra/tui { Editor, Event, Run, Style }
import ./bidi { Glyph }
import ./words { Reordering }

pub fn show(name: Str, edit editor: Editor, reordering: Reordering) {
  ui.control(name, width: :fill, height: :fixed(1), has_focus => {
    // The editor would take Up and Down for its history, but they're for going between fields.
    ui.on_event(event => {
      event is not :key(:up | :down, _) and editor.handle_event(as_seen(event, editor.text()))
    })

    ui.with_size((columns, _) => draw(editor, columns, has_focus, reordering))
  })
}

// In a Hebrew title, the left arrow goes onward.
fn as_seen(event: Event, text: Str) -> Event {
  if not bidi.is_right_to_left(text) { return event }
  match event {
    :key(:left, mods) => :key(:right, mods)
    :key(:right, mods) => :key(:left, mods)
    else => event
  }
}

fn draw(editor: Editor, columns: Size, has_focus: Bool, reordering: Reordering) {
  // The space gives the cursor somewhere to be at the end.
  text = "{editor.text()} ".replace("\n", " ")
  glyphs = if reordering is :by_program { bidi.drawn_glyphs(text) } else { typed_glyphs(text) }
  var runs = List<Run>(), cursor_column = 0
  for glyph in glyphs {
    is_cursor = glyph.offset == editor.before_cursor.size
    if is_cursor { cursor_column = tui.row_width(runs) }
    runs.push(Run { text: glyph.text, style: Style { reverse: is_cursor and has_focus } })
  }

  overflow = max(tui.row_width(runs) - columns, 0)
  ui.styled_text(
    runs,
    wraps: false,
    align: if bidi.is_right_to_left(text) and overflow == 0 { :right } else { :left },
    first_column: (cursor_column - columns / 2).clamp(0, overflow),
  )
}

fn typed_glyphs(text: Str) -> List<Glyph> {
  var glyphs = List<Glyph>(), offset = 0
  for part in unicode.graphemes(text) {
    glyphs.push(Glyph { offset, text: part })
    offset += part.size
  }

  glyphs
}
