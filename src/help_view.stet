// The dialog that lists every key and mark.
import extra/term_ui as ui
import ./app { App }
import ./keys
import ./styles

const entries = [
  ("↑ ↓", "select a piece"),
  ("a  e or Enter  d", "add a piece after it, edit it, delete it"),
  ("m or Space", "pick it up; then ↑ ↓ and Enter, or Esc"),
  ("+ -", "make it a page longer or shorter"),
  ("c  p", "switch its color; pin or unpin an ad"),
  ("u  r", "undo, redo"),
  ("Tab  ← →", "switch spreads and sheets; leaf on or back"),
  ("s  x", "set up printing; export pages.csv"),
  ("q", "quit; every edit is already saved"),
  ("", ""),
  ("1A●  1B○  2A!", "a color side; a mono one; one this move colors"),
  ("underlined side", "the selected piece is printed on it"),
  ("⚑  ✓  ✗", "pinned; promises kept; a promise broken"),
  ("Move here ●2A ✗1", "moving the selected piece to this row would put"),
  ("", "color on mono side 2A, and break one promise"),
]

pub fn show(edit app: App) {
  if not app.shows_help { return }

  ui.dialog("help", "Keys and marks", width: :fixed(72), () => {
    for (key, meaning) in entries {
      ui.row(() => {
        ui.label(key, style: styles.strong, width: :fixed(19))
        ui.label(meaning)
      })
    }

    if ui.is_pressed(:escape, help: "close") or ui.is_pressed(:char('?')) or keys.is_pressed('q') {
      app.shows_help = false
    }

    ui.key_help()
  })
}
