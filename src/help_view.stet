// The dialog that lists every key and mark, and on a second page explains how pieces share pages.
import extra/term_ui as ui
import ./app { App }
import ./keys
import ./styles

// Each page has at most 17 entries, or at 24 rows it would cover the page list's warning.
const key_entries = [
  ("↑ ↓", "select a piece"),
  ("a  e or Enter  d", "add a piece after it, edit it, delete it"),
  ("m or Space", "pick it up; then ↑ ↓ and Enter, or Esc"),
  ("+ -", "make it a page longer or shorter"),
  ("g  t", "grow or trim it by a quarter of a page"),
  ("c  p", "switch its color; pin or unpin an ad"),
  ("u  r", "undo, redo"),
  ("Tab  ← →", "switch spreads and sheets; leaf on or back"),
  ("s  x", "set up printing; export pages.csv"),
  ("q", "quit; every edit is already saved"),
  ("", ""),
  ("1A●  1B○  2A!", "a color side; a mono one; one this move colors"),
  ("underlined side", "the selected piece is printed on it"),
  ("⚑  ✓  ✗", "pinned; promises kept; a promise broken"),
  ("½ Rain  ¼ unfilled", "a piece's share of a page; the room that's left"),
  ("Move here ●2A ✗1", "moving the selected piece to this row would put"),
  ("", "color on mono side 2A, and break one promise"),
]

const sharing_entries = [
  ("Lengths", "go by quarters, typed as 3.5, 3 1/2, 3½ or 1/4"),
  ("Under a page", "never split; on the first page with room, from"),
  ("", "the one where the unpinned piece before it ends"),
  ("A page or more", "starts on a later page than that; an essay takes"),
  ("", "the room that pins leave, and others need pages"),
  ("", "to themselves, except for a final fraction"),
  ("Exactly 2", "a double page, with both pages to itself"),
  ("Pinned ads", "get their room first, and are listed last; they"),
  ("", "may share a page, but not overfill it"),
  ("Color", "even a quarter makes its page and its side color"),
  ("Faces editorial", "needs a facing page; the same page isn't enough"),
  ("Uninterrupted", "skips no page, and shares none but its last"),
  ("Unfilled", "counts all the room that's left, as in 2¼"),
  ("pages.csv", "has a row for each piece on a page, and for any"),
  ("", "room left; Share is 0.25, 0.5, 0.75 or 1"),
]

pub fn show(edit app: App) {
  if not app.shows_help { return }

  is_on_keys = app.help_page is :keys
  title = if is_on_keys { "Keys and marks" } else { "Sharing a page" }
  ui.dialog("help", title, width: :fixed(72), () => {
    for (key, meaning) in if is_on_keys { key_entries[..] } else { sharing_entries[..] } {
      ui.row(() => {
        ui.label(key, style: styles.strong, width: :fixed(19))
        ui.label(meaning)
      })
    }

    if ui.is_pressed(:escape, help: "close") or ui.is_pressed(:char('?')) or keys.is_pressed('q') {
      app.shows_help = false
    }

    if ui.is_pressed(:tab, help: if is_on_keys { "how pieces share a page" } else { "keys" }) {
      app.help_page = if is_on_keys { :sharing } else { :keys }
    }

    ui.key_help()
  })
}
