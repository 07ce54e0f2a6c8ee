// The dialog that lists every key and mark, and on later pages explains how pieces share pages and
// how one is sent to the back cover.
import extra/term_ui as ui
import ./app { App, HelpPage }
import ./keys
import ./styles

// A key or a term, and what it means.
type Entry = (Str, Str)

const command_entries = [
  ("↑ ↓", "select a piece"),
  ("a  e or Enter  d", "add a piece after it, edit it, delete it"),
  ("m or Space", "pick it up; then ↑ ↓ and Enter, or Esc"),
  ("+ -", "make it a page longer or shorter"),
  ("g  t", "grow or trim it by a quarter of a page"),
  ("c  p", "switch its color; pin or unpin an ad"),
  ("u  r", "undo, redo"),
  ("Tab  ← →", "switch spreads and sheets; leaf on or back"),
  ("s  x", "set up printing; export pages.csv"),
]

fn quit_entry(is_saved: Bool) -> Entry {
  if is_saved { return ("q", "quit; every edit is already saved") }
  ("q", "quit; the plan then goes to a file of its own")
}

const mark_entries = [
  ("1A●  1B○  2A!", "a color side; a mono one; one this move colors"),
  ("underlined side", "the selected piece is printed on it"),
  ("⚑  ✓  ✗", "pinned; promises kept; a promise broken"),
  ("½ Rain  ¼ unfilled", "a piece's share of a page; the room that's left"),
  ("Move here ●2A ✗1", "moving the selected piece to this row would put"),
  ("", "color on mono side 2A, and break one promise"),
]

const sharing_entries = [
  ("Lengths", "go by quarters, typed as 3.5, 3 1/2, 3½ or 1/4"),
  ("Under a page", "never split; on the first page with room, from"),
  ("", "the one where the unpinned piece before it ends"),
  ("A page or more", "starts on a later page than that; an essay takes"),
  ("", "the room that pins leave, and others need pages"),
  ("", "to themselves, except for a final fraction"),
  ("Exactly 2", "a double page, with both pages to itself"),
  ("Pinned ads", "get their room first, and are listed last; they"),
  ("", "may share a page, but not overfill it"),
  ("Color", "even a quarter makes its page and its side color"),
  ("Faces editorial", "needs a facing page; the same page isn't enough"),
  ("Uninterrupted", "skips no page, and shares none but its last"),
  ("Unfilled", "counts all the room that's left, as in 2¼"),
  ("pages.csv", "has a row for each piece on a page, and for any"),
  ("", "room left; Share is 0.25, 0.5, 0.75 or 1"),
]

const back_cover_entries = [
  ("To send a piece", "tick \"back cover\" in its form, and leave no"),
  ("", "unpinned piece after it; a pinned ad stays put"),
  ("It takes", "the closing pages in one run: whole pages to"),
  ("", "itself, then any fraction on the last page"),
  ("It leaves", "its old room unfilled; no page is added, and no"),
  ("", "other piece moves"),
  ("It follows", "the last page as the issue grows or shrinks"),
  ("It stays", "as it is if it already ends on the last page"),
  ("It's flagged ✗", "and isn't sent if an unpinned piece is after it,"),
  ("", "if pins have room that it needs, or if it's a"),
  ("", "double page, as the last two pages don't face"),
  ("Other promises", "are checked, but never move a piece"),
]

// A page has at most 17, or at 24 rows it would cover a warning.
fn entries_of(page: HelpPage, is_saved: Bool) -> List<Entry> {
  match page {
    :keys => command_entries[..] + [quit_entry(is_saved), ("", "")] + mark_entries[..]
    :sharing => sharing_entries[..]
    :back_cover => back_cover_entries[..]
  }
}

// `hint` is what the page before it calls it, beside the Tab key.
data Heading { title: Str, hint: Str, next: HelpPage }

fn heading_of(page: HelpPage) -> Heading {
  match page {
    :keys => Heading { title: "Keys and marks", hint: "keys", next: :sharing }
    :sharing => Heading {
      title: "Sharing a page",
      hint: "how pieces share a page",
      next: :back_cover,
    }
    :back_cover => Heading { title: "The back cover", hint: "the back cover", next: :keys }
  }
}

pub fn show(edit app: App, is_saved: Bool) {
  some(:help(page)) = app.dialog else return
  Heading { title, next, .. } = heading_of(page)
  ui.dialog("help", title, width: :fixed(72), () => {
    for (key, meaning) in entries_of(page, is_saved) {
      ui.row(() => {
        ui.label(key, style: styles.strong, width: :fixed(19))
        ui.label(meaning)
      })
    }

    if ui.is_pressed(:escape, help: "close") or ui.is_pressed(:char('?')) or keys.is_pressed('q') {
      app.close_dialog()
    }

    if ui.is_pressed(:tab, help: heading_of(next).hint) { app.open_help(next) }

    ui.key_help()
  })
}
