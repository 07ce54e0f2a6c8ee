// Runs the view with no terminal.
import extra/term_ui as ui
import extra/tui { Frame }
import ./app { App }
import ./by_hand
import ./issue { Issue }
import ./issue_folder { FileStatus }
import ./piece { Piece }
import ./samples { issue_of }
import ./view

pub type Screen { pub app: App, pub files: FileStatus = FileStatus {}, pub session: ui.Session }

// The issue has stitched sections of 8 pages.
pub fn Screen.of(pieces: [Piece], size: (Int, Int) = (80, 24)) -> Screen {
  Screen.of_issue(issue_of(pieces), size)
}

pub fn Screen.of_issue(issue: Issue, size: (Int, Int)) -> Screen {
  Screen { app: App.new(issue), session: ui.Session.new(size) }
}

pub fn Screen.frame(edit self) -> Frame {
  @session.render((edit provider) => with ui.View = edit provider { view.show(edit @app, @files) })
}

pub fn Screen.type_keys(edit self, keys: Str) {
  @session.send_keys(keys, uses_alt: false)
  _ = @frame()
}

// Draws each page as the first letter of its piece's title, or a dot if it's unfilled. The letters
// of a shared page are in brackets.
pub fn Screen.pages(self) -> Text {
  pages = List.filled_by(@app.plan.page_count(), at => {
    letters = by_hand.pieces_on(@app.plan, at + 1).map(piece => "{piece.title.char_list()[0]}")
    if letters.size > 1 { "({letters.join("")})" } else { letters.first() else "." }
  })

  pages.join("")
}

pub fn Screen.shows(edit self, text: Str) -> Bool { has_line_with(@frame().text(), text) }

// Each run of spaces on the screen is taken as one.
pub fn has_line_with(shown: Str, text: Str) -> Bool {
  shown.lines().any(line => line.words().list().join(" ").contains(text))
}

// Returns what's written below the table and the strip, as one line.
pub fn Screen.footer(edit self) -> Text {
  text = @frame().text()
  lines = text.lines()
  top = lines.find_last_where(line => line.starts_with("───") or line.starts_with("NOT SAVED"))
    else panic("the footer has a top line")
  lines[top..].join(" ").words().list().join(" ")
}
