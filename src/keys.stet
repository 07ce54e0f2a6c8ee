// Letter keys that work whether the keyboard is set to English or to Hebrew, since the editor types
// titles in between commands.
import extra/term_ui as ui

// What each key from a to z types in the standard Hebrew layout.
const hebrew_layout = "שנבגקכעיןחלךצמםפ/רדאוה'סטז"

pub fn is_pressed(letter: Char, help: Str = "") -> Bool {
  require letter is 'a'..='z'

  hebrew = hebrew_layout.char_list()[Int(letter) - Int('a')]
  ui.is_pressed(:char(letter), help: help) or ui.is_pressed(:char(hebrew))
}
