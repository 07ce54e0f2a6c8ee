// The keys that fill in a form, by the names of its fields.
import ./keyboard { left, right, up }
import ./piece { Kind }

// The fields of both forms are in their order on the screen.
pub table PieceField | label: Str {
  title              | "Title"
  kind               | "Kind"
  length             | "Length"
  color              | "Ink"
  pin                | "Pin to page"
  right_hand         | "Promises"
  left_hand          | "left-hand page"
  center_spread      | "center spread"
  back_cover         | "back cover"
  faces_editorial    | "faces editorial"
  uninterrupted      | "uninterrupted"
  on_page            | "Starts on page"
  by_page            | "Starts by page"
}

pub type PressField = section_size | binding | mono_price | color_price

// This ticks or clears a checkbox.
pub const toggle = " "

// Ctrl-U empties the field first.
pub fn retype(text: Str) -> Text { "\x15{text}" }

// Returns the arrow keys that go from one choice to another.
pub fn arrows(from: Int, to: Int) -> Text {
  (if from < to { right } else { left }).repeat((to - from).abs())
}

// This is for a new piece, which begins as an essay.
pub fn choose(kind: Kind) -> Text { arrows(Int(Kind.essay), Int(kind)) }

// Returns the keys that go to each of these fields, type in it, and then finish the form.
pub fn fill(entries: [(PieceField, Text)], from: PieceField = :title) -> Text {
  visit(entries.map(((field, keys)) => (Int(field) - Int(from), keys)))
}

// Does that for the printing form.
pub fn fill_press(entries: [(PressField, Text)]) -> Text {
  visit(entries.map(((field, keys)) => (Int(field), keys)))
}

// These open the form too.
pub fn add_piece(entries: [(PieceField, Text)]) -> Text { "a" + fill(entries) }

pub fn edit_piece(entries: [(PieceField, Text)]) -> Text { "e" + fill(entries) }

fn visit(entries: [(Int, Text)]) -> Text {
  var typed = "", cursor = 0
  for (position, keys) in entries {
    typed += (if cursor < position { "\t" } else { up }).repeat((position - cursor).abs()) + keys
    cursor = position
  }

  typed + "\r"
}
