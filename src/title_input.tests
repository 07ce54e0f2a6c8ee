import ./keyboard { home, left, right }

// Returns the text, the field as it's drawn, and what's under the cursor.
fn after_typing(keys: Str, reordering: Reordering = :by_program) -> (Text, Text, Text) {
  var editor = Editor.new([]), session = ui.Session.new((10, 1))
  session.send_keys(keys)
  frame = session.render((edit provider) => with ui.View = edit provider {
    show("title", edit editor, reordering)
  })

  (editor.text(), "{frame.text().trim()}", "{ui.highlighted_text(frame).trim()}")
}

const alef = "\u{5d0}"
const bet = "\u{5d1}"

test "Hebrew is kept as it's typed, and drawn from the right" {
  expect after_typing(alef + bet) == (alef + bet, bet + alef, "")
  expect after_typing(alef + bet, :by_terminal) == (alef + bet, alef + bet, "")
}

test "the arrows go the way that they point" {
  expect after_typing(alef + bet + right).2 == bet
  expect after_typing("ab" + left).2 == "b"
}

test "a long title scrolls to keep the cursor in sight" {
  expect after_typing("abcdefghijklmnop" + left).2 == "p"
  expect after_typing(alef.repeat(20) + bet + right).2 == bet
  expect after_typing(bet + alef.repeat(20) + home).2 == bet
}
