import ./keyboard { escape }
import ./samples { poem }
import ./screens { Screen }

fn shows_all(edit screen: Screen, entries: [(Str, Str)]) -> Bool {
  entries.all(((key, meaning)) => screen.shows("{key} {meaning}".words().list().join(" ")))
}

test "all three pages of the help fit at 80 by 24, and Tab turns them" {
  var screen = Screen.of([poem(1)])
  screen.press("?")
  expect shows_all(edit screen, key_entries) and screen.shows("how pieces share a page")
  screen.press("\t")
  expect shows_all(edit screen, sharing_entries) and screen.app.pane is :spreads
  expect screen.shows("the back cover")
  screen.press("\t")
  expect shows_all(edit screen, back_cover_entries)
  screen.press(each("\t", escape))
  if not screen.app.shows_help { screen.press("?") }
  expect screen.shows("g t grow or trim it by a quarter")
}
