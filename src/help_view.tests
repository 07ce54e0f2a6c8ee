import ./keyboard { escape }
import ./samples { poem }
import ./screens { Screen }

fn shows_all(edit screen: Screen, entries: [(Str, Str)]) -> Bool {
  entries.all(((key, meaning)) => screen.shows("{key} {meaning}".words().list().join(" ")))
}

test "all three pages of the help fit at 80 by 24, and Tab turns them" {
  var screen = Screen.of([poem(1)])
  screen.type_keys("?")
  expect shows_all(edit screen, key_entries) and screen.shows("how pieces share a page")
  screen.type_keys("\t")
  expect shows_all(edit screen, sharing_entries) and screen.app.pane is :spreads
  expect screen.shows("the back cover")
  screen.type_keys("\t")
  expect shows_all(edit screen, back_cover_entries)
  screen.type_keys(each("\t", escape))
  if not screen.app.shows_help { screen.type_keys("?") }
  expect screen.shows("g t grow or trim it by a quarter")
}
