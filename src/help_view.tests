import server/scenarios { write_file }
import ./keyboard { escape }
import ./main
import ./samples { poem, sample_file }
import ./screens { Screen }
import ./windows { Window, disturb, rescued_files }

fn shows_all(edit screen: Screen, page: HelpPage) -> Bool {
  entries = entries_of(page, is_saved: true)
  entries.all(((key, meaning)) => screen.shows("{key} {meaning}".words().list().join(" ")))
}

test "all three pages of the help fit at 80 by 24, and Tab turns them" {
  var screen = Screen.of([poem(1)])
  screen.type_keys("?")
  expect shows_all(edit screen, :keys) and screen.shows("how pieces share a page")
  screen.type_keys("\t")
  expect shows_all(edit screen, :sharing) and screen.app.pane is :spreads
  expect screen.shows("the back cover")
  screen.type_keys("\t")
  expect shows_all(edit screen, :back_cover)
  screen.type_keys(each("\t", escape))
  if not screen.app.has_dialog() { screen.type_keys("?") }
  expect screen.shows("g t grow or trim it by a quarter")
}

test "the open help says that edits are saved only while they are" with scenarios {
  scenarios.run(main.main, autostart: false, () => {
    window = Window.open(sample_file)
    window.type_keys("?", wait_for: "quit; every edit is already saved")
    _ = disturb()
    scenarios.wait(2s)
    expect window.shows("quit; the plan then goes to a file of its own")
    write_file("spring/plan.json", sample_file)
    scenarios.wait(2s)
    expect window.shows("quit; every edit is already saved")

    window.type_keys("q", wait_for: "x export")
    expect not window.shows("Keys and marks") and window.wait_for_exit() is none
    expect window.quit() == 0 and rescued_files().is_empty()
  })
}
