// Checks that the warnings about the files stay in view, whatever else is on the screen.
import io
import server/scenarios { write_file }
import ./by_hand
import ./form_keys { PieceField, fill, retype }
import ./issue_folder { ListStatus }
import ./keyboard { down, end, escape, page_down }
import ./main
import ./press { Press }
import ./rescued_plans { Rescued }
import ./samples { Sketch, plan_from, sample_file }
import ./screens { Screen }
import ./windows { Window, disturb, stale }

const headings = ["NOT SAVED", stale, "RESCUED PLAN"]

fn has_focus(window: Window, field: Str) -> Bool {
  window.text().lines().any(line => line.cut_text("│ ▶").1 is some(rest) and rest.contains(field))
}

// Types the keys, and then the screen has to show the text and all three warnings.
fn type_with_warnings(window: Window, keys: Str, expected: Str) {
  window.type_keys(keys, wait_for: expected)
  shown = window.text()
  for heading in headings { expect shown.count(heading) == 1 }
  expect not shown.contains("already saved")
}

test "all three warnings stay in view beside the help, the forms and a carried piece"
    with scenarios {
  scenarios.run(main.main, autostart: false, () => {
    write_file("spring/plan.json", sample_file)
    write_file("spring/unsaved-1799364860123.json", sample_file)
    window = Window.open()
    window.type_keys("xc", wait_for: "black other")
    _ = disturb()
    scenarios.wait(2s)
    for (keys, expected) in [
      ("", "a add"),
      ("?", "Keys and marks"),
      ("\t", "Sharing a page"),
      ("\t", "The back cover"),
      (escape, "a add"),
      ("s", "₪ a color side"),
      (escape, "a add"),
      ("m" + down, "Moving"),
      (escape, "a add"),
      (each("a", "e"), "▶ Title"),
    ] {
      type_with_warnings(window, keys, expected)
    }

    for field in PieceField.all[1..] {
      type_with_warnings(window, down, field.label)
      expect scenarios.becomes_true(1s, () => has_focus(window, field.label))
    }

    // Tab goes round from the last field to the first.
    type_with_warnings(
      window,
      "\t" + fill([(:title, "Rain"), (:length, retype("0"))]),
      "The length has to be a multiple of ¼, from ¼ to 9,999.",
    )
  })
}

// Whatever opens something, or changes its size or the footer's.
table Stroke | keys: Str {
  help       | "?"
  tab        | "\t"
  add        | "a"
  open       | "e"
  set_up     | "s"
  carry      | "m"
  pin        | "p"
  color      | "c"
  zero       | "0"
  go_down    | down
  go_end     | end
  page_down  | page_down
  enter      | "\r"
  cancel     | escape
}

type Strokes = List<Stroke> where it.size <= 12
type Sketches = List<Sketch> where it.size <= 8
type Extra = Int where 0 <= it <= 3

// A reason has a path in it, and a file's name has at most 255 bytes. The numbers lengthen them.
data Trouble { unsaved: u8?, list: ListStatus, rescued: u8?, other_rescued: u8 }

// NOT SAVED has its reason, beside the selected piece's broken promises and what the last key did.
fn expect_whole_footer(edit view: Screen) {
  (app, plan) = (view.app, view.app.shown_plan())
  var wanted: List<Text> = [app.notice.text]
  if view.files.save_error is some(reason) { wanted.push("NOT SAVED: {reason.unquoted()}") }
  if not plan.places.is_empty() {
    wanted += by_hand.broken(plan, app.cursor()).map(promise => "✗ {promise.label()}")
  }

  // A long path wraps where it has no space.
  footer = view.footer().replace(" ", "")
  for text in wanted { expect footer.contains(text.replace(" ", "")) }
}

test "at 80 by 24 or more, each warning is in view just if it's true, and dialogs are whole" (
  sketches: Sketches,
  extra: (Extra, Extra),
  trouble: Trouble,
  strokes: Strokes,
) {
  var view =
    Screen.of(plan_from(sketches, Press {}).issue.pieces, (80 + extra.0 * extra.0, 24 + extra.1))
  view.files.save_error =
    trouble.unsaved.map(size => io.Error { path: "{"d/".repeat(size)}plan.json", reason: :full })
  view.files.list = trouble.list
  view.files.rescued = trouble.rescued.map(size => Rescued {
    newest: "unsaved-{"1".repeat(size % 243)}.json",
    others: trouble.other_rescued,
  })

  for stroke in strokes {
    view.type_keys(stroke.keys)
    shown = view.frame().text().words().list().join(" ")
    expect headings.map(heading => shown.contains(heading))
      == [trouble.unsaved is not none, trouble.list is not :current, trouble.rescued is not none]
    expect view.shows("{stale}: x exports") == (trouble.list is :stale(:untouched | :removed))
    broken = by_hand.broken_count(view.app.shown_plan())
    expect view.shows(if broken > 0 { "✗ {broken} broken" } else { "✓ all kept" })
    if not view.app.has_dialog() { expect_whole_footer(edit view) }
    if view.app.preview is not none {
      expect shown.contains("Moving ↑↓") or shown.contains("Pin preview")
    }

    // These are the first and the last lines of each dialog.
    if view.app.dialog is some(:form(_, error)) {
      expect shown.contains("│ ▶ Title")
        or shown.contains("│ Title")
        or shown.contains("Section pages")
      expect shown.contains("│ ▶") and shown.contains(error) and shown.contains("Esc cancel")
    }

    if view.app.dialog is some(:help(_)) {
      expect ["select a piece", "go by quarters", "To send a piece"].any(
        text => shown.contains(text)
      )
      expect shown.contains("│ escape close")
      expect trouble.unsaved is none or not shown.contains("already saved")
    }
  }
}
