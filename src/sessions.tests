// Drawn sessions at the keyboard, with the forms, undo and redo among the other keys.
import ./app { App }
import ./by_hand
import ./form_keys { arrows, fill, fill_press, retype, toggle }
import ./forms { PieceForm, PressForm }
import ./issue { Issue }
import ./keyboard { click_second_row, ctrl_z, down, end, escape, home, right, up, wheel_down }
import ./outcomes { warning_for }
import ./piece { Piece }
import ./plan { Plan }
import ./press { Binding, Press, SectionSize }
import ./samples { EarlyPage, Sketch, crowded_page, plan_from }
import ./screens { Screen }

// Any of these may be pressed at any time, even in a form or while a piece is carried.
table Stroke | keys: Str {
  go_up      | up
  go_down    | down
  go_home    | home
  go_end     | end
  go_right   | right
  tab        | "\t"
  enter      | "\r"
  cancel     | escape
  digit      | "2"
  carry      | "m"
  longer     | "+"
  shorter    | "-"
  grow       | "g"
  trim       | "t"
  color      | "c"
  pin        | "p"
  delete     | "d"
  add        | "a"
  set_up     | "s"
  help       | "?"
  undo       | "u"
  ctrl_z     | ctrl_z
  redo       | "r"
  space      | " "
  export     | "x"
  click      | click_second_row
  wheel      | wheel_down
}

// Every step but a stroke begins by closing whatever is open.
type Step =
  | stroke(Stroke)
  | select(row: Row)
  | move(row: Row)
  | add(Sketch)
  | rewrite(Sketch)
  | retitle
  | tick_back_cover
  | pin(then: Strokes)
  | repin(EarlyPage?, then: Strokes)
  | set_up(SectionSize, Binding)
  | undo
  | redo

type Row = Int where 0 <= it <= 7
type Strokes = List<Stroke> where it.size <= 2
type Steps = List<Step> where it.size <= 24
type Sketches = List<Sketch> where it.size <= 8

// `versions` has each issue that undo and redo should reach, and `at` is the current one.
type Session { screen: Screen, versions: List<Issue>, at: Size = 0, titles_used: Int = 0 }

fn Session.of(sketches: [Sketch], press: Press) -> Session {
  issue = plan_from(sketches, press).issue
  Session { screen: Screen.of_issue(issue, (80, 40)), versions: [issue] }
}

fn Session.is_at_table(self) -> Bool {
  @screen.app.preview is none and not @screen.app.has_dialog()
}

fn Session.take_step(edit self, step: Step) {
  // Leaving a pin's preview may return to its form.
  for _ in 0..2 {
    if step is not :stroke(_) and not @is_at_table() { @type_keys(escape) }
  }

  match step {
    :stroke(stroke) => @type_keys(stroke.keys)
    :select(row) => @type_keys(home + down.repeat(row))
    :move(row) => {
      @type_keys("m")
      @type_keys(home + down.repeat(row))
      @type_keys("m")
    }
    :add(sketch) => @enter_piece(sketch, is_new: true)
    :rewrite(sketch) => if @screen.app.selected_piece() is not none {
      @enter_piece(sketch, is_new: false)
    }
    :retitle => if @screen.app.selected_piece() is not none { @retitle() }
    :tick_back_cover => if @screen.app.selected_piece() is not none { @tick_back_cover() }
    :pin(strokes) => {
      @type_keys("p")
      @answer(strokes)
    }
    :repin(page, strokes) => if @screen.app.selected_piece() is not none {
      @type_keys("e")
      @type_keys(fill([(:pin, retype(page.map(number => "{number}") else ""))]))
      @answer(strokes)
    }
    :set_up(section_size, binding) => @set_up(section_size, binding)
    :undo => @type_keys("u")
    :redo => @type_keys("r")
  }

  if not @screen.app.has_dialog() { expect_flags(edit @screen) }
}

fn Session.is_previewing(self) -> Bool { @screen.app.shown_plan() != @screen.app.plan }

// Presses some keys, and then accepts the preview if there's one.
fn Session.answer(edit self, strokes: [Stroke]) {
  for stroke in strokes { @type_keys(stroke.keys) }
  if @is_previewing() { @type_keys("\r") }
}

// Whether any piece has other pages, where one piece's index went from `from` to `to`.
fn changes_pages(before: Plan, from: Size, after: Plan, to: Size) -> Bool {
  var old_places = copy before.places, new_places = copy after.places
  old_places.remove(from) != new_places.remove(to) or old_places != new_places
}

// A piece is never moved, pinned or unpinned so that pages change, unless the screen showed that
// very plan and warned of what it would do. `app` and `footer` are from before the keys.
fn Session.expect_she_was_told(self, app: App, footer: Str) {
  (before, from, after, to) = (app.plan, app.selected, @screen.app.plan, @screen.app.selected)
  if after == before or after.places.size != before.places.size or after.places.is_empty() {
    return
  }

  is_moved = from != to or before.issue.pieces[from].pin != after.issue.pieces[to].pin
  if is_moved and changes_pages(before, from, after, to) {
    expect after == app.shown_plan() and footer.contains(warning_for(before, from, after, to))
  }
}

// The top line counts the broken promises, each row marks its own, and a line names those of the
// selected piece. While a piece is carried, they're the ones that dropping it would leave broken.
fn expect_flags(edit screen: Screen) {
  (plan, lines) = (screen.app.shown_plan(), screen.frame().text().lines().map(line => "{line}"))
  count = by_hand.broken_count(plan)
  expect lines[0].contains(if count > 0 { "✗ {count} broken" } else { "✓ all kept" })

  column = lines[1].char_list().find('✓') else 0
  var starts = Set<Size>()
  for index in List.filled_by(plan.owners.size, at => by_hand.indexes_on(plan, at + 1)).join([]) {
    if starts.has(index) { continue }
    starts.add(index)

    piece = plan.issue.pieces[index]
    row = lines[1 + starts.size]
    mark = if not by_hand.broken(plan, index).is_empty() {
      '✗'
    } else if piece.promises.is_empty() {
      ' '
    } else {
      '✓'
    }

    // A long title is cut to fit its column.
    expect row.contains(" {piece.title} ".first_bytes(17))
      and (row.char_list().get(column) else ' ') == mark
  }

  if plan.places.is_empty() { return }
  details = screen.footer()
  for promise in by_hand.broken(plan, screen.app.cursor()) {
    expect details.contains("✗ {promise.label()}")
  }
}

// Presses keys that make at most one edit, and checks the pins and the history.
fn Session.type_keys(edit self, keys: Str) {
  footer = if @is_previewing() { @screen.footer() } else { "" }
  app = @screen.app
  (before, selected) = (app.plan, app.selected)
  is_undo = @is_at_table() and (keys == "u" or keys == ctrl_z)
  is_redo = @is_at_table() and keys == "r"

  // Only these are meant to change the selected ad's pin.
  is_repinning = (@is_at_table() and keys is "p" | "d")
    or app.form() is some(:piece(_))
    or app.is_previewing_pin()
  @screen.type_keys(keys)
  after = @screen.app.plan
  expect @screen.app.selected < max(after.places.size, 1)

  // Only Enter gets anything done during a pin's preview, which there is only if pages would
  // change.
  if app.is_previewing_pin() and keys != "\r" {
    expect after == before and @screen.app.selected == selected
    expect @screen.app.wants_export == app.wants_export
    expect keys == escape or @screen.app.shown_plan() == app.shown_plan()
  }

  if @screen.app.is_previewing_pin() {
    expect after == before
    expect changes_pages(before, selected, @screen.app.shown_plan(), @screen.app.cursor())
  }

  if is_undo or is_redo {
    @at = if is_undo { max(@at - 1, 0) } else { min(@at + 1, @versions.size - 1) }
    expect after == Frozen.of(Plan.of(@versions[@at]))
    return
  }

  @expect_she_was_told(app, footer)
  for plan in [after, @screen.app.shown_plan()] {
    expect by_hand.keeps_pinned_ads(before, plan, apart_from: selected)

    // The selected ad's length or its ink may have changed.
    if not is_repinning and app.selected_piece() is some(piece) and piece.pin is some(pin) {
      expect by_hand.pieces_on(plan, pin).any(ad => (ad.title, ad.pin) == (piece.title, piece.pin))
    }
  }

  if after.issue != before.issue {
    @at += 1
    @versions.truncate(@at)
    @versions.push(after.issue)
  }
}

fn tick(is_on: Bool, should_be_on: Bool) -> Text {
  if is_on == should_be_on { "" } else { toggle }
}

// Returns the keys that turn one form into another, and finish it.
fn keys_for(from: PieceForm, to: PieceForm) -> Text {
  var fields: List<Text> = [
    retype(to.title.text()),
    arrows(from.kind, to.kind),
    retype(to.length),
    tick(from.is_color, to.is_color),
    retype(to.pin),
  ]
  for at, box in from.ticks { fields.push(tick(box.is_on, to.ticks[at].is_on)) }
  (fields + [retype(to.on_page), retype(to.by_page)]).join("\t") + "\r"
}

// Whether a piece can have the room that it asks for, beside all but the piece that it replaces.
fn has_room(plan: Plan, piece: Piece, replaced: Size?) -> Bool {
  pin = piece.pin else return true
  if piece.quarters == 8 and pin % 2 == 1 { return false }

  var needed = Map<Int, Int>()
  for quarter in 0..piece.quarters { needed.increment(pin + quarter / 4) }
  for index, other in plan.issue.pieces {
    if other.pin is none or some(index) == replaced { continue }
    for (page, share) in by_hand.room_of(plan, index) { needed.get_or_insert(page, 0) += share }
  }

  needed.values().all(quarters => quarters <= 4)
}

// Fills in a piece's form. A fair one has to be accepted, and any other has to change nothing.
fn Session.enter_piece(edit self, sketch: Sketch, is_new: Bool) {
  (before, selected) = (@screen.app.plan, @screen.app.selected)
  @titles_used += 1
  wanted = PieceForm.of(sketch.piece("N{@titles_used}"))
  piece = wanted.piece()
  @type_keys(if is_new { "a" } else { "e" })
  @type_keys(
    keys_for(
      if is_new { PieceForm.blank() } else { PieceForm.of(before.issue.pieces[selected]) },
      wanted,
    )
  )
  @answer([])

  after = @screen.app.plan
  if has_room(before, piece, if is_new { none } else { selected }) {
    var others = copy before.issue.pieces
    if not is_new { _ = others.remove(selected) }

    expect @is_at_table() and @screen.app.selected_piece() == piece
    expect after.issue.pieces.filter(other => other != piece) == others
    expect after.issue.press == before.issue.press
    if piece.pin is some(pin) { expect by_hand.pieces_on(after, pin).has(piece) }
  } else {
    expect @screen.app.form() is not none and after == before
  }
}

// If the pin's field is left alone, even the selected ad stays where it is.
fn Session.retitle(edit self) {
  before = @screen.app.plan
  @type_keys("e")
  @type_keys("x\r")
  expect @is_at_table() and @screen.app.plan.places == before.places
  expect @screen.app.plan.issue.pieces.map(piece => piece.pin)
    == before.issue.pieces.map(piece => piece.pin)
}

// Ticking or clearing the promise is made at once, and moves nothing but its own piece.
fn Session.tick_back_cover(edit self) {
  (before, index) = (@screen.app.plan, @screen.app.selected)
  @type_keys("e")
  @type_keys(fill([(:back_cover, toggle)]))
  after = @screen.app.plan
  expect @is_at_table() and after.page_count() == before.page_count()
  expect after.issue.pieces[index].promises.has(:back_cover)
    != before.issue.pieces[index].promises.has(:back_cover)
  for other in 0..before.places.size {
    expect other == index or by_hand.room_of(after, other) == by_hand.room_of(before, other)
  }
}

fn Session.set_up(edit self, section_size: SectionSize, binding: Binding) {
  before = @screen.app.plan.issue
  (from, to) = (PressForm.of(before.press), PressForm.of(Press { section_size, binding }))
  @type_keys("s")
  @type_keys(fill_press([
    (:section_size, arrows(from.section_size, to.section_size)),
    (:binding, arrows(from.binding, to.binding)),
  ]))
  expect @screen.app.plan.issue.press == Press { ..before.press, section_size, binding }
  expect @is_at_table() and @screen.app.plan.issue.pieces == before.pieces
}

fn run_session(sketches: [Sketch], press: Press, steps: [Step]) {
  var session = Session.of(sketches, press)
  for step in steps { session.take_step(step) }

  // Everything can be undone, and then redone.
  for step in [Step.undo, :redo] {
    for _ in 0..session.versions.size { session.take_step(step) }
  }
}

test "no key or form moves a pinned ad, or any piece unannounced, and undo and redo retrace it all" (
  sketches: Sketches,
  press: Press,
  steps: Steps,
) {
  run_session(sketches, press, steps)
}

test "that holds too where short pieces and pins crowd a few pages" (
  sketches: Sketches,
  steps: Steps,
) {
  crowded_steps = steps.map(step => match step {
    :add(sketch) => Step.add(sketch.crowded())
    :rewrite(sketch) => :rewrite(sketch.crowded())
    :repin(page, strokes) => :repin(page.map(number => crowded_page(number)), strokes)
    else => step
  })

  run_session(sketches.map(sketch => sketch.crowded()), Press { section_size: 4 }, crowded_steps)
}

test "and where every piece begins with a promise of the back cover" (
  sketches: Sketches,
  steps: Steps,
) {
  run_session(sketches.map(sketch => sketch.for_back_cover()), Press { section_size: 8 }, steps)
}

// Any one key is rare among all the steps, so few of those sessions delete or carry several pieces.
const table_strokes: List<Stroke> = [
  :go_up,
  :go_down,
  :go_home,
  :go_end,
  :carry,
  :cancel,
  :longer,
  :shorter,
  :grow,
  :trim,
  :color,
  :pin,
  :delete,
]

test "and in longer sessions that keep to the table" (sketches: List<Sketch>, picks: List<u8>) {
  steps = picks.first_items(30).map(pick => match table_strokes[pick % table_strokes.size] {
    :pin => Step.pin([])
    stroke => :stroke(stroke)
  })

  run_session(sketches.first_items(12), Press {}, steps)
}
