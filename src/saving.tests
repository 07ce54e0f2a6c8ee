// Runs whole copies of the program on a simulated machine, to see what they save.
import server/scenarios { read_file, remove_file, write_file }
import ./main
import ./samples { Length, essay, file_of, poem }
import ./windows { Window }

fn plan_with_essay(length: Int) -> Text { file_of([essay(Length(length))]) }

// Returns what's in the file that a window named as it ended, if it named one.
fn rescued_plan(window: Window) -> Text? {
  output = window.output()
  rest = try output.cut_text("unsaved-").1
  read_file("spring/unsaved-{rest.cut('.').0}.json")
}

test "an edit that's on the screen survives a kill" with scenarios {
  scenarios.run(main.main, autostart: false, () => {
    window = Window.open(plan_with_essay(3))
    window.type_keys("+", wait_for: "pages 1-4")
    window.process.signal(:kill)
    expect Window.open().shows("pages 1-4")
  })
}

test "when two windows edit one issue, the second is told, and both plans are kept" with scenarios {
  scenarios.run(main.main, autostart: false, () => {
    first = Window.open(plan_with_essay(3))
    second = Window.open()
    expect second.shows("pages 1-3")
    first.type_keys("+", wait_for: "pages 1-4")
    second.type_keys("-", wait_for: "NOT SAVED")
    expect second.quit() == 1
    expect read_file("spring/plan.json") == plan_with_essay(4)
    expect rescued_plan(second) == plan_with_essay(2)
  })
}

test "a saved plan that's then replaced or removed isn't lost in silence" with scenarios {
  (is_removed, keys) = (each(false, true), each("", "+u"))
  scenarios.run(main.main, autostart: false, () => {
    window = Window.open(plan_with_essay(3))
    window.type_keys("+", wait_for: "pages 1-4")
    if is_removed {
      remove_file("spring/plan.json")
    } else {
      write_file("spring/plan.json", plan_with_essay(3))
    }

    window.type_keys(keys)
    scenarios.wait(3s)
    expect window.shows("NOT SAVED")
    expect window.quit() == 1 and rescued_plan(window) == plan_with_essay(4)
  })
}

// The first four are the editor's, and the rest happen behind her back.
type Step =
  | longer
  | shorter
  | undo
  | redo
  | replace
  | damage
  | remove
  | restore
  | fill_disk
  | free_disk

// Her essay starts with more pages than this, so it always has some.
type Steps = List<Step> where it.size <= 8

fn essay_length_on(window: Window) -> Int {
  shown = window.text()
  rest = shown.cut_text("pages 1-").1 else panic("the essay isn't shown: {shown}")
  rest.cut(',').0.to_int() else panic("that's its last page")
}

fn put_plan_file(contents: Text?) {
  if contents is some(text) {
    write_file("spring/plan.json", text)
  } else {
    remove_file("spring/plan.json")
  }
}

test "the plan on the screen is in plan.json, or else she's told, and it's kept at the end" (
  steps: Steps,
  is_hung_up: Bool,
) with scenarios {
  run_as_written()  // If a key were lost, the program would rightly keep running.
  scenarios.run(main.main, autostart: false, () => {
    window = Window.open(plan_with_essay(10))
    expect window.shows("pages 1-10")

    // What the window last had in plan.json, and what someone else has left there since.
    var ours = read_file("spring/plan.json"), theirs: Text? = none, is_theirs = false
    for step in steps {
      match step {
        :longer => window.type_keys("+")
        :shorter => window.type_keys("-")
        :undo => window.type_keys("u")
        :redo => window.type_keys("r")
        :replace => (theirs, is_theirs) = (file_of([poem(1)]), true)
        :damage => (theirs, is_theirs) = ("shopping list", true)
        :remove => (theirs, is_theirs) = (none, true)
        :restore => is_theirs = false
        :fill_disk => scenarios.set_disk_fault(:full, optional: true)
        :free_disk => scenarios.set_disk_fault(:ok, optional: true)
      }

      if step is :replace | :damage | :remove | :restore {
        put_plan_file(if is_theirs { theirs } else { ours })
      }

      scenarios.wait(3s)
      found = read_file("spring/plan.json")
      if is_theirs { expect found == theirs } else { ours = found }
      expect window.shows("NOT SAVED") == (found != plan_with_essay(essay_length_on(window)))
    }

    length = essay_length_on(window)
    if is_hung_up { window.process.signal(:hup) } else { window.type_keys("q") }
    exit_code = window.wait_for_exit(10s)
    if is_theirs { expect read_file("spring/plan.json") == theirs }

    is_saved = read_file("spring/plan.json") == plan_with_essay(length)
    is_rescued = rescued_plan(window) == plan_with_essay(length)
      or window.output().contains("\"length\": {length},")
    expect is_rescued == not is_saved
    if not is_hung_up {
      expect exit_code == if is_saved { 0 } else { 1 }
    }
  })
}

test "a promise that's written twice is one promise, and the next save has it once" with scenarios {
  promise = each(`"right_hand"`, `{"on_page": 2}`)
  cover = `{"title": "Cover", "kind": "other", "length": 1, "promises": [P, P]}`
  written = "\{\"press\": \{}, \"pieces\": [{cover.replace("P", promise)}]}"
  scenarios.run(main.main, autostart: false, () => {
    first = Window.open(written)
    expect first.shows("✗ 1 broken")
    scenarios.wait(3s)
    expect first.quit() == 0 and read_file("spring/plan.json") == written

    Window.open().type_keys("c", wait_for: "Color is now on 1A.")
    expect read_file("spring/plan.json") is some(saved)
      and saved.count("right_hand") + saved.count("on_page") == 1
  })
}
