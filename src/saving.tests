// Runs whole copies of the program on a simulated machine, to see what they save.
import server/scenarios { HostProcess, read_file, remove_file, start_command, write_file }
import ./main
import ./samples { Length, essay, file_of, poem }
import ./windows { press, screen }

fn plan_with_essay(length: Int) -> Text { file_of([essay(Length(length))]) }

// Returns what's in the file that a window named as it ended, if it named one.
fn rescued_plan(window: HostProcess) -> Text? {
  output = window.terminal_output()
  rest = try output.cut_text("unsaved-").1
  read_file("spring/unsaved-{rest.cut('.').0}.json")
}

test "an edit that's on the screen survives a kill" with scenarios {
  scenarios.run(main.main, autostart: false, () => {
    write_file("spring/plan.json", plan_with_essay(3))
    window = start_command("spring", has_terminal: true)
    press(window, "+", "pages 1-4")
    window.signal(:kill)
    press(start_command("spring", has_terminal: true), "", "pages 1-4")
  })
}

test "when two windows edit one issue, the second is told, and both plans are kept" with scenarios {
  scenarios.run(main.main, autostart: false, () => {
    write_file("spring/plan.json", plan_with_essay(3))
    first = start_command("spring", has_terminal: true)
    second = start_command("spring", has_terminal: true)
    press(second, "", "pages 1-3")
    press(first, "+", "pages 1-4")
    press(second, "-", "NOT SAVED")
    second.type_text("q")
    expect second.wait_for_exit(1s) == 1
    expect read_file("spring/plan.json") == plan_with_essay(4)
    expect rescued_plan(second) == plan_with_essay(2)
  })
}

test "a saved plan that's then replaced or removed isn't lost in silence" with scenarios {
  (is_removed, keys) = (each(false, true), each("", "+u"))
  scenarios.run(main.main, autostart: false, () => {
    write_file("spring/plan.json", plan_with_essay(3))
    window = start_command("spring", has_terminal: true)
    press(window, "+", "pages 1-4")
    if is_removed {
      remove_file("spring/plan.json")
    } else {
      write_file("spring/plan.json", plan_with_essay(3))
    }

    window.type_text(keys)
    scenarios.wait(3s)
    expect screen(window).contains("NOT SAVED")
    window.type_text("q")
    expect window.wait_for_exit(1s) == 1 and rescued_plan(window) == plan_with_essay(4)
  })
}

// The first four are the editor's, and the rest happen behind her back.
type Step =
  | longer
  | shorter
  | undo
  | redo
  | replace
  | damage
  | remove
  | restore
  | fill_disk
  | free_disk

// Her essay starts with more pages than this, so it always has some.
type Steps = List<Step> where it.size <= 8

fn essay_length_on(window: HostProcess) -> Int {
  shown = screen(window)
  rest = shown.cut_text("pages 1-").1 else panic("the essay isn't shown: {shown}")
  rest.cut(',').0.to_int() else panic("that's its last page")
}

fn put_plan_file(contents: Text?) {
  if contents is some(text) {
    write_file("spring/plan.json", text)
  } else {
    remove_file("spring/plan.json")
  }
}

test "the plan on the screen is in plan.json, or else she's told, and it's kept at the end" (
  steps: Steps,
  is_hung_up: Bool,
) with scenarios {
  run_as_written()  // If a key were lost, the program would rightly keep running.
  scenarios.run(main.main, autostart: false, () => {
    write_file("spring/plan.json", plan_with_essay(10))
    window = start_command("spring", has_terminal: true)
    press(window, "", "pages 1-10")

    // What the window last had in plan.json, and what someone else has left there since.
    var ours = read_file("spring/plan.json"), theirs: Text? = none, is_theirs = false
    for step in steps {
      match step {
        :longer => window.type_text("+")
        :shorter => window.type_text("-")
        :undo => window.type_text("u")
        :redo => window.type_text("r")
        :replace => (theirs, is_theirs) = (file_of([poem(1)]), true)
        :damage => (theirs, is_theirs) = ("shopping list", true)
        :remove => (theirs, is_theirs) = (none, true)
        :restore => is_theirs = false
        :fill_disk => scenarios.set_disk_fault(:full, optional: true)
        :free_disk => scenarios.set_disk_fault(:ok, optional: true)
      }

      if step is :replace | :damage | :remove | :restore {
        put_plan_file(if is_theirs { theirs } else { ours })
      }

      scenarios.wait(3s)
      found = read_file("spring/plan.json")
      if is_theirs { expect found == theirs } else { ours = found }
      expect screen(window).contains("NOT SAVED")
        == (found != plan_with_essay(essay_length_on(window)))
    }

    length = essay_length_on(window)
    if is_hung_up { window.signal(:hup) } else { window.type_text("q") }
    exit_code = window.wait_for_exit(10s)
    if is_theirs { expect read_file("spring/plan.json") == theirs }

    is_saved = read_file("spring/plan.json") == plan_with_essay(length)
    is_rescued = rescued_plan(window) == plan_with_essay(length)
      or window.terminal_output().contains("\"length\": {length},")
    expect is_rescued == not is_saved
    if not is_hung_up {
      expect exit_code == if is_saved { 0 } else { 1 }
    }
  })
}

test "a promise that's written twice is one promise, and the next save has it once" with scenarios {
  promise = each(`"right_hand"`, `{"on_page": 2}`)
  cover = `{"title": "Cover", "kind": "other", "length": 1, "promises": [P, P]}`
  written = "\{\"press\": \{}, \"pieces\": [{cover.replace("P", promise)}]}"
  scenarios.run(main.main, autostart: false, () => {
    write_file("spring/plan.json", written)
    first = start_command("spring", has_terminal: true)
    press(first, "", "✗ 1 broken")
    scenarios.wait(3s)
    first.type_text("q")
    expect first.wait_for_exit(1s) == 0 and read_file("spring/plan.json") == written

    press(start_command("spring", has_terminal: true), "c", "Color is now on 1A.")
    expect read_file("spring/plan.json") is some(saved)
      and saved.count("right_hand") + saved.count("on_page") == 1
  })
}
