// Runs whole copies of the program, to see what a window does once plan.json has moved on.
import io
import sim
import server/scenarios { read_file, remove_file, write_file }
import ./main
import ./page_list
import ./plan_file
import ./samples { essay, file_of, plan_of, sample_file }
import ./screens { Screen }
import ./windows { Window, disturb, rescued_files, stale }

fn advises_export(window: Window) -> Bool { window.shows("x exports") }

test "a forgotten window doesn't put back its old list" with scenarios {
  scenarios.run(main.main, autostart: false, () => {
    write_file("spring/plan.json", sample_file)
    (first, second) = (Window.open(), Window.open())
    first.type_keys("aRain\rxq")
    expect first.wait_for_exit() == 0
    list = read_file("spring/pages.csv") else panic("it was exported")
    expect list.lines().has("3,left,1,B,mono,essay,1,1,mono,Rain,1")

    expect scenarios.consistently(2s, () => not advises_export(second))
    expect second.shows("NOT SAVED") and second.shows(stale)
    second.type_keys("x", wait_for: "NOT EXPORTED: someone else has changed plan.json")
    expect read_file("spring/pages.csv") == list

    expect second.quit() == 1
    [name] = rescued_files().keys() else panic("it keeps its plan")
    output = second.output()
    expect output.lines().any(line => line.contains(name) and line.contains("made no edits"))
    expect output.contains("pages.csv is out of date") and not output.contains("press x")

    reopened = Window.open().text()
    expect reopened.contains("3 Rain") and reopened.contains("₪5,000")
    expect not reopened.contains(stale)
  })
}

// The first three are hers, and the rest happen behind her back.
type Step = longer | undo | export | other_window | disturb | damage | remove | restore | wait
type Steps = List<Step> where it.size <= 10

fn edit_and_export_elsewhere() {
  other = Window.open()
  other.type_keys("aRain\rxq")
  expect other.wait_for_exit() == 0
}

test "x writes the list, and is advised, just when plan.json holds nobody else's change" (
  steps: Steps,
) with scenarios {
  run_as_written()  // If a key were lost, the program would rightly keep running.
  scenarios.run(main.main, autostart: false, () => {
    // This gets the same keys, and so has the plan that she has, even if that can't be saved.
    var twin = Screen.of([essay(3)])
    var ours = plan_file.encode(twin.app.plan.issue)
    var has_edits = false
    window = Window.open(ours)
    for step in steps {
      (plan, list) = (read_file("spring/plan.json"), read_file("spring/pages.csv"))
      match step {
        :longer | :undo | :export => {
          keys = if step is :longer { "+" } else if step is :undo { "u" } else { "x" }
          window.type_keys(keys)
          twin.type_keys(keys)
          has_edits = has_edits or step is :longer
          scenarios.wait(100ms)
        }
        :other_window => if plan != "\{" { edit_and_export_elsewhere() }
        :disturb => write_file("spring/plan.json", ours + "\n")
        :damage => write_file("spring/plan.json", "\{")
        :remove => remove_file("spring/plan.json")
        :restore => write_file("spring/plan.json", ours)
        :wait => {}
      }

      if step is :restore | :wait { scenarios.wait(2s) }
      found = read_file("spring/plan.json")
      if step is :restore or (step is :longer | :undo and plan == ours) {
        ours = found else panic("the window has saved")
      }

      is_theirs = found is some(text) and text != ours
      hers = page_list.to_csv(twin.app.plan)
      if step is :export {
        expect read_file("spring/pages.csv") == if is_theirs { list } else { some(hers) }
        expect window.shows("NOT EXPORTED") == is_theirs
      }

      if step is :export | :restore | :wait {
        is_stale = read_file("spring/pages.csv") is some(text) and text != hers
        expect window.shows(stale) == is_stale
        expect advises_export(window) == (is_stale and not is_theirs)
      }
    }

    is_saved = read_file("spring/plan.json") == ours
    expect window.quit() == Int(not is_saved)
    expect window.output().contains("made no edits") == (not is_saved and not has_edits)
  })
}

test "an export that's held up at any point doesn't replace a newer plan's list" with scenarios {
  operation = each(1..=40)
  scenarios.run(main.main, autostart: false, () => {
    forgotten = Window.open(file_of([essay(3)]))
    (_, other) = sim.pause_at_file_operation(
      operation,
      1m,
      () => {
        forgotten.type_keys("x")
        scenarios.wait_for(1m, () => ["Wrote", "NOT EXPORTED"].any(said => forgotten.shows(said)))
      },
      _ => {
        current = Window.open()
        current.type_keys("+x")
        scenarios.wait(200ms)
      },
    )

    if operation == 40 { expect other is none }  // So no operation was left out.
    scenarios.wait(1s)
    expect read_file("spring/pages.csv")
      == page_list.to_csv(plan_of([essay(if other is none { 3 } else { 4 })]))
  })
}

test "x waits five seconds for another window's export, and then gives up" with scenarios {
  scenarios.run(main.main, autostart: false, () => {
    window = Window.open(sample_file)
    scenarios.main_host().run_function(() => {
      _lock = io.lock("spring/")
      window.type_keys("x")
      scenarios.wait(4900ms)
      expect not window.shows("NOT EXPORTED")
      window.wait_for("NOT EXPORTED")
      expect read_file("spring/pages.csv") is none
    })

    window.type_keys("x", wait_for: "Wrote pages.csv, with 2 unfilled pages and 1 broken promise.")
  })
}
