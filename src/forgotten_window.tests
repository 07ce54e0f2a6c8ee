// Runs whole copies of the program, to see what a window does once plan.json has moved on.
import sim
import server/scenarios { HostProcess, read_file, remove_file, write_file }
import ./main
import ./page_list
import ./plan_file
import ./samples { essay, file_of, plan_of, sample_file }
import ./screens { Screen }
import ./windows { disturb, open_window, press, rescued_files, screen, stale }

fn advises_export(window: HostProcess) -> Bool { screen(window).contains("x exports") }

test "a forgotten window doesn't put back its old list" with scenarios {
  scenarios.run(main.main, autostart: false, () => {
    write_file("spring/plan.json", sample_file)
    (first, second) = (open_window(), open_window())
    first.type_text("aRain\rxq")
    expect first.wait_for_exit(1s) == 0
    list = read_file("spring/pages.csv") else panic("it was exported")
    expect list.lines().has("3,left,1,B,mono,essay,1,1,mono,Rain,1")

    expect scenarios.consistently(2s, () => not advises_export(second))
    expect screen(second).contains("NOT SAVED") and screen(second).contains(stale)
    press(second, "x", "NOT EXPORTED: someone else has changed plan.json")
    expect read_file("spring/pages.csv") == list

    second.type_text("q")
    expect second.wait_for_exit(1s) == 1
    [name] = rescued_files().keys() else panic("it keeps its plan")
    output = second.terminal_output()
    expect output.lines().any(line => line.contains(name) and line.contains("made no edits"))
    expect output.contains("pages.csv is out of date") and not output.contains("press x")

    reopened = screen(open_window())
    expect reopened.contains("3 Rain") and reopened.contains("₪5,000")
    expect not reopened.contains(stale)
  })
}

// The first three are hers, and the rest happen behind her back.
type Step = longer | undo | export | other_window | disturb | damage | remove | restore | wait
type Steps = List<Step> where it.size <= 10

fn edit_and_export_elsewhere() {
  other = open_window()
  other.type_text("aRain\rxq")
  expect other.wait_for_exit(1s) == 0
}

test "x writes the list, and is advised, just when plan.json holds nobody else's change" (
  steps: Steps,
) with scenarios {
  run_as_written()  // If a key were lost, the program would rightly keep running.
  scenarios.run(main.main, autostart: false, () => {
    // This gets the same keys, and so has the plan that she has, even if that can't be saved.
    var twin = Screen.of([essay(3)])
    var ours = plan_file.encode(twin.app.plan.issue)
    var has_edits = false
    write_file("spring/plan.json", ours)
    window = open_window()
    for step in steps {
      (plan, list) = (read_file("spring/plan.json"), read_file("spring/pages.csv"))
      match step {
        :longer | :undo | :export => {
          keys = if step is :longer { "+" } else if step is :undo { "u" } else { "x" }
          window.type_text(keys)
          twin.type_keys(keys)
          has_edits = has_edits or step is :longer
          scenarios.wait(100ms)
        }
        :other_window => if plan != "\{" { edit_and_export_elsewhere() }
        :disturb => write_file("spring/plan.json", ours + "\n")
        :damage => write_file("spring/plan.json", "\{")
        :remove => remove_file("spring/plan.json")
        :restore => write_file("spring/plan.json", ours)
        :wait => {}
      }

      if step is :restore | :wait { scenarios.wait(2s) }
      found = read_file("spring/plan.json")
      if step is :restore or (step is :longer | :undo and plan == ours) {
        ours = found else panic("the window has saved")
      }

      is_theirs = found is some(text) and text != ours
      hers = page_list.to_csv(twin.app.plan)
      if step is :export {
        expect read_file("spring/pages.csv") == if is_theirs { list } else { some(hers) }
        expect screen(window).contains("NOT EXPORTED") == is_theirs
      }

      if step is :export | :restore | :wait {
        is_stale = read_file("spring/pages.csv") is some(text) and text != hers
        expect screen(window).contains(stale) == is_stale
        expect advises_export(window) == (is_stale and not is_theirs)
      }
    }

    is_saved = read_file("spring/plan.json") == ours
    window.type_text("q")
    expect window.wait_for_exit(1s) == Int(not is_saved)
    expect window.terminal_output().contains("made no edits") == (not is_saved and not has_edits)
  })
}

test "an export that's held up at any point doesn't replace a newer plan's list" with scenarios {
  operation = each(1..=40)
  scenarios.run(main.main, autostart: false, () => {
    write_file("spring/plan.json", file_of([essay(3)]))
    forgotten = open_window()
    (_, other) = sim.pause_at_file_operation(
      operation,
      1m,
      () => {
        forgotten.type_text("x")
        scenarios.wait_for(
          1m,
          () => ["Wrote", "NOT EXPORTED"].any(said => screen(forgotten).contains(said)),
        )
      },
      _ => {
        current = open_window()
        current.type_text("+x")
        scenarios.wait(200ms)
      },
    )

    if operation == 40 { expect other is none }  // So no operation was left out.
    scenarios.wait(1s)
    expect read_file("spring/pages.csv")
      == page_list.to_csv(plan_of([essay(if other is none { 3 } else { 4 })]))
  })
}
