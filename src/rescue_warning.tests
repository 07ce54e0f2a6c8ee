// Runs the whole program, to see when it says RESCUED PLAN.
import server/scenarios { read_file, remove_file, write_file }
import ./main
import ./samples { sample_file }
import ./windows { Window, disturb, refusal_to_open, rescued_files }

// Returns the line of the screen that tells of rescued plans, if there's one.
fn warning(window: Window) -> Text? {
  shown = window.text()
  "{(try shown.lines().first_where(line => line.contains("RESCUED PLAN"))).trim()}"
}

fn file_with(text: Str) -> Text {
  [name] = rescued_files().filter((_, plan) => plan.contains(text)).keys()
    else panic("just one file has {text}")
  name
}

test "with plan.json removed, x works, and reopening tells of the rescued plan" with scenarios {
  scenarios.run(main.main, autostart: false, () => {
    window = Window.open(sample_file)
    remove_file("spring/plan.json")
    scenarios.wait(2s)
    expect window.shows("NOT SAVED")
    window.type_keys("x", wait_for: "Wrote pages.csv")
    expect read_file("spring/pages.csv") is not none
    expect window.quit() == 1

    reopened = Window.open()
    expect reopened.shows("This issue has no pieces yet")
    expect warning(reopened) == "RESCUED PLAN in {file_with("pieces")}."
  })
}

test "she's told of the newest rescued plan until they're all moved away" with scenarios {
  scenarios.run(main.main, autostart: false, () => {
    first = Window.open(sample_file)
    _ = disturb()
    first.type_keys("aRain\r", wait_for: "NOT SAVED")
    first.process.signal(:hup)
    expect first.wait_for_exit() is not none

    second = Window.open()
    for (key, shown) in [
      ("", "₪4,400"),
      ("c", "black other"),
      ("u", "color other"),
      ("x", "Wrote"),
    ] {
      second.type_keys(key, wait_for: shown)
      expect warning(second) == "RESCUED PLAN in {file_with("Rain")}."
    }

    _ = disturb()
    second.type_keys("aDusk\rq")
    expect second.wait_for_exit() == 1

    third = Window.open()
    expect warning(third) == "RESCUED PLAN in {file_with("Dusk")}, and 1 other."
    for name in rescued_files().keys() { remove_file("spring/{name}") }
    scenarios.wait(2s)
    expect warning(third) is none
  })
}

test "a refusal of plan.json names the rescued plan, and changes neither" with scenarios {
  scenarios.run(main.main, autostart: false, () => {
    window = Window.open(sample_file)
    write_file("spring/plan.json", "\{")
    window.type_keys("cq")
    expect window.wait_for_exit() == 1

    rescued = rescued_files()
    refusal = refusal_to_open()
    expect refusal.contains("can't open plan.json")
    expect refusal.contains(file_with("pieces"))
    expect read_file("spring/plan.json") == "\{" and rescued_files() == rescued
  })
}

// A file is rescued by another window, or `brought` from elsewhere with an old name, or `named` by
// hand. A `decoy` has a name that's only like theirs.
type Step = rescued | brought | named | decoy(Decoy) | removed(pick: u8) | reopened | edited
type Steps = List<Step> where it.size <= 8

table Decoy | path: Str {
  backup    | "unsaved-1.json.bak"
  hidden    | ".unsaved-2.json"
  no_hyphen | "unsaved.json"
  in_folder | "unsaved-3.json/plan.json"
}

fn rescue_elsewhere() {
  (other, plan) = (Window.open(), read_file("spring/plan.json") else panic("there's a plan"))
  _ = disturb()
  expect other.quit() == 1
  write_file("spring/plan.json", plan)
}

test "the screen names the newest rescued plan and counts the rest, and touches none" (steps: Steps)
    with scenarios {
  run_as_written()  // If a key were lost, the program would rightly keep running.
  scenarios.run(main.main, autostart: false, () => {
    write_file("spring/plan.json", sample_file)

    // The oldest is first.
    var window = Window.open(), names = List<Text>()
    for index, step in steps {
      before = rescued_files()
      match step {
        :rescued => {
          rescue_elsewhere()
          names += rescued_files().keys().filter(name => not before.has(name))
        }
        :brought => {
          names.insert(0, "unsaved-{1_700_000_000_000 - index}.json")
          write_file("spring/{names[0]}", sample_file)
        }
        :named => {
          names.push("unsaved-draft {9 - index}.json")
          write_file("spring/{names[names.size - 1]}", "not even a plan")
        }
        :decoy(decoy) => write_file("spring/{decoy.path}", sample_file)
        :removed(pick) => if not names.is_empty() {
          remove_file("spring/{names.remove(pick % names.size)}")
        }
        :reopened => {
          expect window.quit() == 0
          window = Window.open()
        }
        :edited => window.type_keys("cx")
      }

      if step is not :reopened { scenarios.wait(2s) }
      if step is :reopened | :edited { expect rescued_files() == before }
      others = match names.size {
        0 | 1 => ""
        2 => ", and 1 other"
        else => ", and {names.size - 1} others"
      }

      expect warning(window) == names.last().map(newest => "RESCUED PLAN in {newest}{others}.")
    }
  })
}
