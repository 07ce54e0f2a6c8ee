// Runs the whole program, to see when it says that pages.csv is out of date.
import server/scenarios { HostProcess, read_file, remove_file, start_command, write_file }
import ./form_keys { edit_piece, fill_press, retype, toggle }
import ./keyboard { ctrl_c, down, escape }
import ./main
import ./page_list
import ./plan_file
import ./samples { ad, essay, in_color, poem, sample_file }
import ./screens { Screen }
import ./windows { press, screen, stale }

fn is_warning(window: HostProcess) -> Bool { screen(window).contains(stale) }

// Opens the sample, exports it, and selects the contents on page 3.
fn export_the_sample() -> HostProcess {
  write_file("spring/plan.json", sample_file)
  window = start_command("spring", has_terminal: true)
  press(window, "", "32 pages")
  expect not is_warning(window)
  press(window, "x", "Wrote pages.csv")
  press(window, down + down, "page 3, printed on 1B")
  expect not is_warning(window)
  window
}

test "the warning follows an edit, an undo, a redo and an export" with scenarios {
  scenarios.run(main.main, autostart: false, () => {
    window = export_the_sample()
    colored = "Costs ₪600 more. Color is now on 1B."
    for (key, notice) in [("c", colored), ("u", "Saves ₪600."), ("r", colored), ("x", "Wrote")] {
      press(window, key, notice)
      expect is_warning(window) == (key is "c" | "r")
    }
  })
}

test "prices, promises and a carried piece aren't in the list, but titles are" with scenarios {
  scenarios.run(main.main, autostart: false, () => {
    window = export_the_sample()
    press(window, "s" + fill_press([(:color_price, retype("1200"))]), "Costs ₪400 more.")
    press(window, edit_piece([(:left_hand, toggle)]), "✓ left-hand page")
    press(window, "m" + down, "Moving")
    scenarios.wait(3s)
    expect not is_warning(window)
    press(window, escape, "x export")
    press(window, "e!\r", stale)
  })
}

test "she's told at the end, when she reopens, and when someone changes the list" with scenarios {
  scenarios.run(main.main, autostart: false, () => {
    first = export_the_sample()
    exported = read_file("spring/pages.csv")
    first.type_text("cq")
    expect first.wait_for_exit(1s) == 0 and read_file("spring/pages.csv") == exported
    expect first.terminal_output().count("pages.csv is out of date") == 1

    window = start_command("spring", has_terminal: true)
    press(window, "", "32 pages")
    expect is_warning(window)
    press(window, "x", "Wrote")
    expect not is_warning(window)
    write_file("spring/pages.csv", "old")
    scenarios.wait(2s)
    expect is_warning(window)
    remove_file("spring/pages.csv")
    scenarios.wait(2s)
    expect not is_warning(window)
  })
}

// The steps that have no keys happen behind her back.
table Step  | keys: Str {
  export    | "x"
  color     | "c"
  longer    | "+"
  grow      | "g"
  trim      | "t"
  delete    | "d"
  undo      | "u"
  redo      | "r"
  pin       | "p"
  carry     | "m{down}"
  next_row  | down
  retitle   | "e!"
  enter     | "\r"
  cancel    | escape
  help      | "?"
  put_right | ""
  tamper    | ""
  cut_short | ""
  remove    | ""
  fill_disk | ""
  free_disk | ""
}

type Steps = List<Step> where it.size <= 10

// `right` is the list for her plan.
fn Step.happen(self, right: Str) {
  match self {
    :put_right => write_file("spring/pages.csv", right)
    :tamper => write_file("spring/pages.csv", right.replace("left", "LEFT"))
    :cut_short => write_file("spring/pages.csv", "")
    :remove => remove_file("spring/pages.csv")
    :fill_disk => scenarios.set_disk_fault(:full, optional: true)
    :free_disk => scenarios.set_disk_fault(:ok, optional: true)
    else => panic("the others are keys")
  }
}

test "the list is her plan's, or else she's told, and only x writes it" (
  steps: Steps,
  has_list: Bool,
) with scenarios {
  run_as_written()  // If a key were lost, the program would rightly keep running.
  scenarios.run(main.main, autostart: false, () => {
    // This gets the same keys, and so has the plan that she has, even if that can't be saved.
    var twin = Screen.of([in_color(ad(2)), essay(3), poem(1)])
    write_file("spring/plan.json", plan_file.encode(twin.app.plan.issue))
    if has_list {
      write_file("spring/pages.csv", page_list.to_csv(twin.app.plan))
    }

    window = start_command("spring", has_terminal: true)
    press(window, "", "8 pages")

    var is_stale = false
    for step in steps {
      if step.keys.is_empty() {
        step.happen(page_list.to_csv(twin.app.plan))
        scenarios.wait(2s)
      } else {
        before = read_file("spring/pages.csv")
        window.type_text(step.keys)
        twin.type_keys(step.keys)
        scenarios.wait(100ms)
        expect step is :export or read_file("spring/pages.csv") == before
      }

      is_stale =
        read_file("spring/pages.csv") is some(list) and list != page_list.to_csv(twin.app.plan)
      expect is_warning(window) == is_stale
    }

    window.type_text(ctrl_c)
    expect window.wait_for_exit(10s) is not none
    expect window.terminal_output().count("pages.csv is out of date") == Int(is_stale)
  })
}
