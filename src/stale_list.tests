// Runs the whole program, to see when it says that pages.csv is out of date.
import server/scenarios { read_file, remove_file, write_file }
import ./form_keys { edit_piece, fill_press, retype, toggle }
import ./keyboard { ctrl_c, down, escape }
import ./main
import ./page_list
import ./plan_file
import ./samples { ad, essay, in_color, poem, sample_file }
import ./screens { Screen }
import ./windows { Window, stale }

// Exports the sample, and selects the contents on page 3.
fn export_the_sample(window: Window) {
  expect window.shows("32 pages")
  expect not window.shows(stale)
  window.type_keys("x", wait_for: "Wrote pages.csv")
  window.type_keys(down + down, wait_for: "page 3, printed on 1B")
  expect not window.shows(stale)
}

test "the warning follows an edit, an undo, a redo and an export" with scenarios {
  scenarios.run(main.main, autostart: false, () => {
    window = Window.open(sample_file)
    export_the_sample(window)
    colored = "Costs ₪600 more. Color is now on 1B."
    for (key, notice) in [("c", colored), ("u", "Saves ₪600."), ("r", colored), ("x", "Wrote")] {
      window.type_keys(key, wait_for: notice)
      expect window.shows(stale) == (key is "c" | "r")
    }
  })
}

test "prices, promises and a carried piece aren't in the list, but titles are" with scenarios {
  scenarios.run(main.main, autostart: false, () => {
    window = Window.open(sample_file)
    export_the_sample(window)
    window.type_keys(
      "s" + fill_press([(:color_price, retype("1200"))]),
      wait_for: "Costs ₪400 more.",
    )
    window.type_keys(edit_piece([(:left_hand, toggle)]), wait_for: "✓ left-hand page")
    window.type_keys("m" + down, wait_for: "Moving")
    scenarios.wait(3s)
    expect not window.shows(stale)
    window.type_keys(escape, wait_for: "x export")
    window.type_keys("e!\r", wait_for: stale)
  })
}

test "she's told at the end, when she reopens, and when someone changes the list" with scenarios {
  scenarios.run(main.main, autostart: false, () => {
    first = Window.open(sample_file)
    export_the_sample(first)
    exported = read_file("spring/pages.csv")
    first.type_keys("cq")
    expect first.wait_for_exit() == 0 and read_file("spring/pages.csv") == exported
    expect first.output().count("pages.csv is out of date") == 1

    window = Window.open()
    expect window.shows("32 pages")
    expect window.shows(stale)
    window.type_keys("x", wait_for: "Wrote")
    expect not window.shows(stale)
    write_file("spring/pages.csv", "old")
    scenarios.wait(2s)
    expect window.shows(stale)
    remove_file("spring/pages.csv")
    scenarios.wait(2s)
    expect not window.shows(stale)
  })
}

// The steps that have no keys happen behind her back.
table Step  | keys: Str {
  export    | "x"
  color     | "c"
  longer    | "+"
  grow      | "g"
  trim      | "t"
  delete    | "d"
  undo      | "u"
  redo      | "r"
  pin       | "p"
  carry     | "m{down}"
  next_row  | down
  retitle   | "e!"
  enter     | "\r"
  cancel    | escape
  help      | "?"
  put_right | ""
  tamper    | ""
  cut_short | ""
  remove    | ""
  fill_disk | ""
  free_disk | ""
}

type Steps = List<Step> where it.size <= 10

// `right` is the list for her plan.
fn Step.happen(self, right: Str) {
  match self {
    :put_right => write_file("spring/pages.csv", right)
    :tamper => write_file("spring/pages.csv", right.replace("left", "LEFT"))
    :cut_short => write_file("spring/pages.csv", "")
    :remove => remove_file("spring/pages.csv")
    :fill_disk => scenarios.set_disk_fault(:full, optional: true)
    :free_disk => scenarios.set_disk_fault(:ok, optional: true)
    else => panic("the others are keys")
  }
}

test "the list is her plan's, or else she's told, and only x writes it" (
  steps: Steps,
  has_list: Bool,
) with scenarios {
  run_as_written()  // If a key were lost, the program would rightly keep running.
  scenarios.run(main.main, autostart: false, () => {
    // This gets the same keys, and so has the plan that she has, even if that can't be saved.
    var twin = Screen.of([in_color(ad(2)), essay(3), poem(1)])
    write_file("spring/plan.json", plan_file.encode(twin.app.plan.issue))
    if has_list {
      write_file("spring/pages.csv", page_list.to_csv(twin.app.plan))
    }

    window = Window.open()
    expect window.shows("8 pages")

    var is_stale = false
    for step in steps {
      if step.keys.is_empty() {
        step.happen(page_list.to_csv(twin.app.plan))
        scenarios.wait(2s)
      } else {
        before = read_file("spring/pages.csv")
        window.type_keys(step.keys)
        twin.type_keys(step.keys)
        scenarios.wait(100ms)
        expect step is :export or read_file("spring/pages.csv") == before
      }

      is_stale =
        read_file("spring/pages.csv") is some(list) and list != page_list.to_csv(twin.app.plan)
      expect window.shows(stale) == is_stale
    }

    window.type_keys(ctrl_c)
    expect window.wait_for_exit(10s) is not none
    expect window.output().count("pages.csv is out of date") == Int(is_stale)
  })
}
