// These tests run the real main on a fake terminal. Time is simulated, so waiting takes no time.
import file_details
import sockets { FakeSignals }
import system { FakeDisk, FakeEnv, FakeLog, FakeStdin, FakeStdout }
import unix { FakeTerminal }
import ./keyboard { ctrl_c }
import ./page_list
import ./samples { ad, essay, issue_of, plan_of, shared_pages }

with Env = FakeEnv { vars: Map(), arguments: ["spring"] },
  Fs, Disk, FileInfo, FileControl = FakeDisk.new(),
  Log = FakeLog.new(),
  Signals = FakeSignals.new(),
  Stdin = FakeStdin { input: [], stays_open: true },
  Stdout, Console = FakeStdout.new(),
  Terminal = FakeTerminal.new()

test "q quits, and the terminal is put back" {
  // If the q were lost, the program would rightly keep running.
  run_as_written()
  Stdin.after(2s, "q")
  expect main() == 0 and Terminal.mode is :normal
  expect Stdout.out.contains(stop_reordering) and Stdout.out.contains(resume_reordering)
}

test "Ctrl-C isn't a success" {
  run_as_written()
  Stdin.after(1s, ctrl_c)
  expect main() == 130
}

test "the terminal is put back after SIGTERM" {
  run_as_written()  // If the signal were lost, the program would rightly keep running.
  Signals.after(1s, :term)
  _ = main()
  expect Terminal.mode is :normal and Signals.exit_signal == :term
  expect Stdout.out.contains(resume_reordering)
}

test "it says so if there's no terminal" {
  Terminal.attached = false
  expect main() == 1 and Log.lines.any(line => line.contains("can't use the terminal"))
}

test "a file that isn't a plan is refused, and left alone" {
  run_as_written()
  Fs.files["spring/plan.json"] = copy "shopping list".bytes
  expect main() == 1 and Fs.files["spring/plan.json"] == "shopping list"
  expect Log.lines.any(line => line.contains("can't open plan.json"))
}

fn start_with_an_essay() {
  run_as_written()
  Fs.files["spring/plan.json"] = plan_file.encode(issue_of([essay(3)])).into_bytes()
}

fn saved_length() -> Int { PlanFile.open("spring").issue.pieces[0].quarters / 4 }

test "an edit is saved however the program ends" {
  start_with_an_essay()
  Stdin.after(1s, each("+q", "+{ctrl_c}", "+"))
  Signals.after(2s, :hup)
  _ = main()
  expect saved_length() == 4
}

test "a plan that can't be saved says so, and is printed at the end" {
  start_with_an_essay()
  Fs.free_bytes = 0
  Stdin.after(1s, "+")
  Stdin.after(9s, "q")
  expect main() == 1 and saved_length() == 3
  expect Stdout.out.contains("NOT SAVED") and Stdout.out.contains(`"length": 4`)
}

test "a save that failed is tried again with no key, and the warning then goes" {
  start_with_an_essay()
  var state = State { app: App.new(issue_of([essay(4)])), folder: IssueFolder.open("spring") }
  var session = ui.Session.new((80, 24))
  for free_bytes in [0, 0, 1_000_000] {
    Fs.free_bytes = free_bytes
    session.advance(watch_interval)
    frame = session.render((edit provider) => with ui.View = edit provider { run_pass(edit state) })

    expect frame.text().contains("NOT SAVED") == (free_bytes == 0)
    expect saved_length() == if free_bytes == 0 { 3 } else { 4 }
  }
}

test "a plan is rescued even if its folder has gone" {
  run_as_written()
  issue = issue_of([essay(3)])
  name = rescued_plans.save("spring", issue)
  expect io.list_names("spring") == [name]
    and io.read_text("spring/{name}") == plan_file.encode(issue)
}

test "x exports the plan as it is at that moment" {
  start_with_an_essay()
  Stdin.after(1s, "+x+")
  Stdin.after(2s, "q")
  expect main() == 0
  expect io.read_text("spring/pages.csv") == page_list.to_csv(plan_of([essay(4)]))
}

test "an export says what's still wrong with the issue, or that it failed" {
  var app = App.new(issue_of([essay(7)]))
  run_as_written()
  var folder = IssueFolder.open("spring")
  export(edit folder, edit app)
  expect app.notice.text == "Wrote pages.csv, with 1 unfilled page and 0 broken promises."
  Fs.free_bytes = 0
  export(edit folder, edit app)
  expect app.notice.text.starts_with("NOT EXPORTED")
}

test "an export counts all the room that's left" {
  (pieces, unfilled) = each(
    (shared_pages(), "2¼ unfilled pages"),
    (issue_of([essay(7.5)]).pieces, "½ unfilled page"),
    (issue_of([essay(8)]).pieces, "0 unfilled pages"),
    (issue_of([ad(0.5, pin: 1200)]).pieces, "1,199½ unfilled pages"),
  )
  var app = App.new(issue_of(pieces))
  run_as_written()
  var folder = IssueFolder.open("spring")
  export(edit folder, edit app)
  expect app.notice.text == "Wrote pages.csv, with {unfilled} and 0 broken promises."
}

test "a plan.json that can't be read stops an export only if it has changed" {
  start_with_an_essay()
  var folder = IssueFolder.open("spring")
  if each(false, true) { folder.save(issue_of([essay(4)])) }
  expect folder.status.save_error is none

  is_changed = each(false, true)
  if is_changed {
    io.save("spring/plan.json", plan_file.encode(issue_of([essay(5)])))
  }

  file_details.chmod("spring/plan.json", 0)
  expect io.read("spring/plan.json") fails io.Error { reason: :denied, .. }

  var app = App.new(folder.saved_issue())
  export(edit folder, edit app)
  expect io.exists("spring/pages.csv") == not is_changed
}

test "x works with a folder in place of plan.json, and on a disk that has no locks" {
  start_with_an_essay()
  var folder = IssueFolder.open("spring")
  if each(false, true) {
    io.remove("spring/plan.json")
    io.make_folders("spring/plan.json")
  } else {
    Fs.has_flock = false
  }

  var app = App.new(folder.saved_issue())
  export(edit folder, edit app)
  expect io.read_text("spring/pages.csv") == page_list.to_csv(app.plan)
}

test "a list that can't be read is out of date" {
  start_with_an_essay()
  if each(false, true) {
    io.make_folders("spring/pages.csv")
  } else {
    list_file.save("spring", plan_of([essay(3)]), PlanFile.open("spring"))
    Fs.denied = ["spring/pages.csv"]
  }

  Stdin.after(1s, "q")
  expect main() == 0 and Stdout.out.contains("PAGE LIST OUT OF DATE")
  expect Log.lines is [line] and line.contains("pages.csv is out of date")
}

test "after a signal, standard error says that the list is out of date just if it is" {
  start_with_an_essay()
  keys = each("x+", "+x")
  Stdin.after(1s, keys)
  Signals.after(2s, :term)
  _ = main()
  expect Log.lines.size == Int(keys == "x+")
}
