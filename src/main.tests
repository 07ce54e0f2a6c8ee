// These tests run the real main on a fake terminal. Time is simulated, so waiting takes no time.
import sockets { FakeSignals }
import system { FakeDisk, FakeEnv, FakeLog, FakeStdin, FakeStdout }
import unix { FakeTerminal }
import ./keyboard { ctrl_c }
import ./page_list
import ./samples { essay, file_of, issue_of, plan_of }
import ./windows { resume_reordering, stop_reordering }

with Env = FakeEnv { vars: Map(), arguments: ["spring"] },
  Fs, Disk, FileInfo, FileControl = FakeDisk.new(),
  Log = FakeLog.new(),
  Signals = FakeSignals.new(),
  Stdin = FakeStdin { input: [], stays_open: true },
  Stdout, Console = FakeStdout.new(),
  Terminal = FakeTerminal.new()

test "q quits, and the terminal is put back" {
  // If the q were lost, the program would rightly keep running.
  run_as_written()
  Stdin.after(2s, "q")
  expect main() == 0 and Terminal.mode is :normal
  expect Stdout.out.contains(stop_reordering) and Stdout.out.contains(resume_reordering)
}

test "Ctrl-C isn't a success" {
  run_as_written()
  Stdin.after(1s, ctrl_c)
  expect main() == 130
}

test "the terminal is put back after SIGTERM" {
  run_as_written()  // If the signal were lost, the program would rightly keep running.
  Signals.after(1s, :term)
  _ = main()
  expect Terminal.mode is :normal and Signals.exit_signal == :term
  expect Stdout.out.contains(resume_reordering)
}

test "it says so if there's no terminal" {
  Terminal.attached = false
  expect main() == 1 and Log.lines.any(line => line.contains("can't use the terminal"))
}

test "a file that isn't a plan is refused, and left alone" {
  run_as_written()
  Fs.files["spring/plan.json"] = copy "shopping list".bytes
  expect main() == 1 and Fs.files["spring/plan.json"] == "shopping list"
  expect Log.lines.any(line => line.contains("can't open plan.json"))
}

fn start_with_an_essay() {
  run_as_written()
  Fs.files["spring/plan.json"] = file_of([essay(3)]).into_bytes()
}

fn saved_length() -> Int { PlanFile.open("spring").issue.pieces[0].quarters / 4 }

test "an edit is saved however the program ends" {
  start_with_an_essay()
  Stdin.after(1s, each("+q", "+{ctrl_c}", "+"))
  Signals.after(2s, :hup)
  _ = main()
  expect saved_length() == 4
}

test "a plan that can't be saved says so, and is printed at the end" {
  start_with_an_essay()
  Fs.free_bytes = 0
  Stdin.after(1s, "+")
  Stdin.after(9s, "q")
  expect main() == 1 and saved_length() == 3
  expect Stdout.out.contains("NOT SAVED") and Stdout.out.contains(`"length": 4`)
}

test "a plan is rescued even if its folder has gone" {
  run_as_written()
  issue = issue_of([essay(3)])
  name = rescued_plans.save("spring", issue)
  expect io.list_names("spring") == [name]
    and io.read_text("spring/{name}") == plan_file.encode(issue)
}

test "x exports the plan as it is at that moment" {
  start_with_an_essay()
  Stdin.after(1s, "+x+")
  Stdin.after(2s, "q")
  expect main() == 0
  expect io.read_text("spring/pages.csv") == page_list.to_csv(plan_of([essay(4)]))
}

test "a list that can't be read is out of date" {
  start_with_an_essay()
  if each(false, true) {
    io.make_folders("spring/pages.csv")
  } else {
    list_file.save("spring", plan_of([essay(3)]), PlanFile.open("spring"))
    Fs.denied = ["spring/pages.csv"]
  }

  Stdin.after(1s, "q")
  expect main() == 0 and Stdout.out.contains("PAGE LIST OUT OF DATE")
  expect Log.lines is [line] and line.contains("pages.csv is out of date")
}

test "after a signal, standard error says that the list is out of date just if it is" {
  start_with_an_essay()
  keys = each("x+", "+x")
  Stdin.after(1s, keys)
  Signals.after(2s, :term)
  _ = main()
  expect Log.lines.size == Int(keys == "x+")
}
