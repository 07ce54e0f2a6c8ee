// Runs whole copies of the program, to see what becomes of a plan that plan.json doesn't hold.
import server/scenarios { HostProcess, main_host, read_file, write_file }
import ./keyboard { ctrl_c }
import ./main
import ./samples { file_of, sample_file, titled }
import ./windows { disturb, open_window, press, rescued_files }

// The simulated machine runs one program at a time, so no two would read the same millisecond.
fn crowd_the_clock() { main_host().set_clock_speed(1) }

test "two unsaved windows that quit together each leave a file" with scenarios {
  scenarios.run(main.main, autostart: false, () => {
    write_file("spring/plan.json", sample_file)
    windows = [open_window(), open_window()]
    theirs = disturb()
    press(windows[0], "aRain\r", "NOT SAVED")
    press(windows[1], "aDusk\r", "NOT SAVED")
    crowd_the_clock()
    for window in windows { window.type_text("q") }
    for window in windows {
      expect window.wait_for_exit(1s) == 1 and not window.terminal_output().contains("\"pieces\"")
    }

    found = rescued_files().values().map(plan => (plan.contains("Rain"), plan.contains("Dusk")))
    expect found.sorted() == [(false, true), (true, false)]
    expect read_file("spring/plan.json") == theirs
  })
}

test "closing the terminal just after q doesn't stop the rescue" with scenarios {
  scenarios.run(main.main, autostart: false, () => {
    write_file("spring/plan.json", sample_file)
    window = open_window()
    _ = disturb()
    press(window, "aRain\r", "NOT SAVED")
    window.type_text("q")
    scenarios.wait(each(0..10) * 1ms)
    window.signal(:hup)
    expect window.wait_for_exit(1s) is not none
    expect rescued_files().values() is [plan] and plan.contains("Rain")
  })
}

type Ending = quit | ctrl_c | signal(Stop) | end_of_input
type Stop = hup | term | int | quit

fn Ending.happen(self, window: HostProcess) {
  match self {
    :quit => window.type_text("q")
    :ctrl_c => window.type_text(ctrl_c)
    :signal(:hup) => window.signal(:hup)
    :signal(:term) => window.signal(:term)
    :signal(:int) => window.signal(:int)
    :signal(:quit) => window.signal(:quit)
    :end_of_input => window.close_input()
  }
}

// A window is ended in one way, and perhaps in another while it's still ending. The times are
// milliseconds.
data Exit { first: Ending, at: Instant, second: Ending?, later_by: Instant }
type Instant = Int where 0 <= it <= 12
type Exits = List<Exit> where 1 <= it.size <= 4

fn end_all(windows: [HostProcess], exits: [Exit]) {
  for now in 0..=24 {
    for index, exit in exits {
      if exit.at == now { exit.first.happen(windows[index]) }
      if exit.at + exit.later_by == now and exit.second is some(ending) {
        ending.happen(windows[index])
      }
    }

    scenarios.wait(1ms)
  }
}

test "however windows end, each unsaved plan gets a file of its own, and replaces none" (
  rounds: (Exits, Exits),
) with scenarios {
  run_as_written()  // If a key were lost, the program would rightly keep running.
  scenarios.run(main.main, autostart: false, () => {
    crowd_the_clock()
    write_file("spring/plan.json", file_of([]))
    for round, exits in [rounds.0, rounds.1] {
      before = rescued_files()
      windows = exits.map(_ => open_window())
      theirs = disturb()
      titles = List.filled_by(windows.size, index => "Piece {round}.{index}")
      for index, window in windows { press(window, "a{titles[index]}\r", "NOT SAVED") }
      end_all(windows, exits)
      for window in windows {
        expect window.wait_for_exit(1s) is some(code) and code != 0
        expect not window.terminal_output().contains("\"pieces\"")
      }

      after = rescued_files()
      expect before.all((name, plan) => after.get(name) == some(plan))
      expect after.filter((name, _) => not before.has(name)).values().sorted()
        == titles.map(title => file_of([titled(title, :essay, 1)]))
      expect read_file("spring/plan.json") == theirs
    }
  })
}
