// Runs whole copies of the program, to see what becomes of a plan that plan.json doesn't hold.
import server/scenarios { main_host, read_file, write_file }
import ./keyboard { ctrl_c }
import ./main
import ./samples { file_of, sample_file, titled }
import ./windows { Window, disturb, rescued_files }

// The simulated machine runs one program at a time, so no two would read the same millisecond.
fn crowd_the_clock() { main_host().set_clock_speed(1) }

test "two unsaved windows that quit together each leave a file" with scenarios {
  scenarios.run(main.main, autostart: false, () => {
    write_file("spring/plan.json", sample_file)
    windows = [Window.open(), Window.open()]
    theirs = disturb()
    windows[0].type_keys("aRain\r", wait_for: "NOT SAVED")
    windows[1].type_keys("aDusk\r", wait_for: "NOT SAVED")
    crowd_the_clock()
    for window in windows { window.type_keys("q") }
    for window in windows {
      expect window.wait_for_exit() == 1 and not window.output().contains("\"pieces\"")
    }

    found = rescued_files().values().map(plan => (plan.contains("Rain"), plan.contains("Dusk")))
    expect found.sorted() == [(false, true), (true, false)]
    expect read_file("spring/plan.json") == theirs
  })
}

test "closing the terminal just after q doesn't stop the rescue" with scenarios {
  scenarios.run(main.main, autostart: false, () => {
    window = Window.open(sample_file)
    _ = disturb()
    window.type_keys("aRain\r", wait_for: "NOT SAVED")
    window.type_keys("q")
    scenarios.wait(each(0..10) * 1ms)
    window.process.signal(:hup)
    expect window.wait_for_exit() is not none
    expect rescued_files().values() is [plan] and plan.contains("Rain")
  })
}

type Ending = quit | ctrl_c | signal(Stop) | end_of_input
type Stop = hup | term | int | quit

fn Ending.happen(self, window: Window) {
  match self {
    :quit => window.type_keys("q")
    :ctrl_c => window.type_keys(ctrl_c)
    :signal(:hup) => window.process.signal(:hup)
    :signal(:term) => window.process.signal(:term)
    :signal(:int) => window.process.signal(:int)
    :signal(:quit) => window.process.signal(:quit)
    :end_of_input => window.process.close_input()
  }
}

// A window is ended in one way, and perhaps in another while it's still ending. The times are
// milliseconds.
data Exit { first: Ending, at: Instant, second: Ending?, later_by: Instant }
type Instant = Int where 0 <= it <= 12
type Exits = List<Exit> where 1 <= it.size <= 4

fn end_all(windows: [Window], exits: [Exit]) {
  for now in 0..=24 {
    for index, exit in exits {
      if exit.at == now { exit.first.happen(windows[index]) }
      if exit.at + exit.later_by == now and exit.second is some(ending) {
        ending.happen(windows[index])
      }
    }

    scenarios.wait(1ms)
  }
}

test "however windows end, each unsaved plan gets a file of its own, and replaces none" (
  rounds: (Exits, Exits),
) with scenarios {
  run_as_written()  // If a key were lost, the program would rightly keep running.
  scenarios.run(main.main, autostart: false, () => {
    crowd_the_clock()
    write_file("spring/plan.json", file_of([]))
    for round, exits in [rounds.0, rounds.1] {
      before = rescued_files()
      windows = exits.map(_ => Window.open())
      theirs = disturb()
      titles = List.filled_by(windows.size, index => "Piece {round}.{index}")
      for index, window in windows {
        window.type_keys("a{titles[index]}\r", wait_for: "NOT SAVED")
      }

      end_all(windows, exits)
      for window in windows {
        expect window.wait_for_exit() is some(code) and code != 0
        expect not window.output().contains("\"pieces\"")
      }

      after = rescued_files()
      expect before.all((name, plan) => after.get(name) == some(plan))
      expect after.filter((name, _) => not before.has(name)).values().sorted()
        == titles.map(title => file_of([titled(title, :essay, 1)]))
      expect read_file("spring/plan.json") == theirs
    }
  })
}
