// Runs whole copies of the program, to see what a window does once plan.json has moved on.
import server/scenarios { HostProcess, read_file, write_file }
import ./main
import ./rescues { open_window, rescued_files }
import ./samples { sample_file }
import ./windows { press, screen }

const stale = "PAGE LIST OUT OF DATE"

fn advises_export(window: HostProcess) -> Bool { screen(window).contains("x exports") }

test "a forgotten window doesn't put back its old list" with scenarios {
  scenarios.run(main.main, autostart: false, () => {
    write_file("spring/plan.json", sample_file)
    (first, second) = (open_window(), open_window())
    first.type_text("aRain\rxq")
    expect first.wait_for_exit(1s) == 0
    list = read_file("spring/pages.csv") else panic("it was exported")
    expect list.lines().has("3,left,1,B,mono,essay,1,1,mono,Rain,1")

    expect scenarios.consistently(2s, () => not advises_export(second))
    expect screen(second).contains("NOT SAVED") and screen(second).contains(stale)
    press(second, "x", "NOT EXPORTED: someone else has changed plan.json")
    expect read_file("spring/pages.csv") == list

    second.type_text("q")
    expect second.wait_for_exit(1s) == 1
    [name] = rescued_files().keys() else panic("it keeps its plan")
    output = second.terminal_output()
    expect output.lines().any(line => line.contains(name) and line.contains("made no edits"))
    expect output.contains("pages.csv is out of date") and not output.contains("press x")

    reopened = screen(open_window())
    expect reopened.contains("3 Rain") and reopened.contains("₪5,000")
    expect not reopened.contains(stale)
  })
}
