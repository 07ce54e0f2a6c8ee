// Runs the whole program, with and without --terminal-bidi.
import server/scenarios { read_file, remove_file }
import ./main
import ./samples { file_of, titled }
import ./windows { Window, resume_reordering, stop_reordering }

const typed = "\u{5d2}\u{5e9}\u{5dd}"
const reversed = "\u{5dd}\u{5e9}\u{5d2}"

const reordering_codes = [stop_reordering, resume_reordering]

test "--terminal-bidi leaves Hebrew to the terminal, and exports the same list" with scenarios {
  scenarios.run(main.main, autostart: false, () => {
    usual = Window.open(file_of([titled(typed, :poem, 1)]))
    expect usual.shows_all(["1 {reversed} poem", "1▶ {reversed}"]) and not usual.shows(typed)
    expect usual.export()[0].contains(typed) and usual.quit() == 0
    expect reordering_codes.all(code => usual.output().contains(code))
    list = read_file("spring/pages.csv")
    remove_file("spring/pages.csv")

    window = Window.open(arguments: "--terminal-bidi spring")
    expect window.shows_all(["1 {typed} poem", "1▶ poem"]) and not window.shows(reversed)
    _ = window.export()
    expect read_file("spring/pages.csv") == list and window.quit() == 0
    expect not reordering_codes.any(code => window.output().contains(code))
  })
}
