// These run the loop's own steps on a fake disk.
import file_details
import system { FakeDisk }
import ./page_list
import ./samples { ad, essay, file_of, issue_of, shared_pages }

with Fs, Disk, FileInfo, FileControl = FakeDisk.new()

fn start_with_an_essay() {
  run_as_written()
  Fs.files["spring/plan.json"] = file_of([essay(3)]).into_bytes()
}

test "a save that failed is tried again with no key, and the warning then goes" {
  start_with_an_essay()
  var state = State { app: App.new(issue_of([essay(4)])), folder: IssueFolder.open("spring") }
  var session = ui.Session.new((80, 24))
  for free_bytes in [0, 0, 1_000_000] {
    Fs.free_bytes = free_bytes
    session.advance(watch_interval)
    frame = session.render((edit provider) => with ui.View = edit provider { run_pass(edit state) })

    expect frame.text().contains("NOT SAVED") == (free_bytes == 0)
    expect io.read_text("spring/plan.json") == file_of([essay(if free_bytes == 0 { 3 } else { 4 })])
  }
}

test "an export says what's still wrong with the issue, or that it failed" {
  var app = App.new(issue_of([essay(7)]))
  run_as_written()
  var folder = IssueFolder.open("spring")
  export(edit folder, edit app)
  expect app.notice.text == "Wrote pages.csv, with 1 unfilled page and 0 broken promises."
  Fs.free_bytes = 0
  export(edit folder, edit app)
  expect app.notice.text.starts_with("NOT EXPORTED")
}

test "an export counts all the room that's left" {
  (pieces, unfilled) = each(
    (shared_pages(), "2¼ unfilled pages"),
    (issue_of([essay(7.5)]).pieces, "½ unfilled page"),
    (issue_of([essay(8)]).pieces, "0 unfilled pages"),
    (issue_of([ad(0.5, pin: 1200)]).pieces, "1,199½ unfilled pages"),
  )
  var app = App.new(issue_of(pieces))
  run_as_written()
  var folder = IssueFolder.open("spring")
  export(edit folder, edit app)
  expect app.notice.text == "Wrote pages.csv, with {unfilled} and 0 broken promises."
}

test "a plan.json that can't be read stops an export only if it has changed" {
  start_with_an_essay()
  var folder = IssueFolder.open("spring")
  if each(false, true) { folder.save(issue_of([essay(4)])) }
  expect folder.status.save_error is none

  is_changed = each(false, true)
  if is_changed { io.save("spring/plan.json", file_of([essay(5)])) }

  file_details.chmod("spring/plan.json", 0)
  expect io.read("spring/plan.json") fails io.Error { reason: :denied, .. }

  var app = App.new(folder.saved_issue())
  export(edit folder, edit app)
  expect io.exists("spring/pages.csv") == not is_changed
}

test "x works with a folder in place of plan.json, and on a disk that has no locks" {
  start_with_an_essay()
  var folder = IssueFolder.open("spring")
  if each(false, true) {
    io.remove("spring/plan.json")
    io.make_folders("spring/plan.json")
  } else {
    Fs.has_flock = false
  }

  var app = App.new(folder.saved_issue())
  export(edit folder, edit app)
  expect io.read_text("spring/pages.csv") == page_list.to_csv(app.plan)
}
