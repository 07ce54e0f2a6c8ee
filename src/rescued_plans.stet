// The unsaved-….json files in the issue's folder, which keep plans that plan.json couldn't.
import io
import ./issue { Issue }
import ./plan_file

const prefix = "unsaved-"
const suffix = ".json"

// Writes a new file, and returns its name, which has the time in milliseconds. If that's taken, as
// by a window that's ending at the same moment, it has the next that's free.
pub fn save(folder: Path, issue: Issue) -> Text {
  // No file is replaced or removed.
  claim never uses files except [io.make_folders, io.save_new]

  text = plan_file.encode(issue)
  io.make_folders(folder)
  var time: Int = Clock.now().ms()
  loop {
    name = "{prefix}{time}{suffix}"
    io.save_new("{folder}/{name}", text) catch io.Error { reason: :exists, .. } {
      time += 1
      continue
    }

    return name
  }
}
