// The unsaved-….json files in the issue's folder, which keep plans that plan.json couldn't.
import file_details
import io
import system
import ./issue { Issue }
import ./plan_file

const prefix = "unsaved-"
const suffix = ".json"

// A time in milliseconds has this many, from 2001 until 2286.
const time_digits = 13

// Writes a new file, and returns its name, which has the time in milliseconds. If that's taken, as
// by a window that's ending at the same moment, it has the next that's free.
pub fn save(folder: Path, issue: Issue) -> Text {
  // No file is replaced or removed.
  claim never uses files except [io.make_folders, io.save_new]

  text = plan_file.encode(issue)
  io.make_folders(folder)
  var time: Int = Clock.now().ms()
  loop {
    name = "{prefix}{time}{suffix}"
    io.save_new("{folder}/{name}", text) catch io.Error { reason: :exists, .. } {
      time += 1
      continue
    }

    return name
  }
}

// `newest` is a file's name.
pub data Rescued { newest: Text, others: Size }

// Returns none if there are no such files, or there's no folder.
pub fn find(folder: Path) -> Rescued? {
  // No file is opened.
  claim never uses files except [io.list_names, file_details.metadata]

  names = io.list_names(folder) catch io.Error { reason: :missing | :not_folder, .. } {
    return none
  }

  var files = List<(Int, Text)>()
  for name in names {
    label = name.strip_prefix(prefix)?.strip_suffix(suffix) else continue

    // It may have gone since it was listed.
    details = file_details.metadata("{folder}/{name}", follow: false) else continue
    if details.kind is not :folder { files.push((time_of(label, details.modified), name)) }
  }

  (_, newest) = try files.max_by(((time, name)) => (time, name.size, name[..]))
  Rescued { newest, others: files.size - 1 }
}

// The time in a name that `save` gave survives a copy of the folder, as the file's own may not.
fn time_of(label: Str, modified: system.FileTime) -> Int {
  if label.size == time_digits and label.parse_digits(10) is some(time) { return time }
  modified.moment().ms()
}
