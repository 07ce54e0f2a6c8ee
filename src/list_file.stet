// The printer's list, pages.csv, in the issue's folder.
import io
import ./page_list
import ./plan { Plan }

pub const name = "pages.csv"

pub fn save(folder: Path, plan: Plan) {
  io.make_folders(folder)
  io.save("{folder}/{name}", page_list.to_csv(plan))
}

// Returns whether there's a list that isn't this plan's, or that can't be read.
pub fn is_stale(folder: Path, plan: Plan) -> Bool {
  path: Path = "{folder}/{name}"
  (io.exists(path) and not holds(path, page_list.to_csv(plan))) catch _ { true }
}

// A pipe or a huge file isn't read, since the screen would freeze meanwhile.
fn holds(path: Path, text: Str) -> Bool {
  io.stat(path) is some(stat)
    and stat.kind is :file
    and stat.size == text.size
    and io.read(path) == text
}
