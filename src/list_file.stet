// The printer's list, pages.csv, in the issue's folder.
import io
import ./page_list
import ./plan { Plan }
import ./plan_file { OutsideChange, PlanFile }

pub const name = "pages.csv"

// Another window's export takes a moment, unless that window has been stopped.
const longest_wait = 5s

// `file` is this window's plan.json. If someone else has replaced that, this fails.
pub fn save(folder: Path, plan: Plan, file: PlanFile) {
  claim before io.save(_, _, _) {
    last PlanFile.outside_change(_, _) returned :untouched | :removed
  }

  claim never uses files except [files.read, io.make_folders, io.lock, io.save]

  text = page_list.to_csv(plan)
  io.make_folders(folder)

  // Exports take turns, where the disk has locks, so that no newer list comes after the check.
  _turn: io.Lock? = io.lock("{folder}/", longest_wait) catch e {
    if e.reason is :busy { fail e }
    none
  }

  if file.outside_change(folder) is :replaced { fail OutsideChange.replaced }
  io.save("{folder}/{name}", text)
}

// Returns whether there's a list that isn't this plan's, or that can't be read.
pub fn is_stale(folder: Path, plan: Plan) -> Bool {
  path: Path = "{folder}/{name}"
  (io.exists(path) and not holds(path, page_list.to_csv(plan))) catch _ { true }
}

// A pipe or a huge file isn't read, since the screen would freeze meanwhile.
fn holds(path: Path, text: Str) -> Bool {
  io.stat(path) is some(stat)
    and stat.kind is :file
    and stat.size == text.size
    and io.read(path) == text
}
