// One window's dealings with the issue's folder: saving its plan, exporting its list, and keeping
// track of how the files stand.
import io
import ./issue { Issue }
import ./list_file
import ./plan { Plan }
import ./plan_file { OutsideChange, PlanFile }
import ./rescued_plans { Rescued }

// The folder's page list is this plan's or missing, or else it's stale. Whether exporting would
// then cure it depends on what has become of plan.json.
pub type ListStatus = current | stale(OutsideChange)

// How the files stood when they were last looked at. Each field has its own warning.
pub data FileStatus {
  // Why plan.json doesn't hold the window's plan, if it doesn't.
  save_error: io.Error? = none,
  list: ListStatus = :current,
  rescued: Rescued? = none,
}

pub type IssueFolder {
  path: Path,
  file: PlanFile,
  pub readonly status: FileStatus,
  // The plan that `status.list` is about.
  compared: Frozen<Plan>? = none,
  // The file that took the plan at the end, if plan.json couldn't and the folder could.
  pub readonly rescued_as: Text? = none,
}

pub fn IssueFolder.open(path: Path) -> IssueFolder {
  var folder = IssueFolder { path, file: PlanFile.open(path), status: FileStatus {} }
  folder.look_for_rescued()
  folder
}

pub fn IssueFolder.saved_issue(self) -> Issue { @file.issue }

// A failure goes into the status, since the editor can go on working. With nothing new to save,
// this still notices someone else's change.
pub fn IssueFolder.save(edit self, issue: Issue) {
  @status.save_error = none
  @file.save(@path, issue) catch e { @status.save_error = e }
}

// After a failure, this leaves it to `save` to try again.
pub fn IssueFolder.save_if_edited(edit self, issue: Issue) {
  if @status.save_error is none and issue != @file.issue { @save(issue) }
}

// Saves the plan for the last time, beside plan.json if it can't go there.
pub fn IssueFolder.save_or_rescue(edit self, issue: Issue) {
  @save(issue)
  if @status.save_error is not none {
    @rescued_as = rescued_plans.save(@path, issue) catch _ { none }
  }
}

pub fn IssueFolder.compare_list(edit self, plan: Frozen<Plan>) {
  (@status.list, @compared) = (@list_status(plan), plan)
}

pub fn IssueFolder.compare_list_if_edited(edit self, plan: Frozen<Plan>) {
  if @compared?.issue != plan.issue { @compare_list(plan) }
}

// The list is read first, so if it's another window's, that window's plan is seen too.
fn IssueFolder.list_status(self, plan: Plan) -> ListStatus {
  if not list_file.is_stale(@path, plan) { return :current }

  // A plan.json that can't be looked at stops an export too.
  change = @file.outside_change(@path) catch _ { OutsideChange.replaced }
  :stale(change)
}

// While the folder can't be listed, the status keeps what was last found there.
pub fn IssueFolder.look_for_rescued(edit self) {
  @status.rescued = rescued_plans.find(@path) catch _ { return }
}

// The list's status is brought up to date even if this fails.
pub fn IssueFolder.export(edit self, plan: Frozen<Plan>) {
  list_file.save(@path, plan, @file) catch e {
    @compare_list(plan)
    fail e
  }

  @compare_list(plan)
}
