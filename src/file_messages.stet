// The words for trouble with the files: the three warnings on the screen, a failed export, and the
// lines that go to standard error when the program can't start or as it ends.
import io
import system
import ./issue_folder { ListStatus }
import ./plan_file { BadPiece }
import ./rescued_plans { Rescued }

pub const not_saved = "NOT SAVED"

pub fn not_saved_because(reason: io.Error) -> Text { "{not_saved}: {reason.unquoted()}" }

pub fn stale_list(list: ListStatus) -> Text? {
  advice = match list {
    :current => return none
    :stale(:untouched | :removed) => ": x exports pages.csv again."
    :stale(:replaced) => " for this window, but plan.json may have a newer plan."
  }

  "PAGE LIST OUT OF DATE{advice}"
}

pub fn rescued_plan(newest: Str, others: Size) -> Text {
  rest = if others == 0 { "" } else { ", and {others.with_noun("other", "others")}" }
  "RESCUED PLAN in {newest}{rest}."
}

pub fn not_exported(reason: Str) -> Text { "NOT EXPORTED: {reason}" }

pub const plan_was_replaced = "someone else has changed plan.json. Quit and reopen to see it."

pub fn cannot_open(reason: LogLine, rescued: Rescued?) -> LogLine {
  aside: LogLine = if rescued is some(found) {
    ". There's a {system.unquoted_line(rescued_plan(found.newest, found.others))}"
  } else {
    ""
  }

  "pageplan: can't open plan.json: {reason}{aside}"
}

pub fn bad_piece(bad: BadPiece) -> LogLine {
  "piece {bad.number}: {system.unquoted_line(bad.refusal.message())}"
}

pub fn stale_list_at_exit(list: ListStatus) -> LogLine? {
  advice: LogLine = match list {
    :current => return none
    :stale(:untouched | :removed) => ". Open the issue and press x to export it again."
    :stale(:replaced) => " for this window, but plan.json may have a newer plan."
  }

  "pageplan: pages.csv is out of date{advice}"
}

// A plan that's in no file has been printed.
pub fn not_saved_at_exit(reason: io.Error, rescued_as: Text?, has_edits: Bool) -> LogLine {
  place: LogLine = if rescued_as is some(name) { "in {name} instead" } else { "printed above" }
  aside: LogLine = if has_edits { "" } else { " (this window made no edits)" }
  "pageplan: can't save the plan, so it's {place}{aside}: {reason}"
}
