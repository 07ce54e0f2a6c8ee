// The state of the interface, and what the editor can do to it. Nothing here knows about the
// screen.
import ./bill { Bill }
import ./forecasts { Forecast }
import ./forms { Form, Invalid, PieceForm, PressForm }
import ./issue { Issue, Refusal, moved }
import ./lengths
import ./piece { Pages, Piece, Quarters, max_pages, whole_page }
import ./plan { Plan }
import ./promises
import ./words { Reordering }

pub type Pane = spreads | sheets

pub type HelpPage = keys | sharing | back_cover

// What's open over the table. `error` says why the form was last refused, and is empty until it is.
pub type Dialog = form(form: Form, error: Text) | help(HelpPage)

// What the last key did, or why it did nothing.
pub data Notice { text: Text = "", is_warning: Bool = false }

// The selected piece has been picked up, or its pin changed, by a form if there's one to return to.
pub type Cause = carry | pin(Form?)

// An edit that's shown, and not yet made. The selected piece would have the index `to`.
pub data Preview { cause: Cause, to: Size, forecast: Forecast }

type Version { plan: Frozen<Plan>, selected: Size }

pub type App {
  pub readonly plan: Frozen<Plan>,
  // The index of a piece, or 0 if there are none.
  pub readonly selected: Size = 0,
  pub readonly preview: Preview? = none,
  pub readonly reordering: Reordering,
  pub readonly pane: Pane = :spreads,
  // The first line that the pane shows, or none while it follows the selected piece.
  pub pane_top: Size? = none,
  pub dialog: Dialog? = none,
  pub notice: Notice = Notice {},
  // The view sets this, and main writes the page list and clears it.
  pub wants_export: Bool = false,
  past: List<Version> = [],
  future: List<Version> = [],
}
  // A preview's warning is about the selected piece, and the plan as it is now.
  claim if @preview is some(preview) {
    @selected < @plan.places.size
      and preview.to < @plan.places.size
      and preview.forecast.after.places.size == @plan.places.size
      and match preview.cause {
        :carry => preview.forecast.after.issue.pieces
            == moved(@plan.issue.pieces, @selected, preview.to)
          and preview.forecast == Forecast.of_move(@plan, @selected, preview.to)
        :pin(_) => keeps_pinned_ads(@plan, preview.forecast.after, apart_from: @selected)
          and preview.forecast
            == Forecast.of_change(@plan, preview.forecast.after.issue, @selected, preview.to)
      }
  }
  // An edit leaves every pinned ad but the selected one as it was. Undo and redo take back an edit
  // of any piece, and the other two install whatever plan they're given.
  claim every method except [undo, redo, commit, switch_to] {
    keeps_pinned_ads(old @plan, @plan, apart_from: old @selected)
  }

// Each pinned ad is still in the issue with the same pin and length, so by Plan's claims it has the
// same room. They're counted, since two that share a page may be alike in every way.
spec fn keeps_pinned_ads(before: Plan, after: Plan, apart_from: Size?) -> Bool {
  pieces = before.issue.pieces
  every piece in pieces {
    is_left_out = apart_from is some(index) and pieces.get(index) == some(piece)
    piece.pin is none
      or after.issue.pieces.count_of(piece) >= pieces.count_of(piece) - Int(is_left_out)
  }
}

// Every piece has the pages that it had, wherever the selected one now is in the order.
spec fn moves_no_page(before: App, after: App) -> Bool {
  after.plan == before.plan
    or after.plan.places == moved(before.plan.places, before.selected, after.selected)
}

spec fn pins_of(plan: Plan) -> [Pages?] { plan.issue.pieces.map(piece => piece.pin) }

pub fn App.new(take issue: Issue, reordering: Reordering = :by_program) -> App {
  plan = Plan.of(issue)
  App { plan: Frozen.of(plan), selected: plan.reading_order().first() else 0, reordering }
}

pub fn App.selected_piece(self) -> read Piece? { @plan.issue.pieces.get(@selected) }

// During a preview, the screen shows the plan that confirming it would make.
pub fn App.shown_plan(self) -> Frozen<Plan> {
  if @preview is some(preview) { preview.forecast.after } else { @plan }
}

// The index of the selected piece in the plan that's shown.
pub fn App.cursor(self) -> Size { @preview?.to else @selected }

// An edit that was undone counts too.
pub fn App.has_edits(self) -> Bool { not @past.is_empty() or not @future.is_empty() }

pub fn App.has_dialog(self) -> Bool { @dialog is not none }

pub fn App.form(self) -> Form? {
  if @dialog is some(:form(form, _)) { form } else { none }
}

pub fn App.is_previewing_pin(self) -> Bool { @preview?.cause is some(:pin(_)) }

// Selects a row of the table, or carries the piece there. The rows are in reading order.
pub fn App.go_to_row(edit self, row: Size) {
  if @is_previewing_pin() { return }
  if @preview is none { @selected = @plan.reading_order()[row] } else { @carry_to_row(row) }
  @pane_top = none
  @notice = Notice {}
}

// Returns what would come of moving the selected piece to the row of the one at this index. It's
// none if either of them is pinned.
pub fn App.forecast_move_to(self, index: Size) -> Forecast? {
  if @shown_plan().issue.pieces[index].pin is not none { return none }
  Forecast.of_move(@plan, @selected, index) catch _ { none }  // Only a pin refuses a move.
}

pub fn App.pick_up(edit self) {
  if @selected_piece() is none { return }
  forecast = @forecast_move_to(@selected) else return @warn(Refusal.is_pinned.message())
  @preview = Preview { cause: :carry, to: @selected, forecast }
  @notice = Notice {}
}

// A pinned ad's row can't be taken, so the piece goes on past it. If only pinned rows lie that way,
// it stops short of them.
fn App.carry_to_row(edit self, row: Size) {
  plan = @shown_plan()
  rows = plan.reading_order()
  is_downward = rows[..row].has(@cursor())
  candidates = if is_downward {
    rows[row..] + rows[..row].reversed()
  } else {
    rows[..row + 1].reversed() + rows[row + 1..]
  }

  to = candidates.first_where(index => plan.issue.pieces[index].pin is none)
    else panic("the carried piece isn't pinned")
  forecast = @forecast_move_to(to) else panic("neither piece is pinned")
  @preview = Preview { cause: :carry, to, forecast }
}

pub fn App.confirm_preview(edit self) {
  // The edit that's made is the one that was shown.
  claim if old @preview is some(preview) { @plan.issue == preview.forecast.after.issue }
  claim (old self).is_previewing_pin() or keeps_pinned_ads(old @plan, @plan, apart_from: none)

  preview = @preview.take() else return
  @commit(preview.forecast.after.issue, preview.to)
}

pub fn App.cancel_preview(edit self) {
  claim @plan == old @plan and @past == old @past and @future == old @future

  if @preview?.cause is some(:pin(some(form))) { @open_form(form) }
  (@preview, @pane_top) = (none, none)
}

pub fn App.switch_pane(edit self) {
  @pane = if @pane is :spreads { :sheets } else { :spreads }
  @pane_top = none
}

pub fn App.warn(edit self, text: Str) { @notice = Notice { text, is_warning: true } }

// Every edit goes through here.
fn App.commit(edit self, take issue: Issue, selected: Size) {
  claim @plan.issue == issue

  if issue == @plan.issue { return }
  @past.push(@version())
  @future.clear()
  @switch_to(Version { plan: Frozen.of(Plan.of(issue)), selected })
}

fn App.version(self) -> Version { Version { plan: @plan, selected: @selected } }

fn App.switch_to(edit self, take version: Version) {
  @notice = change_notice(@plan, version.plan)
  (@plan, @selected, @preview, @pane_top) = (version.plan, version.selected, none, none)
}

// Says what an edit did to the printer's bill.
fn change_notice(before: Plan, after: Plan) -> Notice {
  (old_bill, new_bill) = (Bill.of(before), Bill.of(after))
  newly_color = new_bill.newly_color(old_bill)
  var parts = List<Text>()
  if after.page_count() != before.page_count() {
    parts.push("Now {after.page_count()} pages, not {before.page_count()}.")
  }

  if new_bill.total != old_bill.total {
    parts.push(words.cost_change(new_bill.total - old_bill.total))
  }

  if not newly_color.is_empty() {
    parts.push("Color is now on {words.side_names(newly_color)}.")
  }

  Notice {
    text: parts.join(" "),
    is_warning: not newly_color.is_empty() or new_bill.total > old_bill.total,
  }
}

pub fn App.undo(edit self) {
  version = @past.pop() else return @warn("There's nothing to undo.")
  @future.push(@version())
  @switch_to(version)
}

pub fn App.redo(edit self) {
  version = @future.pop() else return @warn("There's nothing to redo.")
  @past.push(@version())
  @switch_to(version)
}

// An issue with one piece replaced, and that piece's index in it.
data Replaced { issue: Issue, to: Size }

// An ad that loses its pin joins the flow where it stood.
fn with_replaced(plan: Plan, index: Size, take piece: Piece) -> Replaced {
  require index < plan.places.size

  spec pieces = plan.issue.pieces
  claim if succeeds {
    result.to < pieces.size
      and result.issue.pieces
        == moved(pieces[..index] + [piece] + pieces[index + 1..], index, result.to)
  }

  claim if succeeds and piece.pin == pieces[index].pin { result.to == index }
  claim if succeeds {
    every other in pieces {
      result.issue.pieces.count_of(other) >= pieces.count_of(other) - Int(other == pieces[index])
    }
  }

  is_unpinned = plan.issue.pieces[index].pin is not none and piece.pin is none
  var issue = plan.issue
  issue.replace(index, piece)
  if not is_unpinned { return Replaced { issue, to: index } }

  next = plan.next_flowing(index)
  to = if next > index { next - 1 } else { next }
  issue.move(index, to)
  Replaced { issue, to }
}

// If the piece's pin changes and so would any piece's pages, that's only previewed.
fn App.replace_selected(edit self, take piece: Piece) {
  is_repinned = piece.pin != @plan.issue.pieces[@selected].pin
  Replaced { issue, to } = with_replaced(@plan, @selected, piece)
  if is_repinned {
    forecast = Forecast.of_change(@plan, issue, @selected, to)
    if not forecasts.keeps_pages(@plan, forecast.after, @selected, to) {
      @preview = Preview { cause: :pin(@form()), to, forecast }
      (@pane_top, @notice) = (none, Notice {})
      return
    }
  }

  @commit(issue, to)
}

fn App.try_replacing(edit self, take piece: Piece) {
  @replace_selected(piece) catch refusal { @warn(refusal.message()) }
}

pub fn App.lengthen(edit self, extra_quarters: Int) {
  claim pins_of(@plan) == pins_of(old @plan)

  piece = @selected_piece() else return
  quarters = Quarters.of(piece.quarters + extra_quarters)
    else return @warn("A piece has ¼ to {max_pages.with_commas()} pages.")
  @try_replacing(Piece { ..piece, quarters })
}

pub fn App.toggle_color(edit self) {
  claim pins_of(@plan) == pins_of(old @plan)

  piece = @selected_piece() else return
  @try_replacing(Piece { ..piece, is_color: not piece.is_color })
}

pub fn App.toggle_pin(edit self) {
  claim moves_no_page(old self, self)

  piece = @selected_piece() else return
  if piece.pin is not none { return @try_replacing(Piece { ..piece, pin: none }) }
  pin = Pages.of(@plan.first_page(@selected))
    else return @warn("A pin is on page 1 to {max_pages.with_commas()}.")
  @try_replacing(Piece { ..piece, pin })
}

// The selection goes to the next row, or from the last row to the one above it.
pub fn App.delete_selected(edit self) {
  rows = @plan.reading_order()
  row = rows.find(@selected) else return
  neighbor = rows.get(row + 1) else rows.get(row - 1) else 0
  var issue = @plan.issue
  issue.remove(@selected)
  @commit(issue, if neighbor > @selected { neighbor - 1 } else { neighbor })
  @notice.text = "Deleted; u brings it back. {@notice.text}"
}

fn App.open_form(edit self, take form: Form) { @dialog = :form(form, "") }

pub fn App.start_adding(edit self) { @open_form(:new_piece(PieceForm.blank())) }

pub fn App.start_editing(edit self) {
  @open_form(:piece(PieceForm.of(@selected_piece() else return)))
}

pub fn App.start_press_setup(edit self) { @open_form(:press(PressForm.of(@plan.issue.press))) }

pub fn App.open_help(edit self, page: HelpPage) { @dialog = :help(page) }

pub fn App.close_dialog(edit self) { @dialog = none }

// A form that's refused stays open, to be corrected.
pub fn App.submit_form(edit self) {
  spec is_own_form = old @dialog is some(:form(:piece(_), _))

  // Only its own form can move the selected ad.
  claim is_own_form or keeps_pinned_ads(old @plan, @plan, apart_from: none)

  // A piece's form either leaves every pin as it was, or moves nothing before it's confirmed.
  claim if is_own_form {
    pins_of(@plan) == pins_of(old @plan) or moves_no_page(old self, self)
  }

  form = @form() else return
  @apply(form) catch e {
    error = match e {
      Invalid(invalid) => invalid.message
      Refusal(refusal) => refusal.message()
    }

    @dialog = :form(form, error)
    return
  }

  @close_dialog()
}

fn App.apply(edit self, form: Form) {
  match form {
    :new_piece(fields) => @add(fields.piece())
    :piece(fields) => @replace_selected(fields.piece())
    :press(fields) => {
      var issue = @plan.issue
      issue.press = fields.press()
      @commit(issue, @selected)
    }
  }
}

// A new piece goes after the selected one.
fn App.add(edit self, take piece: Piece) {
  index = if @selected_piece() is none { 0 } else { @plan.next_flowing(@selected) }
  var issue = @plan.issue
  issue.insert(index, piece)
  @commit(issue, index)
}

// The list is written even if the issue isn't ready, so this says what's still wrong with it.
pub fn App.note_export(edit self, file_name: Str) {
  (unfilled, broken) = (@plan.unfilled_quarters(), promises.broken_count(@plan))
  noun = if 0 < unfilled <= whole_page { "page" } else { "pages" }
  faults = "{lengths.text_with_commas(unfilled)} unfilled {noun} and {broken.with_noun("broken promise", "broken promises")}"
  @notice = Notice { text: "Wrote {file_name}, with {faults}.", is_warning: unfilled + broken > 0 }
}
