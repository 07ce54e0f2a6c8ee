// The state of the interface, and what the editor can do to it. Nothing here knows about the
// screen.
import ./issue { Issue }
import ./piece { Piece }
import ./plan { Plan }
import ./words { Reordering }

pub type Pane = spreads | sheets

pub type App {
  pub readonly plan: Frozen<Plan>,
  // The index of a piece, or 0 if there are none.
  pub readonly selected: Size = 0,
  pub readonly reordering: Reordering,
  pub readonly pane: Pane = :spreads,
  // The first line that the pane shows, or none while it follows the selected piece.
  pub pane_top: Size? = none,
}

pub fn App.new(take issue: Issue, reordering: Reordering = :by_program) -> App {
  plan = Plan.of(issue)
  App { plan: Frozen.of(plan), selected: plan.reading_order().first() else 0, reordering }
}

pub fn App.selected_piece(self) -> read Piece? { @plan.issue.pieces.get(@selected) }

// The table's rows are in reading order.
pub fn App.select_row(edit self, row: Size) {
  @selected = @plan.reading_order()[row]
  @pane_top = none
}

pub fn App.switch_pane(edit self) {
  @pane = if @pane is :spreads { :sheets } else { :spreads }
  @pane_top = none
}
