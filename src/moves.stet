// Tries out a move, so that the editor sees what it would do before she makes it.
import ./bill { Bill, carries_color }
import ./issue { index_before_move }
import ./plan { Plan }
import ./press { Side }
import ./promises

pub data Move {
  after: Frozen<Plan>,
  // The sides that would get color and have none now, whichever piece would bring it.
  newly_color: List<Side>,
  extra_cost: Int,
  // How many promises it would break that are kept now. Mending others doesn't cancel these out.
  newly_broken: Int,
}

// Fails if the piece is pinned.
pub fn Move.of(plan: Plan, from: Size, to: Size) -> Move {
  require from < plan.places.size and to < plan.places.size

  claim fails == (plan.issue.pieces[from].pin is not none)
  claim if succeeds {
    every side: Side {
      result.newly_color.has(side)
        == (carries_color(result.after, side) and not carries_color(plan, side))
    }
  }

  // Every pinned ad has the very pages that it had.
  claim if succeeds {
    result.after.places.size == plan.places.size and every index in 0..plan.places.size {
      if result.after.issue.pieces[index].pin is not none {
        result.after.places[index] == plan.places[index_before_move(index, from, to)]
      }
    }
  }

  var issue = plan.issue
  issue.move(from, to)
  after = Plan.of(issue)

  var newly_broken = 0
  for index in 0..after.places.size {
    already = promises.broken(plan, index_before_move(index, from, to))
    newly_broken += promises.broken(after, index).count(promise => not already.has(promise))
  }

  (old_bill, new_bill) = (Bill.of(plan), Bill.of(after))
  Move {
    after: Frozen.of(after),
    newly_color: new_bill.newly_color(old_bill),
    extra_cost: new_bill.total - old_bill.total,
    newly_broken,
  }
}
