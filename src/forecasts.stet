// Tries out a move or a pin, so that the editor sees what it would do before she makes it.
import ./bill { Bill, carries_color, cost_of }
import ./issue { Issue, index_before_move, moved }
import ./plan { Plan }
import ./press { Side }
import ./promises { honors }

// What would come of a change to the issue.
pub data Forecast {
  after: Frozen<Plan>,
  // The sides that would get color and have none now, whichever piece would bring it.
  newly_color: List<Side>,
  extra_cost: Int,
  // How many promises it would break that are kept now. Mending others doesn't cancel these out.
  newly_broken: Int,
}

// How many of a piece's promises one plan keeps and another breaks. Its index may differ in them. A
// promise that it has in only one of them doesn't count.
spec fn promises_lost(before: Plan, old_index: Int, after: Plan, new_index: Int) -> Int {
  was = before.issue.pieces.get(old_index) else return 0
  piece = after.issue.pieces.get(new_index) else return 0
  piece.promises.count(promise => {
    was.promises.has(promise)
      and honors(before, old_index, promise)
      and not honors(after, new_index, promise)
  })
}

spec fn all_promises_lost(before: Plan, after: Plan, from: Int, to: Int) -> Int {
  old_indexes = moved(range_list(0, before.places.size), from, to)
  range_list(0, old_indexes.size)
    .sum(index => promises_lost(before, old_indexes.get(index) else 0, after, index))
}

// Fails if the piece is pinned.
pub fn Forecast.of_move(plan: Plan, from: Size, to: Size) -> Forecast {
  require from < plan.places.size and to < plan.places.size

  claim fails == (plan.issue.pieces[from].pin is not none)

  // The plan that's judged is the layout of this issue with that piece moved, and no other change.
  claim if succeeds {
    result.after.issue.pieces == moved(plan.issue.pieces, from, to)
      and result.after.issue.press == plan.issue.press
      and result.after == Plan.of(result.after.issue)
  }

  claim if succeeds { result.extra_cost == cost_of(result.after) - cost_of(plan) }
  claim if succeeds {
    result.newly_broken == all_promises_lost(plan, result.after, from, to)
  }

  claim if succeeds {
    every side: Side {
      result.newly_color.has(side)
        == (carries_color(result.after, side) and not carries_color(plan, side))
    }
  }

  // Every pinned ad has the very pages that it had, and as much of each.
  claim if succeeds {
    result.after.places.size == plan.places.size and every index in 0..plan.places.size {
      if result.after.issue.pieces[index].pin is not none {
        result.after.places[index] == plan.places[index_before_move(index, from, to)]
          and result.after.shares[index] == plan.shares[index_before_move(index, from, to)]
      }
    }
  }

  var issue = plan.issue
  issue.move(from, to)
  Forecast.of_change(plan, issue, from, to)
}

// Judges an issue that has the plan's pieces, with the one at `from` now at `to`. That one may have
// changed too, as it does when it's pinned.
pub fn Forecast.of_change(plan: Plan, take issue: Issue, from: Size, to: Size) -> Forecast {
  require from < plan.places.size and to < plan.places.size
  require issue.pieces.size == plan.places.size

  claim result.after.issue == issue and result.after == Plan.of(issue)
  claim result.extra_cost == cost_of(result.after) - cost_of(plan)
  claim result.newly_broken == all_promises_lost(plan, result.after, from, to)
  claim every side: Side {
    result.newly_color.has(side)
      == (carries_color(result.after, side) and not carries_color(plan, side))
  }

  after = Plan.of(issue)
  newly_broken = count_newly_broken(plan, after, from, to)
  (old_bill, new_bill) = (Bill.of(plan), Bill.of(after))
  Forecast {
    after: Frozen.of(after),
    newly_color: new_bill.newly_color(old_bill),
    extra_cost: new_bill.total - old_bill.total,
    newly_broken,
  }
}

// Returns whether every piece has the pages that it had, with the one at `from` now at `to`.
pub fn keeps_pages(before: Plan, after: Plan, from: Size, to: Size) -> Bool {
  require from < before.places.size and to < before.places.size

  claim result == (after.places == moved(before.places, from, to))

  var places = before.places
  pages = places.remove(from)
  places.insert(to, pages)
  after.places == places
}

fn count_newly_broken(before: Plan, after: Plan, from: Size, to: Size) -> Int {
  proved require from < before.places.size and to < before.places.size
  proved require after.places.size == before.places.size

  claim result == all_promises_lost(before, after, from, to)

  spec old_indexes = moved(range_list(0, before.places.size), from, to)
  var count = 0
  for index in 0..after.places.size {
    invariant count == range_list(0, index)
      .sum(at => promises_lost(before, old_indexes.get(at) else 0, after, at))

    old_index = index_before_move(index, from, to)
    prove old_indexes[index] == old_index
    (made, already) = (before.issue.pieces[old_index].promises, promises.broken(before, old_index))
    lost =
      promises.broken(after, index).count(promise => made.has(promise) and not already.has(promise))
    prove every promise in before.issue.pieces[old_index].promises {
      already.has(promise) == not honors(before, old_index, promise)
    }

    prove lost == promises_lost(before, old_index, after, index)
    count += lost
  }

  count
}
