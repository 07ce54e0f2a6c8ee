// What the printer charges: each side of each sheet is either color or monochrome.
import ./plan { Plan }
import ./press { Side }

pub data Bill {
  // One for each side.
  is_color: List<Bool>,
  total: Int,
}

// Whether some page of a color piece is printed on this side.
pub spec fn carries_color(plan: Plan, side: Int) -> Bool {
  any i in 0..plan.places.size {
    plan.issue.pieces[i].is_color and any page in plan.places[i] { plan.side_of(page) == side }
  }
}

// The color price for each side that carries color, and the monochrome price for each other side.
pub spec fn cost_of(plan: Plan) -> Int {
  press = plan.issue.press
  sides = plan.owners.size / press.section_size * 2
  color_sides = range_list(0, sides).count(side => carries_color(plan, side))
  color_sides * press.color_price + (sides - color_sides) * press.mono_price
}

pub fn Bill.of(plan: Plan) -> Bill {
  claim result.is_color.size * plan.issue.press.section_size == plan.page_count() * 2
  claim every side in 0..result.is_color.size { result.is_color[side] == carries_color(plan, side) }
  claim result.total == cost_of(plan)

  // No color page is run in black.
  claim every page in 1..=plan.page_count() {
    if plan.is_color_page(page) { result.is_color[plan.side_of(page)] }
  }

  press = plan.issue.press
  is_color = side_inks(plan)
  color_count = is_color.count(is_color_side => is_color_side)
  prove is_color == range_list(0, is_color.size).map(side => carries_color(plan, side))
  total = color_count * press.color_price + (is_color.size - color_count) * press.mono_price
  Bill { is_color, total }
}

fn side_inks(plan: Plan) -> List<Bool> {
  claim result.size == plan.owners.size / plan.issue.press.section_size * 2
  claim every side in 0..result.size { result[side] == carries_color(plan, side) }

  var is_color = List.filled(plan.issue.press.side_count(plan.page_count()), false)
  for index, pages in plan.places {
    if plan.issue.pieces[index].is_color {
      for page in pages { is_color[plan.side_of(page)] = true }
    }
  }

  is_color
}

pub fn Bill.color_count(self) -> Size { @is_color.count(is_color => is_color) }

// Returns the sides that are color here and weren't before, including those of a new sheet.
pub fn Bill.newly_color(self, before: Bill) -> List<Side> {
  claim every side: Side {
    result.has(side)
      == (@is_color.get(side) == some(true) and before.is_color.get(side) != some(true))
  }

  claim every k in 1..result.size { result[k - 1] < result[k] }

  var sides = List<Side>()
  for side, is_color in @is_color {
    was_color = side < before.is_color.size and before.is_color[side]
    if is_color and not was_color { sides.push(side) }
  }

  sides
}
