// How an issue is printed: which pages face each other, and which share a side of a sheet.
part paper

// A section is one sheet, printed on both sides and folded.
pub type SectionSize = Int where it == 4 or it == 8 or it == 16 or it == 32

// Stitched sections lie one inside another, so the first sheet has the first pages and the last.
// Glued sections are stacked, so each sheet has one run of pages.
pub type Binding = stitched | glued

// In whole shekels, for one side of one sheet.
pub type Price = Int where 0 <= it <= 999_999_999

pub data Press {
  section_size: SectionSize = 16,
  binding: Binding = :stitched,
  mono_price: Price = 400,
  color_price: Price = 1000,
}

// Sides are numbered from 0, with each sheet's outer side and then its inner one.
pub type Side = Size

// Returns the printer's name for a side: 1A, 1B, 2A and so on.
pub fn side_name(side: Side) -> Text { "{sheet_of(side)}{face_of(side)}" }

pub fn sheet_of(side: Side) -> Int { side / 2 + 1 }

pub fn face_of(side: Side) -> Str {
  if side % 2 == 0 { "A" } else { "B" }
}

pub fn Press.side_count(self, page_count: Size) -> Size { page_count / @section_size * 2 }

// Returns the side that a page is printed on, in an issue that is a whole number of sections.
pub fn Press.side_of(self, page: Int, page_count: Size) -> Side {
  require 1 <= page <= page_count and page_count % @section_size == 0

  claim result < @side_count(page_count)

  // A folded sheet is symmetrical, so a page in the back half of its fold is on the same side as
  // its mirror image in the front half.
  half = @section_size / 2
  (sheet, depth) = match @binding {
    :stitched => {
      from_cover = min(page - 1, page_count - page)
      (from_cover / half, from_cover % half)
    }
    :glued => ((page - 1) / @section_size, (page - 1) % @section_size)
  }

  // From the outside in, the pages of a section go outer, inner, inner, outer, and so on.
  is_inner = depth % 4 == 1 or depth % 4 == 2
  sheet * 2 + if is_inner { 1 } else { 0 }
}

// The magazine opens from the right, so page 1 is a left-hand page and a spread starts on an even
// one.
pub fn is_right_hand(page: Int) -> Bool { page % 2 == 0 }

// The first and last pages are the covers, and face nothing.
pub fn facing_page(page: Int, page_count: Size) -> Int? {
  if page <= 1 or page >= page_count { return none }
  if is_right_hand(page) { page + 1 } else { page - 1 }
}

// The two pages of a leaf are back to back, on opposite sides of one sheet.
pub proof fn a_leaf_has_both_sides(press: Press, page: Int, page_count: Size) {
  require 1 <= page < page_count and page % 2 == 1 and page_count % press.section_size == 0

  claim press.side_of(page, page_count) / 2 == press.side_of(page + 1, page_count) / 2
  claim press.side_of(page, page_count) != press.side_of(page + 1, page_count)
}
