// Proves that `Press.side_of` gives the sides of paper that's folded and bound, for any number of
// sections. Nothing here is built into the program.
part of press

// The face of each page of a folded sheet, from the top of the pile: 0 for the outer side and 1 for
// the inner. A fold turns half of the pile over, which reverses its order.
spec fn folded_faces(page_count: Int) -> [Int] {
  if page_count <= 2 { return [0, 1] }
  half = folded_faces(page_count / 2)
  half + half.reversed()
}

// The side of each page of one section. Sheets are counted from 0.
spec fn section_sides(press: Press, sheet: Int) -> [Int] {
  folded_faces(press.section_size).map(face => sheet * 2 + face)
}

// The side of each page of a magazine. Each section goes into the middle of those before it if
// they're stitched, and after them if they're glued.
spec fn bound_sides(press: Press, sheets: Int) -> [Int] {
  if sheets <= 0 { return [] }
  book = bound_sides(press, sheets - 1)
  at = if press.binding is :stitched { book.size / 2 } else { book.size }
  book[..at] + section_sides(press, sheets - 1) + book[at..]
}

// Every page is on the side where folding and binding the paper would put it.
pub proof fn sides_match_paper(press: Press, page: Int, page_count: Size) {
  require 1 <= page <= page_count and page_count % press.section_size == 0

  spec paper = bound_sides(press, page_count / press.section_size)
  claim paper.size == page_count and press.side_of(page, page_count) == paper[page - 1]

  bound_sides_are(press, page_count / press.section_size)
}

// Each side has exactly half of a section's pages.
pub proof fn a_side_has_half_a_section(press: Press, side: Side, page_count: Size) {
  require page_count % press.section_size == 0 and side < press.side_count(page_count)

  claim range_list(1, page_count + 1)
      .count(page => 1 <= page <= page_count and press.side_of(page, page_count) == side)
    == press.section_size / 2

  sheets = page_count / press.section_size
  paper = bound_sides(press, sheets)
  bound_sides_are(press, sheets)
  bound_sides_count(press, sheets, side)
  prove every page in 1..=page_count { press.side_of(page, page_count) == paper[page - 1] } by {
    sides_match_paper(press, page, page_count)
  }
}

// The rest are steps toward those two. `at` counts pages from 0.
spec fn face_at(depth: Int) -> Int {
  if depth % 4 == 1 or depth % 4 == 2 { 1 } else { 0 }
}

spec fn side_at(size: Int, binding: Binding, at: Int, page_count: Int) -> Int {
  if size < 2 { return 0 }
  if binding is :glued { return at / size * 2 + face_at(at) }
  from_cover = min(at, page_count - 1 - at)
  from_cover / (size / 2) * 2 + face_at(from_cover % (size / 2))
}

proof fn bound_sides_are(press: Press, sheets: Size) {
  claim bound_sides(press, sheets).size == sheets * press.section_size
  claim every at in 0..sheets * press.section_size {
    bound_sides(press, sheets)[at]
      == side_at(press.section_size, press.binding, at, sheets * press.section_size)
  } by {
    cases press.section_size
  }

  folded_faces_are(press.section_size)
  if sheets > 0 { bound_sides_are(press, sheets - 1) }
}

proof fn bound_sides_count(press: Press, sheets: Size, side: Side) {
  claim bound_sides(press, sheets).count(other => other == side)
    == if side < sheets * 2 { press.section_size / 2 } else { 0 }

  folded_faces_are(press.section_size)
  if sheets > 0 {
    bound_sides_count(press, sheets - 1, side)
    prove section_sides(press, sheets - 1).count(other => other == side)
      == if side / 2 == sheets - 1 { press.section_size / 2 } else { 0 }
  }
}

proof fn folded_faces_are(size: SectionSize) {
  claim folded_faces(size).size == size
  claim every at in 0..size { folded_faces(size)[at] == face_at(at) }
  claim folded_faces(size).count(face => face == 0) == size / 2
  claim folded_faces(size).count(face => face == 1) == size / 2
}
