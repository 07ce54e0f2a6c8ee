fn pages_on(press: Press, name: Str, page_count: Size) -> List<Int> {
  var pages = List<Int>()
  for page in 1..=page_count {
    if side_name(press.side_of(page, page_count)) == name { pages.push(page) }
  }

  pages
}

test "a section of 16 has the sides that printers' tables give" {
  press = Press { binding: each(Binding.all) }
  expect pages_on(press, "1A", 16) == [1, 4, 5, 8, 9, 12, 13, 16]
  expect pages_on(press, "1B", 16) == [2, 3, 6, 7, 10, 11, 14, 15]
}

test "stitched sections nest, and glued ones are stacked" {
  expect pages_on(Press { section_size: 8 }, "1A", 24) == [1, 4, 21, 24]
  expect pages_on(Press { section_size: 8 }, "3B", 24) == [10, 11, 14, 15]
  expect pages_on(Press { section_size: 8, binding: :glued }, "3B", 24) == [18, 19, 22, 23]
  expect pages_on(Press { section_size: 4 }, "2A", 8) == [3, 6]
}

// Folds a sheet as paper is folded, and returns the face of each page from the top of the pile. A
// fold turns half of the pile over, which reverses its order.
fn folded_sheet(page_count: Int) -> List<Text> {
  var faces: List<Text> = ["A", "B"]
  while faces.size < page_count { faces = faces + faces.reversed() }
  faces
}

test "the sides are those of paper that's folded and bound" {
  press = Press { section_size: each(4, 8, 16, 32), binding: each(Binding.all) }
  var book = List<Text>()
  for sheet in 1..=each(1..7) {
    section = folded_sheet(press.section_size).map(face => "{sheet}{face}")
    at = if press.binding is :stitched { book.size / 2 } else { book.size }
    back = book.split_off(at)
    book = book + section + back
  }

  for index, name in book {
    expect side_name(press.side_of(index + 1, book.size)) == name
  }
}

test "page 2 is on the right and faces page 3, and the covers face nothing" {
  expect is_right_hand(2) and not is_right_hand(3)
  expect facing_page(2, 8) == 3 and facing_page(7, 8) == 6
  expect facing_page(1, 8) is none and facing_page(8, 8) is none
}
