test "a length is shown with its fraction's sign, and exported as a decimal" {
  expect [0, 1, 2, 3, 4, 14, 39_995].map(quarters => text(quarters))
    == ["0", "¼", "½", "¾", "1", "3½", "9998¾"]
  expect [1, 2, 3, 4, 10, 40, 39_995].map(quarters => decimal(quarters))
    == ["0.25", "0.5", "0.75", "1", "2.5", "10", "9998.75"]
}

test "a length can be typed in several ways" {
  expect read(each("3.5", "3 1/2", "3½", " 3  ½ ", "3.500", "3 2/4", "7/2")) == 14
  expect read(each("0.25", ".25", "1/4", "¼", "0¼", "2/8")) == 1
  expect read(each("9999", "9999.0")) == 39_996
}

test "any other fraction is refused, and so is a length that's out of range" {
  expect read(each("1/3", "0.3", "0.251", "3 1/8", "⅓", "3,5")) is none
  expect read(each("0", "0/4", "-1", "-¼", "-1/4", "9999.25", "9999¼", "10000")) is none
  expect read(each("", "x", "1/0", "1/", "/4", "1/2/2", "3 1", "½3", "½½", "1 5/4", "1.5 ½"))
    is none
  expect read("9223372036854775807{each("", "/1", " 1/2")}") is none
}

test "every length reads back, however it's written" (quarters: Quarters) {
  expect read(text(quarters)) == quarters and read(decimal(quarters)) == quarters
  expect read("{quarters / 4} {quarters % 4}/4") == quarters
}

test "whatever is typed, a length that's read from it can be shown and read again" (typed: Text) {
  if read(typed) is some(quarters) { expect read(text(quarters)) == quarters }
}
