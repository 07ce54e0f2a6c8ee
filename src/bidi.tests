// An editor reorders Hebrew too, which would make these cases hard to read. So a capital from A to
// V stands for a Hebrew letter.
fn hebrew(text: Str) -> Text {
  var result = ""
  for char in text.chars {
    code = if char is 'A'..='V' { Int(char) - 0x41 + 0x5d0 } else { Int(char) }
    result.push_char(Char.of(u32(code)) else panic("that's a character"))
  }

  result
}

fn draws(typed: Str, drawn: Str) -> Bool { drawn_text(hebrew(typed)) == hebrew(drawn) }

test "Hebrew is reversed, and English isn't" {
  expect draws("ABC DE!", "!ED CBA")
  expect draws("abc (de) 12!", "abc (de) 12!")
  expect draws("", "")
}

test "numbers and English words in a Hebrew title read from the left" {
  expect draws("AB 1948-1967 CD", "DC 1948-1967 BA")
  expect draws("AB 20% CD", "DC 20% BA")
  expect draws("AB new york 2 CD", "DC new york 2 BA")
  expect draws("12 AB", "BA 12")
}

test "Hebrew in an English title is reversed where it stands" {
  expect draws("on AB CD today", "on DC BA today")
  expect draws("on AB 12 CD", "on DC 12 BA")
}

test "brackets face what they enclose" {
  expect draws("AB (CD)", "(DC) BA")
  expect draws("AB (live)", "(live) BA")
  expect draws("AB live (2020)", "live (2020) BA")
}

const rlm = "\u{200f}"
const lrm = "\u{200e}"

test "a direction mark sets the direction of a title, or of its punctuation" {
  expect draws("{rlm}jazz AB", "BA jazz{rlm}")
  expect draws("AB c++{lrm}", "c++{lrm} BA")
}

test "a vowel point stays after its letter" { expect draws("A\u{5b8}B", "BA\u{5b8}") }

test "every character is drawn once" (text: Text) {
  glyphs = drawn_glyphs(text).sorted_by(glyph => glyph.offset)
  expect glyphs.size == unicode.grapheme_count(text)
  for index, part in unicode.graphemes(text).list() {
    expect glyphs[index].text == part or glyphs[index].text == mirrored(part)
  }
}

// A mark and a letter of each direction, and whatever takes its direction from them.
table Token  | text: Str  | as_letter: Str {
  right_mark | "\u{200f}" | "\u{5d0}"
  left_mark  | "\u{200e}" | "a"
  hebrew     | "\u{5d1}"  | "\u{5d1}"
  latin      | "b"        | "b"
  digit      | "1"        | "1"
  space      | " "        | " "
  hyphen     | "-"        | "-"
  open       | "("        | "("
  close      | ")"        | ")"
}

test "a direction mark orders a title as a letter of its direction would" (tokens: List<Token>) {
  marked = tokens.map(token => token.text).join("")
  lettered = tokens.map(token => token.as_letter).join("")
  expect drawn_text(marked).replace(rlm, "\u{5d0}").replace(lrm, "a") == drawn_text(lettered)
  expect is_right_to_left(marked) == is_right_to_left(lettered)
}

// test/titles.py compares every sign with ICU. This needs no library, and has newer signs.
test "every currency sign, and every raised or lowered digit, stays on its side of a number" {
  for code in 0..0x20000 {
    sign = Char.of(u32(code)) else continue
    is_placed_alike = match unicode.category(sign) {
      :currency_symbol => unicode.script(sign) is not :arabic | :nko and code != 0x1ecb0  // Siyaq's
      :other_number => code is 0xb2..=0xb9 | 0x2070..=0x209f
      else => false
    }

    if is_placed_alike {
      expect draws("A 10{sign} B {sign}5 C", "C {sign}5 B 10{sign} A")
    }
  }
}
