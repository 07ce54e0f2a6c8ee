// Puts a title's letters in the order that they're drawn, from left to right. Most terminals don't,
// and would show Hebrew backward.
//
// This is the part of Unicode's bidirectional algorithm (UAX #9) that one line needs, if it has no
// embeddings, overrides or isolates. The comments name its rules.
import unicode
import ./signs

// One character as a reader sees it, such as a letter with its vowel points. `offset` is where it
// starts in the text.
pub data Glyph { offset: Size, text: Text }

type Class = left | right | number | neutral

// These can't be seen, and count as letters.
const right_to_left_mark: Char = '\u{200f}'
const left_to_right_mark: Char = '\u{200e}'

// A title's direction is that of its first letter or direction mark.
pub fn is_right_to_left(text: Str) -> Bool {
  for char in text.chars {
    if class_of(char) is :left | :right { return class_of(char) is :right }
  }

  false
}

pub fn drawn_text(text: Str) -> Text { drawn_glyphs(text).map(glyph => glyph.text).join("") }

pub fn drawn_glyphs(text: Str) -> List<Glyph> {
  parts = unicode.graphemes(text).list()
  base: Class = if is_right_to_left(text) { :right } else { :left }

  // A character's vowel points and other marks go wherever it does.
  chars = parts.map(part => part.char_list()[0])
  var classes = chars.map(class_of)
  resolve_numbers(edit classes, chars, base)
  resolve_brackets(edit classes, chars, base)
  resolve_neutrals(edit classes, base)

  var glyphs = List<(Int, Glyph)>(), offset = 0
  for index, part in parts {
    shown = if classes[index] is :right { mirrored(part) } else { "{part}" }
    glyphs.push((level_of(classes[index], base), Glyph { offset, text: shown }))
    offset += part.size
  }

  // L2: reverse each run, from the most deeply nested outward.
  for level in [2, 1] {
    for (start, end) in runs(glyphs.map(entry => entry.0 >= level)) { glyphs[start..end].reverse() }
  }

  glyphs.map(entry => entry.1)
}

fn class_of(char: Char) -> Class {
  if signs.is_digit(char) { return :number }
  if signs.is_separator(char) or signs.is_terminator(char) { return :neutral }
  if char == right_to_left_mark { return :right }
  if char == left_to_right_mark { return :left }

  // Hebrew's own punctuation, such as maqaf and geresh, runs with its letters.
  if unicode.script(char) is :hebrew | :arabic { return :right }
  if unicode.is_letter(char) or signs.is_roman_numeral(char) { :left } else { :neutral }
}

// Returns the start and the end of each run of trues.
fn runs(flags: [Bool]) -> List<(Size, Size)> {
  var found = List<(Size, Size)>(), start: Size = 0
  for at in 0..=flags.size {
    if at < flags.size and flags[at] { continue }
    if start < at { found.push((start, at)) }
    start = at + 1
  }

  found
}

fn resolve_numbers(edit classes: [Class], chars: [Char], base: Class) {
  // W4: 3.5 and 1948-1967 are each one number.
  for at in 1..chars.size - 1 {
    is_between_digits = classes[at - 1] is :number and classes[at + 1] is :number
    if is_between_digits and signs.is_separator(chars[at]) { classes[at] = :number }
  }

  // W5: so are 20% and ₪50.
  for (start, end) in runs(chars.map(signs.is_terminator)) {
    if classes.get(start - 1) == some(:number) or classes.get(end) == some(:number) {
      for edit class in classes[start..end] { class = :number }
    }
  }

  // W7: a number after a Latin word is part of that run.
  var previous = base
  for edit class in classes {
    if class is :left | :right { previous = class }
    if class is :number and previous is :left { class = :left }
  }
}

// A number pulls the punctuation around it as Hebrew does.
fn direction_of(class: Class) -> Class {
  if class is :number { :right } else { class }
}

// N0: a pair of brackets goes one way. That's against the title's direction only if what's inside
// them and what's before them both are.
fn resolve_brackets(edit classes: [Class], chars: [Char], base: Class) {
  for (open, close) in bracket_pairs(chars) {
    inside = classes[open..close].filter(class => class is not :neutral).map(direction_of)
    if inside.is_empty() { continue }
    before = direction_of(classes[..open].last_where(class => class is not :neutral) else base)
    classes[open] = if inside.has(base) { base } else { before }
    classes[close] = classes[open]
  }
}

fn bracket_pairs(chars: [Char]) -> List<(Size, Size)> {
  var pairs = List<(Size, Size)>(), unclosed = List<(Size, Char)>()
  for at, char in chars {
    bracket = signs.bracket(char) else continue
    match bracket {
      :opening(kind) => unclosed.push((at, kind))
      :closing(kind) => if unclosed.find_last_where(open => open.1 == kind) is some(depth) {
        pairs.push((unclosed[depth].0, at))
        unclosed.truncate(depth)
      }
    }
  }

  pairs.sorted()
}

// N1 and N2: spaces and punctuation follow their neighbors if those agree, and else the title.
fn resolve_neutrals(edit classes: [Class], base: Class) {
  for (start, end) in runs(classes.map(class => class is :neutral)) {
    before = direction_of(classes.get(start - 1) else base)
    after = direction_of(classes.get(end) else base)
    for edit class in classes[start..end] {
      class = if before == after { before } else { base }
    }
  }
}

// I1 and I2: how deeply a run is nested. An odd level goes from right to left.
table level_of(class: Class, base: Class) -> Int {
  :right | _     => 1
  :left  | :left => 0
  _      | _     => 2
}

// L4: a sign in right-to-left text is drawn as its mirror image, and keeps its marks.
fn mirrored(part: Str) -> Text {
  sign = part.char_list()[0]
  "{signs.mirrored(sign)}{part[sign.utf8_size()..]}"
}
