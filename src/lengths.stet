// Lengths are counted in quarters of a page. This reads and writes them as people do, in pages.
import ./piece { Quarters, whole_page }

type Hundredths = Decimal(2)

const quarter: Hundredths = 0.25
const fraction_signs = ["", "¼", "½", "¾"]

// As in 3½, for the screen.
pub fn text(quarters: Size) -> Text {
  (pages, sign) = (quarters / whole_page, fraction_signs[quarters % whole_page])
  if 0 < quarters < whole_page { sign } else { "{pages}{sign}" }
}

// As in 1,200½, for a sentence.
pub fn text_with_commas(quarters: Size) -> Text {
  if quarters < whole_page { return text(quarters) }
  "{(quarters / whole_page).with_commas()}{fraction_signs[quarters % whole_page]}"
}

// As in 3.5, since a spreadsheet reads 1/2 as a date.
pub fn decimal(quarters: Size) -> Text { (quarter * quarters).text().without_trailing_zeros() }

// Reads 3.5, 3 1/2, 3½ and the like. Nothing is rounded.
pub fn read(typed: Str) -> Quarters? {
  spelled = typed.replace("¼", " 1/4 ").replace("½", " 1/2 ").replace("¾", " 3/4 ")
  match spelled.words().list() {
    [fraction] if fraction.has('/') => Quarters.of(try read_fraction(fraction))
    [number] => read_decimal(number)
    [pages, fraction] => {
      part = try read_fraction(fraction)
      if part < whole_page { Quarters.of(try read_digits(pages) * whole_page + part) } else { none }
    }
    else => none
  }
}

pub fn read_decimal(number: Str) -> Quarters? {
  pages = try Hundredths.read(number)
  if pages % quarter == 0 { Quarters.of(pages.units / quarter.units) } else { none }
}

// Returns how many quarters it is, if that's a whole number.
fn read_fraction(fraction: Str) -> Int? {
  (above, below) = fraction.cut('/')
  (numerator, denominator) = (try read_digits(above), try read_digits(try below))
  if denominator == 0 or numerator * whole_page % denominator != 0 { return none }
  numerator * whole_page / denominator
}

// Leaves out a number that's too large to be multiplied.
fn read_digits(digits: Str) -> Int? { Int(try u32.of(try digits.parse_digits(10))) }
