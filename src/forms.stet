// What the editor has typed into a form, and how that becomes a piece or a press.
import unicode
import extra/tui { Editor }
import ./lengths
import ./piece { Kind, Pages, Piece, Promise, Quarters, max_pages, whole_page }
import ./press { Binding, Press, Price, SectionSize }

pub type Form = new_piece(PieceForm) | piece(PieceForm) | press(PressForm)

pub data Invalid { message: Text }

// The promises that have no page number.
const plain_promises: List<Promise> = [
  :right_hand,
  :left_hand,
  :center_spread,
  :back_cover,
  :faces_editorial,
  :uninterrupted,
]

pub data Tick { promise: Promise, is_on: Bool }

pub data PieceForm {
  title: Editor,
  // A position in `Kind.all`.
  kind: Size,
  length: Text,
  is_color: Bool,
  pin: Text,
  ticks: List<Tick>,
  on_page: Text = "",
  by_page: Text = "",
}

pub fn PieceForm.blank() -> PieceForm {
  PieceForm { ..PieceForm.of(Piece { title: "", kind: :essay, quarters: whole_page }), length: "" }
}

pub fn PieceForm.of(piece: Piece) -> PieceForm {
  var form = PieceForm {
    title: Editor.with_text(piece.title, []),
    kind: Int(piece.kind),
    length: lengths.text(piece.quarters),
    is_color: piece.is_color,
    pin: if piece.pin is some(page) { "{page}" } else { "" },
    ticks: plain_promises.map(promise => Tick { promise, is_on: piece.promises.has(promise) }),
  }

  for promise in piece.promises {
    if promise is :on_page(page) { form.on_page = "{page}" }
    if promise is :by_page(page) { form.by_page = "{page}" }
  }

  form
}

pub fn PieceForm.piece(self) -> Piece {
  title = unicode.words(@title.text()).join(" ")
  if title.is_empty() { fail Invalid { message: "Give it a title." } }

  var promises = @ticks.filter(tick => tick.is_on).map(tick => tick.promise)
  if read_pages(@on_page, "\"Starts on page\"") is some(page) { promises.push(:on_page(page)) }
  if read_pages(@by_page, "\"Starts by page\"") is some(page) { promises.push(:by_page(page)) }
  Piece {
    title,
    kind: Kind.all[@kind],
    quarters: read_length(@length),
    is_color: @is_color,
    pin: read_pages(@pin, "The pin"),
    promises,
  }
}

fn read_length(text: Str) -> Quarters {
  if text.is_blank() { return whole_page }
  lengths.read(text) else fail Invalid {
    message: "The length has to be a multiple of ¼, from ¼ to {max_pages.with_commas()}.",
  }
}

// Returns none for a field that's left blank.
fn read_pages(text: Str, field: Str) -> Pages? {
  if text.is_blank() { return none }
  if text.trim().to_int() is some(number) and Pages.of(number) is some(pages) { return pages }
  fail Invalid { message: "{field} has to be a number from 1 to {max_pages.with_commas()}." }
}

pub const section_sizes: List<SectionSize> = [4, 8, 16, 32]

// The first two are positions in `section_sizes` and `Binding.all`.
pub data PressForm { section_size: Size, binding: Size, mono_price: Text, color_price: Text }

pub fn PressForm.of(press: Press) -> PressForm {
  PressForm {
    section_size: section_sizes.find(press.section_size) else panic("every size is listed"),
    binding: Int(press.binding),
    mono_price: "{press.mono_price}",
    color_price: "{press.color_price}",
  }
}

pub fn PressForm.press(self) -> Press {
  Press {
    section_size: section_sizes[@section_size],
    binding: Binding.all[@binding],
    mono_price: read_price(@mono_price),
    color_price: read_price(@color_price),
  }
}

fn read_price(text: Str) -> Price {
  if text.trim().to_int() is some(number) and Price.of(number) is some(price) { return price }
  fail Invalid { message: "A price is whole shekels, in at most nine digits." }
}
