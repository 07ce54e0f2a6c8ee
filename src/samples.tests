// Short ways for tests to build pieces and issues.
import ./issue { Issue }
import ./piece { Kind, Pages, Piece, Promise, Promises, Quarters }
import ./plan { Plan }
import ./plan_file
import ./press { Press }

pub const sample_file: [u8] = embed "../sample/plan.json"

// In pages, as in 3 or 2.5.
pub type Length = Decimal(2)

fn quarters_in(length: Length) -> Quarters {
  require length % 0.25 == 0

  length.units / 25
}

pub fn titled(title: Str, kind: Kind, length: Length) -> Piece {
  Piece { title, kind, quarters: quarters_in(length) }
}

pub fn essay(length: Length) -> Piece { titled("Essay", :essay, length) }

pub fn poem(length: Length) -> Piece { titled("Poem", :poem, length) }

pub fn ad(length: Length, pin: Pages? = none) -> Piece {
  Piece { ..titled("Ad", :ad, length), pin }
}

pub fn in_color(piece: Piece) -> Piece { Piece { ..piece, is_color: true } }

pub fn promised(piece: Piece, promise: Promise) -> Piece {
  Piece { ..piece, promises: piece.promises + [promise] }
}

pub fn for_back_cover(piece: Piece) -> Piece { promised(piece, :back_cover) }

// As an issue's first piece, this makes side 1A color.
pub const cover = Piece { title: "Cover", kind: :other, quarters: 4, is_color: true }

// Page 4 is shared and partly filled, and page 5 is shared and full.
pub fn shared_pages() -> List<Piece> {
  [
    cover,
    essay(2.5),
    in_color(titled("Cafe", :ad, 0.25)),
    titled("Rain", :poem, 0.5),
    titled("Dusk", :poem, 0.5),
    titled("Letter", :essay, 1),
  ]
}

pub fn issue_of(pieces: [Piece], press: Press = Press { section_size: 8 }) -> Issue {
  var issue = Issue.new(press)
  for index, piece in pieces { issue.insert(index, piece) }
  issue
}

pub fn plan_of(pieces: [Piece], press: Press = Press { section_size: 8 }) -> Plan {
  Plan.of(issue_of(pieces, press))
}

// Returns such an issue's plan.json.
pub fn file_of(pieces: [Piece]) -> Text { plan_file.encode(issue_of(pieces)) }

// For generated tests. The numbers are small, so that pieces and pins get in each other's way.
pub type ShortLength = Int where 1 <= it <= 5
pub type Trim = Int where 1 <= it <= 3
pub type EarlyPage = Int where 1 <= it <= 24

pub data Sketch {
  kind: Kind,
  length: ShortLength,
  // It's this many quarters short of that.
  trim: Trim?,
  is_color: Bool,
  pin: EarlyPage?,
  promises: Promises,
}

// A sketch with a pin is an ad.
pub fn Sketch.piece(self, title: Str) -> Piece {
  Piece {
    title,
    kind: if @pin is none { @kind } else { :ad },
    quarters: @length * 4 - (@trim else 0),
    is_color: @is_color,
    pin: @pin.map(page => Pages(page)),
    promises: @promises,
  }
}

pub fn crowded_page(page: EarlyPage) -> EarlyPage { (page - 1) % 4 + 1 }

// Makes it shorter and its pin earlier, so that many pieces and pins meet on one page.
pub fn Sketch.crowded(self) -> Sketch {
  Sketch {
    ..self,
    length: if @length == 5 { 2 } else { 1 },
    trim: @trim else if @length < 4 { Trim(4 - @length) } else { none },
    pin: @pin.map(page => crowded_page(page)),
  }
}

pub fn Sketch.for_back_cover(self) -> Sketch {
  Sketch { ..self, promises: @promises.filter(other => other is not :back_cover) + [:back_cover] }
}

// If a pin is refused, the piece flows.
pub fn plan_from(sketches: [Sketch], press: Press) -> Plan {
  var issue = Issue.new(press)
  for index, sketch in sketches {
    piece = sketch.piece("Piece {index}")
    issue.insert(index, piece) catch _ {
      issue.insert(index, Piece { ..piece, kind: sketch.kind, pin: none })
    }
  }

  Plan.of(issue)
}
