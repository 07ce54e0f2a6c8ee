// Short ways for tests to build pieces and issues.
import ./issue { Issue }
import ./piece { Kind, Pages, Piece }
import ./press { Press }

pub fn essay(length: Pages) -> Piece { Piece { title: "Essay", kind: :essay, length } }

pub fn poem(length: Pages) -> Piece { Piece { title: "Poem", kind: :poem, length } }

pub fn ad(length: Pages, pin: Pages? = none) -> Piece {
  Piece { title: "Ad", kind: :ad, length, pin }
}

pub fn in_color(piece: Piece) -> Piece { Piece { ..piece, is_color: true } }

pub fn issue_of(pieces: [Piece], press: Press = Press { section_size: 8 }) -> Issue {
  var issue = Issue.new(press)
  for index, piece in pieces { issue.insert(index, piece) }
  issue
}
