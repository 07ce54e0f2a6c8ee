// Keeps an issue in plan.json, in the issue's folder.
import file_changes { Snapshot }
import format
import io
import json { Json }
import ./issue { Issue, Refusal }
import ./lengths
import ./piece { Kind, Pages, Piece, Promise, Quarters, fit_the_form }
import ./press { Press }

// The file may have been edited by hand, so its pieces are entered again one by one.
data Saved { press: Press, pieces: List<SavedPiece> }
Saved is Json { is_saved = true }

// This is a Piece, except that its length is in pages and a promise may be written more than once.
data SavedPiece {
  title: Text,
  kind: Kind,
  length: SavedLength,
  is_color: Bool = false,
  pin: Pages? = none,
  promises: SavedPromises = [],
}

// It's written as a number of pages, with no point if that's whole, as it was before quarters.
data SavedLength { quarters: Quarters }

SavedLength is Json {
  fn put_to(self, edit out: json.Out, _: format.Levels) {
    out.put_json(text => text.add(lengths.decimal(@quarters)))
  }

  fn get_from<I: format.Reader of json.In>(edit input: I, _: format.Levels) -> SavedLength? {
    quarters = lengths.read_decimal(try input.json(number => "{number}"))
    SavedLength {
      quarters: try input.read_or_unfit(quarters, "must be a multiple of 0.25, from 0.25 to 9999"),
    }
  }
}

type SavedPromises = List<Promise> where fit_the_form(each_once(it)), "has two promises of one kind"

fn each_once(promises: [Promise]) -> List<Promise> { Set.of(promises).keys() }

fn SavedPiece.of(take piece: Piece) -> SavedPiece {
  Piece { title, kind, quarters, is_color, pin, promises } = take piece
  SavedPiece { title, kind, length: SavedLength { quarters }, is_color, pin, promises }
}

fn SavedPiece.piece(self) -> Piece {
  SavedPiece { title, kind, length, is_color, pin, promises } = self
  Piece { title, kind, quarters: length.quarters, is_color, pin, promises: each_once(promises) }
}

// `number` counts from 1.
pub data BadPiece { number: Int, refusal: Refusal }

pub fn encode(issue: Issue) -> Text {
  pieces = issue.pieces.map(piece => SavedPiece.of(piece))
  json.pretty(json.encode(Saved { press: issue.press, pieces })) + "\n"
}

fn decode(bytes: [u8]) -> Issue {
  saved = json.decode_saved<Saved>(bytes)
  var issue = Issue.new(saved.press)
  for index, entry in saved.pieces {
    issue.insert(index, entry.piece()) catch refusal {
      fail BadPiece { number: index + 1, refusal }
    }
  }

  issue
}

// `issue`, `contents` and `stat` are from when the file was last read or saved here.
pub type PlanFile {
  pub readonly issue: Issue,
  contents: List<u8>?,
  stat: io.Stat?,
  is_synced: Bool = true,
}

// What someone else has done to the file since then. Either change stops a save. Only `replaced`
// stops an export, since only then may the folder hold a newer plan, and its list.
pub type OutsideChange = untouched | removed | replaced

fn path_in(folder: Path) -> Path { "{folder}/plan.json" }

// A folder that has no plan yet, or doesn't exist, is an empty issue.
pub fn PlanFile.open(folder: Path) -> PlanFile {
  path = path_in(folder)
  contents = file_changes.snapshot(path).bytes
  issue = if contents is some(bytes) { decode(bytes) } else { Issue.new() }
  PlanFile { issue, contents, stat: io.stat(path) }
}

// `found` is what's in the file now, if there's a file.
fn PlanFile.compare(self, found: List<u8>?) -> OutsideChange {
  if found == @contents { return :untouched }
  if found is none { :removed } else { :replaced }
}

// Anything but a file counts as no file. One that can't be read is judged by its size, time and
// identity.
pub fn PlanFile.outside_change(self, folder: Path) -> OutsideChange {
  path = path_in(folder)
  stat = io.stat(path)
  if stat?.kind is not some(:file) { return @compare(none) }
  found = io.read(path) catch _ {
    return if stat == @stat { :untouched } else { :replaced }
  }

  @compare(found)
}

// Succeeds only if the file then holds the issue. After any outside change it fails with io's
// `changed`, even if there's nothing new to save, and leaves the file alone.
pub fn PlanFile.save(edit self, folder: Path, issue: Issue) {
  path = path_in(folder)
  if issue == @issue and @is_synced {
    change = @compare(file_changes.snapshot(path).bytes)
    if change is not :untouched { fail io.error(path, :changed) }
    return
  }

  contents = encode(issue).into_bytes()
  io.make_folders(folder)
  Snapshot { bytes: @contents }.replace_if_unchanged(path, contents) catch e {
    // A save can fail after it has replaced the file. The next one mustn't take that for someone
    // else's change.
    is_written = (io.read(path) == contents) catch _ { false }
    if is_written { (@issue, @contents, @is_synced) = (issue, contents, false) }

    fail e
  }

  (@issue, @contents, @is_synced) = (issue, contents, true)
  @stat = io.stat(path) catch _ { none }
}
