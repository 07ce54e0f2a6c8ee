import system { FakeDisk }
import ./piece { Promise }
import ./samples { Sketch, ad, essay, issue_of, plan_from, poem }

with Fs, Disk, FileInfo, FileControl = FakeDisk.new()

test "an issue reads back as it was saved" (sketches: List<Sketch>, press: Press, last: Piece) {
  var issue = plan_from(sketches, press).issue
  issue.insert(sketches.size, Piece { ..last, pin: none })
  expect decode(encode(issue).bytes) == issue
}

test "a new issue is empty, and its folder is made at the first save" {
  var file = PlanFile.open("spring")
  file.save("spring", Issue.new())
  expect file.issue == Issue.new() and not io.exists("spring")
  file.save("spring", issue_of([essay(3)]))
  expect PlanFile.open("spring").issue == issue_of([essay(3)])
}

test "a file that was edited by hand has to follow the rules" {
  text = encode(issue_of([ad(1, pin: 5), ad(1, pin: 6)]))
  expect decode(text.replace(`"pin": 6`, `"pin": 5`).bytes) fails BadPiece {
    number: 2,
    refusal: :page_is_pinned(5),
  }

  expect decode(text.replace(`"pin": 6`, `"pin": 0`).bytes) fails json.Error { .. }
  expect decode(text.replace(`"pin": 6`, `"pinn": 6`).bytes) fails json.Error { .. }
  expect decode(text.replace(`"section_size": 8`, `"section_size": 6`).bytes) fails json.Error {
    ..,
  }
}

test "a file's pins may share a page, but not overfill it" {
  issue = issue_of([ad(0.75, pin: 5), ad(0.25, pin: 5)])
  expect decode(encode(issue).bytes) == issue
  expect decode(encode(issue).replace("0.25", "0.5").bytes) fails BadPiece {
    number: 2,
    refusal: :page_is_pinned(5),
  }
}

test "a length is saved in pages, and has to be a multiple of a quarter" {
  text = encode(issue_of([essay(3), poem(2.25)]))
  expect text.contains(`"length": 3,`) and text.contains(`"length": 2.25,`)
  typed = each("0", "0.1", "2.3", "2.251", "-0.25", "9999.25", "1e300", `"2"`, "null")
  expect decode(text.replace("2.25", typed).bytes) fails json.Error { path: "pieces[1].length", .. }
}

test "every length that was saved before quarters is read and written as it was" {
  for pages in 1..=9999 {
    length = json.decode<SavedLength>("{pages}")
    expect length.quarters == pages * 4 and json.encode(length) == "{pages}"
  }
}

// A plan as someone might type it, with any list of promises.
data TypedPiece { title: Text, kind: Text = "poem", length: Int = 1, promises: List<Promise> }
data TypedPlan { press: Press = Press {}, pieces: List<TypedPiece> }
TypedPlan is Json

fn typed_plan(lists: [List<Promise>]) -> Text {
  json.encode(TypedPlan { pieces: lists.map(promises => TypedPiece { title: "Poem", promises }) })
}

// Each piece's promises are picked from its sketch's, in any order and any number of times.
test "a piece has each promise once, however its file repeats them" (
  drawn: List<(Sketch, List<u8>)>,
) {
  lists = drawn.map(((sketch, picks)) => {
    picks.filter_map(pick => sketch.promises.get(pick % max(sketch.promises.size, 1)))
  })

  expect decode(typed_plan(lists).bytes).pieces.map(piece => piece.promises)
    == lists.map(promises => Set.of(promises).keys())
}

test "two different page numbers of one kind are refused" {
  promises: List<Promise> =
    each([:on_page(2), :on_page(3)], [:by_page(2), :by_page(2), :by_page(3)])
  expect decode(typed_plan([promises]).bytes) fails json.Error { path: "pieces[0].promises", .. }
}

test "a save doesn't overwrite another window's" {
  var first = PlanFile.open("spring"), second = PlanFile.open("spring")
  first.save("spring", issue_of([essay(3)]))
  expect second.save("spring", issue_of([poem(1)])) fails io.Error { reason: :changed, .. }
  expect PlanFile.open("spring").issue == issue_of([essay(3)])
}

test "a power cut during a save leaves the old plan or the new one" {
  (earlier, later) = (issue_of([essay(3)]), issue_of([essay(3), poem(1)]))
  var file = PlanFile.open("spring")
  file.save("spring", earlier)
  Disk.power_loss_after = each(0..10)
  file.save("spring", later) catch _ {}
  Disk.restart(each(0..10))
  found = PlanFile.open("spring").issue
  expect found == later or (found == earlier and file.issue == earlier)
}

test "saving works again after the disk has failed at any step" {
  var file = PlanFile.open("spring")
  file.save("spring", issue_of([essay(3)]))
  Fs.failing_changes = [each(0..10)]
  file.save("spring", issue_of([essay(4)])) catch _ {}
  Fs.failing_changes = []
  latest = issue_of([essay(each(3, 4, 5))])
  file.save("spring", latest)
  expect PlanFile.open("spring").issue == latest
}
