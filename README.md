# Magazine Page Plan

A full-screen terminal program for planning an issue of a right-to-left magazine. You edit the
order, lengths and placement promises of its pieces in a table, beside a strip of its spreads. Each
edit reflows the issue, flags the promises that it breaks, and works out which sides of which
printing sheets are charged as color.

    stet build
    cp -r sample tmp/spring
    tmp/main tmp/spring

An issue is a folder, and a name that doesn't exist yet starts a new one. Every edit is saved in its
plan.json, and `x` writes pages.csv there for the printer. The screen needs about 80 columns and 24
rows, and spells out more when it's wider.

Edits don't rewrite pages.csv. While it isn't the list for your plan, the screen says PAGE LIST OUT
OF DATE, and so does a line after you quit. Press `x` before you send it.

The sides are worked out for the usual right-angle folds, so have your printer confirm the folds and
the sides in your first page list. A title such as "3-4" is exported as it is, and a spreadsheet may
show it as a date unless the Title column is read as text.

If you quit while the screen says NOT SAVED, the program names a file, unsaved-….json, that has your
plan. To go on from it, rename it to plan.json.

The program puts Hebrew in drawing order itself. If titles come out backward, your terminal insists
on doing that too, so run `tmp/main --terminal-bidi tmp/spring`.

## Reading the screen

    32 pages (4×8 stitched)  2 unfilled  ● 2 of 8 sides  ₪4,400  ✗ 1 broken
    Page Title             Kind  Len ● ✓ Move here    ◀ Spreads read right to left
       1 Cover             other   1 ●   ●1B ✗2      1A●  1  Cover
       2 Bank              ad ⚑    1                 1B○  3 Contents│  Bank    2 1B○
       3 Contents          other   1     ●1B ✗2      2A○  5 Silence │ Museum ◀ 4 1A●
       4 Museum            ad      1 ● ✓             2B○  7  Books  │Silence   6 2B○
       5 Silence           essay   5   ✓ ●3B         3A○  9      Silence       8 2A○

- Beside each page is the sheet side that it's printed on. `1A●` is the outer side of sheet 1, in
  color, and `1B○` is its inner side, in monochrome. The selected piece's sides are underlined.
- **Move here** says what moving the selected piece to that row would do. `●1B` would put color on
  side 1B, which has none now, and `✗2` would break two promises that are kept now.
- `⚑` is a pinned ad, `✓` means that a piece's promises are kept, and `✗` that one is broken.

## Keys

The letter keys also work while the keyboard is set to Hebrew.

| Key | What it does |
|-|-|
| ↑ ↓ | Select a piece |
| `a`, `e` or Enter, `d` | Add a piece after it, edit it and its promises, delete it |
| `m` or Space | Pick it up. ↑ and ↓ preview the move, Enter makes it and Esc doesn't |
| `+` `-` | Make it a page longer or shorter |
| `c`, `p` | Switch its color on or off, pin or unpin an ad where it stands |
| `u`, `r` | Undo, redo |
| Tab | Switch between the spreads and the list of pages on each sheet side |
| ← → | Leaf onward or back through those |
| `s` | Set the section size, the binding and the prices |
| `x` | Export the page list |
| `?`, `q` | Help, quit |

If `p`, or a new pin in a piece's form, would change any piece's pages, you get a preview first, with
its cost, the sides that it would turn to color and the promises that it would break. Enter makes
the change, and Esc goes back.

[NOTES.md](NOTES.md) has the rules of the layout, and what each promise means.

## What's proved

**The layout**
- The page count is a whole number of sections: the fewest that reach the last filled page, and at
  least one.
- Every piece gets exactly as many pages as its length, and no page is given to two pieces. Those
  that aren't pinned are in your order. Only an essay is ever split, and only by pinned ads.
- A two-page piece starts on an even, right-hand page and ends on the next.

**Pins**
- A pinned ad is on the pages that it was pinned to.
- No command but undo and redo changes or removes a pinned ad that isn't selected. The selected one
  also keeps its pin through a change of its length or color by key, a move, a new piece, and a
  change of section size, binding or prices.
- Setting, changing or clearing a pin, by `p` or in an existing piece's form, changes no piece's
  pages until you confirm a preview.

**Color**
- For any number of sections, each page is on the side that it would have if the sheets were folded
  and bound as NOTES.md says. Each side has exactly half of a section's pages. No proof can say that
  your printer folds that way.
- A sheet side is charged as color just when a page of a color piece is on it, and the total is the
  sum of those charges.

**Promises and moves**
- In any plan, the promises that are found broken are exactly those that are, by their meanings in
  NOTES.md, and so is their count.
- A move is judged on the layout of the issue with that piece at that place, and nothing else
  changed. Only a pinned ad's move is refused.
- The judgment of a move or a pin finds exactly the sides that would have color after it and have
  none before. Its extra cost is the difference between the two bills, and it counts exactly the
  promises that are kept before it and broken after.
- What's held for a preview is that judgment, of the plan as it is now. Confirming it makes the
  issue that was judged, and leaving it changes neither the plan nor undo and redo.

**The printer's list**
- The cells for a page have the kind, length, ink and title of the piece that's on it, and which of
  that piece's pages it is, or else say that it's unfilled. The cells for its number, hand, sheet,
  side and side ink are only tested.

The proofs stop at these values. Drawing them on the screen, writing them to a file, which key runs
which command, and that an edit makes the change that you asked for are only tested.

## What's only tested

On drawn plans, against plain models:
- That each piece gets the earliest pages that it can, so that none is left unfilled without need.
- That no key or form moves a pinned ad unless it's meant to, that a fair form is accepted, and that
  undo and redo retrace the edits. These are sessions of up to 24 steps.
- That in those sessions a pin is previewed just when it would change pages, that its warning says
  what it then does, and that meanwhile only Enter edits, and nothing exports or selects.
- That the screen flags each broken promise after each of those steps, that "Move here" and a
  carried piece's warning say what the move then does, that an edit's warning has its cost and the
  sides that it colored, and that the strip shows every page.
- That pages.csv reads back with a row for each page, with its hand, side, inks and piece, and that
  plan.json reads back as it was saved, with each promise once however often it was written.
- That the screen says NOT SAVED just when plan.json doesn't hold your plan, and that the plan is
  kept at the end, while the disk fills or someone replaces or removes the file.
- That the screen, and a line at the end, say that the page list is out of date just when it is,
  while you edit, the disk fills or someone changes the list, and that only `x` writes it.

On examples:
- The rest of the screen, the forms' messages, where a new or unpinned piece joins the order, and
  the order of Hebrew letters.
- Saving, including with a full disk, a retry, a power cut and two windows on one issue.

## What's checked as it runs

A plan.json is checked against the rules for lengths, prices and pins when it's opened, and every
piece is checked to have no promise twice.

The proofs don't rule out a crash: they're about the calls that return, and indexes and sums are
checked as the program runs. If a key crashed, the screen would go back to the plan as it was. If
its edit had been saved by then, plan.json would keep the edit, and the screen would say NOT SAVED.
