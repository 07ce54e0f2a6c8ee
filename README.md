# Magazine Page Plan

This is a full-screen terminal program for the production editor of a right-to-left magazine. You
edit the order, lengths and placement promises of an issue's pieces in a table, beside a strip of its
spreads. Each edit reflows the issue and flags the promises that it breaks.

A magazine is printed on large sheets that are folded into sections, so pages far apart share one
side of a sheet, and any color on that side makes all of it cost more. The program shows which moves
would put color on a monochrome side before you make them. When the plan is ready, it writes the page
list for the printer.

## A first session

Run these from the project's folder, in a terminal of at least 80 columns and 24 rows:

    stet build
    cp -r sample tmp/spring
    tmp/main tmp/spring

1. Read the top line. The sample has 32 pages, of which 2 are unfilled. It costs ₪4,400 to print, and
   one promise is broken.
2. Press ↓ three times to select the museum's color ad, on page 4. In the next row, "Move here" says
   `●3B`, because moving the ad past that essay would put color on side 3B.
3. Press `m` to pick the ad up, and ↓ to try that move. The ad is shown on page 10, and a line below
   the table says `Costs ₪600 more. Puts color on mono 3B.`
4. Press Esc to put it back, and the total returns to ₪4,400. Enter would have made the move.
5. Press `x` to export. The screen says `Wrote pages.csv, with 2 unfilled pages and 1 broken promise.`
6. Press `q` to quit. The printer's list is tmp/spring/pages.csv.

An issue is a folder, and every edit is saved at once in its plan.json. To start your own, name a
folder that doesn't exist yet. Press `s` to enter your printer's section size, binding and prices,
and `a` to add each piece.

## Reading the screen

This is the top of the screen at step 2. The sample's titles are in Hebrew, and English ones stand in
for them here. A wider screen spells out more.

    32 pages (4×8 stitched)  2 unfilled  ● 2 of 8 sides  ₪4,400  ✗ 1 broken
    Page Title             Kind  Len ● ✓ Move here    ◀ Spreads read right to left
       1 Cover             other   1 ●   ●1B ✗2      1A●  1  Cover
       2 Bank              ad ⚑    1                 1B○  3 Contents│  Bank    2 1B○
       3 Contents          other   1     ●1B ✗2      2A○  5 Silence │ Museum ◀ 4 1A●
       4 Museum            ad      1 ● ✓             2B○  7  Books  │Silence   6 2B○
       5 Silence           essay   5   ✓ ●3B         3A○  9      Silence       8 2A○

- Beside each page is the sheet side that it's printed on. `1A●` is the outer side of sheet 1, in
  color, and `1B○` is its inner side, in monochrome. The selected piece's sides are underlined.
- **Move here** says what moving the selected piece to that row would do. `●1B` would put color on
  side 1B, which has none now, and `✗2` would break two promises that are kept now.
- `●` marks a color piece, and `⚑` a pinned ad. `✓` means that a piece's promises are kept, and `✗`
  that one is broken.

## Keys

The letter keys also work while the keyboard is set to Hebrew.

| Key | What it does |
|-|-|
| ↑ ↓ | Select a piece |
| `a`, `e` or Enter, `d` | Add a piece after it, edit it and its promises, delete it |
| `m` or Space | Pick it up. ↑ and ↓ preview the move, Enter makes it and Esc doesn't |
| `+` `-` | Make it a page longer or shorter |
| `g`, `t` | Grow or trim it by a quarter of a page |
| `c`, `p` | Switch its color on or off, pin or unpin an ad where it stands |
| `u`, `r` | Undo, redo |
| Tab | Switch between the spreads and the list of pages on each sheet side |
| ← → | Leaf onward or back through those |
| `s` | Set the section size, the binding and the prices |
| `x` | Export the page list |
| `?`, `q` | Help, where Tab turns the page; quit |

## How pieces get their pages

Pieces follow one another in your order, around any ads that you've pinned to a page. A length is any
multiple of ¼ page, from ¼ to 9,999. Type it as `3.5`, `3 1/2`, `3½` or `1/4`.

- A piece under a page is never split. It takes the earliest page with room enough, beginning with
  the page where the unpinned piece before it ends.
- A piece of a page or more starts on a later page than that one. An essay takes whatever room
  pinned ads leave on each page. Any other piece waits for a run of pages that it has to itself,
  except that a final fraction needs only room enough.
- Only a length of exactly 2 is a double page, and it has both facing pages to itself.
- A piece is on every page of which it has a part, so a quarter page of color makes its page and its
  sheet side color.

"Unfilled" counts all the room that's left, as in "2¼ unfilled". In the strip, a shared or partly
filled page lists its unpinned pieces in your order, then its pinned ads, and then the room left:

    1A● 5 ─────────┬─────────◀4 1A●
     ½     Rain    │½    Essay
     ½     Dusk    │¼     Cafe    ◀
                   │░░¼ unfilled░░

### Pins

Pinned ads get their room first, and may share a page. An edit that would have them need more than
the page is refused, with the page's number.

If `p`, or a new pin in a piece's form, would change any piece's pages, you get a preview first, with
its cost, the sides that it would turn to color and the promises that it would break. Enter makes
the change, and Esc goes back.

### Promises and the back cover

A piece's form records what its author or advertiser was promised, such as a right-hand page or the
center spread. [NOTES.md](NOTES.md) says exactly what each promise means, and has the finer rules.
Every promise is checked, but only "back cover" moves a piece.

Tick "back cover" in a piece's form, and leave no unpinned piece after it. It then goes to the end of
the issue, and follows the last page as the issue grows or shrinks. Ticking or clearing the promise
is an ordinary edit, which needs no preview, and `u` takes it back.

- It takes the closing pages in one run: whole pages to itself, then any fraction on the last page,
  where it needs only room enough. The room that it leaves behind is unfilled.
- No page is added for it, and no other piece moves.
- If it already ends on the last page, it stays as it is.
- It stays where it would be without the promise, which is flagged as broken, if an unpinned piece
  comes after it or pinned ads have room that it needs. So does a double page, since the last two
  pages don't face each other.
- A pinned ad stays on its page, whatever it's promised, so don't pin an ad that should follow the
  last page.

## The printer's list

`x` writes pages.csv in the issue's folder, and nothing else does. While that file isn't the list for
your plan, the screen says PAGE LIST OUT OF DATE, and so does a line after you quit. Press `x` before
you send it.

The list has a row for each piece on a page, in the strip's order, and then an "unfilled" row for any
room that's left. Its last column, Share, is 0.25, 0.5, 0.75 or 1. "Piece length" is a decimal such
as 2.5, and "Piece page" counts the pages that the piece is on. "Page ink" is the whole page's, and
is blank on unfilled rows.

The sides are worked out for the usual right-angle folds, so have your printer confirm the folds and
the sides in your first page list. A title such as "3-4" is exported as it is, and a spreadsheet may
show it as a date unless the Title column is read as text.

## If the screen says NOT SAVED or RESCUED PLAN

NOT SAVED means that plan.json doesn't hold the plan on your screen, and it gives the reason. If
another window or someone else has rewritten that file, `x` also says NOT EXPORTED and leaves
pages.csv alone. Quit and reopen the issue to see their plan.

A window that ends while it says NOT SAVED leaves its plan in the folder, in an unsaved-….json of its
own. A line names the file, and says if you made no edits in that window. `kill -9`, a power cut and
the other abrupt endings that NOTES.md names leave no such file.

While the folder has any such file, the screen says RESCUED PLAN, names the newest and counts the
others. So does the message if plan.json is refused at opening. The program never opens, changes or
removes these files. When you're done with one, move it out of the folder.

plan.json may have newer work than that file, so don't put one over the other. To look at a rescued
plan, copy it into a new folder, and open that:

    mkdir tmp/spring-rescued
    cp tmp/spring/unsaved-1799364860123.json tmp/spring-rescued/plan.json
    tmp/main tmp/spring-rescued

You can keep both open, and enter what's missing in the issue's own window. Or go on from the rescued
plan, by working and exporting in the new folder. The first folder's plan stays as it was.

To go on from it in the issue's own folder, first quit every window, and set the present plan aside
under a name that isn't in use:

    mv -i tmp/spring/plan.json tmp/spring/plan-before-rescue.json
    cp -i tmp/spring/unsaved-1799364860123.json tmp/spring/plan.json

## Hebrew titles

The program puts Hebrew in drawing order itself. If titles come out backward, your terminal insists
on doing that too, so run `tmp/main --terminal-bidi tmp/spring`.

Raised and lowered digits, currency and number signs, brackets and other signs that mirror are drawn
by Unicode's rules for mixed directions. Titles are saved and exported as you typed them. These are
left out of those rules:

- A sign that has no mirror image among Unicode's characters, such as √, ∑, ∫, ≈ or ≠, is in the right
  place but isn't turned around, since a terminal can't do that.
- Signs that Unicode treats as letters, such as ⓐ, ㎏, Braille and flags, are placed as punctuation is.
  Accents that stand alone, such as ʹ and ˆ, are placed as Latin letters are.
- Arabic's letters and most of its signs are ordered as Hebrew letters are, and the digits of every
  script as 0 to 9 are. No other script is drawn from the right.

## What's proved

`stet prove` checks these for every possible plan, and `stet test --scripts` runs the tests.

**The layout**
- The page count is a whole number of sections: the fewest that reach the last filled page, and at
  least one.
- No page holds more than a page's worth, and every piece gets exactly its length.
- Pieces that aren't pinned are in your order, and only one that's under a page starts on the page
  where an earlier one ends.
- Only an essay of a page or more is ever split, and only by pinned ads. Any other piece has whole
  pages in a row, and then any fraction.
- A piece of exactly two pages has all of an even, right-hand page and all of the next.

That the layout leaves no needless gap, which could cost you a section, is only tested.

**The back cover**
- The last unpinned piece is sent to the closing pages, in one run, if it's promised the back cover,
  isn't on the last page already, isn't a double page, and finds room there. Otherwise nothing is sent.
- Sending a piece keeps its promise of the back cover, which would have been broken.
- Sending it doesn't change the page count, or any other piece's pages or its shares of them.

The issue is laid out before a piece is sent. That promises have no effect on that first layout is
only tested.

**Pins**
- A pinned ad starts on the page that it was pinned to, and its pin and length alone decide how much
  it has of each page.
- No command but undo and redo changes or removes a pinned ad that isn't selected. The selected one
  also keeps its pin through a change of its length or color by key, a move, a new piece, and a
  change of section size, binding or prices.
- Setting, changing or clearing a pin, by `p` or in an existing piece's form, changes no piece's
  pages until you confirm a preview.

**Color**
- For any number of sections, each page is on the side that it would have if the sheets were folded
  and bound as NOTES.md says. Each side has exactly half of a section's pages. No proof can say that
  your printer folds that way.
- A sheet side is charged as color just when any part of a color piece is on it, and the total is
  the sum of those charges.

**Promises and moves**
- In any plan, the promises that are found broken are exactly those that are, by their meanings in
  NOTES.md, and so is their count.
- A move's preview is your current issue, laid out with that piece at its new place in the order and
  nothing else changed. A pinned ad can't be moved that way. That you can pick up any other piece,
  and carry it to the row that you want, is only tested.
- The preview of a move or a pin finds exactly the sides that would have color after it and have
  none now. Its extra cost is the difference between the two bills, and it counts exactly the
  promises that are kept now and would break.
- Confirming a preview makes the very change that was previewed. Leaving it changes neither the plan
  nor undo and redo.

**The printer's list**
- A page has one row for each piece on it, with the unpinned ones first and in your order, and then
  an unfilled row just if there's room left, with how much.
- A piece's row has its kind, length, title and share, which of its pages that is, and the whole
  page's ink.

That the list has every page, once and in order, is only tested. So are its decimals, and its columns
for a page's number, hand, sheet, side and side ink.

**Files**
- An export writes the list only if its last look at plan.json found that nobody else had rewritten
  it. That the look gives the right answer, and that the list is written otherwise, is only tested.
- Rescuing a plan replaces and removes no file, and looking for rescued plans opens none. That each
  unsaved window does leave its file is only tested.

**Where all these proofs stop**

Apart from those last two, they cover what the program works out from a plan. The steps before and
after are only tested: reading your keys, your forms and plan.json, making the edit that you asked
for, drawing the screen (including "Move here"), and writing the files.

## What's only tested

These are tested on randomly drawn plans and sessions, against plain models of the rules:
- Each piece gets the earliest room that it can, unless it's sent to the back cover, and the unfilled
  count is all the room that's left.
- Taking every promise away changes neither the page count nor any piece's pages, apart from one that
  was sent to the back cover.
- No key or form moves a pinned ad unless it's meant to, a fair form is accepted, and undo and redo
  retrace the edits. These sessions have up to 24 steps, or 30 if they keep to the table.
- In those sessions a pin is previewed just when it would change pages, and its warning says what it
  then does. Meanwhile only Enter edits, and nothing exports or selects.
- The screen flags each broken promise after each of those steps.
- "Move here" and a carried piece's warning say what the move then does, and an edit's warning has
  its cost and the sides that it colored.
- Leafing through the strip shows every page, share and gap. The selected piece is in view there, and
  pinned ads keep their order.
- pages.csv reads back with the rows for each page, with its hand, side, inks, pieces and shares.
  plan.json reads back as it was saved, with each promise once however often it was written.
- A length reads back however it's written.
- The screen says NOT SAVED just when plan.json doesn't hold your plan, and the plan is kept at the
  end, while the disk fills or someone replaces or removes the file.
- The screen, and a line at the end, say that the page list is out of date just when it is, while you
  edit, the disk fills or someone changes the list. Only `x` writes it.
- Up to four unsaved windows each leave a file of their own, in each of the endings that NOTES.md
  says rescue a plan. The screen names the newest such file and counts the rest.
- `x` writes the list, and is advised, just when nobody else has rewritten plan.json.
- At 80 by 24 or a little more, no form, help page or preview hides NOT SAVED, PAGE LIST OUT OF DATE
  or RESCUED PLAN.
- Titles are drawn in the order that Unicode's own library, ICU, gives, with every sign that isn't
  named above as left out. That test is skipped on a machine without ICU.

Everything else is tested on examples:
- They cover the rest of the screen, the forms' messages, where a new or unpinned piece joins the
  order, and the order of Hebrew letters, with and without `--terminal-bidi`.
- The first session above runs as it's shown, and opening the sample doesn't rewrite it.
- Saving is tried with a full disk, a retry, a power cut and two windows on one issue.
- An export that's held up doesn't replace the list that another window writes meanwhile, and one
  that finds the folder locked gives up after five seconds.

## What's checked as it runs

A plan.json is checked against the rules for lengths, prices and pins when it's opened, and every
piece is checked to have no promise twice.

The proofs don't rule out a crash: they're about the calls that return, and indexes and sums are
checked as the program runs. If a key crashed, the screen would go back to the plan as it was. If
its edit had been saved by then, plan.json would keep the edit, and the screen would say NOT SAVED.
