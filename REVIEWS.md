# Reviews

## 2027-01-07, at 6904949

**No bug found.** All of this was typed into the built program, on a pseudo-terminal:
- The back cover ticket's seven cases.
- 3,000 random steps on 100 small plans, with pins, quarters and many back-cover promises. After
  each, the page list, the total, the broken count, "Move here" and any preview's warning matched a
  separate model of NOTES.md.
- Pointed Hebrew, quotes, formulas, emoji and pasted control characters in titles, and odd lengths.
- A plan.json that's cut short, doubled, misspelled or changed while open, and a folder that's linked
  or renamed. A plan.json that links out of its folder is refused, with a message.
- Two windows on one issue, with the unsaved one ended by `q`, Ctrl-C, a signal or closing its
  terminal. Its plan went to an unsaved-….json each time.
- Deleting everything and undoing it, screens from 1×1 to 400×200, and issues of 199,980 pages or
  10,000 pieces, where a key took under a second.

### For the owner to decide

None of these breaks a written rule, but each could hurt. "Case 1" and "case 5" are the ticket's, and
the issues have stitched sections of 8, with Cover (1, color) first. Wine is a color ad that's
promised the back cover.

1. **A rescued plan is easy to miss.** Close the terminal while it says NOT SAVED. The edits go to an
   unsaved-….json, but the line that names it is lost with the terminal. Reopening the issue shows
   the other plan, and doesn't mention that file.
2. **Pinning and unpinning an ad can stop the back cover from following the end.** Take Essay (6),
   Shop (ad, ½) and Wine (½). `p` twice on Shop puts it after Wine, with no preview, since both are
   still on 8. Then `+` on Essay leaves Wine on 9 of 16, flagged, at ₪2,800. Likewise, unpinning Shop
   in case 5 takes both ads from 8 to 6, though that's previewed.
3. **Unpinning an old back cover isn't always enough,** though it's all that README.md advises. Take
   Essay (6), Poem (1) and Wine (1) pinned to 8, so that Poem is on 9. After `p`, Wine is still on 8
   of 16, and flagged. She has to move it past Poem too.
4. **Two half-page ads that are both promised the back cover aren't both sent.** After Essay (4), the
   second goes to 8. The first stays on 6, flagged, with half of 8 unfilled.
5. **A piece of exactly 2 pages can never keep a back-cover promise.** After Essay (4), it stays on
   6-7, flagged. The ticket doesn't name this exception, and NOTES.md decides it by rule 3.
6. **A new piece's pin has no preview.** In case 1, add Bank (ad, ¼, pinned to 8). Wine drops to 6 at
   once, and she's told afterward of the ₪600 and the color on 1B.
7. **Undo and redo can be lost by a slip.** `/` quits, since it's `q` on a Hebrew keyboard, so `?`
   without Shift ends the program and its undo. And carrying a piece past a pinned ad and back, then
   pressing Enter, empties redo though nothing has moved. With no pinned ad between, redo is kept.
8. **The printer's list has two risks that README.md names.** The title "3-4" is exported bare, so a
   spreadsheet may show a date. And only her printer can confirm the folds.

## 2027-01-07, second review, at 7affa19

**Three bugs found.** This review looked where the first didn't, in the built program, on a
pseudo-terminal and in tmux:
- 36,000 random keys, control keys, clicks, wheel turns and resizes, in 60 sessions that covered every
  section size and binding, a third of them with `--terminal-bidi`. None crashed. At the end of each,
  the page list's sides and inks, the total and the pane of sheets matched a model of folded paper,
  and undoing everything restored the plan.
- 3,000 titles of mixed directions, against FriBidi's drawing order, and a title of 50,000 characters.
- Keys in one burst, such as `xcq`, pastes into the table and the forms, and clicks behind a form.
- Three windows that save and quit at once, several that are closed together, and 30 kills while
  editing and exporting. plan.json was whole after each kill.
- Hebrew and nested folder names, a folder deleted while open, a plan.json that's locked, linked within
  its folder or begins with a byte-order mark, a pages.csv that's a folder or a link, and piped input.

### Bugs

1. **A plan is lost when two unsaved windows are closed together.**
   - Input: open a copy of the sample in two windows of one tmux session. From outside, add a blank
     line to plan.json. Add a different piece in each window, so that both have edits and say NOT
     SAVED. Close both at once with `tmux kill-session`, as when she quits her terminal.
   - Right: two unsaved-….json files, one with each plan. Rule 7 says that a plan is never lost in
     silence, and the folder is writable and has room.
   - Seen: in 20 of 40 tries there was only one such file, and the other window's piece was in no
     file. With three windows that each add a piece, and no outside change, 11 of 20 tries lost one.
     Closing two windows 0.2 seconds apart lost none in 20. If the windows get `q` at the same moment,
     one sometimes prints its plan and writes no file.
2. **The help and a piece's form hide NOT SAVED, at 80×24.**
   - Input: open a copy of the sample at that size, which is README.md's. Add a blank line to plan.json
     from outside, press `c` and `?`, and wait three seconds.
   - Right: "the screen says NOT SAVED within two seconds", as NOTES.md has it. PAGE LIST OUT OF DATE
     does stay in view above both dialogs.
   - Seen: only "NOT" shows beside the help, which itself says "quit; every edit is already saved".
     If the file changes while a piece's form is open, only "NOT SA" shows until the form is closed.
     Quitting still rescues the plan.
3. **Some signs in a Hebrew title are drawn in the wrong place, or facing the wrong way.** The right
   order is Unicode's, as FriBidi gives it. None of these has a direction control, and pages.csv has
   each as it was typed. Here `H` stands for a Hebrew word, such as על, and the last two columns are
   as drawn from left to right.

   | Typed with `a` | Right | Seen |
   |-|-|-|
   | `H CO₂` | `CO₂ H` | `₂CO H` |
   | `H E=mc²` | `E=mc² H` | `²E=mc H` |
   | `H 10²³` | `10²³ H` | `³²10 H` |
   | `‹H›` | `‹H›` | `›H‹` |
   | `H ≤ H` | `H ≥ H` | `H ≤ H`, which says the opposite |

   Likewise `±`, `¥`, `¢` and `‰` land on the wrong side of their number.

### For the owner to decide

These follow the written rules, or fall in a gap that NOTES.md names. They go on from the list above.

9. **A forgotten window can put back an old plan.** Open an issue twice. In one window, add a piece,
   export and quit. The other says NOT SAVED and PAGE LIST OUT OF DATE, and advises `x`. That replaces
   the right list with one that lacks the piece, and the line after `q` says nothing of the list. That
   window also writes an unsaved-….json, though it made no edit. Renaming that to plan.json, as
   README.md says, would lose the new piece.
10. **The last resort for a plan is the terminal, which may be gone.** Make the folder unusable while
    it's open (here, by putting a file in its place), add a piece, and close the terminal while it says
    NOT SAVED. The piece is then in no file, since no other folder is tried.
