# Reviews

## 2027-01-07, at 6904949

**No bug found.** All of this was typed into the built program, on a pseudo-terminal:
- The back cover ticket's seven cases.
- 3,000 random steps on 100 small plans, with pins, quarters and many back-cover promises. After
  each, the page list, the total, the broken count, "Move here" and any preview's warning matched a
  separate model of NOTES.md.
- Pointed Hebrew, quotes, formulas, emoji and pasted control characters in titles, and odd lengths.
- A plan.json that's cut short, doubled, misspelled or changed while open, and a folder that's linked
  or renamed. A plan.json that links out of its folder is refused, with a message.
- Two windows on one issue, with the unsaved one ended by `q`, Ctrl-C, a signal or closing its
  terminal. Its plan went to an unsaved-….json each time.
- Deleting everything and undoing it, screens from 1×1 to 400×200, and issues of 199,980 pages or
  10,000 pieces, where a key took under a second.

### For the owner to decide

None of these breaks a written rule, but each could hurt. "Case 1" and "case 5" are the ticket's, and
the issues have stitched sections of 8, with Cover (1, color) first. Wine is a color ad that's
promised the back cover.

1. **A rescued plan is easy to miss.** Close the terminal while it says NOT SAVED. The edits go to an
   unsaved-….json, but the line that names it is lost with the terminal. Reopening the issue shows
   the other plan, and doesn't mention that file.
2. **Pinning and unpinning an ad can stop the back cover from following the end.** Take Essay (6),
   Shop (ad, ½) and Wine (½). `p` twice on Shop puts it after Wine, with no preview, since both are
   still on 8. Then `+` on Essay leaves Wine on 9 of 16, flagged, at ₪2,800. Likewise, unpinning Shop
   in case 5 takes both ads from 8 to 6, though that's previewed.
3. **Unpinning an old back cover isn't always enough,** though it's all that README.md advises. Take
   Essay (6), Poem (1) and Wine (1) pinned to 8, so that Poem is on 9. After `p`, Wine is still on 8
   of 16, and flagged. She has to move it past Poem too.
4. **Two half-page ads that are both promised the back cover aren't both sent.** After Essay (4), the
   second goes to 8. The first stays on 6, flagged, with half of 8 unfilled.
5. **A piece of exactly 2 pages can never keep a back-cover promise.** After Essay (4), it stays on
   6-7, flagged. The ticket doesn't name this exception, and NOTES.md decides it by rule 3.
6. **A new piece's pin has no preview.** In case 1, add Bank (ad, ¼, pinned to 8). Wine drops to 6 at
   once, and she's told afterward of the ₪600 and the color on 1B.
7. **Undo and redo can be lost by a slip.** `/` quits, since it's `q` on a Hebrew keyboard, so `?`
   without Shift ends the program and its undo. And carrying a piece past a pinned ad and back, then
   pressing Enter, empties redo though nothing has moved. With no pinned ad between, redo is kept.
8. **The printer's list has two risks that README.md names.** The title "3-4" is exported bare, so a
   spreadsheet may show a date. And only her printer can confirm the folds.
