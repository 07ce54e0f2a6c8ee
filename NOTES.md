# Notes

## Open questions about the spec
None.

## Rules that must always hold
1. The issue is always a whole number of printing sections, and I can see every unfilled page.
2. No page holds more than a page's worth, and every piece gets exactly its length, in my order.
3. A double-page piece is always on facing pages: it starts on the right and ends on the left.
4. A pinned advertisement never moves or loses any of its room, whatever I do to the rest of the issue.
5. A sheet side with even a quarter page of color is charged as color, and no other side is.
6. Before I move, pin or unpin a piece, I'm told of each monochrome side that this would turn to color, and what I confirm is exactly what was shown. After any edit, every broken promise is flagged.
7. My order, lengths and pins alone decide each piece's pages, except that one may be sent to the back cover. Sending it never adds a page, and changes no other piece's pages.
8. My plan is never lost or overwritten in silence. Every window that ends unsaved leaves its plan in a file of its own if the folder can take one, and I'm told of that file whenever I open the issue.
9. The printer's list in the folder is the plan that I have, or the screen says that it's out of date. A window never replaces it while plan.json holds someone else's change.
10. At 80 by 24 or larger, nothing hides a warning about my plan or my printer's list.

## Other rules
These are the ones that neither SPEC.md nor README.md gives.

**Lengths**
- The form takes a decimal, a fraction, or a whole number and a fraction under 1, if it comes to a length that's allowed. So "2/4" is ½, and "7/2" is 3½. A blank is one page.
- `g`, `t`, `+` and `-` are refused if the length would leave its range.
- A pin or a promised page is from 1 to 9,999.

**Layout**
- Page 1 is the front cover, and is a left-hand page. The cover is printed with the rest, and the kind "other" is for it, the contents and the like.
- A two-page essay is a double page too, even if that leaves a page unfilled before it. No later piece jumps back into a gap.
- Pinned ads on one page keep their order among themselves through every edit and a reopening. The table lists a page's pieces in the strip's order.
- A piece is all color or all black.

**Pins**
- Only an ad can be pinned, and a pin is a page number. So an ad pinned to the last page stays on that page when the issue grows, and its "back cover" promise is then flagged.
- A pinned ad that's longer than a page has whole pages from its pin, and any fraction on its last.
- If pins would overfill several pages, the refusal names the first. An edit that would pin a double-page ad to an odd page is refused too.
- A pinned ad can't be picked up. The editor can change its page in its form.
- A form's pin is previewed with the form's other changes. A promise that the form adds or takes away isn't counted among those that would break.
- Enter makes a previewed pin as one edit. Esc or `q` returns to the form if there was one, with what was typed and the cursor in its title. Until then she can only leaf and switch panes, and "Move here" is blank.
- A pin that changes no pages takes effect at once, even if its form also makes the ad color. So does a new piece's pin.
- A pinned ad holds its pages, and no place in the order. So pinning it may let a later piece start before it, and once it's unpinned it joins the order ahead of the first unpinned piece that starts on a later page.

**The back cover**
- Even an essay is sent in one run. One that already ends on the last page stays as it is, even if pins have split it.
- Everything goes by the pages that a piece was sent to. So `p` pins it there, and an ad that's unpinned from an earlier page, or a piece that's added after such an ad, joins the order ahead of it.

**Promises**
- "Right-hand page", "left-hand page", "on page" and "by page" are about a piece's first page. "By page 6" includes page 6.
- "Center spread" means that the piece has both middle pages, or one of them if it's on a single page. Any part of a page counts.
- "Back cover" means that it ends on the last page.
- "Faces editorial" means that one of its pages faces another piece that's an essay or a poem. One on the same page isn't enough.
- "Uninterrupted" means that it skips no page, and shares none but its last.
- A top line that's too long loses its sections and then the end of its totals, but not its count of broken promises. The selected piece's promises take more lines if they need them.

**Printing**
- A section has 4, 8, 16 or 32 pages, the same for the whole issue. Stitched sections are nested, with sheet 1 outermost, and glued ones are stacked.
- A section is one sheet, with the usual right-angle folds.
- A monochrome side is one that has no color now. A move onto one is flagged and priced, but not refused.
- Every side is charged, even an unfilled one. Prices are whole shekels for a side, up to nine digits.
- A new issue has stitched sections of 16, at ₪400 for a monochrome side and ₪1,000 for a color one. Those prices are placeholders.
- A move that adds a sheet with color on it is flagged like one that colors a monochrome side.
- "Move here" says "ok", "saves" or "costs more" for a move that colors no new side and breaks no promise. It counts the new sides, as in "●×3", if there's no room to name them.
- A warning takes more lines if it needs them. A list of sides or of page ranges names the first 24 and counts the rest. During a preview, the strip marks each side that it would color with "!".

**The strip**
- A spread with a shared or partly filled page has a line for its page numbers and sides, and below that a line for each piece, with its share, and for any room that's left.
- The strip follows the selected piece's own line, until she leafs away.

**Titles**
- A title reads in the direction of its first letter. An invisible right-to-left or left-to-right mark counts as a letter, and so does a Roman numeral such as Ⅻ. Unicode's other direction controls are ignored.
- With `--terminal-bidi`, the strip shows each piece's kind in place of its title.

**Files**
- The page list can be exported with unfilled pages or broken promises, and the message counts them. It replaces the last one, and has no promises or prices in it.
- While the folder has a pages.csv that can't be read, or differs by a byte from what `x` would write, the screen's second line says PAGE LIST OUT OF DATE. That follows edits, undos and exports at once, and anyone else's change within two seconds. A preview doesn't affect it.
- While plan.json holds someone else's change, even a blank line, `x` says NOT EXPORTED and writes no list, even if there's none yet. No warning advises `x` then. A plan.json that's missing, or isn't a file, holds no change, and one that can't be read is judged by its size, time and identity.
- Windows take turns to export, if the disk has locks. One that has waited five seconds says NOT EXPORTED.
- If the list is out of date when the program ends, even by Ctrl-C or a signal, one line on standard error says so. That doesn't affect the exit code.
- A title that a spreadsheet would run as a formula is exported with an apostrophe in it.
- In plan.json a length is in pages, such as 3 or 2.5. Opening a plan.json never rewrites it, and one that's damaged or breaks a rule is refused.
- A promise that plan.json gives a piece twice is one promise, in every count. The next save has the promise once. Two different "on page" or "by page" numbers for one piece are refused.
- If a save fails, or someone else has changed or removed plan.json, the screen says NOT SAVED within two seconds, even in a window with no edits, and editing goes on. If that's still so at the end, the exit code is 1, and the plan goes to standard output if no unsaved-….json can be written. An edit that was saved or undone still counts as one of that window's edits.
- A rescued plan's name has the time in milliseconds, or the next number that's free, so it replaces no other. It's written at `q`, Ctrl-C, a closed terminal, SIGTERM, SIGINT, SIGHUP or SIGQUIT, even if more of those follow. A power cut or another signal, such as `kill -9`, ends the program before it can write anything, and so may a signal while the terminal is frozen.
- RESCUED PLAN counts everything named unsaved-….json but folders, whatever it holds. The newest goes by the 13-digit time in its name, which survives a copy, or else by when it was last modified. While the folder can't be listed, the screen keeps what was last found, which at opening is nothing.
- While a form or the help is open, NOT SAVED and RESCUED PLAN share the screen's last row, and the reason for NOT SAVED is left out. The help says that edits are saved only while they are.
- Undo lasts until the program ends. Ctrl-Z undoes too, and doesn't suspend.
