# Notes

## Open questions about the spec
- **Is every piece of two pages a "double-page piece"?** We say yes, so a two-page essay faces too, even if that leaves a page unfilled before it.
- **What is a "monochrome sheet"?** We take it to be a sheet side that carries no color as the issue stands. Nothing is booked with the printer ahead of time, so a move onto one is flagged and priced, but not refused.
- **How are the sections folded and bound?** The spec doesn't say. A section is one sheet with the usual right-angle folds, and the editor chooses its size and the binding. The printer should confirm the sides in the first page list.
- **Should a promise steer the layout?** We say no: the spec has broken promises flagged, so only a pin holds a page.

## Rules that must always hold
1. The issue is always a whole number of printing sections, and I can see every unfilled page.
2. Every piece gets exactly its pages, in my order, and no page is given to two pieces.
3. A double-page piece is always on facing pages: it starts on the right and ends on the left.
4. A pinned advertisement never moves, whatever I do to the rest of the issue.
5. A sheet side with any color on it is charged as color, and no other side is.
6. Before I make a move, I'm told if it would put color on a monochrome side. After any edit, every broken promise is flagged.
7. My plan is never lost or overwritten in silence, and the printer's list is the plan that I see.
