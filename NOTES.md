# Notes

## Open questions
None.

## Rules that must always hold
These hold however large the job is, and however its layout is shortened.

1. The pattern meets along the stitching line of every seam, whatever the allowances are.
2. The nap runs the way that each panel asks, however much turning it would save.
3. Every panel is cut once, at its finished size plus its allowances.
4. No panel overlaps another or hangs off the fabric, and the length to buy covers them all.
5. Every motif that I place lands exactly where I asked on the real roll.
6. No two cuts are ever closer than the gap that I asked for. A job with no gap gets exactly the same
   answer as with `gap=0`.
7. A job that can be cut is never refused.
8. If my seams or motif lines can't all be followed, I get no layout, and I'm told which lines are
   involved. That includes every motif line that can't be placed along with those above it.
9. I never get a layout for a seam whose edges share no length.

## Other rules

### Reading a job
- Every panel has to state its nap and its allowances, since a guess could spoil the fabric.
- A panel's name is one word, with no `=`, `@`, `#` or control character.
- A line, and any comment on it, ends at LF, CR LF, CR, a vertical tab, a form feed, U+0085, U+2028 or
  U+2029.
- An edge may be in several seams, and a panel may be sewn to itself.
- Edges with no marks meet at their middles even if their lengths differ.
- A seam whose edges share no length is reported before any contradiction, whatever the naps. Allowances
  don't count toward that length, and 0.0001 is enough.
- A motif line's point may be on a finished edge, but not beyond one.
- `motif.across` and `motif.along` may name a motif that's beyond the fabric's edge or many repeats
  along. The list gives them as they are, and not as the nearest motif.

### Matching the pattern
- In a half-drop, a motif comes back level after twice `across`. Some mills quote that doubled figure,
  which can leave seams unmatched, and the command can't tell.
- No symmetry is assumed, even in a check or a stripe. A seam whose naps would differ once it's opened
  flat, such as two top edges with both naps running down, is a contradiction by itself. So a box
  cushion whose sides all have the nap running down can be matched to its top only at the front.
- Matching a seam and placing a motif are both exact. A loop of seams that misses by 0.0001 is a
  contradiction, so a repeat of a third of 137, written as 45.6667, never closes a loop of 137.
- A motif line fixes the place in the pattern of its panel, and of all that are joined to it by seams.
  Any other panel can lie anywhere in the repeat.
- A panel with `left=any` or `top=any` may have no motif's center on it, and there's no warning of that.

### Leaving a gap
- Cuts that lie corner to corner need the whole gap across or the whole gap along. The diagonal between
  them doesn't count.
- A gap is never a reason to refuse a job. It may be wider than the fabric, and then no two cuts lie side
  by side.

### Searching for a short layout
- More effort or a smaller gap may give a longer layout, since each is a search of its own.
- Cuts whose motif lines only hold them across the roll still slide up it.
- A small job that's shorter when it's packed from the far end may have its cuts against the fabric's
  right side, with the spare width on the left.
- A job of more than 60 panels can take four to six times as long as one search of it all, even where
  its batches gain nothing.
- Several sizes of batch are only tried if more than half of an order's panels are exact copies of one
  piece of furniture, one after another. The sizes are as many copies as make up to 20 panels, or at
  least one, and then one, two and three more, so long as that's at most 60 panels. An order of more
  than 5,000 panels stops at two more.
- Batches follow the order of the job's panels, so mixing up the lines of different pieces of furniture
  can lengthen a large order.

### Refusing a job
- All of the contradictions between seams and motif lines are reported together. A motif line that
  can't be placed along with those above it is shown with the nearest one above that it contradicts,
  and the fewest seams between them. If either has `any`, the miss is 0 in that direction. A line
  above that can't be placed itself doesn't count as a reason to refuse a later one.
- Problems with the fabric's width are reported once there are no contradictions: first the panels that
  are too wide by themselves, and once there are none, one set of lines that pushes a panel off the
  fabric for each group of joined panels. It has a motif line only if the seams alone would fit, and it
  may have a line to spare.

### The list and the picture
- The list doesn't count the seams or motif lines, so it can't show that one is missing, as when a job
  has been cut short and what's left is well formed.
- The picture draws gaps to scale, so the cuts' outlines hide one of less than 1/800 of the fabric's width.
- The motifs' marks shrink where they're close together, so a tiny repeat shows at most as a tint.
- The picture shows U+FFFE and U+FFFF in a name as U+FFFD, since XML can't hold them.
