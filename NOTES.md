# Notes

## Open questions
None.

## Rules that must always hold
1. The pattern meets along the stitching line of every seam, whatever the allowances are.
2. The nap runs the way that each panel asks, however much turning it would save.
3. Every panel is cut once, at its finished size plus its allowances.
4. No panel overlaps another or hangs off the fabric, and the length to buy covers them all.
5. If my matches contradict each other, I'm told which seams are involved, and get no layout.
6. A job that can be cut is never refused.
7. I never get a layout for a seam whose edges share no length.
8. However large the order, every seam matches, every nap is right, and no cuts overlap.
9. Every motif that I place lands exactly where I asked on the real roll, however large the order, with
   every seam still matched.
10. If that can't be done, I'm told which lines are involved, and get no layout.
11. No two cuts are ever closer than the gap that I asked for.
12. A job with no gap gets exactly the same answer as with `gap=0`.
13. However a layout is shortened, every seam matches, every motif lands where I asked, and the gap is
    kept.
14. A refusal names every motif line that can't be placed along with those above it.

## Other rules
- `across` is the distance from one column of motifs to the next, so in a half-drop a motif comes back
  level after twice that. Some mills quote the doubled figure, which can leave seams unmatched, and the
  command can't tell.
- No symmetry is assumed, even in a check or a stripe. A seam whose naps would differ once it's opened
  flat, such as two top edges with both naps running down, is a contradiction by itself. So a box
  cushion whose sides all have the nap running down can be matched to its top only at the front.
- Edges with no marks meet at their middles, even if their lengths differ.
- A match is exact. A loop of seams that misses by 0.0001 is a contradiction, so a repeat of a third of
  137, written as 45.6667, never closes a loop of 137.
- More effort doesn't always give a shorter layout, since each effort is a search of its own.
- Cuts slide up the roll in a job of any size, and so do those whose motif lines only hold them across it.
- A small job that's shorter when it's packed from the far end may have its cuts against the fabric's
  right side, with the spare width on the left.
- A job of more than 60 panels is never longer than one search of it all would make it, and can take
  four to six times as long as that search, even where its batches gain nothing.
- Several sizes of batch are only tried if more than half of an order's panels are exact copies of one
  piece of furniture, one after another. The sizes are as many copies as make up to 20 panels, or at
  least one, and then one, two and three more, so long as that's at most 60 panels. An order of more
  than 5,000 panels stops at two more.
- Batches follow the order of the job's panels, so mixing up the lines of different pieces of furniture
  can lengthen a large order.
- A motif line fixes the place in the pattern of its panel, and of all that are joined to it by seams.
  Any other panel can lie anywhere in the repeat.
- Placing a motif is exact, like a match. Its point may be on a finished edge, but not beyond one.
- `motif.across` and `motif.along` may name a motif that's beyond the fabric's edge or many repeats
  along. The list gives them as they are, and not as the nearest motif.
- In the picture, the motifs' marks shrink where they're close together, so a tiny repeat shows at most
  as a tint.
- Cuts that lie corner to corner need the whole gap across or the whole gap along. The diagonal between
  them doesn't count.
- A gap is never a reason to refuse a job. It may be wider than the fabric, and then no two cuts lie side
  by side.
- A smaller gap may take more fabric than a larger one, since each is a search of its own.
- The list doesn't count the seams or motif lines, so it can't show that one is missing from the job.
- The picture draws gaps to scale, so the cuts' outlines hide one of less than 1/800 of the fabric's width.
- Every panel has to state its nap and its allowances, since a guess could spoil the fabric.
- A panel's name is one word, with no `=`, `@`, `#` or control character. The picture shows U+FFFE and
  U+FFFF in a name as U+FFFD, since XML can't hold them.
- A line, and any comment on it, ends at LF, CR LF, CR, a vertical tab, a form feed, U+0085, U+2028 or
  U+2029.
- A seam whose edges share no length is a mistake in the job, whatever the naps, so it's reported
  before any contradiction. Allowances don't count toward that length, and 0.0001 is enough.
- An edge may be in several seams, and a panel may be sewn to itself.
- All of the contradictions between seams and motif lines are reported together. A motif line that
  can't be placed along with those above it is shown with the nearest one above that it contradicts,
  and the fewest seams between them. If either has `any`, the miss is 0 in that direction. A line
  above that can't be placed itself doesn't count as a reason to refuse a later one.
- Problems with the fabric's width are reported once there are no contradictions: first the panels that
  are too wide by themselves, and once there are none, one set of lines that pushes a panel off the
  fabric for each group of joined panels. It has a motif line only if the seams alone would fit.
