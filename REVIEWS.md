# Reviews

## 2027-01-06, at 38374ac, after the gap for the blade

**No bug found.**

### What I tried
- 3,000 drawn jobs of up to six panels, and 150 orders of over 70, with every nap, both repeats, marks,
  motif lines and gaps from 0 to 1,000,000. A checker written for this review passed all 1,860 lists, and
  found no way to cut any of the 1,290 jobs that were refused.
- 330 jobs against the build from before gaps. With no gap and with `gap=0`, the output was identical.
- 1,000 jobs of two or three panels with a gap, against trying every whole-number position. That beat
  the search twice, by one unit each time, which SPEC.md allows.
- Cuts that just fit side by side with the gap, and that miss by 0.0001. Bad, odd and doubled numbers.
  Names with dots, markup, keywords and other scripts, in the list and the picture, which I parsed but
  didn't render.
- A job given twice, cut short, in UTF-16, through a link and through a slow pipe, and the list piped
  back in. Output to a full disk, a closed pipe, a slow reader and a file with a size limit.
- Jobs of 10,000 panels, with the largest numbers, a grid of seams or thousands of contradictions.
  The slowest had small panels of many sizes, each with a motif line, and took 35 to 42 seconds. That's
  within the owner's minute, but over README.md's "about 25". 24 armchairs took 12 to 15 here.

### For the owner to decide
None of these breaks a rule, but each could cost fabric or mislead.

1. **Should a large order try other sizes of batch?** With `gap=0.5`, 24 of examples/armchair.job take
   8111.5, or 8099.5 at `--effort 100`. Three take 983, so cutting that layout eight times, with the gap
   between, takes 7867.5. That's 2.4 meters less. The order is still no worse than 24 single chairs laid
   end to end, which is all that was asked for.
2. **Is it all right that a smaller gap can take more fabric?** The armchair takes 335.1 with `gap=0.1`
   and 335 with `gap=0.25`, whose layout would suit both. Even `gap=0.0001` takes 335.0001, against 321.5
   with none.
3. **Should the picture show a thin gap larger than it is?** A sixteenth of an inch on 54-inch fabric
   (`width=54 gap=0.0625`) is drawn 0.9 pixels wide, under outlines that cover 1, so no bare fabric shows.
   NOTES.md has this rule, but that's an everyday gap. The list is right.
4. **Should the list say how many seams and motif lines it followed?** A job that's been cut short is
   accepted if what's left is well formed. examples/cushion.job without its last line gives 99 in place of
   115, with the side unmatched, and nothing in the list shows that a seam is gone.

Two risks that the owner has already settled are still there, and get a layout with no warning: a
half-drop's doubled figure given as `across`, and a mark measured from the wrong end of a panel that's
upside down, as in `seam a.top@10 b.top@10`.
