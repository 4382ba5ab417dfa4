# Reviews

## 2027-01-06, at 38374ac, after the gap for the blade

**No bug found.**

### What I tried
- 3,000 drawn jobs of up to six panels, and 150 orders of over 70, with every nap, both repeats, marks,
  motif lines and gaps from 0 to 1,000,000. A checker written for this review passed all 1,860 lists, and
  found no way to cut any of the 1,290 jobs that were refused.
- 330 jobs against the build from before gaps. With no gap and with `gap=0`, the output was identical.
- 1,000 jobs of two or three panels with a gap, against trying every whole-number position. That beat
  the search twice, by one unit each time, which SPEC.md allows.
- Cuts that just fit side by side with the gap, and that miss by 0.0001. Bad, odd and doubled numbers.
  Names with dots, markup, keywords and other scripts, in the list and the picture, which I parsed but
  didn't render.
- A job given twice, cut short, in UTF-16, through a link and through a slow pipe, and the list piped
  back in. Output to a full disk, a closed pipe, a slow reader and a file with a size limit.
- Jobs of 10,000 panels, with the largest numbers, a grid of seams or thousands of contradictions.
  The slowest had small panels of many sizes, each with a motif line, and took 35 to 42 seconds. That's
  within the owner's minute, but over README.md's "about 25". 24 armchairs took 12 to 15 here.

### For the owner to decide
None of these breaks a rule, but each could cost fabric or mislead.

1. **Should a large order try other sizes of batch?** With `gap=0.5`, 24 of examples/armchair.job take
   8111.5, or 8099.5 at `--effort 100`. Three take 983, so cutting that layout eight times, with the gap
   between, takes 7867.5. That's 2.4 meters less. The order is still no worse than 24 single chairs laid
   end to end, which is all that was asked for.
2. **Is it all right that a smaller gap can take more fabric?** The armchair takes 335.1 with `gap=0.1`
   and 335 with `gap=0.25`, whose layout would suit both. Even `gap=0.0001` takes 335.0001, against 321.5
   with none.
3. **Should the picture show a thin gap larger than it is?** A sixteenth of an inch on 54-inch fabric
   (`width=54 gap=0.0625`) is drawn 0.9 pixels wide, under outlines that cover 1, so no bare fabric shows.
   NOTES.md has this rule, but that's an everyday gap. The list is right.
4. **Should the list say how many seams and motif lines it followed?** A job that's been cut short is
   accepted if what's left is well formed. examples/cushion.job without its last line gives 99 in place of
   115, with the side unmatched, and nothing in the list shows that a seam is gone.

Two risks that the owner has already settled are still there, and get a layout with no warning: a
half-drop's doubled figure given as `across`, and a mark measured from the wrong end of a panel that's
upside down, as in `seam a.top@10 b.top@10`.

## 2027-01-06, at 966491e, a second look at the same code

**No bug found.**

### What I tried
- Whether a gap takes more room than it needs in a job with seams. I slid the joined cuts up the roll in
  597 layouts of three to seven panels, and five got shorter, by 0.2 to 1.5. In 1,794 other jobs I moved
  the cuts of the layout with no gap apart, and that beat the program once.
- Those 1,794 with every nap turned from down to up, which shouldn't change the length. It did in 18.
- 620 jobs of two to eight panels with seams, built from a layout with no waste. Each got that length.
- 4,399 reasons for refusing, from 1,500 jobs, each given back as a job of its own. All were refused
  again, and no contradiction had a line too many. Taking out the last line of each contradiction left
  none. 46 of the 752 reasons about the fabric's width had a line to spare, which no rule forbids.
- Orders of armchairs with a spare panel or with cushions among them. 24 armchairs and 24 cushions take
  within 0.1% of the two orders by themselves, or less. 10,000 panels of furniture took 7 to 14 seconds.
- One, two and four cores, and the release build, which all gave the same list. Odd options and file
  names, closed or full standard streams, escape codes, and names that are right-to-left or look alike.

This machine has nothing that renders SVG, so neither review has seen the picture.

### For the owner to decide
1. **Should joined cuts always be slid up as far as they'll go?** This job takes 233, with 2 between
   `p0` and `p3` where 1 would do. With `p1` to `p4` all 1 further up, it takes 232. It's the nearest thing
   to a bug, since the ticket has cuts move apart "by just enough". I didn't count it, because the job
   wastes the same 1 with no gap, and SPEC.md doesn't ask for the shortest layout.

       fabric width=137 across=10 along=64 repeat=half-drop gap=1
       panel p0 width=47 height=51 nap=down allowance=1
       panel p1 width=118 height=48 nap=down allowance=2
       panel p2 width=45 height=50 nap=down allowance=1
       panel p3 width=43 height=46 nap=down allowance=2
       panel p4 width=91 height=66 nap=down allowance=2
       seam p1.bottom p2.top
       seam p2.bottom p3.top
       seam p3.right p4.left

2. **Should a small job be searched harder?** About one in a hundred of those that I turned round missed
   a shorter layout, and the worst was 10% longer. This one gets 243 in a quarter of a second, and 235 at
   `--effort 300`. With every nap up it gets 224.5, and that layout, turned half round, suits the job as
   it's written.

       fabric width=137 across=45 along=45 repeat=half-drop gap=1
       panel p0 width=18 height=144 nap=down allowance=1.5
       panel p1 width=53 height=27 nap=down allowance=1.5
       panel p2 width=25 height=56 nap=down allowance=1
       panel p3 width=55 height=77 nap=down allowance=2
       panel p4 width=109 height=128 nap=down allowance=1.5
       seam p0.right p1.left
       seam p1.bottom p2.top

3. **Should one wrong motif line be reported just once?** If it's the first in a row of joined panels
   that each have one, it's reported against every other, with all the seams between. That's 73 lines for
   10 panels and 5,248 for 100. For 10,000, which no real job would join, it's 2 GB.

One more risk is as the owner asked, and gets no warning: a panel with `left=any` may have no motif's
center on it. With columns at 34 and 102.5, an arm with `motif arm left=any top=20` is cut from 0 to 17.
