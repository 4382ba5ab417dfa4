// The reasons why a job has no layout. Seams, panels and motif lines are given by their positions
// in the job.
import ./geometry { Point }

pub type Conflict =
  // Opened flat, this seam would have the pattern facing two different ways.
  | turned(seam: Size)
  // These seams lead from a panel back to itself, and arrive `miss` away from where they started.
  | open_loop(seams: List<Size>, miss: Point)
  // These seams lead from one motif line's panel to another's, and put that `miss` out of place.
  | clash(first: Size, seams: List<Size>, second: Size, miss: Point)
  // This panel is wider than the fabric when it lies the way its nap demands.
  | too_wide(panel: Size)
  // Each of these panels fits alone, but the seams between them always push one off the fabric.
  | crowded(seams: List<Size>, panels: List<Size>)
  // This motif line, and any seams that lead from its panel, push this panel off the fabric.
  | pushed_off(motif: Size, seams: List<Size>, panel: Size)

pub data NoLayout { conflicts: List<Conflict> }

// What's said of a refusal: some of its conflicts, and just the later motif line of each other one.
pub data Abridged { in_full: List<Conflict>, also_unplaced: List<Size> }

spec fn blames(conflict: Conflict, motif: Size) -> Bool {
  conflict is :clash(_, _, second, _) and second == motif
}

// One wrong line can contradict every other motif line in its group. So a clash isn't given in full
// if it shares a motif line or a seam with an earlier one that is.
pub fn NoLayout.abridged(self) -> Abridged {
  // Nothing is made up, and no motif line that can't be placed goes unnamed.
  claim every conflict in result.in_full { @conflicts.has(conflict) }
  claim every motif in result.also_unplaced {
    any conflict in @conflicts { blames(conflict, motif) }
  }

  claim every conflict in @conflicts {
    result.in_full.has(conflict) or any motif in result.also_unplaced { blames(conflict, motif) }
  }

  var in_full = List<Conflict>(), also_unplaced = List<Size>()
  var shown_motifs = Set<Size>(), shown_seams = Set<Size>()
  for conflict in @conflicts {
    if conflict is :clash(first, seams, second, _) {
      if shown_motifs.has(first)
          or shown_motifs.has(second)
          or seams.any(seam => shown_seams.has(seam)) {
        also_unplaced.push(second)
        continue
      }

      shown_motifs.extend([first, second])
      shown_seams.extend(seams)
    }

    in_full.push(conflict)
  }

  Abridged { in_full, also_unplaced }
}
