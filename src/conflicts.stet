// The reasons why a job has no layout. Seams, panels and motif lines are given by their positions
// in the job.
import ./geometry { Point }

pub type Conflict =
  // Opened flat, this seam would have the pattern facing two different ways.
  | turned(seam: Size)
  // These seams lead from a panel back to itself, and arrive `miss` away from where they started.
  | open_loop(seams: List<Size>, miss: Point)
  // These seams lead from one motif line's panel to another's, and put that `miss` out of place.
  | clash(first: Size, seams: List<Size>, second: Size, miss: Point)
  // This panel is wider than the fabric when it lies the way its nap demands.
  | too_wide(panel: Size)
  // Each of these panels fits alone, but the seams between them always push one off the fabric.
  | crowded(seams: List<Size>, panels: List<Size>)
  // This motif line, and any seams that lead from its panel, push this panel off the fabric.
  | pushed_off(motif: Size, seams: List<Size>, panel: Size)

pub data NoLayout { conflicts: List<Conflict> }
