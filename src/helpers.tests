// Helpers that the tests of several modules share. A job's text is in units, and the program works
// in ticks.
import ./geometry { Point }
import ./jobs { Fabric, Job }
import ./lengths { Length, ticks_per_unit }

pub fn ticks(units: Int) -> Length { units * ticks_per_unit }

pub fn point_in_units(x: Int, y: Int) -> Point {
  Point { x: x * ticks_per_unit, y: y * ticks_per_unit }
}

// The gap is in ticks, as every Length is.
pub fn with_gap(job: Job, gap: Length) -> Job {
  Job { ..job, fabric: Fabric { ..job.fabric, gap } }
}
