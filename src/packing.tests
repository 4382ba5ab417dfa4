import random
import ./job_file
import ./jobs
import ./lengths { ticks_per_unit }

// Returns the first corner, in reading order, that matches `target` and is clear of the other cuts.
fn first_fit(fabric: jobs.Fabric, taken: [Rect], size: Point, target: Point) -> Point {
  var y = 0
  loop {
    for x in 0..=fabric.width - size.x {
      corner = Point { x, y }
      if fabric.repeat.lines_up(corner.minus(target))
          and not taken.any(cut => cut.overlaps(Rect.at(corner, size))) {
        return corner
      }
    }

    y += 1
  }
}

// Room that the packer overlooks breaks no rule, and only shows as wasted fabric.
test "each piece goes in the first place that trying every position finds" (seed: Int) {
  var rng = random.new(seed)
  kind = pattern.Kind.all[rng.below(2)]
  repeat = Repeat { across: rng.between(1, 4), along: 2 * rng.between(1, 3), kind }
  fabric = jobs.Fabric { width: rng.between(10, 16), repeat }
  var all = List<Piece>(), taken = List<Rect>()
  for _ in 0..20 {
    size = Point { x: rng.between(1, 7), y: rng.between(1, 7) }
    phase = Point { x: rng.below(repeat.across), y: rng.below(repeat.along) }
    all.push(Piece { size, group: 0, phase })
    taken.push(Rect.at(first_fit(fabric, taken, size, phase), size))
  }

  recipe = Recipe {
    order: List.filled_by(all.size, at => Size(at)),
    origins: [Point { x: 0, y: 0 }],
  }

  (packed, _) = pack(Pieces { fabric, all, groups: [] }, recipe)
  start = taken.map(cut => cut.top).min() else panic("there are cuts")
  expect packed.corners == taken.map(cut => Point { x: cut.left, y: cut.top - start })
  expect packed.length == taken.map(cut => cut.bottom - start).max()
}

// From the top down, these lie a1, b1, a2, b2, with nothing between them.
test "groups that interlock slide up together, as far as the first cut that's held" {
  pieces = Pieces(job_file.read("""
    fabric width=10 across=10 along=20 repeat=straight motif.across=5 motif.along=7
    panel held width=10 height=10 nap=down allowance=0
    panel a1 width=10 height=10 nap=down allowance=0
    panel b1 width=10 height=10 nap=down allowance=0
    panel a2 width=10 height=10 nap=down allowance=0
    panel b2 width=10 height=10 nap=down allowance=0
    seam a1.right a2.left
    seam b1.right b2.left
    motif held
    """))
  corners = [2, 50, 60, 70, 80].map(y => Point { x: 0, y: y * ticks_per_unit })
  slid = Packing { corners, length: 90 * ticks_per_unit }.slid_up(pieces)
  expect slid.corners.map(corner => corner.y / ticks_per_unit) == [2, 12, 22, 32, 42]
  expect slid.length == 52 * ticks_per_unit
}
