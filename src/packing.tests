import random
import ./jobs

// Returns the first corner, in reading order, that matches `target` and is clear of the other cuts.
fn first_fit(fabric: jobs.Fabric, taken: [Rect], size: Point, target: Point) -> Point {
  var y = 0
  loop {
    for x in 0..=fabric.width - size.x {
      corner = Point { x, y }
      if fabric.repeat.lines_up(corner.minus(target))
          and not taken.any(cut => cut.overlaps(Rect.at(corner, size))) {
        return corner
      }
    }

    y += 1
  }
}

// A gap that the packer overlooks breaks no rule, and only shows as wasted fabric.
test "each piece goes in the first place that trying every position finds" (seed: Int) {
  var rng = random.new(seed)
  kind = pattern.Kind.all[rng.below(2)]
  repeat = Repeat { across: rng.between(1, 4), along: 2 * rng.between(1, 3), kind }
  fabric = jobs.Fabric { width: rng.between(10, 16), repeat }
  var all = List<Piece>(), taken = List<Rect>()
  for _ in 0..20 {
    size = Point { x: rng.between(1, 7), y: rng.between(1, 7) }
    phase = Point { x: rng.below(repeat.across), y: rng.below(repeat.along) }
    all.push(Piece { size, group: 0, phase })
    taken.push(Rect.at(first_fit(fabric, taken, size, phase), size))
  }

  recipe = Recipe {
    order: List.filled_by(all.size, at => Size(at)),
    origins: [Point { x: 0, y: 0 }],
  }

  packed = pack(Pieces { fabric, all, groups: [] }, recipe)
  start = taken.map(cut => cut.top).min() else panic("there are cuts")
  expect packed.corners == taken.map(cut => Point { x: cut.left, y: cut.top - start })
  expect packed.length == taken.map(cut => cut.bottom - start).max()
}
