// A packing says where each piece lies on the roll. `pack` makes one from a recipe, by placing the
// pieces one at a time, each as near the start of the roll as its match allows. A finished packing
// can be turned half round or slid up the roll, which both keep every match, and made into a
// layout.
import ./free_space { FreeSpace, can_hold }
import ./geometry { Point, Rect }
import ./jobs { Job }
import ./layouts { Cut, Layout }
import ./pattern { Repeat }
import ./pieces { Piece, Pieces }

// The choices that decide a packing. `order` names each piece once. A group whose origin is none
// takes it from wherever its first piece fits, unless a motif fixes it. Any other origin has to
// fit the fabric's width and the group's motif lines.
pub data Recipe { order: List<Size>, origins: List<Point?> }

// `corners` has the top left corner of each piece, in the job's order. `length` takes in the last
// piece's gap.
pub data Packing { corners: List<Point>, length: Int }

// Returns the cuts without their gaps, and a length that ends with the last cut.
pub fn Packing.layout(self, job: Job) -> Layout {
  cuts = List.filled_by(job.panels.size, at => Cut {
    area: Rect.at(@corners[at], job.panels[at].cut_size()),
    turn: job.panels[at].nap.turn,
  })

  Layout { cuts, length: @length - job.fabric.gap }
}

// Turns the whole packing half round, which reverses every nap. That keeps every match, since the
// pattern repeats after a step exactly when it does after the opposite one. It doesn't keep motifs
// in place.
pub fn Packing.turned_round(self, pieces: Pieces) -> Packing {
  far_corner = Point { x: pieces.width_to_fill(), y: @length }
  corners =
    List.filled_by(@corners.size, at => far_corner.minus(@corners[at].plus(pieces.all[at].size)))
  Packing { ..self, corners }
}

// Slides each group straight up the roll as far as it will go, unless a motif holds it. A group
// that moves as a whole keeps its matches.
pub fn Packing.slid_up(self, pieces: Pieces) -> Packing {
  areas = List.filled_by(@corners.size, at => Rect.at(@corners[at], pieces.all[at].size))
  var slides = List.filled(pieces.groups.size, Int.max_value())
  for at, piece in pieces.all {
    room = if pieces.groups[piece.group].is_pinned_along() { 0 } else { areas[at].top }
    slides[piece.group] = min(slides[piece.group], room)
  }

  // A group can go as far as one that's above it does, plus the room between them. That's a
  // shortest path, so this is Dijkstra's algorithm. Moving one group at a time would leave those
  // that interlock holding each other back.
  var waiting = List.filled_by(slides.size, group => group)
  while waiting.find_min_by(group => slides[group]) is some(next) {
    settled = waiting.swap_remove(next)
    for member in pieces.groups[settled].members {
      upper = areas[member]
      for at, lower in areas {
        if not lower.is_straight_below(upper) { continue }
        group = pieces.all[at].group
        slides[group] = min(slides[group], slides[settled] + lower.top - upper.bottom)
      }
    }
  }

  var moved = Packing { ..self, length: 0 }
  for at, piece in pieces.all {
    moved.corners[at].y -= slides[piece.group]
    moved.length = max(moved.length, moved.corners[at].y + piece.size.y)
  }

  moved
}

// Placing a piece takes about as long as looking at this many free rectangles.
const work_per_piece = 20

fn is_earlier(a: Point, b: Point) -> Bool { a.y < b.y or (a.y == b.y and a.x < b.x) }

// Returns the earliest corner in `rect` that shows the same part of the pattern as `target`.
fn matched_corner(rect: Rect, size: Point, target: Point, repeat: Repeat) -> Point? {
  claim if result is some(corner) { rect.contains(Rect.at(corner, size)) }

  first = rect.corner().plus(repeat.phase(target.minus(rect.corner())))
  if first.x + size.x > rect.right { return none }

  // Later columns only repeat the first two, and in a half-drop the second may start sooner.
  second = Point { x: first.x + repeat.across, y: first.y - repeat.drop() }
  is_second_sooner = rect.top <= second.y < first.y and second.x + size.x <= rect.right
  corner = if is_second_sooner { second } else { first }
  if corner.y + size.y <= rect.bottom { corner } else { none }
}

// Returns the earliest corner in `rect` for the first piece of a group, which can go anywhere that
// leaves the rest of its group room across the fabric, and suits any lines through motifs.
fn free_corner(rect: Rect, piece: Piece, pieces: Pieces) -> Point? {
  group = pieces.groups[piece.group]
  x = rect.left + group.slide_to_fit(rect.left - piece.phase.x, pieces.fabric.repeat.across)
  y = rect.top + group.slide_to_row(rect.top - piece.phase.y, pieces.fabric.repeat)
  if x + piece.size.x <= rect.right and y + piece.size.y <= rect.bottom {
    Point { x, y }
  } else {
    none
  }
}

fn earliest_corner(space: FreeSpace, piece: Piece, origin: Point?, pieces: Pieces) -> Point {
  var best: Point? = none
  for rect in space.rects {
    if not can_hold(rect, piece.size) or (best is some(known) and known.y < rect.top) { continue }
    found = if origin is some(point) {
      matched_corner(rect, piece.size, point.plus(piece.phase), pieces.fabric.repeat)
    } else {
      free_corner(rect, piece, pieces)
    }

    corner = found else continue
    if best is some(known) and not is_earlier(corner, known) { continue }
    best = corner
  }

  best else panic("the untouched end of the roll has room for any piece")
}

// For each step, the least width and the least length among the pieces that come after it.
fn smallest_after(order: [Size], pieces: Pieces) -> List<Point> {
  var least = Point { x: Int.max_value(), y: Int.max_value() }
  var sizes = List.filled(order.size, least)
  for step, at in reverse order {
    sizes[step] = least
    least = Point { x: min(least.x, pieces.all[at].size.x), y: min(least.y, pieces.all[at].size.y) }
  }

  sizes
}

// Returns the packing, and the work that it took. That's roughly how many free rectangles were
// looked at, which stands in for time and is the same on every machine.
pub fn pack(pieces: Pieces, recipe: Recipe) -> (Packing, Int) {
  var space = FreeSpace(pieces.width_to_fill()), origins = copy recipe.origins
  var corners = List.filled(pieces.all.size, Point { x: 0, y: 0 })
  var start = Int.max_value(), end = 0, work = 0
  smallest = smallest_after(recipe.order, pieces)
  for step, at in recipe.order {
    piece = pieces.all[at]
    origin = origins[piece.group] else pieces.groups[piece.group].fixed_origin()
    corner = earliest_corner(space, piece, origin, pieces)
    origins[piece.group] = corner.minus(piece.phase)
    corners[at] = corner
    start = min(start, corner.y)
    end = max(end, corner.y + piece.size.y)
    work += work_per_piece + space.rects.size
    space.cut_out(Rect.at(corner, piece.size), smallest[step])
  }

  // Fixed origins can leave the start of the roll bare. Moving everything keeps every match, but
  // only whole steps keep the motifs in place.
  spare = start - start % pieces.step_along()
  for edit corner in corners { corner.y -= spare }
  (Packing { corners, length: end - spare }, work)
}

test "a half-drop piece moves over a column if that starts it sooner" {
  repeat = Repeat { across: 10, along: 8, kind: :half_drop }
  size = Point { x: 5, y: 5 }
  target = Point { x: 2, y: 7 }
  expect matched_corner(Rect { left: 0, top: 0, right: 17, bottom: 99 }, size, target, repeat)
    == Point { x: 12, y: 3 }
  expect matched_corner(Rect { left: 0, top: 0, right: 16, bottom: 99 }, size, target, repeat)
    == target
  expect matched_corner(Rect { left: 0, top: 0, right: 16, bottom: 11 }, size, target, repeat)
    is none
}
