// Looks for a short packing by simulated annealing over recipes. Every recipe packs to a valid
// layout, so the search only has to think about length. The seeds are fixed and the limit is a
// count of work, so a job always gets the same answer.
import random { Rng }
import ./geometry { Point }
import ./packing { Packing, Recipe, pack }
import ./pieces { Pieces }

// Each run starts with the largest pieces, by its own measure.
type Measure = length | width | area | perimeter

type Candidate { recipe: Recipe, packing: Packing, work: Int, cost: F64 }

// These were tuned on random jobs of 8 to 200 panels.
const early_cloth_weight = 5.0
const starting_heat = 0.3  // as a share of the mean length of a piece
const origin_change_chance = 0.25

// A job with fewer pieces than this has so few arrangements that it needs only part of the work.
const full_search_size = 10

fn measure_of(measure: Measure, size: Point) -> F64 {
  match measure {
    :length => F64(size.y)
    :width => F64(size.x)
    :area => F64(size.x) * F64(size.y)
    :perimeter => F64(size.x + size.y)
  }
}

fn largest_first(pieces: Pieces, measure: Measure) -> Recipe {
  order = List.filled_by(pieces.all.size, at => Size(at))
  Recipe {
    order: order.sorted_by(at => -measure_of(measure, pieces.all[at].size)),
    origins: List.filled(pieces.groups.size, none),
  }
}

// Most changes leave the length as it was, so the cost also rewards moving cloth toward the start.
fn Candidate.new(pieces: Pieces, take recipe: Recipe) -> Candidate {
  (packed, work) = pack(pieces, recipe)
  var area = 0.0, moment = 0.0
  for at, piece in pieces.all {
    piece_area = measure_of(:area, piece.size)
    area += piece_area
    moment += piece_area * F64(packed.corners[at].y)
  }

  cost = F64(packed.length) + early_cloth_weight * moment / area
  Candidate { recipe, packing: packed, work, cost }
}

// Returns an origin that puts one of this piece's edges against the fabric's, or another piece's.
fn snug_origin(pieces: Pieces, corners: [Point], at: Size, edit rng: Rng) -> Point {
  piece = pieces.all[at]
  other = rng.below(pieces.all.size)
  other_end = corners[other].plus(pieces.all[other].size)
  xs = [
    corners[at].x,
    0,
    pieces.width_to_fill() - piece.size.x,
    other_end.x,
    corners[other].x - piece.size.x,
  ]
  ys = [corners[at].y, corners[at].y, 0, other_end.y]
  origin = Point { x: xs[rng.below(xs.size)], y: ys[rng.below(ys.size)] }.minus(piece.phase)
  group = pieces.groups[piece.group]
  Point {
    x: origin.x + group.slide_to_fit(origin.x, pieces.fabric.repeat.across),
    y: origin.y + group.slide_to_row(origin.y, pieces.fabric.repeat),
  }
}

fn small_change(pieces: Pieces, from: Candidate, edit rng: Rng) -> Recipe {
  var recipe = copy from.recipe
  first = rng.below(recipe.order.size)
  second = rng.below(recipe.order.size)
  at = recipe.order[first]
  group = pieces.all[at].group
  can_move = pieces.groups[group].members.size > 1 and pieces.groups[group].fixed_origin() is none
  if can_move and rng.chance(origin_change_chance) {
    is_freed = recipe.origins[group] is not none and rng.chance(0.3)
    recipe.origins[group] = if is_freed {
      none
    } else {
      snug_origin(pieces, from.packing.corners, at, edit rng)
    }
  } else if rng.chance(0.5) {
    recipe.order.swap(first, second)
  } else {
    _ = recipe.order.remove(first)
    recipe.order.insert(second, at)
  }

  recipe
}

fn anneal(pieces: Pieces, measure: Measure, work: Int, seed: Int) -> Packing {
  var rng = random.stream(seed, Int(measure))
  var current = Candidate(pieces, largest_first(pieces, measure))
  var best = copy current.packing, spent = current.work
  mean_length = pieces.all.sum(piece => F64(piece.size.y)) / F64(pieces.all.size)
  while spent < work {
    next = Candidate(pieces, small_change(pieces, current, edit rng))
    spent += next.work
    if next.packing.length < best.length { best = next.packing }
    temperature = starting_heat * mean_length * (1.0 - F64(spent) / F64(work))
    if next.cost <= current.cost - temperature * (1.0 - rng.float()).ln() { current = next }
  }

  best
}

// Makes a few independent runs side by side, each of which does up to about `work`. A recipe
// settles a group's origin before its later pieces are placed, so the result may have room to slide
// up.
pub fn shortest(pieces: Pieces, work: Int, seed: Int = 0) -> Packing {
  size = min(pieces.all.size, full_search_size)
  budget = work / full_search_size.pow(3) * size.pow(3)
  var runs: List<Packing?> = List.filled(Measure.all.size, none)
  runs.parallel_each((index, edit run) => run = anneal(pieces, Measure.all[index], budget, seed))
  runs.filter_map(run => run).min_by(run => run.length) else panic("there's a run for each measure")
}
