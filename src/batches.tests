import random
import ./helpers { point_in_units, ticks, with_gap }
import ./job_file
import ./jobs { Job, Motif }
import ./lengths { ticks_per_unit }
import ./layouts
import ./planner

// Each chain is a group of this many panels. With a seed, they vary, and their lines are shuffled.
fn chains(sizes: [Int], seed: Int? = none) -> Job {
  var rng = random.new(seed else 0)
  var lines: List<Text> = ["fabric width=40 across=7 along=6 repeat=half-drop"]
  for chain, size in sizes {
    for link in 0..size {
      width = if seed is none { 18 } else { drawn_width(edit rng) }
      lines.push("panel p{chain}-{link} width={width} height=5 nap=down allowance=1")
      if link > 0 {
        lines.push("seam p{chain}-{link - 1}.right p{chain}-{link}.left")
      }
    }
  }

  if seed is not none { rng.shuffle(edit lines) }
  job_file.read(lines.join("\n"))
}

// Two widths are few enough that small batches are often alike, or differ only in their seams.
fn drawn_width(edit rng: random.Rng) -> Int {
  if rng.chance(0.8) { 18 } else { 31 }
}

fn usual_split(order: Pieces) -> List<Batch> { split(order, batch_sizes(order)[0]) }

fn split_sizes(chain_sizes: [Int]) -> List<Size> {
  usual_split(Pieces(chains(chain_sizes))).map(batch => batch.positions.size)
}

fn packed_in_turn(batches: [Batch], work: Int) -> Packing {
  var found = Map<Pieces, Packing>()
  search_new_batches(batches, work, searches_per_order, edit found)
  end_to_end(batches, found)
}

test "a batch holds whole pieces of furniture, where the order repeats" {
  expect split_sizes([2, 11, 2, 11, 2, 11]) == [13, 13, 13]
  expect split_sizes([1, 5, 1, 5, 1, 5, 1, 5]) == [18, 6]
  expect split_sizes([9, 8, 7, 9, 8, 7, 9]) == [24, 24, 9]
}

test "any other order is split as its groups come, and no group is split" {
  expect split_sizes([9, 8, 3, 1, 25, 2, 2]) == [20, 1, 25, 4]
  expect split_sizes([50, 11, 50, 11]) == [50, 11, 50, 11]
}

fn sizes_tried(chain_sizes: [Int], seed: Int? = none) -> List<Size> {
  batch_sizes(Pieces(chains(chain_sizes, seed)))
}

test "an order of copies also tries batches with a few more, while one search can manage them" {
  expect sizes_tried(List.filled(9, 4)) == [20, 24, 28, 32]
  expect sizes_tried([2, 13, 2, 13, 2, 13]) == [15, 30, 45, 60]
  expect sizes_tried([9, 8, 7, 9, 8, 7, 9]) == [24, 48]
}

test "the largest orders try one size fewer" {
  expect sizes_tried(List.filled(500, 10)) == [20, 30, 40, 50]
  expect sizes_tried(List.filled(501, 10)) == [20, 30, 40]
}

test "copies are found among other panels, so long as they're most of the order" {
  expect sizes_tried([1, 2, 13, 2, 13, 2, 13, 5, 1]) == [15, 30, 45, 60]
  expect sizes_tried([2, 13, 2, 13, 9, 8, 7, 6]) == [20]
  expect sizes_tried(List.filled(9, 9), seed: 1) == [18]
}

fn is_sound(job: Job, packed: Packing) -> Bool { layouts.is_sound(job, packed.layout(job)) }

// The batches are checked by themselves, since the planner drops them whenever they're longer.
test "batches follow every rule, however their groups are interleaved" (seed: Int) {
  var rng = random.new(seed), sizes = List<Int>()
  for _ in 0..20 {
    sizes.push(if rng.chance(0.5) { 19 } else { rng.between(1, 3) })
  }

  job = chains(sizes, seed)
  expect is_sound(job, packed_in_turn(usual_split(Pieces(job)), 100_000))
}

test "panels of the same sizes don't share a layout unless their seams are the same too" {
  job = chains([20, 10, 10, 19, 1, 20])
  expect is_sound(job, packed_in_turn(usual_split(Pieces(job)), 0))
}

test "an order gets the same answer each time, and is never longer than one search makes it" (
  seed: Int,
) {
  job = chains(List.filled(16, 4), seed)
  order = Pieces(job)
  layout = planner.plan(job, 20_000)
  expect layout == planner.plan(job, 20_000)
  expect layout.length <= search.shortest(order, 20_000).slid_up(order).layout(job).length
}

// Adds a motif line for each of these panels, with a distance in units or none for any.
fn with_motifs(job: Job, wanted: [(Size, Int?, Int?)]) -> Job {
  motifs = wanted.map(((panel, left, top)) => Motif {
    panel,
    left: left.map(ticks),
    top: top.map(ticks),
    line: 0,
    text: "",
  })

  center = point_in_units(3, 1)
  Job { ..job, fabric: jobs.Fabric { ..job.fabric, motif_center: center }, motifs }
}

// The batches have the same panels and seams, and few enough choices that some are wholly alike.
test "batches keep their motifs in place, whichever of them have motif lines" (seed: Int) {
  var rng = random.new(seed), wanted = List<(Size, Int?, Int?)>()
  for batch in 0..8 {
    (panel, distance) = (20 * batch + rng.below(2), rng.below(2))
    match rng.below(4) {
      0 => wanted.push((panel, distance, 2))
      1 => wanted.push((panel, distance, none))
      2 => wanted.push((panel, none, distance))
      else => {}
    }
  }

  job = with_motifs(chains(List.filled(8, 20)), wanted)
  expect is_sound(job, packed_in_turn(usual_split(Pieces(job)), 100_000))
}

test "a batch's bare start can lie over the end of the batch before it" {
  // The cuts are 7 long. In a repeat of 6, the first starts at 4 and the second at 5.
  pair = job_file.read("""
    fabric width=20 across=7 along=6 repeat=straight
    panel a width=18 height=5 nap=down allowance=1
    panel b width=18 height=5 nap=down allowance=1
    """)
  order = Pieces(with_motifs(pair, [(0, 2, 2), (1, 2, 1)]))
  batches = [0, 1].map(at => Batch { positions: [Size(at)], pieces: order.only([Size(at)]) })
  expect packed_in_turn(batches, 0).corners.map(corner => corner.y / ticks_per_unit) == [4, 11]
}

test "batches leave the gap between them too, with their motifs still in place" (seed: Int) {
  var rng = random.new(seed)
  job = with_gap(chains(List.filled(8, 11), seed), ticks(rng.between(1, 9)))
  for tried in [job, with_motifs(job, [(rng.below(job.panels.size), 1, 2)])] {
    expect is_sound(tried, packed_in_turn(usual_split(Pieces(tried)), 100_000))
  }
}

test "there's just one gap between two batches, and none after the last" {
  job = with_gap(chains([1, 1]), ticks(2))
  order = Pieces(job)
  batches = [0, 1].map(at => Batch { positions: [Size(at)], pieces: order.only([Size(at)]) })
  expect packed_in_turn(batches, 0).layout(job).length == ticks(7 + 2 + 7)
}
