import random
import ./geometry { Rect }
import ./job_file
import ./jobs { Job }
import ./layouts { Cut, Layout }

// Each chain is a group of this many panels. With a seed, they vary, and their lines are shuffled.
fn chains(sizes: [Int], seed: Int? = none) -> Job {
  var rng = random.new(seed else 0)
  var lines: List<Text> = ["fabric width=40 across=7 along=6 repeat=half-drop"]
  for chain, size in sizes {
    for link in 0..size {
      width = if seed is none { 18 } else { drawn_width(edit rng) }
      lines.push("panel p{chain}-{link} width={width} height=5 nap=down allowance=1")
      if link > 0 {
        lines.push("seam p{chain}-{link - 1}.right p{chain}-{link}.left")
      }
    }
  }

  if seed is not none { rng.shuffle(edit lines) }
  job_file.read(lines.join("\n"))
}

// Two widths are few enough that small batches are often alike, or differ only in their seams.
fn drawn_width(edit rng: random.Rng) -> Int {
  if rng.chance(0.8) { 18 } else { 31 }
}

fn batch_sizes(chain_sizes: [Int]) -> List<Size> {
  split(Pieces(chains(chain_sizes))).map(batch => batch.positions.size)
}

test "a batch holds whole pieces of furniture, where the order repeats" {
  expect batch_sizes([2, 11, 2, 11, 2, 11]) == [13, 13, 13]
  expect batch_sizes([1, 5, 1, 5, 1, 5, 1, 5]) == [18, 6]
  expect batch_sizes([9, 8, 7, 9, 8, 7, 9]) == [24, 24, 9]
}

test "any other order is split as its groups come, and no group is split" {
  expect batch_sizes([9, 8, 3, 1, 25, 2, 2]) == [20, 1, 25, 4]
  expect batch_sizes([50, 11, 50, 11]) == [50, 11, 50, 11]
}

fn is_sound(job: Job, packed: Packing) -> Bool {
  cuts = List.filled_by(job.panels.size, at => Cut {
    area: Rect.at(packed.corners[at], job.panels[at].cut_size()),
    turn: :upright,
  })

  layouts.is_sound(job, Layout { cuts, length: packed.length })
}

// The batches are checked by themselves, since `shortest` drops them whenever they're longer.
test "batches follow every rule, however their groups are interleaved" (seed: Int) {
  var rng = random.new(seed), sizes = List<Int>()
  for _ in 0..20 {
    sizes.push(if rng.chance(0.5) { 19 } else { rng.between(1, 3) })
  }

  job = chains(sizes, seed)
  expect is_sound(job, pack_in_turn(split(Pieces(job)), 100_000))
}

test "panels of the same sizes don't share a layout unless their seams are the same too" {
  job = chains([20, 10, 10, 19, 1, 20])
  expect is_sound(job, pack_in_turn(split(Pieces(job)), 0))
}

test "an order gets the same answer each time, and is never longer than one search makes it" (
  seed: Int,
) {
  order = Pieces(chains(List.filled(16, 4), seed))
  packed = shortest(order, 20_000)
  expect packed == shortest(order, 20_000)
  expect packed.length <= search.shortest(order, 20_000).length
}
