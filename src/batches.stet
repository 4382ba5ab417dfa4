// Packs a large order a few groups at a time. One search of it all has too little work for each
// piece, and often wastes more than it gains by mixing them. No seam joins two groups, so a batch
// of whole groups can be packed by itself, and then moved along the roll, by any distance that
// keeps its motifs in place.
import ./geometry { Point }
import ./packing { Packing }
import ./pieces { Group, Pieces }
import ./search

// One search does as well as batches up to about this many pieces.
const max_small_job_size = 60

// The search comes close to the best with this many pieces.
const usual_batch_size = 20

// Between them, the batches get the work of this many searches, however large the order is.
const searches_per_order = 3

// `positions` has the place in the whole order of each of its pieces.
data Batch { positions: List<Size>, pieces: Pieces }

// If the sizes of the groups repeat all through an order, it's likely to be for one kind of
// furniture, whatever its measurements. Returns how many pieces each of those has.
fn furniture_size(groups: [Group]) -> Size? {
  sizes = groups.map(group => group.members.size)
  for period in 1..=sizes.size / 2 {
    size = sizes[..period].sum()
    if size > max_small_job_size { break }
    if sizes[period..] == sizes[..sizes.size - period] { return size }
  }

  none
}

// Batches that each hold whole pieces of furniture have the same mix of large and small panels.
fn batch_size(groups: [Group]) -> Size {
  size = furniture_size(groups) else return usual_batch_size
  size * max(usual_batch_size / size, 1)
}

// Keeps to the job's order. A group that's too large for a batch gets one to itself.
fn split(order: Pieces) -> List<Batch> {
  limit = batch_size(order.groups)
  var filled = List<List<Size>>()
  for group in order.groups {
    if edit filled.last() is some(last) and last.size + group.members.size <= limit {
      last.extend(group.members)
    } else {
      filled.push(group.members)
    }
  }

  filled.map(members => {
    positions = members.sorted()
    Batch { positions, pieces: order.only(positions) }
  })
}

// Spends the share of the order's searches that's due to `part` of its `size` pieces. Starting
// again does better than searching longer. The first search is the one that these pieces would get
// as a job of their own, so with a large enough share they never do worse than that.
fn search_with_share(pieces: Pieces, work: Int, part: Size, size: Size) -> Packing {
  searches = searches_per_order * part / size
  if searches == 0 {
    return search.shortest(pieces, work / size * searches_per_order * part)
  }

  tries = List.filled_by(searches, seed => search.shortest(pieces, work, seed))
  tries.min_by(packed => packed.length) else panic("there's at least one search")
}

// Lays the batches end to end. Those that are alike pool their work, and get the same packing.
fn pack_in_turn(batches: [Batch], work: Int) -> Packing {
  var copies = Map<Pieces, Int>(), found = Map<Pieces, Packing>()
  for batch in batches { copies.increment(batch.pieces) }

  size = batches.sum(batch => batch.positions.size)
  var whole = Packing { corners: List.filled(size, Point { x: 0, y: 0 }), length: 0, work: 0 }
  for batch in batches {
    pieces = batch.pieces
    part = pieces.all.size * copies[pieces]
    packed = found.get_or_insert_by(pieces, () => search_with_share(pieces, work, part, size))

    // Any bare fabric at the start of the batch can lie over the end of the one before.
    bare = packed.corners.map(corner => corner.y).min() else panic("a batch has pieces")
    step = pieces.step_along()
    shift = (whole.length - bare).ceil_div(step) * step
    for at, position in batch.positions {
      whole.corners[position] = packed.corners[at].plus(Point { x: 0, y: shift })
    }

    whole.length = shift + packed.length
    whole.work += packed.work
  }

  whole
}

// Searches the whole job, and a large one in batches too, and returns the shorter packing.
pub fn shortest(order: Pieces, work: Int) -> Packing {
  mixed = search.shortest(order, work)
  if order.all.size <= max_small_job_size { return mixed }

  // A batch with most of the job in it would only repeat that search, which can be slow.
  batches = split(order)
  if batches.any(batch => 2 * batch.positions.size > order.all.size) { return mixed }

  batched = pack_in_turn(batches, work).slid_up(order)
  if batched.length < mixed.length { batched } else { mixed }
}
