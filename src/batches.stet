// Packs a large order a few groups at a time. One search of it all has too little work for each
// piece, and often wastes more than it gains by mixing them. No seam joins two groups, so a batch
// of whole groups can be packed by itself, and then moved along the roll, by any distance that
// keeps its motifs in place.
import ./geometry { Point }
import ./packing { Packing }
import ./pieces { Group, Pieces }
import ./search

// One search does as well as batches up to about this many pieces.
const max_small_job_size = 60

// The search comes close to the best with this many pieces.
const usual_batch_size = 20

// Between them, the batches get the work of about this many searches, however large the order is.
// Each size of batch that's tried gets at least one.
const searches_per_order = 3

// `positions` has the place in the whole order of each of its pieces.
data Batch { positions: List<Size>, pieces: Pieces }

// If the sizes of the groups repeat all through an order, it's likely to be for one kind of
// furniture, whatever its measurements. Returns how many pieces each of those has.
fn furniture_size(groups: [Group]) -> Size? {
  sizes = groups.map(group => group.members.size)
  for period in 1..=sizes.size / 2 {
    size = sizes[..period].sum()
    if size > max_small_job_size { break }
    if sizes[period..] == sizes[..sizes.size - period] { return size }
  }

  none
}

// If most of an order is exact copies of one piece of furniture, in an unbroken run, returns how
// many pieces each of those has.
fn copy_size(order: Pieces) -> Size? {
  groups = order.groups.map(group => order.only(group.members))
  for period in 1..=min(groups.size / 2, max_small_job_size) {
    var copied = 0
    for at in period..groups.size {
      copied = if groups[at] == groups[at - period] { copied + groups[at].all.size } else { 0 }
      size = groups[at - period..at].sum(group => group.all.size)
      if size <= min(copied, max_small_job_size) and 2 * (size + copied) > order.all.size {
        return size
      }
    }
  }

  none
}

// Batches that each hold whole pieces of furniture have the same mix of large and small panels.
fn batch_size(furniture: Size) -> Size { furniture * max(usual_batch_size / furniture, 1) }

// An order of copies also tries batches with up to this many more of them than usual. The largest
// orders try one size fewer, since small panels with motif lines would take them past a minute.
fn max_extra_copies(order: Pieces) -> Size {
  if order.all.size <= 5000 { 3 } else { 2 }
}

// Returns the sizes of batch to try. Whatever a batch wastes at its end is wasted again by each
// that's like it, and one more copy may fill that up. Unlike batches can't share a search, so
// there's only the work for one size of those.
fn batch_sizes(order: Pieces) -> List<Size> {
  size = copy_size(order)
    else return [furniture_size(order.groups).map(batch_size) else usual_batch_size]
  List
    .filled_by(max_extra_copies(order) + 1, extra => Size(batch_size(size) + extra * size))
    .filter(limit => limit <= max_small_job_size)
}

// Keeps to the job's order. A group that's too large for a batch gets one to itself.
fn split(order: Pieces, limit: Size) -> List<Batch> {
  var filled = List<List<Size>>()
  for group in order.groups {
    if edit filled.last() is some(last) and last.size + group.members.size <= limit {
      last.extend(group.members)
    } else {
      filled.push(group.members)
    }
  }

  filled.map(members => {
    positions = members.sorted()
    Batch { positions, pieces: order.only(positions) }
  })
}

// Spends the share of some searches that's due to `part` of `size` pieces. Starting again does
// better than searching longer. The first search is the one that these pieces would get as a job of
// their own, so with a large enough share they never do worse than that. A few odd pieces shouldn't
// cost them that search, so three quarters of one counts as a whole.
fn search_with_share(pieces: Pieces, work: Int, searches: Size, part: Size, size: Size) -> Packing {
  whole_searches = (searches * part + size / 4) / size
  if whole_searches == 0 {
    return search.shortest(pieces, work / size * searches * part)
  }

  tries = List.filled_by(whole_searches, seed => search.shortest(pieces, work, seed))
  tries.min_by(packed => packed.length) else panic("there's at least one search")
}

// Lays the batches end to end. Those that are alike pool their work, and get the same packing.
// `found` keeps that, since what's left over from one size of batch is often another size's batch.
fn pack_in_turn(
  batches: [Batch],
  work: Int,
  searches: Size,
  edit found: Map<Pieces, Packing>,
) -> Packing {
  var copies = Map<Pieces, Int>()
  for batch in batches { copies.increment(batch.pieces) }

  size = batches.sum(batch => batch.positions.size)
  to_search = batches.sum(batch => if found.has(batch.pieces) { 0 } else { batch.positions.size })
  var whole = Packing { corners: List.filled(size, Point { x: 0, y: 0 }), length: 0, work: 0 }
  for batch in batches {
    pieces = batch.pieces
    part = pieces.all.size * copies[pieces]
    packed = found.get_or_insert_by(
      pieces,
      () => search_with_share(pieces, work, searches, part, to_search),
    )

    // Any bare fabric at the start of the batch can lie over the end of the one before.
    bare = packed.corners.map(corner => corner.y).min() else panic("a batch has pieces")
    step = pieces.step_along()
    shift = (whole.length - bare).ceil_div(step) * step
    for at, position in batch.positions {
      whole.corners[position] = packed.corners[at].plus(Point { x: 0, y: shift })
    }

    whole.length = shift + packed.length
    whole.work += packed.work
  }

  whole
}

// Searches the whole job, and a large one in batches too, and returns the shorter packing.
pub fn shortest(order: Pieces, work: Int) -> Packing {
  mixed = search.shortest(order, work)
  if order.all.size <= max_small_job_size { return mixed }

  // A batch with most of the job in it would only repeat that search, which can be slow.
  if order.groups.any(group => 2 * group.members.size > order.all.size) { return mixed }

  limits = batch_sizes(order)
  searches = searches_per_order.ceil_div(limits.size)
  var found = Map<Pieces, Packing>()
  tries = limits.map(
    limit => pack_in_turn(split(order, limit), work, searches, edit found).slid_up(order)
  )
  batched = tries.min_by(packed => packed.length) else panic("the usual size is always tried")
  if batched.length < mixed.length { batched } else { mixed }
}
