// Packs a large order a few groups at a time. One search of it all has too little work for each
// piece, and often wastes more than it gains by mixing them. No seam joins two groups, so a batch
// of whole groups can be packed by itself, and then moved along the roll, by any distance that
// keeps its motifs in place.
import ./geometry { Point }
import ./packing { Packing }
import ./pieces { Group, Pieces }
import ./search

// One search does as well as batches up to about this many pieces.
pub const max_single_search_size = 60

// The search comes close to the best with this many pieces.
const usual_batch_size = 20

// An order of exact copies also tries batches with up to this many more of them than usual.
const max_extra_copies = 3

// An order of more pieces than this tries one size of batch fewer, since small panels with motif
// lines would take it past a minute.
const huge_order_size = 5000

// Between them, the batches get the work of about this many searches, however large the order is.
// Each size of batch that's tried gets at least one.
const searches_per_order = 3

// `positions` has the place in the whole order of each of its pieces.
data Batch { positions: List<Size>, pieces: Pieces }

// A number of searches, as a fraction.
data Share { numerator: Size, denominator: Size }

// Looks for furniture of one kind, whatever its measurements, by whether the sizes of the groups
// repeat all through the order. Returns how many pieces each of those has.
fn similar_furniture_size(groups: [Group]) -> Size? {
  sizes = groups.map(group => group.members.size)
  for period in 1..=sizes.size / 2 {
    size = sizes[..period].sum()
    if size > max_single_search_size { break }
    if sizes[period..] == sizes[..sizes.size - period] { return size }
  }

  none
}

// Looks for exact copies of one piece of furniture, in an unbroken run that's most of the order.
// Returns how many pieces each of those has.
fn identical_furniture_size(order: Pieces) -> Size? {
  groups = order.groups.map(group => order.only(group.members))
  for period in 1..=min(groups.size / 2, max_single_search_size) {
    var copied = 0
    for at in period..groups.size {
      copied = if groups[at] == groups[at - period] { copied + groups[at].all.size } else { 0 }
      size = groups[at - period..at].sum(group => group.all.size)
      if size <= min(copied, max_single_search_size) and 2 * (size + copied) > order.all.size {
        return size
      }
    }
  }

  none
}

// Batches that each hold whole pieces of furniture have the same mix of large and small panels.
fn batch_size(furniture: Size) -> Size { furniture * max(usual_batch_size / furniture, 1) }

// Returns the sizes of batch to try. Whatever a batch wastes at its end is wasted again by each
// that's like it, and one more copy may fill that up. Unlike batches can't share a search, so
// there's only the work for one size of those.
fn batch_sizes(order: Pieces) -> List<Size> {
  size = identical_furniture_size(order)
    else return [similar_furniture_size(order.groups).map(batch_size) else usual_batch_size]
  most_extra = if order.all.size > huge_order_size {
    max_extra_copies - 1
  } else {
    max_extra_copies
  }

  List
    .filled_by(most_extra + 1, extra => Size(batch_size(size) + extra * size))
    .filter(limit => limit <= max_single_search_size)
}

// Keeps to the job's order. A group that's too large for a batch gets one to itself.
fn split(order: Pieces, limit: Size) -> List<Batch> {
  var filled = List<List<Size>>()
  for group in order.groups {
    if edit filled.last() is some(last) and last.size + group.members.size <= limit {
      last.extend(group.members)
    } else {
      filled.push(group.members)
    }
  }

  filled.map(members => {
    positions = members.sorted()
    Batch { positions, pieces: order.only(positions) }
  })
}

// A batch is slid up so that the next one can start as soon as possible.
fn search_batch(pieces: Pieces, work: Int, seed: Int = 0) -> Packing {
  search.shortest(pieces, work, seed).slid_up(pieces)
}

// Starting again does better than searching longer. The first search is the one that these pieces
// would get as a job of their own, so with a large enough share they never do worse than that. A
// few odd pieces shouldn't cost them that search, so three quarters of one counts as a whole.
fn search_with_share(pieces: Pieces, work: Int, share: Share) -> Packing {
  whole_searches = (share.numerator + share.denominator / 4) / share.denominator
  if whole_searches == 0 {
    return search_batch(pieces, work / share.denominator * share.numerator)
  }

  tries = List.filled_by(whole_searches, seed => search_batch(pieces, work, seed))
  tries.min_by(packed => packed.length) else panic("there's at least one search")
}

// Adds a packing to `found` for each batch that has none yet. They share the searches by how many
// pieces they have, and those that are alike pool their shares.
fn search_new_batches(
  batches: [Batch],
  work: Int,
  searches: Size,
  edit found: Map<Pieces, Packing>,
) {
  var pooled_sizes = Map<Pieces, Size>()
  for batch in batches {
    if found.has(batch.pieces) { continue }
    pooled_sizes.get_or_insert(batch.pieces, 0) += batch.positions.size
  }

  total = pooled_sizes.values().sum()
  for pieces, size in pooled_sizes {
    share = Share { numerator: searches * size, denominator: total }
    found[pieces] = search_with_share(pieces, work, share)
  }
}

// `found` has a packing for each of the batches.
fn end_to_end(batches: [Batch], found: Map<Pieces, Packing>) -> Packing {
  size = batches.sum(batch => batch.positions.size)
  var whole = Packing { corners: List.filled(size, Point { x: 0, y: 0 }), length: 0 }
  for batch in batches {
    packed = found[batch.pieces]

    // Any bare fabric at the start of the batch can lie over the end of the one before.
    bare = packed.corners.map(corner => corner.y).min() else panic("a batch has pieces")
    step = batch.pieces.step_along()
    shift = (whole.length - bare).ceil_div(step) * step
    for at, position in batch.positions {
      whole.corners[position] = packed.corners[at].plus(Point { x: 0, y: shift })
    }

    whole.length = shift + packed.length
  }

  whole
}

// Returns a packing of the whole order for each size of batch that's worth trying.
pub fn packings(order: Pieces, work: Int) -> List<Packing> {
  limits = batch_sizes(order)
  searches = searches_per_order.ceil_div(limits.size)

  // What's left over from one size of batch is often another size's batch, so they share this.
  var found = Map<Pieces, Packing>()
  limits.map(limit => {
    batches = split(order, limit)
    search_new_batches(batches, work, searches, edit found)
    end_to_end(batches, found)
  })
}
