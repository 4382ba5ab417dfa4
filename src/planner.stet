// Turns a job into a layout or a refusal. This module chooses which packings to try and which one
// to keep, and checks either answer before it's given.
import ./batches
import ./jobs { Job }
import ./layouts { Layout, follows_rules, is_sound }
import ./packing { Packing }
import ./pieces { Pieces }
import ./refusals
import ./search

// Up to this many panels, two searches take about as long as one does for a larger job.
const max_two_way_size = 8

// The packer fills the roll from its start, so a layout that it misses may be easy to find from the
// other end. A job that's packed both ways takes the same length with its naps reversed. Returns
// none if this would only repeat the usual search.
fn packed_from_far_end(job: Job, to_pack: Pieces, work: Int) -> Packing? {
  reversed = Pieces(job.with_naps_reversed()) catch _ {
    panic("a layout that's turned half round suits the job with its naps reversed")
  }

  if reversed == to_pack { return none }
  search.shortest(reversed, work).turned_round(reversed)
}

// Turning a packing round would take its motifs out of place.
fn suits_both_ends(job: Job) -> Bool {
  job.panels.size <= max_two_way_size and job.motifs.is_empty()
}

// A batch with most of the job in it would only repeat the usual search, which can be slow.
fn suits_batches(to_pack: Pieces) -> Bool {
  to_pack.all.size > batches.max_single_search_size
    and to_pack.groups.all(group => 2 * group.members.size <= to_pack.all.size)
}

// Every job gets one search of it all, which wins a tie. A small job is also searched from the far
// end, and a large one in batches.
fn shortest_packing(job: Job, to_pack: Pieces, work: Int) -> Packing {
  var tries: List<Packing> = [search.shortest(to_pack, work)]
  if suits_both_ends(job) and packed_from_far_end(job, to_pack, work) is some(turned) {
    tries.push(turned)
  }

  if suits_batches(to_pack) { tries.append(batches.packings(to_pack, work)) }

  // Any of those may leave room above a group. This is what keeps the promise that no layout does.
  slid = tries.map(packed => packed.slid_up(to_pack))
  slid.min_by(packed => packed.length) else panic("there's always the usual search")
}

// Fails with NoLayout if there's no way to cut the job. `work` limits the search for a short one.
pub fn plan(job: Job, work: Int) -> Layout {
  claim if succeeds { follows_rules(job, result) }
  claim if succeeds { layouts.forgives_slip(result, job.fabric.gap) }
  claim if fails refusal { refusals.is_true_of(job, refusal) }

  // A job that can be cut is never refused.
  claim if fails {
    every layout: Layout { not follows_rules(job, layout) }
  }

  to_pack = Pieces(job) catch refusal {
    if not refusals.is_justified(job, refusal) {
      panic("the reasons for refusing the job don't hold")
    }

    fail refusal
  }

  // Fabric can't be uncut, so nothing that the packer proposes is trusted.
  layout = shortest_packing(job, to_pack, work).layout(job)
  if not is_sound(job, layout) { panic("the packer broke a rule of the layout") }
  layout
}
