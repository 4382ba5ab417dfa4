import ./batches
import ./jobs { Job }
import ./layouts { Layout, follows_rules, is_sound }
import ./packing { Packing }
import ./pieces { Pieces }
import ./refusals

// Up to this many panels, two searches take about as long as one does for a larger job.
const max_two_way_size = 8

// The packer fills the roll from its start, so a layout that it misses may be easy to find from the
// other end. A small job is packed both ways, and so takes the same length with its naps reversed.
fn shortest_packing(job: Job, to_pack: Pieces, work: Int) -> Packing {
  forward = batches.shortest(to_pack, work)
  if job.panels.size > max_two_way_size or not job.motifs.is_empty() { return forward }

  reversed = Pieces(job.with_naps_reversed()) catch _ {
    panic("a layout that's turned half round suits the job with its naps reversed")
  }

  if reversed == to_pack { return forward }
  backward = batches.shortest(reversed, work)
  if forward.length <= backward.length { return forward }
  backward.turned_round(reversed).slid_up(to_pack)
}

// Fails with NoLayout if there's no way to cut the job. `work` limits the search for a short one.
pub fn plan(job: Job, work: Int) -> Layout {
  claim if succeeds { follows_rules(job, result) }
  claim if succeeds { layouts.forgives_slip(result, job.fabric.gap) }
  claim if fails refusal { refusals.is_true_of(job, refusal) }

  // A job that can be cut is never refused.
  claim if fails {
    every layout: Layout { not follows_rules(job, layout) }
  }

  to_pack = Pieces(job) catch refusal {
    if not refusals.is_justified(job, refusal) {
      panic("the reasons for refusing the job don't hold")
    }

    fail refusal
  }

  // Fabric can't be uncut, so nothing that the packer proposes is trusted.
  layout = shortest_packing(job, to_pack, work).layout(job)
  if not is_sound(job, layout) { panic("the packer broke a rule of the layout") }
  layout
}
