import ./batches
import ./jobs { Job }
import ./layouts { Layout, follows_rules, is_sound }
import ./pieces { Pieces }
import ./refusals

// Fails with NoLayout if there's no way to cut the job. `work` limits the search for a short one.
pub fn plan(job: Job, work: Int) -> Layout {
  claim if succeeds { follows_rules(job, result) }
  claim if succeeds { layouts.forgives_slip(result, job.fabric.gap) }
  claim if fails refusal { refusals.is_true_of(job, refusal) }

  // A job that can be cut is never refused.
  claim if fails {
    every layout: Layout { not follows_rules(job, layout) }
  }

  to_pack = Pieces(job) catch refusal {
    if not refusals.is_justified(job, refusal) {
      panic("the reasons for refusing the job don't hold")
    }

    fail refusal
  }

  // Fabric can't be uncut, so nothing that the packer proposes is trusted.
  layout = batches.shortest(to_pack, work).layout(job)
  if not is_sound(job, layout) { panic("the packer broke a rule of the layout") }
  layout
}
