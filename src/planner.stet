import ./batches
import ./geometry { Rect }
import ./jobs { Job }
import ./layouts { Cut, Layout, follows_rules, is_sound }
import ./pieces { Pieces }
import ./refusals

// Fails with NoLayout if there's no way to cut the job. `work` limits the search for a short one.
pub fn plan(job: Job, work: Int) -> Layout {
  claim if succeeds { follows_rules(job, result) }
  claim if fails refusal { refusals.is_true_of(job, refusal) }

  // A job that can be cut is never refused.
  claim if fails {
    every layout: Layout { not follows_rules(job, layout) }
  }

  to_pack = Pieces(job) catch refusal {
    if not refusals.is_justified(job, refusal) {
      panic("the reasons for refusing the job don't hold")
    }

    fail refusal
  }

  packed = batches.shortest(to_pack, work)
  cuts = List.filled_by(job.panels.size, at => Cut {
    area: Rect.at(packed.corners[at], to_pack.all[at].size),
    turn: job.panels[at].nap.turn,
  })

  // Fabric can't be uncut, so nothing that the packer proposes is trusted.
  layout = Layout { cuts, length: packed.length }
  if not is_sound(job, layout) { panic("the packer broke a rule of the layout") }
  layout
}
