import ./geometry { Rect }
import ./jobs { Job }
import ./layouts { Cut, Layout, follows_rules, is_sound }
import ./packing
import ./pieces { Pieces }

// Fails with NoLayout if there's no way to cut the job.
pub fn plan(job: Job) -> Layout {
  claim if succeeds { follows_rules(job, result) }

  to_pack = Pieces(job)
  order = List.filled_by(job.panels.size, at => Size(at)).sorted_by(at => -to_pack.all[at].size.y)
  packed = packing.pack(to_pack, order)
  cuts = List.filled_by(job.panels.size, at => Cut {
    area: Rect.at(packed.corners[at], to_pack.all[at].size),
    turn: job.panels[at].nap.turn,
  })

  // Fabric can't be uncut, so nothing that the packer proposes is trusted.
  layout = Layout { cuts, length: packed.length }
  if not is_sound(job, layout) { panic("the packer broke a rule of the layout") }
  layout
}
