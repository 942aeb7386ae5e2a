// Works out all that a call will write, so that it can still be refused with nothing changed.

import ./copy_lemmas { splits_enough, splits_no_more }
import ./rules { is_fewest, keeps_apart, leaves_unseen }
import ./sharing { Sharing }
import ./split { Split }
import ./surface { Surface }

pub type Plan { pub readonly split: Split, pub readonly sharing: Sharing }
  claim @split.has_separated(@sharing.fans.of_corner)
    and @split.has_separated(@sharing.patches.of_corner)

pub fn Plan.of(surface: Surface) -> Plan {
  claim result.split.own_count == surface.mesh.positions.size
    and result.split.stands_for(surface.mesh.indices)
  claim never panics
  claim terminates
  claim result.sharing.follows_rules(surface)
  claim leaves_unseen(surface, result.split.indices)
  claim keeps_apart(surface, :any_edges, result.split.indices, result.split.sources.size)
  claim is_fewest(surface, result.split.sources.size)

  mesh = surface.mesh
  sharing = Sharing.of(surface)

  // Fans go first, so that an unmapped corner, which is in no patch, stays on a vertex of its fan.
  var split = Split.new(mesh.indices, u32(mesh.positions.size))
  spec whole = split
  split.separate(sharing.fans.of_corner)
  spec creased = split
  split.separate(sharing.patches.of_corner)

  // The two passes part all the corners that have to be apart, and no others.
  proof {
    splits_enough(surface, sharing, whole, creased, split)
    splits_no_more(surface, sharing, whole, creased, split)
  }

  Plan { split, sharing }
}
