// Says what the caller finds in the vertices afterward. Here `frames` has one for each corner.

import ./clusters { joined_share_cluster, patch_has_one_mapping }
import ./frames { is_normal_of, is_tangent_of }
import ./layout { Layout }
import ./path_lemmas { ends_can_link, seamless_path_is_smooth }
import ./rules { is_joined }
import ./sharing { Sharing }
import ./surface { Surface }
import ./writing { Frame, frame_in }

// Reads each corner's frame out of the caller's buffers.
pub spec fn read_frames(vertices: [u8], layout: Layout, indices: [u32]) -> [Frame] {
  require layout.is_valid(), every index in indices { (index + 1) * layout.stride <= vertices.size }

  indices.map(index => frame_in(vertices.chunk(index, layout.stride), layout))
}

// Whether the corners fall into fans and patches by the rules, and each has its own clusters'
// averages.
pub spec fn has_averages(surface: Surface, frames: [Frame]) -> Bool {
  opaque

  any sharing: Sharing { are_averages(surface, sharing, frames) }
}

pub spec fn are_averages(surface: Surface, sharing: Sharing, frames: [Frame]) -> Bool {
  sharing.follows_rules(surface)
    and frames.size == surface.mesh.indices.size
    and every corner, frame in frames {
      is_normal_of(frame.normal, surface, sharing, corner)
        and is_tangent_of(frame.tangent, surface, sharing, corner)
    }
}

// Whether corners that are joined by smooth edges have one normal, and by seamless edges, one
// tangent.
pub spec fn shares_frames(surface: Surface, frames: [Frame]) -> Bool {
  opaque

  every a in 0..frames.size {
    every b in 0..frames.size { shares_frame(surface, frames, a, b) }
  }
}

spec fn shares_frame(surface: Surface, frames: [Frame], a: Int, b: Int) -> Bool {
  require 0 <= a < frames.size, 0 <= b < frames.size

  (not is_joined(surface, :smooth, :uncrowded_edges, a, b)
      or identical(frames[a].normal, frames[b].normal))
    and (not is_joined(surface, :seamless, :uncrowded_edges, a, b)
      or identical(frames[a].tangent, frames[b].tangent))
}

// Whether each corner's w says if its own face is mirrored, whatever its neighbors are.
pub spec fn has_own_handedness(surface: Surface, frames: [Frame]) -> Bool {
  opaque

  frames.size == surface.mesh.indices.size and every corner, frame in frames {
    match surface.faces[corner / 3].mapping {
      :upright => frame.tangent.w == 1
      :mirrored => frame.tangent.w == -1
      :unmapped => true
    }
  }
}

pub proof fn averages_are_shared(surface: Surface, sharing: Sharing, frames: [Frame]) {
  require are_averages(surface, sharing, frames)

  claim has_averages(surface, frames)
    and shares_frames(surface, frames)
    and has_own_handedness(surface, frames)

  prove every a in 0..frames.size {
    every b in 0..frames.size { shares_frame(surface, frames, a, b) }
  } by {
    pair_shares_frame(surface, sharing, frames, a, b)
  }
}

proof fn pair_shares_frame(surface: Surface, sharing: Sharing, frames: [Frame], a: Int, b: Int) {
  require are_averages(surface, sharing, frames), 0 <= a < frames.size, 0 <= b < frames.size

  claim shares_frame(surface, frames, a, b)

  if a != b and is_joined(surface, :smooth, :uncrowded_edges, a, b) {
    ends_can_link(surface, :smooth, :uncrowded_edges, a, b)
    joined_share_cluster(sharing.fans, surface, :smooth, a, b)
  }

  if a != b and is_joined(surface, :seamless, :uncrowded_edges, a, b) {
    seamless_path_is_smooth(surface, a, b)
    joined_share_cluster(sharing.patches, surface, :seamless, a, b)
    patch_has_one_mapping(sharing.patches, surface, a)
    patch_has_one_mapping(sharing.patches, surface, b)
  }
}
