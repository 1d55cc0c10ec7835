// Matches layers to overlays. A layer that came earlier moves to another overlay if that makes
// room, so an overlay that can scale is never wasted on a layer that could do without it.

import ../model/chip { OverlayId, max_overlays }

// For each layer, a mask of the overlays that it may have.
pub type Choices = [u8; max_overlays]

pub type Matching {
  // The layer on each overlay, for those whose bit is set in `taken`.
  owners: [OverlayId; max_overlays] = [0; max_overlays],
  taken: u8 = 0,

  // The overlay of each layer, for those whose bit is set in `matched`.
  pub readonly overlays: [OverlayId; max_overlays] = [0; max_overlays],
  matched: u8 = 0,
}

pub fn Matching.new() -> Matching { Matching {} }

// Matches as many of the first `count` layers as it can, and returns whether that's all of them. It
// can be called again with wider choices.
pub fn Matching.extend(edit self, choices: Choices, count: Size) -> Bool {
  require count <= max_overlays

  for layer in 0..count {
    var seen: u8 = 0
    if @matched & (1 << layer) == 0 and @augment(choices, layer, edit seen) {
      @matched |= 1 << layer
    }
  }

  @matched.count_ones() == count
}

// Finds an overlay for a layer, by a chain of moves through overlays that aren't in `seen`.
fn Matching.augment(edit self, choices: Choices, layer: OverlayId, edit seen: u8) -> Bool {
  claim terminates
  claim seen >= old seen
  decreases 255 - seen

  free = choices[layer] & ~@taken
  if free != 0 {
    @assign(layer, free.trailing_zeros())
    return true
  }

  for overlay in 0..max_overlays {
    if (choices[layer] & ~seen) & (1 << overlay) == 0 { continue }
    seen |= 1 << overlay

    // allow(deep-input): each level adds an overlay to `seen`, and there are only eight.
    if @augment(choices, @owners[overlay], edit seen) {
      @assign(layer, overlay)
      return true
    }
  }

  false
}

fn Matching.assign(edit self, layer: OverlayId, overlay: OverlayId) {
  @owners[overlay] = layer
  @overlays[layer] = overlay
  @taken |= 1 << overlay
}
