// Matches layers to overlays. A layer that came earlier moves to another overlay if that makes
// room, so an overlay that can scale is never wasted on a layer that could do without it.

import ../model/chip { OverlayId, max_overlays }

// For each layer, a mask of the overlays that it may have.
pub type Choices = [u8; max_overlays]

pub type Matching {
  // The layer on each overlay, for those whose bit is set in `taken`.
  owners: [OverlayId; max_overlays] = [0; max_overlays],
  taken: u8 = 0,

  // The overlay of each layer, for those whose bit is set in `matched`.
  pub readonly overlays: [OverlayId; max_overlays] = [0; max_overlays],
  matched: u8 = 0,
}
  // An overlay has one owner, so no two layers have the same one.
  claim every layer in 0..max_overlays {
    if has(@matched, layer) {
      has(@taken, @overlays[layer]) and @owners[@overlays[layer]] == layer
    }
  }

pub fn Matching.new() -> Matching {
  claim every choices: Choices, count: Size { result.keeps_to(choices, count) }

  Matching {}
}

// Matches as many of the first `count` layers as it can, and returns whether that's all of them. It
// can be called again with wider choices.
pub fn Matching.extend(edit self, choices: Choices, count: Size) -> Bool {
  require count <= max_overlays
  proved require @keeps_to(choices, count)
  claim @keeps_to(choices, count)
  claim if count == 0 { result }
  claim if result {
    every layer in 0..count {
      has(choices[layer], @overlays[layer])
        and every other in 0..layer { @overlays[other] != @overlays[layer] }
    }
  }

  for layer in 0..count {
    var seen: u8 = 0
    if @matched & (1 << layer) == 0 and @augment(choices, layer, edit seen) {
      @matched |= 1 << layer
    }
  }

  proof counts_low_bits(@matched, count)
  @matched.count_ones() == count
}

// Finds an overlay for a layer, by a chain of moves through overlays that aren't in `seen`.
fn Matching.augment(edit self, choices: Choices, layer: OverlayId, edit seen: u8) -> Bool {
  proved require seen & ~@taken == 0
  claim terminates
  claim seen >= old seen and old seen & ~seen == 0 and seen & ~@taken == 0
  claim result or identical(self, old self)
  claim @matched == old @matched

  // Each layer that moves gets one of its choices, and the overlays in `seen` are left to the
  // caller.
  claim every other in 0..max_overlays {
    @overlays[other] == old @overlays[other] or has(choices[other], @overlays[other])
  }

  claim every overlay in 0..max_overlays {
    if has(old seen, overlay) { @owners[overlay] == old @owners[overlay] }
  }

  claim if result {
    has(choices[layer], @overlays[layer])
      and has(@taken, @overlays[layer])
      and @owners[@overlays[layer]] == layer
      and not has(old seen, @overlays[layer])
  }

  decreases 255 - seen

  free = choices[layer] & ~@taken
  if free != 0 {
    @assign(layer, free.trailing_zeros())
    return true
  }

  for overlay in 0..max_overlays {
    invariant identical(self, old self)
      and seen >= old seen
      and old seen & ~seen == 0
      and seen & ~@taken == 0

    if (choices[layer] & ~seen) & (1 << overlay) == 0 { continue }
    seen |= 1 << overlay

    // allow(deep-input): each level adds an overlay to `seen`, and there are only eight.
    if @augment(choices, @owners[overlay], edit seen) {
      @assign(layer, overlay)
      return true
    }
  }

  false
}

fn Matching.assign(edit self, layer: OverlayId, overlay: OverlayId) {
  proved require every other in 0..max_overlays {
    not has(@matched, other) or @overlays[other] != overlay
  }

  @owners[overlay] = layer
  @overlays[layer] = overlay
  @taken |= 1 << overlay
}

// Only the first `count` layers are matched, and each to one of its choices.
pub spec fn Matching.keeps_to(self, choices: Choices, count: Size) -> Bool {
  every layer in 0..max_overlays {
    if has(@matched, layer) { layer < count and has(choices[layer], @overlays[layer]) }
  }
}

pub spec fn has(mask: u8, bit: OverlayId) -> Bool { mask & (1 << bit) != 0 }

proof fn counts_low_bits(mask: u8, count: Size) {
  require count <= max_overlays, every bit in 0..max_overlays { bit < count or not has(mask, bit) }
  claim (mask.count_ones() == count)
    == every bit in 0..max_overlays { bit >= count or has(mask, bit) } by bits
}
