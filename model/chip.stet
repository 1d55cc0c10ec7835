// What a display chip can do: its overlays, its queue memory and the service that memory gives it.

import ./arrangement { Extent, Layer }

// A monitor lists its overlays in one register, at four bits each.
pub const max_overlays = 8

pub type OverlayId = Int where 0 <= it < max_overlays

// The limits on size are on the image, before it's scaled. The limits on scale are in percent, and
// apply to the width and the height separately.
pub data Overlay {
  max_width: Extent,
  max_height: Extent,
  min_scale: u16 = 100,
  max_scale: u16 = 100,
  reads_yuv: Bool = false,
}

pub type Overlays = List<Overlay> where it.size <= max_overlays

// A share is a mask in a pair of registers, with a bit for each block.
pub type BlockCount = Int where 0 <= it <= 64
pub type BlockBytes = Int where 1 <= it <= 1 << 20
pub type Pause = Int where 0 <= it <= 10_000
pub type Recovery = Int where 1 <= it <= 1_000_000

pub data Chip {
  // Free overlays are handed out in this order, so list the least capable first.
  overlays: Overlays,

  // The queue memory, which all the streams share.
  blocks: BlockCount,
  block_bytes: BlockBytes,

  // The bytes per microsecond that memory delivers on average, pauses included.
  budget: u32,

  // Memory stops for at most `pause` microseconds, and then serves for at least `recovery`.
  pause: Pause,
  recovery: Recovery,

  // Whether a monitor can blend overlays beneath its background, as well as above it.
  can_show_beneath: Bool = false,
}

pub fn Overlay.can_show(self, layer: Layer) -> Bool {
  image = layer.image
  image.width <= @max_width
    and image.height <= @max_height
    and (@reads_yuv or not image.format.is_yuv)
    and @can_scale(image.width, layer.area.width)
    and @can_scale(image.height, layer.area.height)
}

fn Overlay.can_scale(self, from: Extent, to: Extent) -> Bool {
  from * @min_scale <= to * 100 <= from * @max_scale
}

// The overlays that can show a layer, with a bit for each.
pub fn Chip.overlays_for(self, layer: Layer) -> u8 {
  claim every id in 0..max_overlays {
    (result & (1 << id) != 0) == (id < @overlays.size and @overlays[id].can_show(layer))
  }

  var able: u8 = 0
  for id, overlay in @overlays {
    if overlay.can_show(layer) { able |= 1 << id }
  }

  able
}
