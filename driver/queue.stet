// How fast a stream drains its queue, and how much queue it needs to outlast a pause.

part proofs/queue

import ../model/arrangement { Area, Extent, Image, Mode }
import ../model/chip { Chip }

// Bytes per microsecond. The limit is more than any image and mode can come to.
pub type Rate = Int where 0 <= it < 1 << 45

// What a stream needs. The chip starts to refill a queue that holds less than `threshold` bytes.
pub data Demand { drain: Rate, threshold: Int, blocks: Int }

// The fastest that the chip reads an image that's scaled to `area`, if only `visible` is on the
// monitor. It reads the visible columns of the rows that a line needs, evenly over that line's
// time.
pub fn drain_rate(mode: Mode, image: Image, area: Area, visible: Area) -> Rate {
  require area.x <= visible.x, visible.x + visible.width <= area.x + area.width
  claim result
    == rate_of_part(mode, image, area.width, area.height, visible.x - area.x, visible.width)

  left = visible.x - area.x
  first_column = left * image.width / area.width
  end_column = ((left + visible.width) * image.width).ceil_div(area.width)
  columns: Extent = end_column - first_column

  // An image that's shrunk to two thirds takes two rows on every other line, and those set the
  // rate.
  rows: Extent = image.height.ceil_div(area.height)
  line_bytes = columns * rows * image.format.bytes_per_pixel
  proof rate_follows(mode, image, area, left, visible.width, columns, line_bytes)
  (line_bytes * mode.pixel_clock).ceil_div(mode.total_width * 1000)
}

pub fn demand(chip: Chip, drain: Rate) -> Demand {
  claim result.drain == drain and result.threshold == drain * (chip.pause + 1)
  claim result.blocks * chip.block_bytes >= result.threshold + chip.block_bytes
  claim (result.blocks - 2) * chip.block_bytes < result.threshold
  claim result.blocks == blocks_for(chip, drain) and 0 < result.blocks < 1 << 59

  // A queue may have been under its threshold for a microsecond when the pause begins.
  threshold = drain * (chip.pause + 1)

  // The block above the threshold lets the chip refill in bursts of a block or more.
  Demand { drain, threshold, blocks: threshold.ceil_div(chip.block_bytes) + 1 }
}

// Queues start each frame empty, so the blank lines have to last long enough to sit out a pause and
// then fill them to their thresholds.
pub fn has_time_to_prefill(chip: Chip, mode: Mode) -> Bool {
  claim result == (blanking(mode) >= 2 * chip.pause + 2)

  blank_pixels = (mode.total_height - mode.height) * mode.total_width
  blank_pixels * 1000 >= 2 * (chip.pause + 1) * mode.pixel_clock
}

// The rate for an image that's scaled to a size, and starts `x` pixels from a monitor's left edge.
pub spec fn rate_on(mode: Mode, image: Image, x: Int, width: Extent, height: Extent) -> Int {
  hidden = max(-x, 0)
  rate_of_part(mode, image, width, height, hidden, min(width, mode.width - x) - hidden)
}

// The rate for an image that's scaled to a size, if `shown` columns after the first `hidden` are on
// the monitor.
spec fn rate_of_part(
  mode: Mode,
  image: Image,
  width: Extent,
  height: Extent,
  hidden: Int,
  shown: Int,
) -> Int {
  opaque
  rate_of(mode, bytes_of(image, columns_of(image, width, hidden, shown), height))
}

spec fn columns_of(image: Image, width: Extent, hidden: Int, shown: Int) -> Int {
  ((hidden + shown) * image.width).ceil_div(width) - hidden * image.width / width
}

spec fn bytes_of(image: Image, columns: Int, height: Extent) -> Int {
  columns * image.height.ceil_div(height) * image.format.bytes_per_pixel
}

spec fn rate_of(mode: Mode, line_bytes: Int) -> Int {
  (line_bytes * mode.pixel_clock).ceil_div(mode.total_width * 1000)
}

// The demand has the right threshold and blocks for its own rate.
pub spec fn Demand.suits(self, chip: Chip) -> Bool {
  @threshold == @drain * (chip.pause + 1) and @blocks == blocks_for(chip, @drain)
}

// What's drained in a pause and one more microsecond, in whole blocks, and one block more.
pub spec fn blocks_for(chip: Chip, drain: Int) -> Int {
  opaque

  claim if drain >= 0 { result > 0 }

  (drain * (chip.pause + 1)).ceil_div(chip.block_bytes) + 1
}

// The whole microseconds that a mode's blank lines last.
pub spec fn blanking(mode: Mode) -> Int {
  (mode.total_height - mode.height) * mode.total_width * 1000 / mode.pixel_clock
}
