// One stream's queue in the simulated chip, a microsecond at a time.

import ../model/chip { Chip }

pub data Fifo { capacity: Size, threshold: u32, level: Int = 0, is_refilling: Bool = false }

// Between pauses, memory serves a stream fast enough to make up for what the pause took.
pub fn refill_rate(chip: Chip, drain: u32) -> Size {
  (Int(drain) * (chip.pause + chip.recovery)).ceil_div(chip.recovery)
}

// Takes in up to `offered` bytes, and gives `needed` to the monitor. Returns false if it ran dry.
pub fn Fifo.tick(edit self, offered: Size, needed: Size) -> Bool {
  if @level < @threshold { @is_refilling = true }
  if @is_refilling { @level = min(@level + offered, @capacity) }
  if @level == @capacity { @is_refilling = false }
  @level -= needed
  @level >= 0
}
