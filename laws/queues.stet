// A stream's rate is enough for its image, and its queue never runs dry.

part of proved

// In the time that any line takes, a stream's rate brings in every pixel that the line reads. Those
// are from the columns `first` to `last` of its image, which may be any that fall on the monitor.
pub proof fn rate_feeds_each_line(
  mode: Mode,
  image: Image,
  area: Area,
  line: Size,
  first: Size,
  last: Size,
) {
  require first <= last < image.width
  require is_on_monitor(mode, image, area, first), is_on_monitor(mode, image, area, last)

  spec rows = (line + 1) * image.height / area.height - line * image.height / area.height
  spec bytes = (last + 1 - first) * rows * image.format.bytes_per_pixel
  claim bytes * mode.pixel_clock
    <= queue.rate_on(mode, image, area.x, area.width, area.height) * mode.total_width * 1000

  hidden = max(-area.x, 0)
  shown = min(area.width, mode.width - area.x) - hidden
  queue.rate_covers(mode, image, area, hidden, shown, first, last, rows)
}

// Some of a column of the image is between the monitor's edges, once it's scaled.
spec fn is_on_monitor(mode: Mode, image: Image, area: Area, column: Int) -> Bool {
  left = area.x * image.width + column * area.width
  left + area.width > 0 and left < mode.width * image.width
}

// One microsecond: whether memory would like to pause, and how many bytes the monitor takes.
pub data Tick { wants_pause: Bool, needed: u32 }

// The length of memory's latest pause, and of the service since then, counted up to a recovery.
pub data Memory { paused: Size, served: Size }

// Runs a queue that has the driver's threshold and share, and returns whether it never ran dry.
//
// `outlasts_frame` only covers a plan's streams, and the levels that the blank lines leave. This
// adds any drain rate, and any level from the threshold up, so it shows that the threshold is
// enough by itself.
pub fn outlasts_pauses(chip: Chip, drain: u32, level: Size, ticks: [Tick]) -> Bool {
  require every tick in ticks { tick.needed <= drain }
  require level >= queue.demand(chip, drain).threshold
  claim result

  demand = queue.demand(chip, drain)
  capacity = demand.blocks * chip.block_bytes
  var fifo = Fifo { capacity, threshold: u32(demand.threshold), level }
  var memory = Memory { paused: 0, served: chip.recovery }
  stays_fed(chip, drain, edit fifo, edit memory, ticks)
}

// The same for a whole frame of any stream that `check` may return. It adds that the blank lines
// fill the queue, which starts empty, with memory at any point of a pause or a recovery. `blank`
// says when memory would like to pause in the blank lines, whose first microsecond may be shared
// with the frame before.
pub fn outlasts_frame(
  chip: Chip,
  setup: Setup,
  level: Size,
  edit memory: Memory,
  blank: [Bool],
  ticks: [Tick],
) -> Bool {
  require level < setup.streams().size, memory.paused <= chip.pause, memory.served <= chip.recovery
  require every tick in ticks { tick.needed <= setup.streams()[level].drain }
  proved require setup.is_provided_for(chip)
  proved require setup.mode is some(mode) and blank.size >= queue.blanking(mode) - 1
  claim result

  Stream { drain, threshold, share, .. } = setup.streams()[level]
  refill = refill_rate(chip, drain)
  var fifo = Fifo { capacity: share.count_ones() * chip.block_bytes, threshold }
  prove threshold == drain * (chip.pause + 1) and fifo.capacity >= threshold
  prove refill * chip.recovery >= threshold and refill * (chip.pause + 1) >= threshold

  // Memory can't pause twice without a whole recovery in between, and that fills the queue.
  spec var served = 0
  for done, wants_pause in blank {
    invariant fifo.level >= min(threshold, served * refill)
    invariant served >= chip.recovery
      or served == done
      or done - served <= memory.paused and memory.served <= served

    is_paused = memory.tick(chip, wants_pause)
    _ = fifo.tick(if is_paused { 0 } else { refill }, 0)
    spec served += Int(not is_paused)
  }

  // Either is enough to reach the threshold.
  prove served >= chip.recovery or served >= chip.pause + 1
  stays_fed(chip, drain, edit fifo, edit memory, ticks)
}

fn stays_fed(chip: Chip, drain: u32, edit fifo: Fifo, edit memory: Memory, ticks: [Tick]) -> Bool {
  proved require fifo.threshold == drain * (chip.pause + 1)
  proved require fifo.level >= fifo.threshold, fifo.capacity >= fifo.threshold
  proved require memory.paused <= chip.pause, memory.served <= chip.recovery
  proved require every tick in ticks { tick.needed <= drain }
  claim result

  refill = refill_rate(chip, drain)
  for tick in ticks {
    invariant memory.paused <= chip.pause and memory.served <= chip.recovery
    invariant fifo.level >= min(
      drain * chip.pause,
      drain * (chip.pause - memory.paused) + memory.served * (refill - drain),
    )

    is_paused = memory.tick(chip, tick.wants_pause)
    if not fifo.tick(if is_paused { 0 } else { refill }, tick.needed) { return false }
  }

  true
}

// Returns whether memory pauses, which it does whenever it wants to and the chip's limits let it.
fn Memory.tick(edit self, chip: Chip, wants_pause: Bool) -> Bool {
  if @served == chip.recovery { @paused = 0 }
  is_paused = wants_pause and (@served == 0 or @served == chip.recovery) and @paused < chip.pause
  if is_paused {
    @paused += 1
    @served = 0
  } else {
    @served = min(@served + 1, chip.recovery)
  }

  is_paused
}
