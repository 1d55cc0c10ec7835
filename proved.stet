// This file is only here for its proofs.

part driver/proofs/looks

import ./driver/plan { is_blended_before, level_of }
import ./driver/queue
import ./driver/selection
import ./driver/setup { Setup, Stream }
import ./hardware/fifo { Fifo, refill_rate }
import ./model/arrangement { shown_part }
import ./model/chip { Chip, max_overlays }
import ./planes {
  Area, Arrangement, Driver, Image, Mode, Monitor, MonitorId, Plan, Side, all_had_latched,
}
import ./registers { Address, Registers, register_count }

// Where two layers share a pixel of a monitor, the upper one is blended later, unless the lower
// one is in the background. Then the upper one may be drawn over it there, or else be solid and
// beneath, so that the caller clears the pixel. The only layers that aren't blended at all are
// hidden ones, in a background that's off.
pub proof fn upper_is_on_top(
  driver: Driver,
  wanted: Arrangement,
  id: MonitorId,
  lower: Size,
  upper: Size,
  x: Int,
  y: Int,
) {
  require lower < upper < wanted.layers.size
  require wanted.layers[lower].area.has(x, y), wanted.layers[upper].area.has(x, y)
  require wanted.monitors[id] is some(monitor) and monitor.area().has(x, y)
  claim if driver.check(wanted) returns made {
    is_left_out(made, wanted, id, lower)
      or is_left_out(made, wanted, id, upper)
      or level_of(made, id, lower) is some(below)
        and level_of(made, id, upper) is some(above)
        and (is_blended_before(made.streams(id), below, above)
          or made.reads_background(id)
            and below == 0
            and (above == 0
              or made.side_of(id, upper) == :beneath and wanted.layers[upper].is_solid))
  }

  prove selection.meet_on(wanted, id, lower, wanted.layers[upper].area)

  if driver.check(wanted) returns made
      and not is_left_out(made, wanted, id, lower)
      and not is_left_out(made, wanted, id, upper) {
    plan.levels_rise(made, wanted, id, lower, upper)
  }
}

spec fn is_left_out(made: Plan, wanted: Arrangement, id: MonitorId, layer: Size) -> Bool {
  not made.reads_background(id)
    and made.overlay_of(id, layer) is none
    and wanted.is_hidden(id, layer)
}

// A monitor's background is only off if one solid layer has every pixel of it. It's then none of
// the monitor's streams, which are all that the monitor holds blocks and bandwidth for.
pub proof fn background_is_only_off_if_filled(
  driver: Driver,
  wanted: Arrangement,
  id: MonitorId,
  monitor: Monitor,
) {
  require wanted.monitors[id] == monitor
  claim if driver.check(wanted) returns made and not made.reads_background(id) {
    any layer in wanted.layers {
      layer.is_solid
        and every x: Int, y: Int { not monitor.area().has(x, y) or layer.area.has(x, y) }
    }
  }

  claim if driver.check(wanted) returns made and not made.reads_background(id) {
    held = plan.setups_of(made)[id].footprint
    held.bandwidth == made.streams(id).sum(stream => Int(stream.drain))
      and held.blocks.count_ones() == made.streams(id).sum(stream => stream.share.count_ones())
      and every stream in made.streams(id) { stream.plane < max_overlays }
  }
}

// A pixel of the desktop, as one monitor shows it.
pub data Pixel { monitor: MonitorId, x: Int, y: Int }

// If the caller draws the backgrounds as the plan says, then each pixel looks as if all the layers
// had been drawn in order.
pub proof fn looks_as_if_in_order(driver: Driver, wanted: Arrangement, pixel: Pixel) {
  require is_shown(wanted, pixel)
  claim if driver.check(wanted) returns made {
    looks_right(made, wanted, pixel, wanted.layers.size)
  }

  if driver.check(wanted) returns made { right_so_far(made, wanted, pixel, wanted.layers.size) }
}

// Here and below, `end` leaves out the layers from that position up.
spec fn looks_right(made: Plan, wanted: Arrangement, pixel: Pixel, end: Size) -> Bool {
  background = if made.reads_background(pixel.monitor) {
    in_background(made, wanted, pixel, end)
  } else {
    []
  }

  blended = on_side(made, wanted, pixel, :beneath, end)
    + background
    + on_side(made, wanted, pixel, :above, end)
  seen(wanted, blended) == seen(wanted, in_order(wanted, pixel, end))
}

// Of some layers that are blended from the bottom up, those that can be seen.
spec fn seen(wanted: Arrangement, layers: [Int]) -> [Int] {
  top = layers.last() else return []
  if is_solid(wanted, top) { [top] } else { seen(wanted, layers[..layers.size - 1]) + [top] }
}

spec fn in_order(wanted: Arrangement, pixel: Pixel, end: Size) -> [Int] {
  if end == 0 { return [] }
  lower = in_order(wanted, pixel, end - 1)
  if is_at(wanted, end - 1, pixel) { lower + [end - 1] } else { lower }
}

spec fn on_side(made: Plan, wanted: Arrangement, pixel: Pixel, side: Side, end: Size) -> [Int] {
  if end == 0 { return [] }
  lower = on_side(made, wanted, pixel, side, end - 1)
  is_here = is_at(wanted, end - 1, pixel) and made.side_of(pixel.monitor, end - 1) == side
  if is_here { lower + [end - 1] } else { lower }
}

// It's drawn as README.md says.
spec fn in_background(made: Plan, wanted: Arrangement, pixel: Pixel, end: Size) -> [Int] {
  if end == 0 { return [] }
  lower = in_background(made, wanted, pixel, end - 1)
  if not is_at(wanted, end - 1, pixel) or wanted.is_hidden(pixel.monitor, end - 1) { return lower }
  match made.side_of(pixel.monitor, end - 1) {
    none => lower + [end - 1]
    some(:beneath) => []
    some(:above) => lower
  }
}

// If two plans give a monitor's background the same steps, then a pixel of it gets the same images
// in the same places. So a background that was drawn for one will do for the other.
pub proof fn same_steps_need_no_redraw(
  earlier: Plan,
  was: Arrangement,
  made: Plan,
  wanted: Arrangement,
  pixel: Pixel,
) {
  spec id = pixel.monitor

  require is_shown(was, pixel), is_shown(wanted, pixel)
  require steps(earlier, was, id, was.layers.size) == steps(made, wanted, id, wanted.layers.size)

  claim images(was, in_background(earlier, was, pixel, was.layers.size))
    == images(wanted, in_background(made, wanted, pixel, wanted.layers.size))

  steps_decide(earlier, was, pixel, was.layers.size)

  // The same goes for the later plan.
  steps_decide(made, wanted, pixel, wanted.layers.size)
}

// With no image, it clears its area.
data Step { area: Area, image: Image? }

// They're listed as README.md says.
spec fn steps(made: Plan, wanted: Arrangement, id: MonitorId, end: Size) -> [Step] {
  if end == 0 { return [] }
  lower = steps(made, wanted, id, end - 1)
  layer = wanted.layers.get(end - 1) else return lower
  side = made.side_of(id, end - 1)
  if side == :above or wanted.is_hidden(id, end - 1) or shown_part(wanted, id, end - 1) is none {
    return lower
  }

  lower + [Step { area: layer.area, image: if side == :beneath { none } else { layer.image } }]
}

spec fn images(wanted: Arrangement, layers: [Int]) -> [Step] {
  top = layers.last() else return []
  lower = images(wanted, layers[..layers.size - 1])
  layer = wanted.layers.get(top) else return lower
  lower + [Step { area: layer.area, image: layer.image }]
}

spec fn is_shown(wanted: Arrangement, pixel: Pixel) -> Bool {
  wanted.monitors[pixel.monitor] is some(monitor) and monitor.area().has(pixel.x, pixel.y)
}

spec fn is_at(wanted: Arrangement, at: Int, pixel: Pixel) -> Bool {
  wanted.layers.get(at) is some(layer) and layer.area.has(pixel.x, pixel.y)
}

spec fn is_solid(wanted: Arrangement, at: Int) -> Bool {
  wanted.layers.get(at) is some(layer) and layer.is_solid
}

// Whatever the driver is in the middle of, every monitor shows the last commit after four calls of
// `advance`, as long as the chip latches what it's been given before each.
pub fn finishes_changeover(edit driver: Driver) uses Registers {
  claim if all_had_latched() {
    every id in 0..3 { driver.is_showing(id) }
  }

  driver.advance()
  driver.advance()
  driver.advance()
  driver.advance()
}

// Registers that only store what's written. Each monitor may or may not have latched.
pub data Bank { values: [u32; register_count] }

Bank is Registers {
  fn read(self, address: Address) -> u32 { @values[address] }
  fn write(edit self, address: Address, value: u32) { @values[address] = value }
}

// The claim is here and not on the driver, where it would cover each caller's registers too.
pub fn commits_without_panic(edit driver: Driver, next: Plan, edit bank: Bank) {
  claim never panics
  claim terminates

  with Registers = edit bank {
    driver.advance()
    driver.commit(next) catch _ {}
  }
}

// In the time that any line takes, a stream's rate brings in every pixel that the line reads. Those
// are from the columns `first` to `last` of its image, which may be any that fall on the monitor.
pub proof fn rate_feeds_each_line(
  mode: Mode,
  image: Image,
  area: Area,
  line: Size,
  first: Size,
  last: Size,
) {
  require first <= last < image.width
  require is_on_monitor(mode, image, area, first), is_on_monitor(mode, image, area, last)

  spec rows = (line + 1) * image.height / area.height - line * image.height / area.height
  spec bytes = (last + 1 - first) * rows * image.format.bytes_per_pixel
  claim bytes * mode.pixel_clock
    <= queue.rate_on(mode, image, area.x, area.width, area.height) * mode.total_width * 1000

  hidden = max(-area.x, 0)
  shown = min(area.width, mode.width - area.x) - hidden
  queue.rate_covers(mode, image, area, hidden, shown, first, last, rows)
}

// Some of a column of the image is between the monitor's edges, once it's scaled.
spec fn is_on_monitor(mode: Mode, image: Image, area: Area, column: Int) -> Bool {
  left = area.x * image.width + column * area.width
  left + area.width > 0 and left < mode.width * image.width
}

// One microsecond: whether memory would like to pause, and how many bytes the monitor takes.
pub data Tick { wants_pause: Bool, needed: u32 }

// The length of memory's latest pause, and of the service since then, counted up to a recovery.
pub data Memory { paused: Size, served: Size }

// Runs a queue that has the driver's threshold and share, and returns whether it never ran dry.
pub fn outlasts_pauses(chip: Chip, drain: u32, level: Size, ticks: [Tick]) -> Bool {
  require every tick in ticks { tick.needed <= drain }
  require level >= queue.demand(chip, drain).threshold
  claim result

  demand = queue.demand(chip, drain)
  capacity = demand.blocks * chip.block_bytes
  var fifo = Fifo { capacity, threshold: u32(demand.threshold), level }
  var memory = Memory { paused: 0, served: chip.recovery }
  stays_fed(chip, drain, edit fifo, edit memory, ticks)
}

// The same for a whole frame of any stream that `check` may return. Its queue starts empty, with
// memory at any point of a pause or a recovery. `blank` says when memory would like to pause in
// the blank lines, whose first microsecond may be shared with the frame before.
pub fn outlasts_frame(
  chip: Chip,
  setup: Setup,
  level: Size,
  edit memory: Memory,
  blank: [Bool],
  ticks: [Tick],
) -> Bool {
  require level < setup.streams().size, memory.paused <= chip.pause, memory.served <= chip.recovery
  require every tick in ticks { tick.needed <= setup.streams()[level].drain }
  proved require setup.is_provided_for(chip)
  proved require setup.mode is some(mode) and blank.size >= queue.blanking(mode) - 1
  claim result

  Stream { drain, threshold, share, .. } = setup.streams()[level]
  refill = refill_rate(chip, drain)
  var fifo = Fifo { capacity: share.count_ones() * chip.block_bytes, threshold }
  prove threshold == drain * (chip.pause + 1) and fifo.capacity >= threshold
  prove refill * chip.recovery >= threshold and refill * (chip.pause + 1) >= threshold

  // Memory can't pause twice without a whole recovery in between, and that fills the queue.
  spec var served = 0
  for done, wants_pause in blank {
    invariant fifo.level >= min(threshold, served * refill)
    invariant served >= chip.recovery
      or served == done
      or done - served <= memory.paused and memory.served <= served

    is_paused = memory.tick(chip, wants_pause)
    _ = fifo.tick(if is_paused { 0 } else { refill }, 0)
    spec served += Int(not is_paused)
  }

  // Either is enough to reach the threshold.
  prove served >= chip.recovery or served >= chip.pause + 1
  stays_fed(chip, drain, edit fifo, edit memory, ticks)
}

fn stays_fed(chip: Chip, drain: u32, edit fifo: Fifo, edit memory: Memory, ticks: [Tick]) -> Bool {
  proved require fifo.threshold == drain * (chip.pause + 1)
  proved require fifo.level >= fifo.threshold, fifo.capacity >= fifo.threshold
  proved require memory.paused <= chip.pause, memory.served <= chip.recovery
  proved require every tick in ticks { tick.needed <= drain }
  claim result

  refill = refill_rate(chip, drain)
  for tick in ticks {
    invariant memory.paused <= chip.pause and memory.served <= chip.recovery
    invariant fifo.level >= min(
      drain * chip.pause,
      drain * (chip.pause - memory.paused) + memory.served * (refill - drain),
    )

    is_paused = memory.tick(chip, tick.wants_pause)
    if not fifo.tick(if is_paused { 0 } else { refill }, tick.needed) { return false }
  }

  true
}

// Returns whether memory pauses, which it does whenever it wants to and the chip's limits let it.
fn Memory.tick(edit self, chip: Chip, wants_pause: Bool) -> Bool {
  if @served == chip.recovery { @paused = 0 }
  is_paused = wants_pause and (@served == 0 or @served == chip.recovery) and @paused < chip.pause
  if is_paused {
    @paused += 1
    @served = 0
  } else {
    @served = min(@served + 1, chip.recovery)
  }

  is_paused
}
