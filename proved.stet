// This file is only here for its proofs.

import ./driver/plan { level_of }
import ./driver/queue
import ./hardware/fifo { Fifo, refill_rate }
import ./model/chip { Chip }
import ./planes { Arrangement, Driver, MonitorId }

// Where two layers share a pixel of a monitor, the upper one is blended later, unless the caller
// draws both in the background.
pub proof fn upper_is_on_top(
  driver: Driver,
  wanted: Arrangement,
  id: MonitorId,
  lower: Size,
  upper: Size,
  x: Int,
  y: Int,
) {
  require lower < upper < wanted.layers.size
  require wanted.layers[lower].area.has(x, y), wanted.layers[upper].area.has(x, y)
  require wanted.monitors[id] is some(monitor) and monitor.area().has(x, y)
  claim if driver.check(wanted) returns made {
    level_of(made, id, lower) is some(below)
      and level_of(made, id, upper) is some(above)
      and (below < above or below == above == 0)
  }

  if driver.check(wanted) returns made { plan.levels_rise(made, wanted, id, lower, upper) }
}

// One microsecond: whether memory would like to pause, and how many bytes the monitor takes.
pub data Tick { wants_pause: Bool, needed: u32 }

// Runs a queue that has the driver's threshold and share, and returns whether it never ran dry.
// Memory pauses whenever it wants to and the chip's limits let it.
pub fn outlasts_pauses(chip: Chip, drain: u32, level: Size, ticks: [Tick]) -> Bool {
  require every tick in ticks { tick.needed <= drain }
  require level >= queue.demand(chip, drain).threshold
  claim result

  demand = queue.demand(chip, drain)
  refill = refill_rate(chip, drain)
  capacity = demand.blocks * chip.block_bytes
  var fifo = Fifo { capacity, threshold: u32(demand.threshold), level }

  // The length of the latest pause, and of the service since then, counted up to a recovery.
  var paused = 0, served: Int = chip.recovery
  for tick in ticks {
    invariant 0 <= paused <= chip.pause and 0 <= served <= chip.recovery
    invariant fifo.level
      >= min(drain * chip.pause, drain * (chip.pause - paused) + served * (refill - drain))

    if served == chip.recovery { paused = 0 }
    is_paused =
      tick.wants_pause and (served == 0 or served == chip.recovery) and paused < chip.pause
    if is_paused {
      paused += 1
      served = 0
    } else {
      served = min(served + 1, chip.recovery)
    }

    if not fifo.tick(if is_paused { 0 } else { refill }, tick.needed) { return false }
  }

  true
}
