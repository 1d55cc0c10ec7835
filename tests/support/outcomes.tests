// Short summaries of a plan. Those that take an arrangement ask a new driver for it.

import ../../planes { Arrangement, Chip, Driver, MonitorId, Plan, Side }
import ../../samples { sample_chip }

pub fn sides(
  wanted: Arrangement,
  monitor: MonitorId = 0,
  hardware: Chip = sample_chip,
) -> List<Side?> {
  made = Driver(hardware).check(wanted)
  List.filled_by(wanted.layers.size, layer => made.side_of(monitor, layer))
}

pub fn backgrounds_read(wanted: Arrangement, hardware: Chip = sample_chip) -> List<Bool> {
  made = Driver(hardware).check(wanted)
  [0, 1, 2].map(id => made.reads_background(id))
}

// The layers that a new driver lifts, the monitors whose backgrounds are off, and the total drain.
pub fn outcome(wanted: Arrangement, hardware: Chip = sample_chip) -> (List<Int>, List<Int>, Int) {
  made = Driver(hardware).check(wanted)
  (
    lifted_by(made, wanted),
    [0, 1, 2].filter(id => not made.reads_background(id)),
    total_drain(made),
  )
}

// The layers that have an overlay on any monitor.
pub fn lifted_by(made: Plan, wanted: Arrangement) -> List<Int> {
  var lifted = List<Int>()
  for at in 0..wanted.layers.size {
    if [0, 1, 2].any(id => made.overlay_of(id, at) is not none) { lifted.push(at) }
  }

  lifted
}

pub fn total_drain(made: Plan) -> Int {
  [0, 1, 2].sum(id => made.streams(id).sum(stream => Int(stream.drain)))
}
