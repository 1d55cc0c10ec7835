import ../helpers { cursor, desk, video, window }
import ../model/arrangement { Mode }
import ../samples { full_hd_60, sample_chip }
import ./setup { Footprint }

fn from_idle(wanted: Arrangement, hardware: Chip = sample_chip) -> Plan {
  make(Frozen.of(hardware), [Footprint {}; 3], wanted, changeover.nothing_lingers)
}

test "overlays are stacked in the order of their layers, and not of their rank" {
  made = from_idle(desk([video(0, 0), window(100, 100), cursor(120, 120)]))
  expect [0, 1, 2].map(layer => made.overlay_of(0, layer)) == [2, 1, 0]
  expect made.setups[0].streams().map(stream => stream.plane) == [8, 2, 1, 0]
}

test "a video that spans two monitors gets an overlay on each" {
  made = from_idle(desk([video(1820, 7)]))
  expect [0, 1, 2].map(monitor => made.overlay_of(monitor, 0)) == [3, 2, none]
  expect made.setups[1].streams()[1].area == Area { x: -100, y: 7, width: 400, height: 400 }
}

test "each stream gets its own threshold and blocks" {
  made = from_idle(desk([cursor(0, 0)]))
  shares = made.setups.flat_map(each => each.streams().map(s => (s.drain, s.threshold, s.share)))
  expect shares
    == [(519, 10_899, 0xf), (18, 378, 0x30), (519, 10_899, 0x3c0), (519, 10_899, 0x3c00)]
}

test "backgrounds may use all of the budget and the queue, and no more" {
  expect from_idle(desk([]), Chip { ..sample_chip, budget: 1557, blocks: 12 }) succeeds
  expect from_idle(desk([]), Chip { ..sample_chip, budget: 1556 }) fails :over_budget(1557)
  expect from_idle(desk([]), Chip { ..sample_chip, blocks: 11 }) fails :queue_too_small(12)
}

test "a mode with too little blanking is refused" {
  var wanted = desk([])
  wanted.monitors[1] = Monitor { mode: Mode { ..full_hd_60, total_height: 1082 }, background: 0 }
  expect from_idle(wanted) fails :blanking_too_short(1)
}

test "a monitor that's off takes nothing, even if a layer is where it was" {
  var wanted = desk([cursor(0, 0)])
  wanted.monitors[0] = none
  expect from_idle(wanted).setups[0].footprint == Footprint {}
  expect not from_idle(wanted).reads_background(0)
}
