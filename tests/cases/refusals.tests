// When an arrangement is refused, and for which reason.

import ../../helpers { desk, desk_4k, full_film }
import ../../planes { Chip, Driver, Mode, Monitor }
import ../../samples { sample_chip, ultra_hd_60 }
import ../support/rig { started }

test "an arrangement that's over the budget is refused without touching a register" {
  var rig = started(desk([]))
  earlier = rig.simulator.writes
  too_fast = Mode { ..ultra_hd_60, pixel_clock: 2 * ultra_hd_60.pixel_clock }
  expect rig.show(desk([], too_fast)) fails :over_budget(12_288)
  expect rig.simulator.writes == earlier
}

test "a refusal still counts a background that would be off" {
  var rig = started(desk_4k([full_film()])), wanted = desk_4k([full_film()])
  earlier = rig.simulator.writes
  at_120 = Mode { ..ultra_hd_60, pixel_clock: 2 * ultra_hd_60.pixel_clock }
  wanted.monitors[0] = Monitor { mode: at_120, background: 1000 }
  expect rig.show(wanted) fails :over_budget(8192)
  expect rig.simulator.writes == earlier
}

test "of several reasons to refuse, the budget comes first, then the queue, and then the blanking" {
  var wanted = desk([])
  for id in [1, 2] {
    if edit wanted.monitors[id] is some(monitor) { monitor.mode.total_height = 1082 }
  }

  expect Driver(Chip { ..sample_chip, budget: 1556, blocks: 11 }).check(wanted) fails :over_budget(
    1557
  )
  expect Driver(Chip { ..sample_chip, budget: 1557, blocks: 11 })
    .check(wanted) fails :queue_too_small(12)
  expect Driver(Chip { ..sample_chip, budget: 1557, blocks: 12 })
    .check(wanted) fails :blanking_too_short(1)
}
