// The driver's tests rely on the simulator to notice mistakes, so these make each one on purpose.

import ./driver/queue { Demand }
import ./driver/setup { PlaneId, Setup }
import ./driver/writer { Writer }
import ./model/arrangement { Image }
import ./samples { full_hd_60, sample_chip }

const frame = 16_667
const screen = Area { x: 0, y: 0, width: 1920, height: 1080 }
const enough = Demand { drain: 519, threshold: 519 * 21, blocks: 4 }

fn plain(monitor: MonitorId, pool: u64, demand: Demand = enough) -> Setup {
  var setup = Setup(full_hd_60)
  image = Image { address: 1, width: 1920, height: 1080 }
  setup.add(background_plane(monitor), image, screen, demand, pool)
  setup
}

fn with_square(
  take setup: Setup,
  overlay: PlaneId,
  pool: u64,
  side: Int = 64,
  is_beneath: Bool = false,
) -> Setup {
  image = Image { address: u32(10 + overlay), width: 64, height: 64 }
  setup.add(
    overlay,
    image,
    Area { x: -8, y: -8, width: side, height: side },
    enough,
    pool,
    is_beneath,
  )
  setup
}

fn fault_after(setups: [Setup], chip: Chip = sample_chip) -> Fault? {
  var simulator = Simulator(chip), writer = Writer()
  for monitor, setup in setups {
    with Registers = edit simulator { writer.load(monitor, setup) }
    simulator.run(1)
  }

  simulator.run(2 * frame)
  simulator.fault
}

test "sound setups run without a fault" {
  expect fault_after([with_square(plain(0, 0xf), 0, 0xf0), plain(1, 0xf00)]) is none
}

test "each broken rule is noticed" {
  first = with_square(plain(0, 0xf), 0, 0xf0)
  expect fault_after([first, plain(1, 0x780)]) == :block_shared
  expect fault_after([first], Chip { ..sample_chip, blocks: 7 }) == :block_outside_memory
  expect fault_after([first, with_square(plain(1, 0xf00), 0, 0xf000)]) == :overlay_shared
  expect fault_after([with_square(plain(0, 0xf), 0, 0xf0, side: 65)]) == :overlay_unable
  expect fault_after([first], Chip { ..sample_chip, budget: 1037 }) == :over_budget
  expect fault_after([with_square(plain(0, 0xf), 4, 0xf0)]) == :invalid_registers
}

test "a queue runs dry if its threshold, its share or its rate is too small" {
  demand = each(
    Demand { ..enough, threshold: 519 * 15 },
    Demand { ..enough, blocks: 2 },
    Demand { ..enough, drain: 500 },
  )
  expect fault_after([plain(0, 0xf, demand)]) == :queue_ran_dry
}

test "a setup shows from the next frame, and can't be changed while it waits" {
  var simulator = Simulator(sample_chip), writer = Writer()
  with Registers = edit simulator { writer.load(0, plain(0, 0xf)) }
  simulator.run(1)
  stacked = with_square(with_square(plain(0, 0xf), 3, 0xf0), 1, 0xf00)
  with Registers = edit simulator { writer.load(0, stacked) }
  simulator.run(frame - 1)
  expect simulator.images_at(0, 55, 55) == [1]
  simulator.run(1)
  expect simulator.images_at(0, 55, 55) == [1, 13, 11] and simulator.images_at(0, 56, 55) == [1]

  with Registers = edit simulator { writer.load(0, stacked) }
  expect simulator.fault is none
  with Registers = edit simulator { Registers.write(PlaneRegister.position.of(3), 0) }
  expect simulator.fault == :write_before_latch
}

test "the overlays beneath are blended first, and each side is in the order of the stack" {
  var simulator = Simulator(sample_chip), writer = Writer(), setup = plain(0, 0xf)
  for overlay, is_beneath in [false, true, false, true] {
    setup = with_square(setup, 3 - overlay, 0xffff0, is_beneath: is_beneath)
  }

  with Registers = edit simulator { writer.load(0, setup) }
  simulator.run(frame)
  expect simulator.images_at(0, 0, 0) == [12, 10, 1, 13, 11] and simulator.fault is none

  with Registers = edit simulator {
    writer.load(0, setup)
    Registers.write(PlaneRegister.beneath.of(3), 1)
  }

  expect simulator.fault == :write_before_latch
}

test "only an overlay can go beneath, and only on a chip that says so" {
  sunk = with_square(plain(0, 0xf), 0, 0xf0, is_beneath: true)
  expect fault_after([sunk], Chip { ..sample_chip, can_show_beneath: false }) == :invalid_registers

  var setup = Setup(full_hd_60)
  image = Image { address: 1, width: 1920, height: 1080 }
  setup.add(background_plane(0), image, screen, enough, 0xf, is_beneath: true)
  expect fault_after([setup]) == :invalid_registers
}

// The background's registers still name its old blocks, and the budget only covers one stream.
test "a background that's off isn't blended, and takes no blocks and no bandwidth" {
  var simulator = Simulator(Chip { ..sample_chip, budget: 519 }), writer = Writer()
  with Registers = edit simulator { writer.load(0, plain(0, 0xf)) }
  simulator.run(1)
  with Registers = edit simulator { writer.load(0, with_square(Setup(full_hd_60), 0, 0xf)) }
  simulator.run(frame - 1)
  expect simulator.images_at(0, 0, 0) == [1]
  simulator.run(1)
  expect simulator.images_at(0, 0, 0) == [10] and simulator.images_at(0, 56, 0) == []
  simulator.run(frame)
  expect simulator.fault is none
}

test "a background's switch takes only 0 or 1, and can't be changed while it waits" {
  var simulator = Simulator(sample_chip), writer = Writer()
  is_late = each(false, true)
  with Registers = edit simulator {
    if not is_late { Registers.write(MonitorRegister.background_off.of(0), 2) }
    writer.load(0, plain(0, 0xf))
    if is_late { Registers.write(MonitorRegister.background_off.of(0), 1) }
  }

  simulator.run(1)
  expect simulator.fault == if is_late { :write_before_latch } else { :invalid_registers }
}
