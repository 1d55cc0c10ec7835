// The driver at the limits of its chips and desktops. Each rule's own cases are in tests/cases/.

import ./helpers { cursor, desk_4k, video, window }
import ./samples { sample_chip }
import ./simulator { Simulator }
import ./tests/support/rig { Rig, started }

test "three 4K monitors play a video through the longest pauses" {
  var rig = started(desk_4k([window(0, 0), video(50, 50, 1600), cursor(99, 99)]))
  rig.run(35)
  expect rig.simulator.images_at(0, 100, 100) == [1000, 2, 1]
}

test "the largest monitors and layers work at the far corner of the desktop" {
  side = 16_384
  far = (1 << 31) - 1
  overlays = List.filled(8, Overlay { max_width: side, max_height: side, min_scale: 0 })
  hardware = Chip { ..sample_chip, overlays, block_bytes: 1 << 20, budget: u32.max_value() }
  mode = Mode {
    width: side,
    height: side,
    total_width: side,
    total_height: side + 50,
    pixel_clock: 16_777_215,
  }

  layers = List.filled_by(8, at => {
    corner = if at == 0 { far - side + 1 } else { far }
    window(corner, corner, side, side, :moving(65_535), address: u32(at))
  })

  var rig = started(
    Arrangement { monitors: [none, none, Monitor { mode, background: 9, x: far, y: far }], layers },
    hardware,
  )
  rig.run(17)
  expect rig.simulator.images_at(2, 0, 0) == [9, 0, 1, 2, 3, 4, 5, 6, 7]
  expect rig.simulator.images_at(2, side - 1, side - 1) == [9, 1, 2, 3, 4, 5, 6, 7]
}

test "any arrangement on any chip is either refused or shown without a fault" (
  hardware: Chip,
  wanted: Arrangement,
) {
  var rig = Rig { driver: Driver(hardware), simulator: Simulator(hardware) }
  plan = rig.driver.check(wanted) catch _ { return }
  rig.commit(plan)
  rig.run(1)
  expect rig.showing() == [true, true, true]
}
