// Which registers a commit writes, and in which frame they take effect.

import ../../helpers { cursor, desk, desk_4k, film, game, stretched_film, video, window }
import ../../registers { MonitorRegister, PlaneRegister, Registers }
import ../support/outcomes { lifted_by, sides, total_drain }
import ../support/rig { started }

test "moving the cursor writes its position and one update, and standing still writes nothing" {
  var rig = started(desk([video(2000, 0), cursor(0, 0)]))
  earlier = rig.simulator.writes
  moved = desk([video(2000, 0), cursor(5, 5)])
  rig.show(moved)
  expect rig.showing() == [false, true, true]
  rig.run(17)
  rig.show(moved)
  expect rig.simulator.writes == earlier + 2 and rig.showing() == [true, true, true]
}

test "moving the cursor leaves the other layers alone, whichever overlays the monitor had before" {
  var rig = started(desk([video(0, 0)]))
  busy = window(0, 0, 400, 400, :moving(60))
  rig.show(desk([busy, cursor(0, 0)]))
  rig.run(17)
  earlier = rig.simulator.writes
  rig.show(desk([busy, cursor(5, 5)]))
  expect rig.simulator.writes == earlier + 2
}

test "a cursor that moves over the edge also gets a new drain and threshold" {
  var rig = started(desk([cursor(0, 400)]))
  expect rig.driver.check(desk([cursor(0, 400)])).streams(0)[1].drain == 18
  earlier = Registers.write.calls.size
  rig.show(desk([cursor(-32, 400)]))
  expect Registers.write.calls[earlier..].map(call => (call.args.address, call.args.value)) == [
    (PlaneRegister.position.of(0), 400 * 0x1_0000 + 0xffe0),
    (PlaneRegister.drain.of(0), 9),
    (PlaneRegister.threshold.of(0), 189),
    (MonitorRegister.update.of(0), 1),
  ]
}

test "a change in a film's rate doesn't rewrite the next monitor" {
  var wanted = desk_4k([
    stretched_film(),
    window(4040, 700, 200, 100, :moving(24)),
    window(3840, 0, 3840, 2000, :moving(60)),
    cursor(700, 400),
  ])

  var rig = started(wanted)
  expect lifted_by(rig.driver.check(wanted), wanted) == [0, 1, 2, 3]
  earlier = rig.simulator.writes
  wanted.layers[0].motion = :moving(60)
  rig.show(wanted)
  expect rig.simulator.writes == earlier
}

test "a film changes sides at its monitor's next frame, and the others aren't written to" {
  bare = desk([film(), cursor(700, 400)])
  covered = desk([film(), window(600, 300, 400, 300), cursor(700, 400)])
  expect sides(bare) == [:above, :above] and sides(covered) == [:beneath, none, :above]

  var rig = started(bare)
  earlier = rig.simulator.writes
  rig.show(covered)
  expect rig.simulator.writes == earlier + 2 and rig.showing() == [false, true, true]
  rig.run(15)
  expect rig.simulator.images_at(0, 700, 400) == [1000, 5, 1]
  rig.run(1)
  expect rig.simulator.images_at(0, 700, 400) == [5, 1000, 1]
  expect rig.simulator.writes == earlier + 2 and rig.showing() == [true, true, true]
}

test "a background comes on and goes off at its monitor's next frame, and the others aren't written to" {
  full_screen = desk_4k([game(), cursor(700, 400)])
  var rig = started(full_screen)
  windowed = rig.driver.check(desk_4k([game(0, 0, 1920, 1080), cursor(700, 400)]))
  expect total_drain(windowed) == 7203
  rig.commit(windowed)
  expect rig.showing() == [false, true, true]
  rig.run(15)
  expect rig.simulator.images_at(0, 0, 0) == [3]
  rig.run(1)
  expect rig.simulator.images_at(0, 0, 0) == [1000, 3] and rig.showing() == [true, true, true]

  rig.show(full_screen)
  expect rig.showing() == [false, true, true]
  rig.run(16)
  expect rig.simulator.images_at(0, 0, 0) == [1000, 3]
  rig.run(1)
  expect rig.simulator.images_at(0, 0, 0) == [3] and rig.showing() == [true, true, true]
  rig.run(17)
}
