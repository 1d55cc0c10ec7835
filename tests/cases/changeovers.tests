// When one monitor has to wait for another, and when a commit is busy or stale.

import ../../helpers { cursor, desk, desk_4k, full_film, mixed_desk, video, window }
import ../../planes { Arrangement, Chip, Driver, Monitor }
import ../../samples { sample_chip, ultra_hd_60 }
import ../support/rig { started }

test "an overlay only moves to another monitor once the first has let go of it" {
  var rig = started(desk([video(2000, 0, 1000)]))
  rig.show(desk([video(0, 0, 1000)]))
  expect rig.show(desk([])) fails :busy
  rig.run(17)
  expect rig.showing() == [false, true, true]
  expect rig.simulator.images_at(0, 0, 0) == [1000] and rig.simulator.images_at(1, 80, 0) == [1001]
  rig.run(17)
  expect rig.simulator.images_at(0, 0, 0) == [1000, 2]
}

test "a monitor that's switched off leaves its blocks and bandwidth to the others" {
  var rig = started(desk([]), Chip { ..sample_chip, blocks: 12, budget: 2048 })
  rig.show(Arrangement { monitors: [Monitor { mode: ultra_hd_60, background: 7 }, none, none] })
  rig.run(2 * 17)
  expect rig.showing() == [true, true, true]
  expect [0, 1, 2].map(monitor => rig.simulator.images_at(monitor, 0, 0)) == [[7], [], []]
}

test "a background waits to come on until another monitor has given back its bandwidth" {
  other = window(3840, 0, 3840, 2000, :moving(24))
  var rig = started(desk_4k([full_film(), other]))
  rig.show(desk_4k([]))
  rig.run(17)
  expect rig.showing() == [false, true, true] and rig.simulator.images_at(0, 0, 0) == [5]
  rig.run(17)
  expect rig.showing() == [true, true, true] and rig.simulator.images_at(0, 0, 0) == [1000]
}

// The second monitor can't free its bandwidth until the first gives it an overlay. If the third
// took the spare bandwidth while the first was still latching, all would wait for good.
test "a monitor doesn't take the bandwidth that an earlier one is counting on" {
  large = window(2000, 0, 1000, 1000, :moving(60))
  var rig = started(desk([video(0, 0, 1000), large]), Chip { ..sample_chip, budget: 1935 })
  rig.show(desk([video(1, 0, 1000), large]))
  rig.show(desk([
    window(0, 0, 400, 400, :moving(60)),
    video(2000, 0, 1000),
    window(4000, 0, 256, 256, :moving(60)),
  ]))
  rig.run(4 * 17)
  expect rig.showing() == [true, true, true]
  expect rig.simulator.images_at(1, 80, 0) == [1001, 2]
    and rig.simulator.images_at(2, 160, 0) == [1002, 6]
}

test "a fast monitor doesn't wait for a slow one, even if that has two changes to catch up on" {
  var rig = started(mixed_desk(2, [video(0, 0), cursor(4000, 0)]))
  for step in 1..=2 {
    rig.show(mixed_desk(2, [video(step, 0), cursor(4000 + step, 0)]))
    rig.run(7)
    expect rig.showing() == [false, true, true]
  }

  // Only a third change to the slow one has to wait.
  expect rig.show(mixed_desk(2, [video(3, 0), cursor(4003, 0)])) fails :busy
  earlier = rig.simulator.writes
  rig.show(mixed_desk(2, [video(2, 0), cursor(4003, 0)]))
  expect rig.simulator.writes == earlier + 2
  rig.run(2 * 17)
  expect rig.showing() == [true, true, true]
}

test "a fast monitor changes at each of its frames, if a slow one is only changed once it's showing" {
  var rig = started(mixed_desk(2, [video(0, 0), cursor(4000, 0)])), slow_step = 0
  for step in 1..=24 {
    if rig.driver.is_showing(0) { slow_step += 1 }
    rig.show(mixed_desk(2, [video(slow_step, 0), cursor(4000 + step, 0)]))
    rig.run(7)
    expect rig.driver.is_showing(2)
  }

  // The slow monitor changes at each of its own frames too, and has ten in that time.
  expect slow_step == 10
}

test "a window opens at a fast monitor's next frame, while a slow one is letting go of a video" {
  (opened, overlay) = each(
    (window(2000, 100, 800, 600, :moving(144)), 1),
    (window(2000, 100, 1280, 720, :moving(144), :yuyv), 3),
  )
  var rig =
    started(mixed_desk(1, [window(100, 100, 1280, 720, :moving(24), :yuyv), cursor(2500, 900)]))
  rig.show(mixed_desk(1, [cursor(2500, 900)]))
  rig.run(1)
  expect rig.showing() == [false, true, true]

  made = rig.driver.check(mixed_desk(1, [opened, cursor(2500, 900)]))
  earlier = rig.simulator.writes
  rig.commit(made)
  expect rig.simulator.writes > earlier and made.overlay_of(1, 0) == overlay
  rig.run(7)
  expect rig.showing() == [false, true, true] and rig.simulator.images_at(1, 80, 100) == [1001, 6]
  rig.run(1)
  expect rig.show(mixed_desk(1, [opened, cursor(2510, 900)])) succeeds
}

test "a commit only overtakes one that's waiting if it can be written at once" {
  var rig = started(desk([video(2000, 0, 1000)]))
  expect rig.driver.check(desk([video(2000, 0, 1000)])).overlay_of(1, 0) == 3
  expect rig.monitors_written_for(desk([video(0, 0, 1000)])) == [1]

  earlier = rig.simulator.writes
  expect rig.show(desk([video(4000, 0, 1000)])) fails :busy
  expect rig.simulator.writes == earlier

  expect rig.monitors_written_for(desk([video(0, 0, 1000), cursor(4000, 400)])) == [2]
  rig.run(2 * 17)
  expect rig.showing() == [true, true, true]
  expect rig.simulator.images_at(0, 0, 0) == [1000, 2]
  expect rig.simulator.images_at(1, 80, 0) == [1001]
  expect rig.simulator.images_at(2, 160, 400) == [1002, 1]
}

test "a plan is refused after a commit that it didn't know of, or on another chip" {
  var rig = started(desk([]))
  outdated = rig.driver.check(desk([cursor(0, 0)]))
  rig.show(desk([cursor(2000, 0)]))
  expect rig.commit(outdated) fails :stale

  var other = Driver(Chip { ..sample_chip, pause: 21 })
  expect other.commit(Driver(sample_chip).check(desk([]))) fails :stale
}

test "a plan isn't stale after a commit that leaves what each monitor holds as it was" {
  var rig = started(desk([cursor(700, 400)]))
  plans = [rig.driver.check(desk([cursor(710, 400)])), rig.driver.check(desk([cursor(720, 400)]))]
  for made in plans {
    earlier = rig.simulator.writes
    expect rig.commit(made) succeeds
    rig.run(17)
    expect rig.simulator.writes == earlier + 2 and rig.showing() == [true, true, true]
  }
}
