// Which layers are lifted when they compete, and what a try may spend.

import ../../helpers {
  at_rate, cursor, desk, desk_4k, full_film, game, solid, stretched_film, video, window,
}
import ../../planes { Chip, Driver, Motion, Side }
import ../../samples { sample_chip }
import ../support/bench { Bench }
import ../support/outcomes { backgrounds_read, outcome, sides, total_drain }
import ../support/rig { started }

test "on monitors that mirror each other, a tie goes to the first" {
  var wanted = desk([window(100, 100, 1280, 720, :moving(30), :yuyv), cursor(700, 400)])
  for edit slot in wanted.monitors {
    if edit slot is some(monitor) { monitor.x = 0 }
  }

  made = Driver(sample_chip).check(wanted)
  expect [0, 1, 2].map(id => made.overlay_of(id, 1)) == [0, 1, 2]
  expect [0, 1, 2].map(id => made.overlay_of(id, 0)) == [3, none, none]
  expect total_drain(made) == 1784
}

test "an overlay beneath counts toward the budget" {
  bars = [window(0, 1800, 3840, 120), window(0, 2040, 3840, 120)]
  var wanted = desk_4k([at_rate(game(), 30)] + bars)
  expect [0, 1, 2].all(id => sides(wanted, id) == [none, none, none])

  wanted.layers[0].image.format = :yuyv
  expect sides(wanted) == [:beneath, none, none]
  var rig = started(wanted)
  made = rig.driver.check(wanted)
  expect total_drain(made) == 7168
  rig.run(35)
}

test "a film that fits doesn't lose its overlay to a video that gets none" {
  motion = each<Motion>(:moving(60), :still)
  wanted = desk_4k([
    stretched_film(),
    window(100, 700, 200, 100, :moving(60)),
    solid(window(3840, 0, 2560, 2000, :moving(60))),
    window(7680, 0, 1920, 1080, motion, :yuyv),
    cursor(700, 400),
  ])

  expect outcome(wanted) == ([0, 1, 2, 4], [0], 6116)
}

test "what a background saves goes to the layers that are tried later, and not to earlier ones" {
  (rate, side, drain) = each<(u16, Side?, Int)>((24, :above, 7168), (60, none, 5120))
  other = window(3840, 0, 3840, 2000, :moving(rate))
  wanted = desk_4k([full_film(), other])
  expect sides(wanted, 0) == [:above, none] and sides(wanted, 1) == [none, side]
  expect backgrounds_read(wanted) == [false, true, true]
  expect total_drain(Driver(sample_chip).check(wanted)) == drain
}

test "the blocks that a background saves count too" {
  hardware = Chip { ..sample_chip, blocks: 36 }
  expect sides(desk_4k([game()]), 0, hardware) == [:above]
}

// The other layer is tried while the video still has to be drawn.
test "a background saves nothing until the last layer over its film is lifted" {
  hardware = Chip { ..sample_chip, overlays: List.filled(2, sample_chip.overlays[3]) }
  other = window(3840, 0, 3840, 2000, :moving(24))
  wanted = desk_4k([full_film(), video(100, 100), other])
  expect sides(wanted, 0, hardware) == [:above, :above, none]
  expect backgrounds_read(wanted, hardware) == [false, true, true]
}

test "a window over a film fits, as lifting it switches the background off" {
  wanted = desk_4k([full_film(), window(0, 0, 3840, 2000, :moving(24))])
  expect outcome(wanted) == ([0, 1], [0], 7168)
}

test "the 64th layer in rank is tried, and the 65th isn't" {
  // The window above the videos is too large for any overlay.
  blocked = each(63, 64)
  layers = List.filled(blocked, video(0, 0)) + [window(-4000, 0, 5000, 5000), video(2000, 0, 200)]
  var bench = Bench(sample_chip)
  expect bench.show(desk(layers)).map(part => part.layer) == if blocked == 63 { [64] } else { [] }
}

test "hidden layers count among the 64" {
  hidden = each(63, 64)
  layers = List.filled(hidden, video(0, 0)) + [solid(window(0, 0)), video(2000, 0, 200)]
  var bench = Bench(sample_chip)
  expect bench.show(desk(layers)).map(part => part.layer) == if hidden == 63 { [64] } else { [] }
}
