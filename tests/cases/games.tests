// A solid layer that fills its monitor is tried alone, and then with all that's over it.

import ../../helpers { at_rate, cursor, desk, desk_4k, full_film, game, video, window }
import ../../planes { Arrangement, Chip, Layer }
import ../../samples { sample_chip }
import ../support/outcomes { backgrounds_read, outcome, sides, total_drain }
import ../support/rig { started }

fn game_and_cursor(layer: Layer = game()) -> Arrangement { desk_4k([layer, cursor(700, 400)]) }

fn notice(y: Int) -> Layer { window(3400, y, 400, 100) }

test "a full-screen game is lifted, as it fits without its monitor's background" {
  hardware = Chip { ..sample_chip, can_show_beneath: each(true, false) }
  wanted = game_and_cursor()
  expect sides(wanted, 0, hardware) == [:above, :above]
  expect backgrounds_read(wanted, hardware) == [false, true, true]

  var rig = started(wanted, hardware)
  made = rig.driver.check(wanted)
  expect made.streams(0).map(stream => stream.drain) == [2048, 35] and total_drain(made) == 6179
  rig.run(35)
  expect rig.simulator.images_at(0, 700, 400) == [3, 1] and rig.simulator.images_at(0, 0, 0) == [3]
}

test "a game stays in the background if it isn't solid, misses a row or is still" {
  layer = each(Layer { ..game(), is_solid: false }, game(0, 1), Layer { ..game(), motion: :still })
  wanted = game_and_cursor(layer)
  expect sides(wanted) == [none, :above] and backgrounds_read(wanted) == [true, true, true]
}

test "a film and a cursor that only fit together are both lifted" {
  tight = Chip { ..sample_chip, budget: 6150 }
  expect outcome(game_and_cursor(full_film()), tight) == ([0, 1], [0], 5155)
}

test "a game is lifted with a video that's over it" {
  wanted = desk_4k([game(), video(100, 100), cursor(700, 400)])
  expect sides(wanted) == [:above, :above, :above]
  expect backgrounds_read(wanted) == [false, true, true]
}

test "a still window over a game isn't lost, whether or not the chip can show overlays beneath" {
  hardware = Chip { ..sample_chip, can_show_beneath: each(true, false) }
  wanted = desk_4k([game(), window(600, 300, 400, 300), cursor(700, 400)])
  expect sides(wanted, 0, hardware) == [:above, :above, :above]
  expect backgrounds_read(wanted, hardware) == [false, true, true]
  expect started(wanted, hardware).simulator.images_at(0, 700, 400) == [3, 6, 1]
}

test "a still notice is lifted for a game's sake, if the game doesn't fit otherwise" {
  wanted = desk_4k([game(), notice(40), cursor(700, 400)])
  expect outcome(wanted) == ([0, 1, 2], [0], 6393) and sides(wanted) == [:above, :above, :above]
}

test "nothing is lifted for a game's sake unless all that's over it fits" {
  wanted = desk_4k([game(), notice(40), notice(160), notice(280), cursor(700, 400)])
  expect outcome(wanted) == ([4], [], 6179)
}

test "a still notice isn't lifted if the game fits beneath it" {
  wanted = desk([game(0, 0, 1920, 1080), window(1500, 40, 400, 100), cursor(700, 400)])
  expect outcome(wanted) == ([0, 2], [], 2094) and sides(wanted) == [:beneath, none, :above]
}

test "a counter over a game is lifted at the game's rank, ahead of a busier video" {
  wanted = desk_4k([
    game(),
    window(100, 100, 200, 100, :moving(1)),
    window(3840, 0, 640, 360, :moving(30), :yuyv),
    window(7680, 0, 640, 360, :moving(30), :yuyv),
    cursor(700, 400),
  ])

  expect outcome(wanted) == ([0, 1, 3, 4], [0], 6457)
}

test "a game that can't be lifted takes nothing from another" {
  wanted = desk_4k([game(), window(600, 300, 400, 300), game(3840), video(4000, 100)])
  expect sides(wanted, 0).all(side => side is none)
  expect sides(wanted, 1) == [none, none, :above, :above]
  expect backgrounds_read(wanted) == [true, false, true]
}

// Each game only fits together with the video that's over it.
test "of two games that each need a video lifted, the higher-ranked gets the only two overlays" {
  hardware = Chip { ..sample_chip, overlays: List.filled(2, sample_chip.overlays[3]) }
  slower = at_rate(game(3840), 50)
  wanted = desk_4k([game(), video(100, 100), slower, video(4000, 100, 200)])
  expect backgrounds_read(wanted, hardware) == [false, true, true]
}

test "of two games that each need what's over them, the higher-ranked is lifted" {
  wanted = desk_4k([
    at_rate(game(), 30),
    window(0, 1900, 2560, 200, :moving(30)),
    game(3840),
    window(4000, 100, 800, 600),
  ])

  expect outcome(wanted) == ([1, 2, 3], [1], 7937)
}
