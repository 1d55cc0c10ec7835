// Which side of the background a layer goes on, and when it's hidden.

import ../../helpers { cursor, desk, desk_4k, film, game, solid, window }
import ../../planes { Arrangement, Chip, Layer, Side }
import ../../samples { sample_chip }
import ../support/outcomes { outcome, sides }
import ../support/rig { started }

fn three_windows() -> List<Layer> {
  [window(0, 0, 400, 300), window(600, 300, 400, 300), window(1200, 700, 400, 300)]
}

fn under_windows(layer: Layer) -> Arrangement {
  desk([layer] + three_windows() + [cursor(700, 400)])
}

test "a solid film plays beneath the windows that cover it" {
  wanted = under_windows(film())
  expect sides(wanted) == [:beneath, none, none, none, :above]

  var rig = started(wanted)
  expect rig.driver.check(wanted).streams(0).map(stream => stream.drain) == [519, 173, 18]
  expect rig.simulator.images_at(0, 700, 400) == [5, 1000, 1]

  earlier = rig.simulator.writes
  rig.show(under_windows(film(address: 7)))
  expect rig.simulator.writes == earlier + 2
}

test "a covered film stays in the background unless it's solid and the chip can show it beneath" {
  only_cursor: List<Side?> = [none, none, none, none, :above]
  expect sides(under_windows(Layer { ..film(), is_solid: false })) == only_cursor

  Chip { overlays, blocks, block_bytes, budget, pause, recovery, .. } = sample_chip
  by_default = Chip { overlays, blocks, block_bytes, budget, pause, recovery }
  expect sides(under_windows(film()), hardware: by_default) == only_cursor
}

test "a film goes beneath if one that covers it does" {
  wanted = desk([film(), film(500, 300, address: 7), window(1500, 700, 400, 300)])
  expect sides(wanted) == [:beneath, :beneath, none]
  expect started(wanted).simulator.images_at(0, 600, 400) == [5, 7, 1000]
}

test "a layer that isn't solid needs overlays for what covers a film that covers it" {
  lowest = [window(50, 50, 200, 200, :moving(10)), film()]
  expect sides(desk(lowest + [window(1200, 700, 400, 300)])) == [:above, :above, :above]
  expect sides(desk(lowest + three_windows())) == [none, :beneath, none, none, none]
}

test "a film is hidden by one solid window that covers all of it, and by nothing less" {
  hidden = desk([film(), solid(window(100, 100, 1280, 720))])
  expect hidden.is_hidden(0, 0) and sides(hidden) == [none, none]

  covers: List<List<Layer>> = [
    [solid(window(100, 100, 1279, 720))],
    [window(100, 100, 1280, 720)],
    [solid(window(100, 100, 640, 720)), solid(window(740, 100, 640, 720))],
  ]
  for cover in covers {
    wanted = desk([film()] + cover)
    expect not wanted.is_hidden(0, 0)
    expect sides(wanted)[0] == :beneath and sides(wanted)[1..].all(side => side is none)
  }
}

test "a film may be hidden on one monitor and above on the next" {
  wanted = desk([film(1280, 100), solid(window(0, 0, 1920, 1080))])
  expect [0, 1, 2].map(id => wanted.is_hidden(id, 0)) == [true, false, false]
  expect [0, 1, 2].map(id => sides(wanted, id)) == [[none, none], [:above, none], [none, none]]
}

test "a hidden window over a game gets no overlay, and holds the game beneath" {
  wanted = desk_4k([
    game(),
    window(3450, 60, 200, 50),
    solid(window(3400, 40, 400, 100)),
    cursor(700, 400),
  ])
  expect wanted.is_hidden(0, 1) and sides(wanted) == [:beneath, none, :above, :above]
  expect outcome(wanted) == ([0, 2, 3], [0], 6393)
}
