// Times the test of an arrangement, and fails if one takes longer than a frame at 60 Hz.

import ../planes { Area, Arrangement, Chip, Driver, Image, Layer, Mode, Monitor, Motion, Overlay }
import ../registers { Registers }
import ../samples { sample_chip, ultra_hd_60 }
import ../simulator { Simulator }

const frame = 16_667us

fn layer(x: Int, y: Int, width: Int, height: Int, motion: Motion = :still) -> Layer {
  Layer { image: Image { address: 0, width, height }, area: Area { x, y, width, height }, motion }
}

// Windows strewn over three monitors. Every tenth one plays, and a cursor is on top.
fn ordinary(count: Size) -> Arrangement {
  var layers = List.filled_by(count - 1, at => {
    layer(
      at * 2713 % 10_500,
      at * 577 % 1500,
      900,
      600,
      if at % 10 == 9 { :moving(30) } else { :still },
    )
  })

  layers.push(layer(500, 500, 64, 64, :cursor))
  Arrangement { monitors: monitors(3840), layers }
}

// As slow as we know how to make it without a trade. The monitors mirror each other, and each layer
// outranks those above it. Each of the busiest takes seven more with it, and fails only at the very
// top.
fn worst(count: Size) -> Arrangement {
  var layers = List.filled_by(64, at => layer(at * 50, 0, 40, 40, :moving(60_000)))
  for at in 0..7 { layers.push(layer(0, at * 2, 3840, 1)) }
  for at in 72..count {
    layers.push(layer(at * 7 % 3800, 100, 4, 4, :moving(u16((count - at) / 2 + 1))))
  }

  layers.push(layer(0, 0, 3840, 50))
  Arrangement { monitors: monitors(0), layers }
}

// The same with room for what each of the busiest takes with it. They're only turned down after a
// second look at all the solid layers above them, as the very top one hides them.
fn worst_solid(count: Size) -> Arrangement {
  var wanted = worst(count + 1)
  _ = wanted.layers.remove(64)
  for edit upper in wanted.layers[64..] { upper.is_solid = true }
  wanted
}

// The same as `worst`, over a game that's tried after the 60 busiest parts, and fits beneath them.
fn worst_game(count: Size) -> Arrangement {
  var wanted = worst(count + 43)
  wanted.layers.remove_range(20, 64)
  wanted.layers.insert(0, Layer { ..layer(0, 0, 3840, 2160, :moving(1)), is_solid: true })
  wanted
}

// A game hides nearly everything, and is lifted after six cursors. At each later try, the driver
// looks through all the layers for one that has to be drawn.
fn worst_hidden(count: Size) -> Arrangement {
  var layers = List.filled_by(64, at => layer(at * 50, 0, 40, 40, :moving(1)))
  for at in 71..count { layers.push(layer(at * 7 % 3800, 100, 4, 4)) }
  layers.push(Layer { ..layer(0, 0, 3840, 2160, :moving(60)), is_solid: true })
  for at in 0..6 { layers.push(layer(at * 100, 500, 64, 64, :cursor)) }
  Arrangement { monitors: monitors(3840), layers }
}

// A search found this trade among three games and five cursors, on overlays that each take only
// some shapes. The cursors try many loans, with each set of the games, which hide all the other
// layers.
fn worst_trade(count: Size) -> (Driver, Arrangement) {
  overlays = [(8, 2), (8, 7), (3, 4), (6, 4), (4, 8), (8, 5), (2, 6), (6, 7)].map(
    ((max_width, max_height)) => Overlay { max_width, max_height, max_scale: 2000 }
  )

  chip = Chip { ..sample_chip, overlays, blocks: 50, block_bytes: 8, budget: 85, pause: 1 }
  before = [tiny_game(0, 5, 3), Layer { ..tiny_cursor(34, 5, 5), motion: :moving(5) }]
    + [(33, 2, 2), (3, 6, 2), (4, 7, 3), (5, 2, 3), (38, 1, 5), (7, 6, 2)].map(
      ((x, w, h)) => tiny_cursor(x, w, h)
    )
  after = List.filled(count - 8, layer(0, 0, 48, 1))
    + [tiny_game(0, 2, 8), tiny_game(16, 2, 7), tiny_game(32, 6, 4)]
    + [(3, 8, 7), (36, 5, 1), (37, 6, 3), (6, 2, 2), (39, 1, 1)].map(
      ((x, w, h)) => tiny_cursor(x, w, h)
    )

  mode = Mode { width: 16, height: 8, total_width: 16, total_height: 12, pixel_clock: 4000 }
  var driver = Driver(chip), simulator = Simulator(chip)
  plan = driver.check(Arrangement { monitors: monitors(16, mode), layers: before })
  with Registers = edit simulator { driver.commit(plan) }
  (driver, Arrangement { monitors: monitors(16, mode), layers: after })
}

fn tiny_game(x: Int, width: Int, height: Int) -> Layer {
  Layer {
    ..layer(x, 0, 16, 8, :moving(5)),
    image: Image { address: 0, width, height },
    is_solid: true,
  }
}

fn tiny_cursor(x: Int, width: Int, height: Int) -> Layer {
  Layer { ..layer(x, 0, width, height, :cursor), is_solid: true }
}

fn monitors(spacing: Int, mode: Mode = ultra_hd_60) -> [Monitor?; 3] {
  first = Monitor { mode, background: 0 }
  [first, Monitor { ..first, x: spacing }, Monitor { ..first, x: 2 * spacing }]
}

// It takes the best of several rounds, so that a busy machine doesn't count.
fn time_check(driver: Driver, wanted: Arrangement) -> Duration {
  calls = 1 + 1000 / wanted.layers.size
  var best = 1h, streams = 0
  for _ in 0..15 {
    start = Clock.monotonic()
    for call in 0..calls { streams += driver.check(wanted).streams(call % 3).size }
    best = min(best, (Clock.monotonic() - start) / calls)
  }

  if streams < 15 * calls { panic("a monitor has no background") }
  best
}

fn main() -> u8 {
  overlays = List.filled(8, Overlay { max_width: 4096, max_height: 4096 })
  driver = Driver(Chip { ..sample_chip, overlays, block_bytes: 16_384, budget: 30_000 })
  var slowest = 0s
  for (name, wanted) in [
    ("ordinary", ordinary(30)),
    ("ordinary", ordinary(1000)),
    ("worst", worst(100)),
    ("worst", worst(1000)),
    ("worst", worst(3000)),
    ("worst with solid layers", worst_solid(1000)),
    ("worst with a game", worst_game(1000)),
    ("worst with hidden layers", worst_hidden(1000)),
  ] {
    time = time_check(driver, wanted)
    Console.print("{name}, {wanted.layers.size} layers: {time}")
    slowest = max(slowest, time)
  }

  (trader, traded) = worst_trade(1000)
  trade_time = time_check(trader, traded)
  Console.print("worst trade, {traded.layers.size} layers: {trade_time}")
  if max(slowest, trade_time) < frame { 0 } else { 1 }
}
