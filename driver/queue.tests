import ../samples { full_hd_60, sample_chip, ultra_hd_60 }

// A line takes ten microseconds.
const mode = Mode {
  width: 900,
  height: 500,
  total_width: 1000,
  total_height: 510,
  pixel_clock: 100_000,
}

fn rate(from: (Extent, Extent), to: (Extent, Extent), x: Int) -> Rate {
  area = Area { x, y: 0, width: to.0, height: to.1 }
  visible = area.intersection(Area { x: 0, y: 0, width: 900, height: 500 }) else panic("hidden")
  drain_rate(mode, Image { address: 0, width: from.0, height: from.1 }, area, visible)
}

test rate {
  (900, 500), (900, 500), 0   => 360
  (64, 64), (64, 64), 0       => 26
  (100, 100), (400, 400), 0   => 40
  (300, 300), (200, 200), 0   => 240
  (400, 400), (200, 200), 0   => 320
  (100, 100), (100, 100), -90 => 4
  (100, 100), (400, 400), 899 => 1
}

test "a 4K background needs twelve blocks of the sample chip" {
  area = Area { x: 0, y: 0, width: 3840, height: 2160 }
  drain = drain_rate(ultra_hd_60, Image { address: 0, width: 3840, height: 2160 }, area, area)
  expect demand(sample_chip, drain) == Demand { drain: 2048, threshold: 43_008, blocks: 12 }
}

test "the most demanding stream doesn't overflow" {
  fastest = Mode { width: 1, height: 1, total_width: 1, total_height: 1, pixel_clock: 16_777_215 }
  dot = Area { x: 0, y: 0, width: 1, height: 1 }
  drain = drain_rate(fastest, Image { address: 0, width: 16_384, height: 16_384 }, dot, dot)
  expect drain == 18_014_397_435_741
  expect demand(Chip { ..sample_chip, pause: 10_000, block_bytes: 1 }, drain).blocks
    == drain * 10_001 + 1
}

test "a mode needs blank lines for two pauses" {
  expect has_time_to_prefill(sample_chip, full_hd_60)
  expect has_time_to_prefill(Chip { ..sample_chip, pause: 49 }, mode)
  expect not has_time_to_prefill(Chip { ..sample_chip, pause: 50 }, mode)
}
