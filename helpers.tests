// The desks and layers that tests are made of.

import ./model/arrangement { Area, Arrangement, Format, Image, Layer, Mode, Monitor, Motion }
import ./samples { full_hd_60, quad_hd_144, ultra_hd_60 }

// Three monitors side by side, whose backgrounds are at 1000, 1001 and 1002.
pub fn desk(take layers: List<Layer>, mode: Mode = full_hd_60) -> Arrangement {
  left = Monitor { mode, background: 1000 }
  middle = Monitor { mode, background: 1001, x: mode.width }
  right = Monitor { mode, background: 1002, x: 2 * mode.width }
  Arrangement { monitors: [left, middle, right], layers }
}

pub fn desk_4k(take layers: List<Layer>) -> Arrangement { desk(layers, ultra_hd_60) }

// One monitor runs at 144 Hz. Those to its left run at 60 Hz, and any to its right are off.
pub fn mixed_desk(fast: Int, take layers: List<Layer>) -> Arrangement {
  var wanted = desk(layers)
  if edit wanted.monitors[fast] is some(monitor) { monitor.mode = quad_hd_144 }
  for id in fast + 1..3 { wanted.monitors[id] = none }
  wanted
}

// A layer that's shown at its own size. The other kinds are made from this, and each has its own
// address, so that a test can tell which of them the chip shows.
pub fn window(
  x: Int,
  y: Int,
  width: Int = 400,
  height: Int = 400,
  motion: Motion = :still,
  format: Format = :argb8888,
  address: u32 = 6,
) -> Layer {
  Layer {
    image: Image { address, width, height, format },
    area: Area { x, y, width, height },
    motion,
  }
}

pub fn cursor(x: Int, y: Int) -> Layer { window(x, y, 64, 64, :cursor, address: 1) }

// A square whose image has 200 pixels a side.
pub fn video(x: Int, y: Int, side: Int = 400) -> Layer {
  scaled(window(x, y, 200, 200, :moving(30), :yuyv, address: 2), side, side)
}

pub fn game(x: Int = 0, y: Int = 0, width: Int = 3840, height: Int = 2160) -> Layer {
  solid(window(x, y, width, height, :moving(60), address: 3))
}

pub fn film(
  x: Int = 100,
  y: Int = 100,
  width: Int = 1280,
  height: Int = 720,
  address: u32 = 5,
) -> Layer {
  solid(window(x, y, width, height, :moving(30), :yuyv, address))
}

// These two fill the first monitor of `desk_4k`.
pub fn full_film() -> Layer { film(0, 0, 3840, 2160) }
pub fn stretched_film() -> Layer { at_rate(scaled(film(0, 0, 1920, 1080), 3840, 2160), 24) }

pub fn solid(layer: Layer) -> Layer { Layer { ..layer, is_solid: true } }
pub fn at_rate(layer: Layer, rate: u16) -> Layer { Layer { ..layer, motion: :moving(rate) } }

pub fn scaled(layer: Layer, width: Int, height: Int) -> Layer {
  Layer { ..layer, area: Area { ..layer.area, width, height } }
}
