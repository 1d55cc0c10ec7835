// Random chips and desktops. They're tiny and tight, so that layers overlap, monitors compete for
// everything, and a frame takes a fraction of a millisecond.

import random { Rng }
import ../planes { Area, Arrangement, Chip, Format, Image, Layer, Mode, Monitor, Motion, Overlay }

pub fn any_chip(edit rng: Rng) -> Chip {
  var overlays = List<Overlay>()
  for _ in 0..min(rng.between(0, 10), 8) {
    overlays.push(Overlay {
      max_width: rng.between(5, 16),
      max_height: rng.between(5, 16),
      min_scale: u16([100, 50, 30][rng.below(3)]),
      max_scale: u16([100, 200, 800][rng.below(3)]),
      reads_yuv: rng.chance(0.6),
    })
  }

  pause = rng.between(0, 6)
  Chip {
    overlays,
    blocks: if rng.chance(0.2) { 64 } else { rng.between(12, 36) },
    block_bytes: rng.between(3, 9) * (pause + 1),
    budget: u32(rng.between(35, 120)),
    pause,
    recovery: rng.between(1, 20),
  }
}

fn any_monitor(edit rng: Rng, id: Int) -> Monitor? {
  if rng.chance(0.15) { return none }
  width = rng.between(6, 10)
  height = rng.between(5, 8)
  mode = Mode {
    width,
    height,
    total_width: width + rng.below(3),
    total_height: height + rng.between(4, 12),
    pixel_clock: rng.between(1500, 6000),
  }

  Monitor { mode, background: u32(1000 + id), x: 8 * id, y: rng.between(-1, 1) }
}

fn any_layer(edit rng: Rng, address: u32) -> Layer {
  x = rng.between(-3, 24)
  area = Area { x, y: rng.between(-3, 6), width: rng.between(1, 7), height: rng.between(1, 7) }
  is_scaled = rng.chance(0.25)
  width = if is_scaled { rng.between(1, 9) } else { area.width }
  height = if is_scaled { rng.between(1, 9) } else { area.height }
  motion: Motion = match rng.below(6) {
    0 => :cursor
    1 | 2 => :still
    else => :moving(u16(rng.below(4)))
  }

  Layer { image: Image { address, width, height, format: Format.all[rng.below(3)] }, area, motion }
}

// Changes a few things or nearly everything. A layer's address is its position in the stack.
pub fn any_successor(edit rng: Rng, last: Arrangement) -> Arrangement {
  churn = if rng.chance(0.5) { 0.2 } else { 0.9 }
  var monitors = last.monitors, layers = List<Layer>()
  for id, edit monitor in monitors {
    if monitor is none or rng.chance(churn / 2.0) { monitor = any_monitor(edit rng, id) }
  }

  for at in 0..rng.between(0, 12) {
    is_kept = at < last.layers.size and not rng.chance(churn)
    layers.push(if is_kept { last.layers[at] } else { any_layer(edit rng, u32(at)) })
  }

  Arrangement { monitors, layers }
}

// The pixels of the desktop that an area has on a monitor.
pub fn pixels(monitor: Monitor, area: Area) -> List<(Int, Int)> {
  var found = List<(Int, Int)>()
  for y in area.y..area.y + area.height {
    for x in area.x..area.x + area.width {
      if 0 <= x - monitor.x < monitor.mode.width and 0 <= y - monitor.y < monitor.mode.height {
        found.push((x, y))
      }
    }
  }

  found
}
