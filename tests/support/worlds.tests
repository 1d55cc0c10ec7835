// Random chips and desktops. The first are tiny and tight, so that layers overlap, monitors compete
// for everything, and a frame takes a fraction of a millisecond. The rest are of real size.

import random { Rng }
import ../../helpers { desk, solid, window }
import ../../planes {
  Area, Arrangement, Chip, Format, Image, Layer, Mode, Monitor, Motion, Overlay,
}
import ../../samples { full_hd_60, quad_hd_144, sample_chip, ultra_hd_60 }

pub fn any_chip(edit rng: Rng) -> Chip {
  var overlays = List<Overlay>()
  for _ in 0..min(rng.between(0, 10), 8) {
    overlays.push(Overlay {
      max_width: rng.between(5, 16),
      max_height: rng.between(5, 16),
      min_scale: u16([100, 50, 30][rng.below(3)]),
      max_scale: u16([100, 200, 800][rng.below(3)]),
      reads_yuv: rng.chance(0.6),
    })
  }

  pause = rng.between(0, 6)
  Chip {
    overlays,
    blocks: if rng.chance(0.2) { 64 } else { rng.between(12, 36) },
    block_bytes: rng.between(3, 9) * (pause + 1),
    budget: u32(rng.between(35, 120)),
    pause,
    recovery: rng.between(1, 20),
    can_show_beneath: rng.chance(0.6),
  }
}

fn any_monitor(edit rng: Rng, id: Int) -> Monitor? {
  if rng.chance(0.15) { return none }
  width = rng.between(6, 10)
  height = rng.between(5, 8)
  mode = Mode {
    width,
    height,
    total_width: width + rng.below(3),
    total_height: height + rng.between(4, 12),
    pixel_clock: rng.between(1500, 6000),
  }

  Monitor { mode, background: u32(1000 + id), x: 8 * id, y: rng.between(-1, 1) }
}

fn any_layer(edit rng: Rng, address: u32) -> Layer {
  x = rng.between(-3, 24)
  area = Area { x, y: rng.between(-3, 6), width: rng.between(1, 7), height: rng.between(1, 7) }
  is_scaled = rng.chance(0.25)
  width = if is_scaled { rng.between(1, 9) } else { area.width }
  height = if is_scaled { rng.between(1, 9) } else { area.height }
  motion = any_motion(edit rng)
  image = Image { address, width, height, format: Format.all[rng.below(3)] }
  Layer { image, area, motion, is_solid: rng.chance(0.4) }
}

pub fn any_motion(edit rng: Rng) -> Motion {
  match rng.below(6) {
    0 => :cursor
    1 | 2 => :still
    else => :moving(u16(rng.below(4)))
  }
}

// Changes a few things or nearly everything. A layer's address is its position in the stack.
pub fn any_successor(edit rng: Rng, last: Arrangement) -> Arrangement {
  churn = if rng.chance(0.5) { 0.2 } else { 0.9 }
  var monitors = last.monitors, layers = List<Layer>()
  for id, edit monitor in monitors {
    if monitor is none or rng.chance(churn / 2.0) { monitor = any_monitor(edit rng, id) }
  }

  for at in 0..rng.between(0, 12) {
    is_kept = at < last.layers.size and not rng.chance(churn)
    layers.push(if is_kept { last.layers[at] } else { any_layer(edit rng, u32(at)) })
  }

  Arrangement { monitors, layers }
}

// Adds a window on top that's wide enough to reach across the monitors.
pub fn with_still_window(edit rng: Rng, last: Arrangement) -> Arrangement {
  area = Area { x: rng.below(8), y: rng.below(4), width: 16, height: rng.between(1, 4) }
  image = Image { address: u32(last.layers.size), width: area.width, height: area.height }
  Arrangement { ..last, layers: last.layers + [Layer { image, area }] }
}

// Slips a game in near the top on most monitors. It usually fills its monitor and is solid, but it
// may miss a row or a column. Each layer's address becomes its position in the stack.
pub fn with_games(edit rng: Rng, last: Arrangement) -> Arrangement {
  var layers = copy last.layers
  for slot in last.monitors {
    monitor = slot else continue
    if rng.chance(0.3) { continue }
    (left, right) = (any_overhang(edit rng), any_overhang(edit rng))
    (top, bottom) = (any_overhang(edit rng), any_overhang(edit rng))
    (width, height) = (monitor.mode.width + left + right, monitor.mode.height + top + bottom)
    stretch = rng.between(1, 2)
    format = Format.all[rng.below(3)]
    game = Layer {
      image: Image { address: 0, width: width / stretch, height: height / stretch, format },
      area: Area { x: monitor.x - left, y: monitor.y - top, width, height },
      motion: :moving(u16([0, 1, 1, 2, 30, 60][rng.below(6)])),
      is_solid: rng.chance(0.9),
    }

    layers.insert(max(layers.size - rng.below(8), 0), game)
  }

  for at, edit layer in layers { layer.image.address = u32(at) }
  Arrangement { ..last, layers }
}

fn any_overhang(edit rng: Rng) -> Int {
  if rng.chance(0.04) { -1 } else { Int(rng.chance(0.2)) }
}

// It has queue and bandwidth to spare, but each overlay only takes some shapes.
fn any_fussy_chip(edit rng: Rng) -> Chip {
  var overlays = List<Overlay>()
  for _ in 0..rng.between(4, 8) {
    max_width = rng.between(2, 6)
    overlays.push(Overlay { max_width, max_height: 8 - max_width })
  }

  Chip {
    overlays,
    blocks: 64,
    block_bytes: 64,
    budget: 1000,
    pause: 1,
    recovery: 10,
    can_show_beneath: rng.chance(0.6),
  }
}

// As many moving layers as such a chip may have overlays. Each is on one of three monitors.
fn any_contest(edit rng: Rng) -> Arrangement {
  mode = Mode { width: 10, height: 8, total_width: 10, total_height: 12, pixel_clock: 4000 }
  var layers = List<Layer>()
  for at in 0..rng.between(4, 8) {
    width = rng.between(1, 5)
    height = rng.between(1, 6 - width)
    layers.push(Layer {
      image: Image { address: u32(at), width, height },
      area: Area { x: 10 * rng.below(3) + rng.below(6), y: rng.below(8), width, height },
      motion: :moving(u16(rng.between(1, 60))),
      is_solid: rng.chance(0.3),
    })
  }

  desk(layers, mode)
}

// The same, where about a quarter of the layers are cursors.
fn with_cursors(edit rng: Rng, last: Arrangement) -> Arrangement {
  var next = copy last
  for edit layer in next.layers {
    if rng.chance(0.25) { layer.motion = :cursor }
  }

  next
}

// The sample chip in miniature, with little to spare beyond three backgrounds of `any_squeeze`.
fn any_tight_chip(edit rng: Rng) -> Chip {
  var overlays: List<Overlay> = [
    Overlay { max_width: 2, max_height: 2 },
    Overlay { max_width: 16, max_height: 8 },
    Overlay { max_width: 8, max_height: 8, reads_yuv: true },
    Overlay { max_width: 16, max_height: 8, reads_yuv: true },
  ]

  for _ in 0..rng.below(3) { overlays.push(overlays[rng.below(4)]) }
  Chip {
    overlays,
    blocks: rng.between(16, 32),
    block_bytes: 8,
    budget: u32(rng.between(48, 66)),
    pause: 1,
    recovery: 10,
    can_show_beneath: rng.chance(0.8),
  }
}

// Games and films that fill monitors, a few windows over them, and a cursor that may be on two.
fn any_squeeze(edit rng: Rng) -> Arrangement {
  mode = Mode { width: 16, height: 8, total_width: 16, total_height: 12, pixel_clock: 4000 }
  var layers = List<Layer>()
  for id in 0..3 {
    if rng.chance(0.5) { continue }
    layers.push(solid(any_unscaled(edit rng, Area { x: 16 * id, y: 0, width: 16, height: 8 })))
  }

  for _ in 0..rng.between(1, 4) {
    width = [2, 4, 8, 15][rng.below(4)]
    x = 16 * rng.below(3) + rng.between(0, 16 - width)
    area = Area { x, y: rng.below(6), width, height: rng.between(1, 7) }
    layers.push(any_unscaled(edit rng, area))
  }

  layers.push(window(rng.below(47), rng.below(7), 2, 2, :cursor))
  for at, edit layer in layers { layer.image.address = u32(at) }
  desk(layers, mode)
}

// Moves some of the layers of `any_squeeze` to other monitors, and the cursor anywhere. It's often
// on two monitors.
fn any_shuffle(edit rng: Rng, last: Arrangement) -> Arrangement {
  var next = copy last
  for edit layer in next.layers {
    if layer.motion is :cursor {
      layer.area.x = if rng.chance(0.3) { 16 * rng.between(1, 2) - 1 } else { rng.below(47) }
    } else if rng.chance(0.5) {
      layer.area.x = layer.area.x % 16 + 16 * rng.below(3)
    }
  }

  next
}

fn any_unscaled(edit rng: Rng, area: Area) -> Layer {
  format: Format = if rng.chance(0.5) { :yuyv } else { :argb8888 }
  Layer {
    image: Image { address: 0, width: area.width, height: area.height, format },
    area,
    motion: if rng.chance(0.2) { :still } else { :moving(u16(rng.between(1, 60))) },
    is_solid: rng.chance(0.3),
  }
}

// The pixels of the desktop that an area has on a monitor.
pub fn pixels(monitor: Monitor, area: Area) -> List<(Int, Int)> {
  var found = List<(Int, Int)>()
  for y in area.y..area.y + area.height {
    for x in area.x..area.x + area.width {
      if 0 <= x - monitor.x < monitor.mode.width and 0 <= y - monitor.y < monitor.mode.height {
        found.push((x, y))
      }
    }
  }

  found
}

fn any_real_chip(edit rng: Rng) -> Chip {
  overlays = sample_chip.overlays + sample_chip.overlays[..rng.between(0, 4)]
  Chip {
    ..sample_chip,
    overlays,
    blocks: rng.between(36, 64),
    budget: u32(rng.between(5000, 10_000)),
    pause: rng.between(10, 25),
    can_show_beneath: rng.chance(0.6),
  }
}

// Three monitors in a row, which may be left of the origin and above it. Half of these desktops are
// crowded with more moving layers than the driver tries.
fn any_real_desktop(edit rng: Rng) -> Arrangement {
  var monitors: [Monitor?; 3] = [none, none, none], layers = List<Layer>()
  (left, top) = (rng.between(-5000, 0), rng.between(-3000, 0))
  var right = left
  for edit monitor in monitors {
    mode = [full_hd_60, quad_hd_144, ultra_hd_60][rng.below(3)]
    if rng.chance(0.9) {
      monitor = Monitor {
        mode,
        background: any_address(edit rng),
        x: right,
        y: top + rng.below(300),
      }
    }

    right += mode.width
  }

  is_crowded = rng.chance(0.5)
  if is_crowded {
    for _ in 0..rng.between(70, 130) {
      layers.push(any_real_layer(edit rng, left, right, top, 1920))
    }

    // No overlay can stretch this one, so the crowd beneath it uses up tries and gets nothing.
    area = Area { x: left, y: top, width: right - left, height: 2500 }
    layers.push(Layer { image: Image { address: 0, width: 1, height: 1 }, area })
  }

  // Above a crowd the layers are small, so that they rank near the limit.
  largest = if is_crowded { 500 } else { 1920 }
  for _ in 0..rng.between(1, 12) {
    layers.push(any_real_layer(edit rng, left, right, top, largest))
  }

  // A third of the desktops have no solid layer.
  solid_share = [0.0, 0.1, 0.6][rng.below(3)]
  for edit layer in layers { layer.is_solid = rng.chance(solid_share) }

  Arrangement { monitors, layers }
}

// A cursor, a window or a video. It may hang over any edge of the desktop.
fn any_real_layer(edit rng: Rng, left: Int, right: Int, top: Int, largest: Int) -> Layer {
  var image = Image { address: any_address(edit rng), width: 64, height: 64 }
  var motion: Motion = :cursor, percent = 100
  if rng.chance(0.95) {
    (image.width, image.height) = (rng.between(100, largest), rng.between(100, largest * 9 / 16))
    motion = if rng.chance(0.15) { :still } else { :moving(u16([24, 30, 60][rng.below(3)])) }
    if rng.chance(0.3) { (image.format, percent) = (:yuyv, rng.between(45, 250)) }
  }

  (width, height) = (image.width * percent / 100, image.height * percent / 100)
  (x, y) = (rng.between(left - width, right), rng.between(top - height, top + 1500))
  Layer { image, area: Area { x, y, width, height }, motion }
}

fn any_address(edit rng: Rng) -> u32 { u32(rng.below(1 << 32)) }

pub type World = tiny | games | fussy | cursors | tight | real | real_games

// A chip, and some arrangements to show on it in turn.
pub type Script = (Chip, List<Arrangement>)

pub fn any_script(world: World, seed: u64, length: Size = 20) -> Script {
  var rng = random.new(seed), script = List<Arrangement>()
  var wanted = Arrangement { monitors: [none, none, none] }
  for _ in 0..length {
    wanted = match world {
      :tiny | :games => any_successor(edit rng, wanted)
      :fussy | :cursors => any_contest(edit rng)
      :tight => any_squeeze(edit rng)
      :real | :real_games => any_real_desktop(edit rng)
    }

    script.push(match world {
      :games | :real_games => with_games(edit rng, wanted)
      :cursors => with_cursors(edit rng, wanted)
      :tiny | :fussy | :tight | :real => wanted
    })
  }

  hardware = match world {
    :tiny | :games => any_chip(edit rng)
    :fussy | :cursors => any_fussy_chip(edit rng)
    :tight => any_tight_chip(edit rng)
    :real | :real_games => any_real_chip(edit rng)
  }

  (hardware, script)
}

// The same few layers move between tight monitors. Tests rely on the rare trades that certain seeds
// give, and would lose them if the draws came in another order.
pub fn any_shuffled_script(seed: u64) -> Script {
  var rng = random.new(seed), script = List<Arrangement>()
  hardware = any_tight_chip(edit rng)
  var wanted = any_squeeze(edit rng)
  for _ in 0..40 {
    wanted = any_shuffle(edit rng, wanted)
    script.push(wanted)
  }

  (hardware, script)
}
