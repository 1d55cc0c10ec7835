// What the caller wants to see: up to three monitors on one desktop, and a stack of layers.

pub const monitor_count = 3

pub type MonitorId = Int where 0 <= it < monitor_count

// The chip's registers hold a size in 16 bits, and a position from a monitor's corner in 16 more.
pub type Extent = Int where 1 <= it <= 16_384
pub type Coordinate = Int where -(1 << 31) <= it < 1 << 31

// A rectangle of pixels, given by its top left corner and its size.
pub data Area { x: Coordinate, y: Coordinate, width: Extent, height: Extent }

pub table Format | bytes_per_pixel: u8 | is_yuv: Bool {
  argb8888       | 4                   | false
  rgb565         | 2                   | false
  yuyv           | 2                   | true
}

// Pixels in memory, with no gap between rows.
pub data Image { address: u32, width: Extent, height: Extent, format: Format = :argb8888 }

// How often a layer moves or changes. `moving` holds the number of times a second.
pub type Motion = still | moving(u16) | cursor

// A window, a video or a cursor. Its image is scaled to fill its area of the desktop. To mark it
// solid is to promise that nothing shows through it.
pub data Layer { image: Image, area: Area, motion: Motion = :still, is_solid: Bool = false }

pub type Total = Int where 1 <= it < 1 << 16
pub type Kilohertz = Int where 1 <= it < 1 << 24

// A monitor's timing. The totals include the blanking, in which no pixels are shown.
pub data Mode {
  width: Extent,
  height: Extent,
  total_width: Total,
  total_height: Total,
  pixel_clock: Kilohertz,
} where width <= total_width and height <= total_height

// `background` is the address of an argb8888 image of the mode's size. The caller draws every layer
// that gets no overlay there.
pub data Monitor { mode: Mode, background: u32, x: Coordinate = 0, y: Coordinate = 0 }

// A monitor that's none is switched off. The layers are listed from the bottom to the top.
pub data Arrangement { monitors: [Monitor?; monitor_count], layers: List<Layer> = [] }

// Whether a layer has a part on a monitor, and all of that part lies within one solid layer that's
// higher in the stack. It needn't be drawn there. `layer` is a position in `layers`.
pub fn Arrangement.is_hidden(self, monitor: MonitorId, layer: Size) -> Bool {
  claim never panics
  claim result == any upper in layer + 1..@layers.size {
    @layers[upper].is_solid
      and shown_part(self, monitor, layer) is some(part)
      and @layers[upper].area.contains(part)
  }

  screen = @monitors[monitor] else return false
  lower = @layers.get(layer) else return false
  visible = lower.area.intersection(screen.area()) else return false
  @layers[layer + 1..].any(upper => hides(upper, visible))
}

// Whether a layer is solid, and has every pixel of a monitor that's on.
pub fn is_solid_fill(wanted: Arrangement, monitor: MonitorId, layer: Size) -> Bool {
  claim result
    == (wanted.monitors[monitor] is some(screen)
      and wanted.layers.get(layer) is some(found)
      and found.is_solid
      and every x: Int, y: Int { not screen.area().has(x, y) or found.area.has(x, y) })

  wanted.monitors[monitor] is some(screen)
    and wanted.layers.get(layer) is some(found)
    and hides(found, screen.area())
}

// Whether nothing shows through a layer anywhere in an area.
pub fn hides(layer: Layer, area: Area) -> Bool { layer.is_solid and layer.area.contains(area) }

// The pixels of the desktop at which a layer is on a monitor, if there are any.
pub spec fn shown_part(wanted: Arrangement, monitor: MonitorId, layer: Size) -> Area? {
  (try wanted.layers.get(layer)).area.intersection((try wanted.monitors[monitor]).area())
}

pub fn Monitor.area(self) -> Area {
  claim every x: Int, y: Int {
    result.has(x, y) == (0 <= x - @x < @mode.width and 0 <= y - @y < @mode.height)
  }

  Area { x: @x, y: @y, width: @mode.width, height: @mode.height }
}

pub spec fn Area.has(self, x: Int, y: Int) -> Bool {
  @x <= x < @x + @width and @y <= y < @y + @height
}

// Whether the two share a pixel.
pub fn Area.overlaps(self, other: Area) -> Bool {
  (@x < other.x + other.width)
    & (other.x < @x + @width)
    & (@y < other.y + other.height)
    & (other.y < @y + @height)
}

// Whether it has every pixel of the other.
fn Area.contains(self, other: Area) -> Bool {
  claim result == every x: Int, y: Int { not other.has(x, y) or @has(x, y) }

  // If any pixel is outside, one of these two corners is.
  prove other.has(other.x, other.y)
  prove other.has(other.x + other.width - 1, other.y + other.height - 1)
  @x <= other.x
    and other.x + other.width <= @x + @width
    and @y <= other.y
    and other.y + other.height <= @y + @height
}

// The pixels that are in both, if there are any.
pub fn Area.intersection(self, other: Area) -> Area? {
  claim (result is not none) == @overlaps(other)
  claim every x: Int, y: Int {
    (@has(x, y) and other.has(x, y)) == (result is some(both) and both.has(x, y))
  }

  if not @overlaps(other) { return none }
  x = max(@x, other.x)
  y = max(@y, other.y)
  width = min(@x + @width, other.x + other.width) - x
  height = min(@y + @height, other.y + other.height) - y
  Area { x, y, width, height }
}
