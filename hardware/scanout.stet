// One monitor of the simulated chip: what it has latched, where its beam is, and its streams'
// queues. It works out what it reads from the geometry, and takes no notice of the driver's sums.

import ../driver/setup { PlaneId, background_plane }
import ../model/arrangement { Area, Extent, Format, Image, Kilohertz, Mode, MonitorId, Total }
import ../model/chip { Chip, max_overlays }
import ../registers { MonitorRegister, PlaneRegister }
import ./fifo { Fifo, refill_rate }

pub data Plane {
  id: PlaneId,
  image: Image,
  area: Area,
  visible: Area,
  is_beneath: Bool,
  row_bytes: Size,
  drain: u32,
  refill: Size,
  share: u64,
  fifo: Fifo,
  used: Size = 0,  // The bytes that the monitor has taken in this frame.
}

// A frame starts with its blank lines. `beam` counts thousandths of a pixel from there. `planes`
// has the background unless it's off, and then the overlays in the order of the stack.
pub data Scanout { mode: Mode, planes: List<Plane>, beam: Size = 0 }

// Returns none if the registers don't make sense.
pub fn decode(chip: Chip, registers: [u32], monitor: MonitorId) -> Scanout? {
  (width, height) = try extents(registers[MonitorRegister.size.of(monitor)])
  totals = registers[MonitorRegister.total_size.of(monitor)]
  total_width = try Total.of(totals & 0xffff)
  total_height = try Total.of(totals >> 16)
  pixel_clock = try Kilohertz.of(registers[MonitorRegister.pixel_clock.of(monitor)])
  if width > total_width or height > total_height { return none }

  screen = Area { x: 0, y: 0, width, height }
  var planes: List<Plane> = match registers[MonitorRegister.background_off.of(monitor)] {
    0 => [try decode_plane(chip, registers, background_plane(monitor), screen)]
    1 => []
    else => return none
  }

  for overlay in listed_overlays(registers, monitor) {
    if not 0 <= overlay < chip.overlays.size { return none }
    planes.push(try decode_plane(chip, registers, overlay, screen))
  }

  Scanout { mode: Mode { width, height, total_width, total_height, pixel_clock }, planes }
}

pub fn listed_overlays(registers: [u32], monitor: MonitorId) -> List<Int> {
  var stack = registers[MonitorRegister.stack.of(monitor)], overlays = List<Int>()
  while stack != 0 {
    overlays.push(Int(stack & 0xf) - 1)
    stack >>= 4
  }

  overlays
}

fn decode_plane(chip: Chip, registers: [u32], id: PlaneId, screen: Area) -> Plane? {
  format = try Format.all.get(registers[PlaneRegister.format.of(id)])
  (image_width, image_height) = try extents(registers[PlaneRegister.image_size.of(id)])
  address = registers[PlaneRegister.image_address.of(id)]
  image = Image { address, width: image_width, height: image_height, format }

  (width, height) = try extents(registers[PlaneRegister.size.of(id)])
  position = registers[PlaneRegister.position.of(id)]
  area = Area { x: i16.wrap(position), y: i16.wrap(position >> 16), width, height }
  visible = try area.intersection(screen)

  // It skips the columns that are wholly past either edge of the monitor.
  cut_left = (visible.x - area.x) * image_width / width
  cut_right = (area.x + width - visible.x - visible.width) * image_width / width
  row_bytes = (image_width - cut_left - cut_right) * format.bytes_per_pixel

  beneath = registers[PlaneRegister.beneath.of(id)]
  may_go_beneath = chip.can_show_beneath and id < max_overlays
  if beneath > Int(may_go_beneath) { return none }

  drain = registers[PlaneRegister.drain.of(id)]
  share = (u64(registers[PlaneRegister.share_high.of(id)]) << 32)
    | registers[PlaneRegister.share_low.of(id)]
  threshold = registers[PlaneRegister.threshold.of(id)]
  fifo = Fifo { capacity: share.count_ones() * chip.block_bytes, threshold }
  Plane {
    id,
    image,
    area,
    visible,
    is_beneath: beneath == 1,
    row_bytes,
    drain,
    refill: refill_rate(chip, drain),
    share,
    fifo,
  }
}

fn extents(value: u32) -> (Extent, Extent)? {
  (try Extent.of(value & 0xffff), try Extent.of(value >> 16))
}

fn line_length(mode: Mode) -> Size { mode.total_width * 1000 }

pub fn Scanout.frame_length(self) -> Size { @mode.total_height * line_length(@mode) }

// Runs for a microsecond, and returns false if a queue ran dry.
pub fn Scanout.tick(edit self, is_paused: Bool) -> Bool {
  @beam += @mode.pixel_clock
  length = line_length(@mode)
  line = @beam / length - (@mode.total_height - @mode.height)
  var is_fed = true
  for edit plane in @planes {
    used = plane.bytes_before(line, @beam % length, length)
    offered = if is_paused { 0 } else { plane.refill }
    if not plane.fifo.tick(offered, used - plane.used) { is_fed = false }
    plane.used = used
  }

  is_fed
}

// The bytes that this frame has taken by the time that the beam is `along` a line.
fn Plane.bytes_before(self, line: Int, along: Size, length: Size) -> Size {
  rows = @rows_before(line)
  rows * @row_bytes + (@rows_before(line + 1) - rows) * @row_bytes * along / length
}

fn Plane.rows_before(self, line: Int) -> Size {
  lines = line.clamp(@visible.y, @visible.y + @visible.height) - @area.y
  lines * @image.height / @area.height - (@visible.y - @area.y) * @image.height / @area.height
}

// Empties the queues for the next frame.
pub fn Scanout.restart(edit self) {
  @beam %= @frame_length()
  for edit plane in @planes {
    plane.used = 0
    plane.fifo = Fifo { capacity: plane.fifo.capacity, threshold: plane.fifo.threshold }
  }
}
