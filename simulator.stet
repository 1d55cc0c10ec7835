// A simulated display chip, which provides the driver's registers and notices if it breaks a rule.

pub module

import ./driver/setup { background_plane }
import ./hardware/scanout { Plane, Scanout }
import ./model/arrangement { monitor_count }
import ./planes { Area, Chip, Coordinate, Layer, MonitorId }
import ./registers { Address, MonitorRegister, PlaneRegister, Registers, register_count }

pub type Fault =
  | queue_ran_dry
  | block_shared
  | block_outside_memory
  | overlay_shared
  | overlay_unable
  | over_budget
  | invalid_registers
  | write_before_latch  // A register was written while its last value was waiting to be latched.

pub type Simulator {
  chip: Chip,
  registers: [u32; register_count] = [0; register_count],
  monitors: [Scanout?; monitor_count] = [none, none, none],

  // The first rule that was broken.
  pub readonly fault: Fault? = none,
  pub readonly writes: Size = 0,
  pub readonly microseconds: Size = 0,
}

// All of its monitors start off.
pub fn Simulator.new(take chip: Chip) -> Simulator { Simulator { chip } }

pub Simulator is Registers {
  fn read(self, address: Address) -> u32 { @registers[address] }

  fn write(edit self, address: Address, value: u32) {
    for monitor in 0..monitor_count {
      if @is_waiting(monitor) and @will_latch(monitor, address) { @report(:write_before_latch) }
    }

    @registers[address] = value
    @writes += 1
  }
}

// Runs while memory pauses as long and as often as the chip's description allows.
pub fn Simulator.run(edit self, microseconds: Size) {
  for _ in 0..microseconds {
    @tick(@microseconds % (@chip.pause + @chip.recovery) < @chip.pause)
  }
}

// Runs for one microsecond, for a caller that chooses the pauses itself.
pub fn Simulator.tick(edit self, is_paused: Bool) {
  @microseconds += 1
  for monitor in 0..monitor_count {
    var starts_frame = true, ran_dry = false
    if edit @monitors[monitor] is some(scanout) {
      ran_dry = not scanout.tick(is_paused)
      starts_frame = scanout.beam >= scanout.frame_length()
      if starts_frame { scanout.restart() }
    }

    if ran_dry { @report(:queue_ran_dry) }
    if starts_frame and @is_waiting(monitor) { @latch(monitor) }
  }
}

// The addresses of the images that a monitor blends at one of its pixels, from the bottom up.
pub fn Simulator.images_at(self, monitor: MonitorId, x: Coordinate, y: Coordinate) -> List<u32> {
  scanout = @monitors[monitor] else return []
  pixel = Area { x, y, width: 1, height: 1 }
  planes = scanout.planes.filter(plane => plane.visible.overlaps(pixel))
  blended = planes.filter(plane => plane.is_beneath) + planes.filter(plane => not plane.is_beneath)
  blended.map(plane => plane.image.address)
}

fn Simulator.is_waiting(self, monitor: MonitorId) -> Bool {
  @registers[MonitorRegister.update.of(monitor)] != 0
}

fn Simulator.will_latch(self, monitor: MonitorId, address: Address) -> Bool {
  planes = scanout.listed_overlays(@registers, monitor) + [Int(background_plane(monitor))]
  MonitorRegister.all.any(register => register.of(monitor) == address) or planes.any(plane => {
    0 <= plane < setup.plane_count
      and PlaneRegister.all.any(register => register.of(plane) == address)
  })
}

fn Simulator.latch(edit self, monitor: MonitorId) {
  @registers[MonitorRegister.update.of(monitor)] = 0
  @monitors[monitor] = none
  if @registers[MonitorRegister.pixel_clock.of(monitor)] == 0 { return }
  @monitors[monitor] = scanout.decode(@chip, @registers, monitor)
  if @monitors[monitor] is none { @report(:invalid_registers) }

  var planes = List<Plane>()
  for latched in @monitors {
    if latched is some(working) { planes.extend(working.planes) }
  }

  if conflict(@chip, planes) is some(fault) { @report(fault) }
}

fn conflict(chip: Chip, planes: [Plane]) -> Fault? {
  for at, plane in planes {
    if planes[..at].any(other => other.id == plane.id) { return :overlay_shared }
    if planes[..at].any(other => other.share & plane.share != 0) { return :block_shared }
    if plane.share.bit_width() > chip.blocks { return :block_outside_memory }
    layer = Layer { image: plane.image, area: plane.area }
    if chip.overlays.get(plane.id) is some(overlay) and not overlay.can_show(layer) {
      return :overlay_unable
    }
  }

  if planes.sum(plane => Int(plane.drain)) > chip.budget { :over_budget } else { none }
}

fn Simulator.report(edit self, fault: Fault) {
  if @fault is none { @fault = fault }
}
