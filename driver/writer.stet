// Turns a monitor's setup into register writes.

import ../model/arrangement { MonitorId }
import ../registers { Address, MonitorRegister, PlaneRegister, Registers, register_count }
import ./setup { Setup, Stream }

// Remembers what each register holds, since a write to a device is slow and most would change
// nothing.
pub type Writer { values: [u32; register_count] = [0; register_count] }

pub fn Writer.new() -> Writer { Writer {} }

// Has a monitor change to a setup at its next frame. Its last update has to have been latched.
pub fn Writer.load(edit self, monitor: MonitorId, setup: Setup) {
  var stack: u32 = 0
  for level, stream in setup.streams() {
    @load_plane(stream)
    if level > 0 { stack |= u32(stream.plane + 1) << (4 * (level - 1)) }
  }

  @set(MonitorRegister.stack.of(monitor), stack)
  @set(MonitorRegister.pixel_clock.of(monitor), u32(setup.mode?.pixel_clock else 0))
  if setup.mode is some(mode) {
    @set(MonitorRegister.size.of(monitor), pair(mode.width, mode.height))
    @set(MonitorRegister.total_size.of(monitor), pair(mode.total_width, mode.total_height))
  }

  Registers.write(MonitorRegister.update.of(monitor), 1)
}

pub fn has_latched(monitor: MonitorId) -> Bool {
  Registers.read(MonitorRegister.update.of(monitor)) == 0
}

fn Writer.load_plane(edit self, stream: Stream) {
  Stream { plane, image, area, drain, threshold, share } = stream
  @set(PlaneRegister.image_address.of(plane), image.address)
  @set(PlaneRegister.format.of(plane), u32(Int(image.format)))
  @set(PlaneRegister.image_size.of(plane), pair(image.width, image.height))
  @set(PlaneRegister.position.of(plane), pair(u16.wrap(i16(area.x)), u16.wrap(i16(area.y))))
  @set(PlaneRegister.size.of(plane), pair(area.width, area.height))
  @set(PlaneRegister.drain.of(plane), drain)
  @set(PlaneRegister.threshold.of(plane), threshold)
  @set(PlaneRegister.share_low.of(plane), u32.wrap(share))
  @set(PlaneRegister.share_high.of(plane), u32(share >> 32))
}

fn Writer.set(edit self, address: Address, value: u32) {
  if @values[address] == value { return }
  @values[address] = value
  Registers.write(address, value)
}

fn pair(low: Int, high: Int) -> u32 { u32(u16(low)) | (u32(u16(high)) << 16) }
