// Turns a monitor's setup into register writes.

import ../model/arrangement { MonitorId, monitor_count }
import ../registers { Address, MonitorRegister, PlaneRegister, Registers, register_count }
import ../model/chip { OverlayId, max_overlays }
import ./setup { Setup, Stream, plane_bit, plane_count }

// Remembers what each register holds, since a write to a device is slow and most would change
// nothing.
pub type Writer { values: [u32; register_count] = [0; register_count] }

pub fn Writer.new() -> Writer {
  claim every monitor in 0..monitor_count { result.holds(monitor, Setup(none)) }

  Writer {}
}

// Has a monitor change to a setup at its next frame. Its last update has to have been latched.
pub fn Writer.load(edit self, monitor: MonitorId, setup: Setup) {
  spec update = MonitorRegister.update.of(monitor)
  proved require every stream in setup.streams() { has_small_position(stream) }
  claim @holds(monitor, setup)

  // The chip gets each value that has changed, and no other value.
  claim @has_sent_changes(old self)
  claim every Registers.write(address, value) returned _ {
    address == update or value == @values[address]
  }

  // It leaves the other monitors and the other planes alone.
  claim every address in 0..register_count {
    belongs_to(address, monitor, setup.footprint.planes) or @values[address] == old @values[address]
  }

  claim before Registers.write(address, _) { belongs_to(address, monitor, setup.footprint.planes) }
  claim every other: MonitorId, kept: Setup {
    if other != monitor
        and kept.footprint.planes & setup.footprint.planes == 0
        and (old self).holds(other, kept) {
      @holds(other, kept)
    }
  }

  // The update comes last, so the chip can't latch half of a setup.
  claim Registers.write(update, 1) called
  claim before Registers.write(_, _) { Registers.write(update, _) never called }

  for level, stream in setup.streams() {
    invariant every done in 0..level { @holds_stream(setup.streams()[done]) }
    invariant @has_sent_changes(old self)
    invariant every address in 0..register_count {
      belongs_to(address, monitor, setup.footprint.planes)
        or @values[address] == old @values[address]
    }

    invariant every Registers.write(address, value) returned _ {
      plane_at(address) >= 0
        and value == @values[address]
        and every later in level..setup.streams().size {
          plane_at(address) != setup.streams()[later].plane
        }
    }

    @load_plane(stream)
  }

  @set(MonitorRegister.stack.of(monitor), stack_of(setup.overlays()))
  @set(MonitorRegister.pixel_clock.of(monitor), u32(setup.mode?.pixel_clock else 0))
  if setup.mode is some(mode) {
    @set(MonitorRegister.size.of(monitor), pair(mode.width, mode.height))
    @set(MonitorRegister.total_size.of(monitor), pair(mode.total_width, mode.total_height))
    @set(MonitorRegister.background_off.of(monitor), u32(Int(not setup.reads_background())))
  }

  Registers.write(MonitorRegister.update.of(monitor), 1)
}

pub fn has_latched(monitor: MonitorId) -> Bool {
  claim result == Registers.read(MonitorRegister.update.of(monitor)) returned 0
  claim Registers.read.calls.size == 1

  Registers.read(MonitorRegister.update.of(monitor)) == 0
}

fn stack_of(overlays: [Stream]) -> u32 {
  require overlays.size <= max_overlays
  claim is_stack_of(result, overlays)

  var stack: u32 = 0
  for place, stream in overlays { stack |= u32(stream.plane + 1) << (4 * place) }
  stack
}

fn Writer.load_plane(edit self, stream: Stream) {
  proved require has_small_position(stream)
  claim @holds_stream(stream) and @has_sent_changes(old self)
  claim every address in 0..register_count {
    plane_at(address) == stream.plane or @values[address] == old @values[address]
  }

  claim every Registers.write(address, value) returned _ {
    plane_at(address) == stream.plane and value == @values[address]
  }

  Stream { plane, image, area, drain, threshold, share, is_beneath } = stream
  @set(PlaneRegister.image_address.of(plane), image.address)
  @set(PlaneRegister.format.of(plane), u32(Int(image.format)))
  @set(PlaneRegister.image_size.of(plane), pair(image.width, image.height))
  @set(PlaneRegister.position.of(plane), pair(u16.wrap(i16(area.x)), u16.wrap(i16(area.y))))
  @set(PlaneRegister.size.of(plane), pair(area.width, area.height))
  @set(PlaneRegister.drain.of(plane), drain)
  @set(PlaneRegister.threshold.of(plane), threshold)
  @set(PlaneRegister.share_low.of(plane), u32.wrap(share))
  @set(PlaneRegister.share_high.of(plane), u32(share >> 32))
  @set(PlaneRegister.beneath.of(plane), u32(Int(is_beneath)))
}

fn Writer.set(edit self, address: Address, value: u32) {
  if @values[address] == value { return }
  @values[address] = value
  Registers.write(address, value)
}

fn pair(low: Int, high: Int) -> u32 {
  claim result == low + 0x1_0000 * high and 0 <= low < 0x1_0000 and 0 <= high < 0x1_0000

  u32(u16(low)) | (u32(u16(high)) << 16)
}

// The chip would read all of this setup from the registers, as registers.stet lays them out.
pub spec fn Writer.holds(self, monitor: MonitorId, setup: Setup) -> Bool {
  opaque
  clock = @values[MonitorRegister.pixel_clock.of(monitor)]
  has_mode = match setup.mode {
    none => clock == 0
    some(mode) => clock == mode.pixel_clock
      and has_halves(@values[MonitorRegister.size.of(monitor)], mode.width, mode.height)
      and has_halves(
        @values[MonitorRegister.total_size.of(monitor)],
        mode.total_width,
        mode.total_height,
      )
      and @values[MonitorRegister.background_off.of(monitor)] == Int(not setup.reads_background())
  }

  has_mode
    and is_stack_of(@values[MonitorRegister.stack.of(monitor)], setup.overlays())
    and every stream in setup.streams() { @holds_stream(stream) }
}

spec fn Writer.holds_stream(self, stream: Stream) -> Bool {
  Stream { plane, image, area, drain, threshold, share, is_beneath } = stream
  format = match image.format {
    :argb8888 => 0
    :rgb565 => 1
    :yuyv => 2
  }

  position = @values[PlaneRegister.position.of(plane)]
  @values[PlaneRegister.image_address.of(plane)] == image.address
    and @values[PlaneRegister.format.of(plane)] == format
    and has_halves(@values[PlaneRegister.image_size.of(plane)], image.width, image.height)
    and signed(position % 0x1_0000) == area.x
    and signed(position / 0x1_0000) == area.y
    and has_halves(@values[PlaneRegister.size.of(plane)], area.width, area.height)
    and @values[PlaneRegister.drain.of(plane)] == drain
    and @values[PlaneRegister.threshold.of(plane)] == threshold
    and @values[PlaneRegister.share_low.of(plane)] == share % (1 << 32)
    and @values[PlaneRegister.share_high.of(plane)] == share / (1 << 32)
    and @values[PlaneRegister.beneath.of(plane)] == Int(is_beneath)
}

// It lists each overlay, from the bottom up, and then nothing more.
spec fn is_stack_of(stack: u32, overlays: [Stream]) -> Bool {
  every place in 0..max_overlays {
    entry_at(stack, place) == if place < overlays.size { overlays[place].plane + 1 } else { 0 }
  }
}

spec fn entry_at(stack: u32, place: OverlayId) -> Int { (stack >> (4 * place)) & 0xf }

spec fn has_small_position(stream: Stream) -> Bool {
  -0x8000 <= stream.area.x < 0x8000 and -0x8000 <= stream.area.y < 0x8000
}

spec fn has_halves(value: u32, low: Int, high: Int) -> Bool {
  value % 0x1_0000 == low and value / 0x1_0000 == high
}

spec fn signed(half: Int) -> Int {
  if half < 0x8000 { half } else { half - 0x1_0000 }
}

spec fn Writer.has_sent_changes(self, earlier: Writer) -> Bool {
  every address in 0..register_count {
    @values[address] == earlier.values[address] or Registers.write(address, @values[address]) called
  }
}

// Whether a register is the monitor's own, or belongs to one of the planes in a mask.
spec fn belongs_to(address: Address, monitor: MonitorId, planes: u16) -> Bool {
  plane = plane_at(address)
  address / 16 == monitor or 0 <= plane < plane_count and planes & plane_bit(plane) != 0
}

// It's negative for a monitor's register.
spec fn plane_at(address: Address) -> Int { address / 16 - 4 }
