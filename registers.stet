// The chip's registers. A write has no effect until its monitor's `update` is set and that monitor
// starts a frame. The monitor then latches its own registers and those of its planes, all at once.
// A monitor that's off has no frame to wait for, and latches within a microsecond.

pub module

import ./planes { MonitorId, PlaneId }

pub const register_count = 256

// Registers are numbered in words, and all are 0 after a reset.
pub type Address = Int where 0 <= it < register_count

pub port Registers {
  read(address: Address) readonly -> u32
  write(address: Address, value: u32)
}

// A monitor blends the overlays that are beneath, then its background, and then the other overlays.
// Each group is in the order of `stack`.
//
// A register with two numbers in it has the horizontal one in its low half.
pub type MonitorRegister =
  | pixel_clock  // In kilohertz. 0 switches the monitor off.
  | size
  | total_size
  | stack           // Each overlay's number plus one, in four bits, with the bottom one lowest.
  | update          // The driver writes 1, and the chip clears it when it has latched.
  | background_off  // 1 has the monitor neither read nor blend its background, on any chip.

// Planes 0 to 7 are the overlays, and 8 to 10 are the monitors' backgrounds.
pub type PlaneRegister =
  | image_address
  | format  // 0 is argb8888, 1 is rgb565 and 2 is yuyv.
  | image_size
  | position  // Both halves are signed.
  | size
  | drain  // The bytes per microsecond that memory sets aside for this stream.
  | threshold
  | share_low  // The two halves of a mask, with a bit for each block of the queue.
  | share_high
  | beneath  // 1 puts an overlay beneath the background, on a chip that can do that.

pub fn MonitorRegister.of(self, monitor: MonitorId) -> Address { monitor * 16 + Int(self) }
pub fn PlaneRegister.of(self, plane: PlaneId) -> Address { 64 + plane * 16 + Int(self) }
