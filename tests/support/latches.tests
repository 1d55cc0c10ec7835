// A fake chip that only knows about updates. Its monitors latch when the test says.

import ../../planes { Driver, MonitorId }
import ../../registers { Address, MonitorRegister, Registers }

// `updated` lists each monitor that it was told to update, in order.
pub data Latches { is_waiting: [Bool; 3] = [false; 3], updated: List<MonitorId> = [] }

pub Latches is Registers {
  fn read(self, address: Address) -> u32 {
    u32(Int([0, 1, 2].any(id => address == MonitorRegister.update.of(id) and @is_waiting[id])))
  }

  fn write(edit self, address: Address, _value: u32) {
    for id in 0..3 {
      if address != MonitorRegister.update.of(id) { continue }
      @is_waiting[id] = true
      @updated.push(id)
    }
  }
}

// Lets some monitors latch, and tells the driver.
pub fn Latches.latch(edit self, edit driver: Driver, ids: [Int]) {
  for id in ids { @is_waiting[id] = false }
  with Registers = edit self { driver.advance() }
}
