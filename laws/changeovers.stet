// A changeover finishes, and the calls that carry it out don't panic.

part of proved

// Whatever the driver is in the middle of, every monitor shows the last commit after four calls of
// `advance`, as long as the chip latches what it's been given before each.
pub fn finishes_changeover(edit driver: Driver) uses Registers {
  claim if all_had_latched() {
    every id in 0..3 { driver.is_showing(id) }
  }

  driver.advance()
  driver.advance()
  driver.advance()
  driver.advance()
}

// Registers that only store what's written. Each monitor may or may not have latched.
pub data Bank { values: [u32; register_count] }

Bank is Registers {
  fn read(self, address: Address) -> u32 { @values[address] }
  fn write(edit self, address: Address, value: u32) { @values[address] = value }
}

// The claim is here and not on the driver, where it would cover each caller's registers too.
pub fn commits_without_panic(edit driver: Driver, next: Plan, edit bank: Bank) {
  claim never panics
  claim terminates

  with Registers = edit bank {
    driver.advance()
    driver.commit(next) catch _ {}
  }
}
