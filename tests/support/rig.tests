// A driver that's wired to a simulated chip.

import ../../planes { Arrangement, Chip, Driver, Plan }
import ../../registers { MonitorRegister, Registers }
import ../../samples { sample_chip }
import ../../simulator { Simulator }

pub data Rig { driver: Driver, simulator: Simulator }

pub fn started(wanted: Arrangement, hardware: Chip = sample_chip) -> Rig {
  var rig = Rig { driver: Driver(hardware), simulator: Simulator(hardware) }
  rig.show(wanted)
  rig.run(1)
  expect rig.showing() == [true, true, true]
  rig
}

pub fn Rig.commit(edit self, next: Plan) {
  with Registers = edit @simulator { @driver.commit(next) }
}

pub fn Rig.show(edit self, wanted: Arrangement) { @commit(@driver.check(wanted)) }

// Shows an arrangement, and lists the monitors that were told to update by the commit itself.
pub fn Rig.monitors_written_for(edit self, wanted: Arrangement) -> List<Int> {
  earlier = Registers.write.calls.size
  @show(wanted)
  addresses = Registers.write.calls[earlier..].map(call => call.args.address)
  [0, 1, 2].filter(id => addresses.has(MonitorRegister.update.of(id)))
}

pub fn Rig.run(edit self, milliseconds: Size) {
  for _ in 0..milliseconds {
    @simulator.run(1000)
    with Registers = edit @simulator { @driver.advance() }
  }

  expect @simulator.fault is none
}

pub fn Rig.showing(self) -> List<Bool> { [0, 1, 2].map(monitor => @driver.is_showing(monitor)) }
