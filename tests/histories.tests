// A plan follows on from the last commit. These test what that may change, and what it mustn't.

import random
import ../planes { Arrangement, Chip, Driver, Layer, Monitor, MonitorId, Plan }
import ../registers { Address, MonitorRegister, Registers }
import ./worlds { any_chip, any_real_chip, any_real_desktop, any_successor }

// A chip that latches at once, and notes which monitors it was told to update.
type Updates { monitors: List<MonitorId> = [] }

Updates is Registers {
  fn read(self, _address: Address) -> u32 { 0 }

  fn write(edit self, address: Address, _value: u32) {
    for id in 0..3 {
      if address == MonitorRegister.update.of(id) { @monitors.push(id) }
    }
  }
}

// What a plan puts on one monitor, and the overlays that it uses there, in no particular pairing.
data View { monitor: Monitor? = none, lifted: List<Layer> = [], planes: List<Int> = [] }

fn view_of(plan: Plan, wanted: Arrangement, id: MonitorId) -> View {
  var lifted = List<Layer>()
  for at, layer in wanted.layers {
    if plan.overlay_of(id, at) is not none { lifted.push(layer) }
  }

  planes = plan.streams(id).map(stream => Int(stream.plane)).sorted()
  View { monitor: wanted.monitors[id], lifted, planes }
}

type History { driver: Driver, views: List<View> = List.filled(3, View {}) }

// Shows an arrangement unless it's refused, and expects no monitor to be updated for nothing.
fn History.show(edit self, wanted: Arrangement) {
  plan = @driver.check(wanted) catch _ { return }
  var updates = Updates {}
  with Registers = edit updates {
    @driver.commit(plan)
    for _ in 0..4 { @driver.advance() }
  }

  views = [0, 1, 2].map(id => view_of(plan, wanted, id))
  for id in updates.monitors { expect views[id] != @views[id] }
  @views = views
}

fn History.lifted(self) -> List<List<Layer>> { @views.map(view => view.lifted) }

// Returns a tiny chip or a real one, and some arrangements to show on it in turn.
fn any_script(seed: u64) -> (Chip, List<Arrangement>) {
  var rng = random.new(seed), script = List<Arrangement>()
  is_real = rng.chance(0.3)
  var wanted = Arrangement { monitors: [none, none, none] }
  for _ in 0..20 {
    wanted = if is_real { any_real_desktop(edit rng) } else { any_successor(edit rng, wanted) }
    script.push(wanted)
  }

  (if is_real { any_real_chip(edit rng) } else { any_chip(edit rng) }, script)
}

test "a monitor is only updated if it gets other layers or other overlays" (seed: u64) {
  (hardware, script) = any_script(seed)
  var history = History { driver: Driver(hardware) }
  for wanted in script {
    history.show(wanted)

    // Losing a layer leaves most monitors as they were.
    fewer = Arrangement {
      ..wanted,
      layers: wanted.layers.first_items(max(wanted.layers.size - 1, 0)),
    }

    history.show(fewer)

    // With the same layers to show, no monitor has a reason to take other overlays.
    (views, lifted) = (history.views, history.lifted())
    history.show(fewer)
    expect history.views == views or history.lifted() != lifted
  }
}
