// A plan follows on from the last commit. These test what that may change, and what it mustn't.

import random
import ../planes { Arrangement, Driver }
import ../registers { Registers }
import ./support/latches { Latches }
import ./support/views { Lifted, View, view_of }
import ./support/worlds { World, any_motion, any_script }

// For each monitor, the last commit's view, and the planes that it uses in no particular pairing.
type History { driver: Driver, views: List<(View, List<Int>)> = List.filled(3, (View {}, [])) }

// Shows an arrangement unless it's refused, and expects no monitor to be updated for nothing.
fn History.show(edit self, wanted: Arrangement) {
  plan = @driver.check(wanted) catch _ { return }
  var latches = Latches {}
  with Registers = edit latches { @driver.commit(plan) }
  for _ in 0..4 { latches.latch(edit @driver, [0, 1, 2]) }

  views = [0, 1, 2].map(id => {
    (view_of(plan, wanted, id), plan.streams(id).map(stream => Int(stream.plane)).sorted())
  })

  for id in latches.updated { expect views[id] != @views[id] }
  @views = views
}

fn History.lifted(self) -> List<List<Lifted>> { @views.map(((view, _)) => view.lifted) }

test "a monitor is only updated if it gets other layers, sides or overlays" (seed: u64) {
  (hardware, script) = any_script(each(World.all), seed)
  var history = History { driver: Driver(hardware) }
  for wanted in script {
    history.show(wanted)

    // Losing a layer leaves most monitors as they were.
    fewer = Arrangement {
      ..wanted,
      layers: wanted.layers.first_items(max(wanted.layers.size - 1, 0)),
    }

    history.show(fewer)

    // With the same layers to show, no monitor has a reason to take other overlays.
    (views, lifted) = (history.views, history.lifted())
    history.show(fewer)
    expect history.views == views or history.lifted() != lifted
  }
}

test "a monitor isn't updated just because the layers' ranks have changed" (seed: u64) {
  (hardware, script) = any_script(each(World.all), seed)
  var history = History { driver: Driver(hardware) }, rng = random.new(~seed)
  for wanted in script {
    history.show(wanted)
    var reranked = copy wanted
    for edit layer in reranked.layers {
      if rng.chance(0.3) { layer.motion = any_motion(edit rng) }
    }

    history.show(reranked)
  }
}

// Returns how many arrangements needed the second commit.
fn catch_up(world: World, seed: u64) -> Int {
  (hardware, script) = any_script(world, seed)
  var history = History { driver: Driver(hardware) }, late = 0
  for wanted in script {
    _ = Driver(hardware).check(wanted) catch _ { continue }
    var fresh = History { driver: Driver(hardware) }
    fresh.show(wanted)
    history.show(wanted)
    if history.lifted() == fresh.lifted() { continue }
    late += 1
    history.show(wanted)
    expect history.lifted() == fresh.lifted()
  }

  late
}

test "by its second commit, an arrangement has the layers lifted that a new driver would lift" (
  seed: u64,
) {
  _ = catch_up(each(World.all), seed)
}

test "many arrangements on fussy chips need that second commit" {
  var late = 0
  for seed in 0..100 { late += catch_up(:fussy, u64(seed)) }
  expect late > 100
}

// A caller relies on this when it draws a background in a spare buffer, and then checks again.
test "addresses don't affect where layers go" (seed: u64) {
  (hardware, script) = any_script(each(World.all), seed)
  var history = History { driver: Driver(hardware) }
  for wanted in script {
    plan = history.driver.check(wanted) catch _ { continue }
    var redrawn = copy wanted
    for edit layer in redrawn.layers { layer.image.address = ~layer.image.address }
    for edit slot in redrawn.monitors {
      if edit slot is some(monitor) { monitor.background = ~monitor.background }
    }

    again = history.driver.check(redrawn)
    for id in 0..3 {
      for at in 0..wanted.layers.size {
        expect again.overlay_of(id, at) == plan.overlay_of(id, at)
        expect again.side_of(id, at) == plan.side_of(id, at)
      }
    }

    history.show(wanted)
  }
}

test "with a new driver, a layer that gets no overlay takes nothing from the others" (seed: u64) {
  (hardware, script) = any_script(each(World.all), seed)
  driver = Driver(hardware)
  for drawn in script {
    // Even if each is on three monitors, there are no more than 64 to try.
    wanted = Arrangement { ..drawn, layers: drawn.layers.last_items(21) }
    plan = driver.check(wanted) catch _ { continue }
    for left_out in 0..wanted.layers.size {
      if [0, 1, 2].any(id => plan.overlay_of(id, left_out) is not none) { continue }
      var stilled = copy wanted
      stilled.layers[left_out].motion = :still
      again = driver.check(stilled)
      for id in 0..3 {
        expect again.streams(id) == plan.streams(id)
        for at in 0..wanted.layers.size {
          expect again.overlay_of(id, at) == plan.overlay_of(id, at)
        }
      }
    }
  }
}
