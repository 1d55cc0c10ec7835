// Commits while some monitors have yet to latch. One that needs only what's idle, for monitors that
// are showing, has to be written at once.

import random { Rng }
import ../planes { Arrangement, Chip, Driver, Layer, Monitor, MonitorId, Plan, Stream }
import ../registers { Registers }
import ./support/latches { Latches }
import ./support/views { Lifted, View, view_of }
import ./support/worlds { World, any_script }

// A monitor may be using the streams that it last latched, those that it has been given since, and
// soon those of the last commit.
data Track {
  view: View = View {},
  latched: List<Stream> = [],
  written: List<Stream> = [],
  committed: List<Stream> = [],
}

fn Track.streams(self) -> List<Stream> { @latched + @written + @committed }

fn Track.drain(self) -> Int {
  max(drain_of(@latched), max(drain_of(@written), drain_of(@committed)))
}

fn drain_of(streams: [Stream]) -> Int { streams.sum(stream => Int(stream.drain)) }

fn blocks_of(streams: [Stream]) -> Int {
  var blocks: u64 = 0
  for stream in streams { blocks |= stream.share }
  blocks.count_ones()
}

type Desk {
  hardware: Chip,
  driver: Driver,
  latches: Latches = Latches {},
  wanted: Arrangement = Arrangement { monitors: [none, none, none] },
  tracks: List<Track> = List.filled(3, Track {}),
}

fn Desk.latch(edit self, ids: [Int]) {
  for id in ids { @tracks[id].latched = @tracks[id].written }
  @latches.latch(edit @driver, ids)
  @note_writes()
}

fn Desk.note_writes(edit self) {
  for id in @latches.updated { @tracks[id].written = @tracks[id].committed }
  @latches.updated.clear()
}

fn Desk.is_own_or_idle(self, id: MonitorId, plane: Int) -> Bool {
  [0, 1, 2].all(
    other => other == id or @tracks[other].streams().all(stream => stream.plane != plane)
  )
}

fn Desk.can_assign(self, layers: [(Int, Lifted)], taken: [Int]) -> Bool {
  (id, lifted) = layers.first() else return true
  layer = Layer { image: lifted.image, area: lifted.area }
  for plane, overlay in @hardware.overlays {
    if taken.has(plane) or not overlay.can_show(layer) or not @is_own_or_idle(id, plane) {
      continue
    }

    if @can_assign(layers[1..], taken + [plane]) { return true }
  }

  false
}

// Whether some monitors could show a plan's views with just what's their own or idle.
fn Desk.has_enough(self, plan: Plan, wanted: Arrangement, ids: [Int]) -> Bool {
  idle_blocks = @hardware.blocks - blocks_of(@tracks.flat_map(track => track.streams()))
  idle_drain = max(@hardware.budget - @tracks.sum(track => track.drain()), 0)
  more_blocks = ids.sum(id => max(blocks_of(plan.streams(id)) - blocks_of(@tracks[id].latched), 0))
  more_drain = ids.sum(id => max(drain_of(plan.streams(id)) - drain_of(@tracks[id].latched), 0))
  if more_blocks > idle_blocks or more_drain > idle_drain { return false }

  // A plan that avoids a trade needs the very overlays that clear the way.
  fresh = Driver(@hardware).check(wanted)
  if [0, 1, 2].any(id => view_of(plan, wanted, id) != view_of(fresh, wanted, id)) {
    return [0, 1, 2].all(id => plan.streams(id).all(stream => {
      if ids.has(id) {
        @is_own_or_idle(id, stream.plane)
      } else {
        @tracks[id].committed.any(held => held.plane == stream.plane)
      }
    }))
  }

  @can_assign(ids.flat_map(id => view_of(plan, wanted, id).lifted.map(lifted => (id, lifted))), [])
}

// Returns whether the commit had to be written at once, although another monitor wasn't showing.
fn Desk.offer(edit self, wanted: Arrangement) -> Bool {
  plan = @driver.check(wanted) catch _ { return false }
  changed = [0, 1, 2].filter(id => view_of(plan, wanted, id) != @tracks[id].view)
  is_due = changed.all(id => @driver.is_showing(id)) and @has_enough(plan, wanted, changed)
  was_waiting = @latches.is_waiting
  with Registers = edit @latches {
    @driver.commit(plan) catch e {
      expect e is :busy and not is_due
      return false
    }
  }

  @wanted = wanted
  for id, edit track in @tracks {
    (track.view, track.committed) = (view_of(plan, wanted, id), copy plan.streams(id))
  }

  @note_writes()
  if is_due {
    for id in changed { expect @latches.is_waiting[id] or @driver.is_showing(id) }
  }

  is_due and not changed.is_empty() and was_waiting.has(true)
}

fn Desk.views_for(self, wanted: Arrangement) -> List<View> {
  plan = @driver.check(wanted) catch _ { return [] }
  [0, 1, 2].map(id => view_of(plan, wanted, id))
}

// Takes some monitors and their layers from the next arrangement, and keeps the others.
fn mixed(edit rng: Rng, last: Arrangement, next: Arrangement) -> Arrangement {
  var monitors = last.monitors, kept = List<Monitor>()
  for id, edit slot in monitors {
    if rng.chance(0.4) {
      slot = next.monitors[id]
    } else if slot is some(monitor) {
      kept.push(monitor)
    }
  }

  layers = last.layers.filter(layer => is_on_any(layer, kept))
    + next.layers.filter(layer => not is_on_any(layer, kept))
  Arrangement { monitors, layers }
}

fn is_on_any(layer: Layer, monitors: [Monitor]) -> Bool {
  monitors.any(monitor => layer.area.overlaps(monitor.area()))
}

// Returns how many commits overtook another monitor.
fn play(world: World, seed: u64) -> Int {
  (hardware, script) = any_script(world, seed)
  var desk = Desk { hardware, driver: Driver(hardware) }, rng = random.new(~seed), overtook = 0
  for next in script {
    overtook += Int(desk.offer(mixed(edit rng, desk.wanted, next)))

    // A caller that checks again after drawing relies on getting the same layers.
    views = desk.views_for(next)
    desk.latch([0, 1, 2].filter(_ => rng.chance(0.5)))
    expect desk.views_for(next) == views
  }

  // None of that has left a monitor waiting for good.
  for _ in 0..4 { desk.latch([0, 1, 2]) }
  expect [0, 1, 2].all(id => desk.driver.is_showing(id))
  overtook
}

test "a commit that needs only what's idle, for monitors that are showing, never waits" (
  seed: u64,
) {
  _ = play(each(World.all), seed)
}

test "many of those commits come while another monitor has yet to latch" {
  var overtook = 0
  for seed in 0..100 { overtook += play(:tight, u64(seed)) }
  expect overtook > 100
}
