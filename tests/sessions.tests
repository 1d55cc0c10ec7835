// Commits random arrangements at random moments to a simulated chip whose memory pauses at random.

import random { Rng }
import ../planes { Arrangement, Chip, Driver, Layer, MonitorId, Plan, Side }
import ../registers { Address, Registers }
import ../simulator { Simulator }
import ./support/scenes { Scene }
import ./support/worlds { any_chip, any_successor, pixels, with_games, with_still_window }

// The images that are blended at each pixel of a monitor, from the bottom up.
type Picture = List<List<u32>>

// No random monitor is larger, and none takes longer over a frame.
const widest = 10
const tallest = 8
const longest_frame = 160

type Machine { hardware: Chip, rng: Rng, simulator: Simulator, paused: Int = 0, served: Int = 0 }

fn Machine.run(edit self, microseconds: Size) {
  for _ in 0..microseconds {
    if @served >= @hardware.recovery { @paused = 0 }
    may_pause = @served >= @hardware.recovery or @paused > 0 and @served == 0
    is_paused = may_pause and @paused < @hardware.pause and @rng.chance(0.9)
    @paused += Int(is_paused)
    @served = if is_paused { 0 } else { @served + 1 }
    @simulator.tick(is_paused)
  }
}

// The chip doesn't stop for the driver, so a monitor may start a frame between any two writes.
Machine is Registers {
  fn read(self, address: Address) -> u32 {
    // `with` needs a provider that it may change.
    var simulator = copy @simulator
    with Registers = edit simulator { Registers.read(address) }
  }

  fn write(edit self, address: Address, value: u32) {
    with Registers = edit @simulator { Registers.write(address, value) }
    if @rng.chance(0.02) { @run(@rng.below(longest_frame)) }
  }
}

type Session {
  rng: Rng,
  driver: Driver,
  machine: Machine,

  // For each monitor, what it last showed and then what has been committed since.
  pictures: [List<Picture>; 3],

  // The last commit's lifted layers, and how often a layer has stayed lifted and changed sides.
  sides: List<(Layer, MonitorId, Side)> = [],
  side_changes: Size = 0,

  // How often a commit has had a monitor's background off.
  backgrounds_off: Size = 0,
}

// What a monitor that's on has to show.
fn picture_for(scene: Scene) -> Picture {
  var picture = dark()
  monitor = scene.monitor()
  for y in 0..monitor.mode.height {
    for x in 0..monitor.mode.width {
      picture[y * widest + x] =
        scene.blended_at(x, y).map(layer => layer?.image.address else monitor.background)
    }
  }

  picture
}

fn dark() -> Picture { List.filled(widest * tallest, []) }

// Only a solid layer goes beneath, no layer goes beneath or in the background while one that it
// covers is above, and the background is only off if a solid layer fills the monitor.
fn expect_sound_sides(scene: Scene) {
  Scene { wanted, plan, id } = scene
  monitor = scene.monitor()
  for y in 0..monitor.mode.height {
    for x in 0..monitor.mode.width {
      var covers_one_above = false
      for at in scene.layers_at(x, y) {
        side = plan.side_of(id, at)
        expect side == :above or not covers_one_above
        expect side != :beneath or wanted.layers[at].is_solid
        covers_one_above = side == :above
      }
    }
  }

  expect plan.reads_background(id)
    or wanted.layers.any(
      layer => layer.is_solid and pixels(monitor, layer.area) == pixels(monitor, monitor.area())
    )
}

fn Session.shown(self, id: MonitorId) -> Picture {
  List.filled_by(widest * tallest, at => @machine.simulator.images_at(id, at % widest, at / widest))
}

// Runs for a while, and then lets the driver go on, as a late interrupt would.
fn Session.run(edit self, microseconds: Size) {
  @machine.run(microseconds)
  with Registers = edit @machine { @driver.advance() }
  expect @machine.simulator.fault is none
  for id in 0..3 {
    shown = @shown(id)
    at = @pictures[id].find(shown) else panic("monitor {id} shows something that wasn't committed")
    @pictures[id].remove_range(0, at)
    if @driver.is_showing(id) { expect @pictures[id].last() == shown }
  }
}

fn Session.commit(edit self, plan: Plan) {
  with Registers = edit @machine { @driver.commit(plan) }
}

// Returns whether the arrangement was accepted.
fn Session.offer(edit self, wanted: Arrangement) -> Bool {
  plan = @driver.check(wanted) catch _ { return false }

  // The chip carries on while the caller draws its backgrounds.
  @run(@rng.below(40))
  earlier = @machine.simulator.writes
  @commit(plan) catch e {
    expect e is :busy and @machine.simulator.writes == earlier
    return false
  }

  var sides = List<(Layer, MonitorId, Side)>()
  for id in 0..3 {
    if wanted.monitors[id] is none {
      @pictures[id].push(dark())
      continue
    }

    scene = Scene { wanted, plan, id }
    expect_sound_sides(scene)
    scene.expect_right_looks(scene, layer => layer.is_solid)
    @pictures[id].push(picture_for(scene))
    @backgrounds_off += Int(not plan.reads_background(id))
    for at, layer in wanted.layers {
      side = plan.side_of(id, at) else continue
      sides.push((layer, id, side))
      @side_changes += Int(@sides.has((layer, id, if side is :above { :beneath } else { :above })))
    }
  }

  @sides = sides
  true
}

// Returns the number of arrangements that were accepted, of layers that changed sides, and of
// backgrounds that were off.
fn play(seed: u64) -> (Int, Int, Int) {
  var rng = random.new(seed)
  hardware = any_chip(edit rng)
  var session = Session {
    rng,
    driver: Driver(hardware),
    machine: Machine { hardware, rng: random.new(~seed), simulator: Simulator(hardware) },
    pictures: [[dark()], [dark()], [dark()]],
  }

  var wanted = Arrangement { monitors: [none, none, none] }, accepted = 0
  for _ in 0..20 {
    wanted = any_successor(edit session.rng, wanted)
    accepted += Int(session.offer(wanted))
    session.run(session.rng.below(100))

    // A layer that moves leaves most monitors as they were, so it may overtake a waiting commit.
    while not wanted.layers.is_empty() and session.rng.chance(0.5) {
      wanted.layers[session.rng.below(wanted.layers.size)].area.x += 1
      _ = session.offer(wanted)
    }

    // A window that opens and closes above everything sends solid layers beneath and back.
    if session.rng.chance(0.3) {
      for next in [with_still_window(edit session.rng, wanted), wanted] {
        _ = session.offer(next)
        session.run(session.rng.below(100))
      }
    }

    // Games that come and go switch backgrounds off and on.
    while session.rng.chance(0.3) {
      _ = session.offer(with_games(edit session.rng, wanted))
      session.run(session.rng.below(100))
    }

    if session.rng.chance(0.3) {
      // One frame for what was already written, and one for each monitor's turn.
      for _ in 0..4 { session.run(longest_frame) }
      for id in 0..3 { expect session.driver.is_showing(id) }
    }
  }

  (accepted, session.side_changes, session.backgrounds_off)
}

test "the chip only ever shows committed pictures, breaks no rule, and catches up" (seed: u64) {
  _ = play(seed)
}

test "most random arrangements are accepted, so the sessions do test something" {
  var accepted = 0
  for seed in 0..50 { accepted += play(u64(seed)).0 }
  expect 500 < accepted < 950
}

test "layers often change sides in the sessions" {
  var changes = 0
  for seed in 0..100 { changes += play(u64(seed)).1 }
  expect changes > 50
}

test "backgrounds are often off in the sessions" {
  var off = 0
  for seed in 0..100 { off += play(u64(seed)).2 }
  expect off > 100
}
