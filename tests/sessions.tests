// Commits random arrangements at random moments to a simulated chip whose memory pauses at random.

import random { Rng }
import ../planes { Area, Arrangement, Chip, Driver, Layer, MonitorId, Plan, Side }
import ../registers { Address, Registers }
import ../simulator { Simulator }
import ./support/worlds { any_chip, any_successor, pixels, with_games, with_still_window }

// The images that are blended at each pixel of a monitor, from the bottom up.
type Picture = List<List<u32>>

// No random monitor is larger, and none takes longer over a frame.
const widest = 10
const tallest = 8
const longest_frame = 160

type Machine { hardware: Chip, rng: Rng, simulator: Simulator, paused: Int = 0, served: Int = 0 }

fn Machine.run(edit self, microseconds: Size) {
  for _ in 0..microseconds {
    if @served >= @hardware.recovery { @paused = 0 }
    may_pause = @served >= @hardware.recovery or @paused > 0 and @served == 0
    is_paused = may_pause and @paused < @hardware.pause and @rng.chance(0.9)
    @paused += Int(is_paused)
    @served = if is_paused { 0 } else { @served + 1 }
    @simulator.tick(is_paused)
  }
}

// The chip doesn't stop for the driver, so a monitor may start a frame between any two writes.
Machine is Registers {
  fn read(self, address: Address) -> u32 {
    // `with` needs a provider that it may change.
    var simulator = copy @simulator
    with Registers = edit simulator { Registers.read(address) }
  }

  fn write(edit self, address: Address, value: u32) {
    with Registers = edit @simulator { Registers.write(address, value) }
    if @rng.chance(0.02) { @run(@rng.below(longest_frame)) }
  }
}

type Session {
  rng: Rng,
  driver: Driver,
  machine: Machine,

  // For each monitor, what it last showed and then what has been committed since.
  pictures: [List<Picture>; 3],

  // The last commit's lifted layers, and how often a layer has stayed lifted and changed sides.
  sides: List<(Layer, MonitorId, Side)> = [],
  side_changes: Size = 0,

  // How often a commit has had a monitor's background off.
  backgrounds_off: Size = 0,
}

// What a monitor has to show. On the way, it checks that only a solid layer goes beneath, that no
// layer goes beneath or in the background while one that it covers is above, and that the
// background is only off if a solid layer fills the monitor.
fn picture_for(wanted: Arrangement, plan: Plan, id: MonitorId) -> Picture {
  var picture: Picture = List.filled(widest * tallest, [])
  monitor = wanted.monitors[id] else return picture
  for (x, y) in pixels(monitor, Area {
    x: monitor.x,
    y: monitor.y,
    width: widest,
    height: tallest,
  }) {
    picture[(y - monitor.y) * widest + x - monitor.x].push(monitor.background)
  }

  for at, layer in wanted.layers {
    for (x, y) in pixels(monitor, layer.area) {
      edit stack = picture[(y - monitor.y) * widest + x - monitor.x]
      side = plan.side_of(id, at)
      expect side == :above or stack.last() == monitor.background
      expect side != :beneath or layer.is_solid
      if side == :above { stack.push(layer.image.address) }
      if side == :beneath { stack.insert(stack.size - 1, layer.image.address) }
    }
  }

  if not plan.reads_background(id) {
    expect wanted.layers.any(
      layer => layer.is_solid and pixels(monitor, layer.area) == pixels(monitor, monitor.area())
    )
    for edit stack in picture { stack.retain(address => address != monitor.background) }
  }

  picture
}

// The layers that can be seen at a pixel, from the bottom up. If two pixels have the same ones,
// they look alike whatever the images hold.
type Look = List<Layer>

fn draw(edit look: Look, layer: Layer) {
  if layer.is_solid { look.clear() }
  look.push(layer)
}

// Draws a monitor's background as the plan says, blends the picture's images with it, and expects
// each pixel to look as if all the layers had been drawn in order.
fn expect_right_looks(wanted: Arrangement, plan: Plan, id: MonitorId, picture: Picture) {
  monitor = wanted.monitors[id] else return
  var in_order = List.filled(picture.size, Look()), background = List.filled(picture.size, Look())
  for at, layer in wanted.layers {
    for (x, y) in pixels(monitor, layer.area) {
      pixel = (y - monitor.y) * widest + x - monitor.x
      draw(edit in_order[pixel], layer)
      if wanted.is_hidden(id, at) { continue }
      match plan.side_of(id, at) {
        none => draw(edit background[pixel], layer)
        some(:beneath) => background[pixel].clear()
        some(:above) => {}
      }
    }
  }

  for pixel, images in picture {
    var blended = Look()
    for address in images {
      layers = if address == monitor.background {
        background[pixel]
      } else {
        [wanted.layers[address]]
      }

      for layer in layers { draw(edit blended, layer) }
    }

    expect blended == in_order[pixel]
  }
}

fn Session.shown(self, id: MonitorId) -> Picture {
  List.filled_by(widest * tallest, at => @machine.simulator.images_at(id, at % widest, at / widest))
}

// Runs for a while, and then lets the driver go on, as a late interrupt would.
fn Session.run(edit self, microseconds: Size) {
  @machine.run(microseconds)
  with Registers = edit @machine { @driver.advance() }
  expect @machine.simulator.fault is none
  for id in 0..3 {
    shown = @shown(id)
    at = @pictures[id].find(shown) else panic("monitor {id} shows something that wasn't committed")
    @pictures[id].remove_range(0, at)
    if @driver.is_showing(id) { expect @pictures[id].last() == shown }
  }
}

fn Session.commit(edit self, plan: Plan) {
  with Registers = edit @machine { @driver.commit(plan) }
}

// Returns whether the arrangement was accepted.
fn Session.offer(edit self, wanted: Arrangement) -> Bool {
  plan = @driver.check(wanted) catch _ { return false }

  // The chip carries on while the caller draws its backgrounds.
  @run(@rng.below(40))
  earlier = @machine.simulator.writes
  @commit(plan) catch e {
    expect e is :busy and @machine.simulator.writes == earlier
    return false
  }

  var sides = List<(Layer, MonitorId, Side)>()
  for id in 0..3 {
    picture = picture_for(wanted, plan, id)
    expect_right_looks(wanted, plan, id, picture)
    @pictures[id].push(picture)
    @backgrounds_off += Int(wanted.monitors[id] is not none and not plan.reads_background(id))
    for at, layer in wanted.layers {
      side = plan.side_of(id, at) else continue
      sides.push((layer, id, side))
      @side_changes += Int(@sides.has((layer, id, if side is :above { :beneath } else { :above })))
    }
  }

  @sides = sides
  true
}

// Returns the number of arrangements that were accepted, of layers that changed sides, and of
// backgrounds that were off.
fn play(seed: u64) -> (Int, Int, Int) {
  var rng = random.new(seed)
  hardware = any_chip(edit rng)
  dark: Picture = List.filled(widest * tallest, [])
  var session = Session {
    rng,
    driver: Driver(hardware),
    machine: Machine { hardware, rng: random.new(~seed), simulator: Simulator(hardware) },
    pictures: [[dark], [dark], [dark]],
  }

  var wanted = Arrangement { monitors: [none, none, none] }, accepted = 0
  for _ in 0..20 {
    wanted = any_successor(edit session.rng, wanted)
    accepted += Int(session.offer(wanted))
    session.run(session.rng.below(100))

    // A layer that moves leaves most monitors as they were, so it may overtake a waiting commit.
    while not wanted.layers.is_empty() and session.rng.chance(0.5) {
      wanted.layers[session.rng.below(wanted.layers.size)].area.x += 1
      _ = session.offer(wanted)
    }

    // A window that opens and closes above everything sends solid layers beneath and back.
    if session.rng.chance(0.3) {
      for next in [with_still_window(edit session.rng, wanted), wanted] {
        _ = session.offer(next)
        session.run(session.rng.below(100))
      }
    }

    // Games that come and go switch backgrounds off and on.
    while session.rng.chance(0.3) {
      _ = session.offer(with_games(edit session.rng, wanted))
      session.run(session.rng.below(100))
    }

    if session.rng.chance(0.3) {
      // One frame for what was already written, and one for each monitor's turn.
      for _ in 0..4 { session.run(longest_frame) }
      for id in 0..3 { expect session.driver.is_showing(id) }
    }
  }

  (accepted, session.side_changes, session.backgrounds_off)
}

test "the chip only ever shows committed pictures, breaks no rule, and catches up" (seed: u64) {
  _ = play(seed)
}

test "most random arrangements are accepted, so the sessions do test something" {
  var accepted = 0
  for seed in 0..50 { accepted += play(u64(seed)).0 }
  expect 500 < accepted < 950
}

test "layers often change sides in the sessions" {
  var changes = 0
  for seed in 0..100 { changes += play(u64(seed)).1 }
  expect changes > 50
}

test "backgrounds are often off in the sessions" {
  var off = 0
  for seed in 0..100 { off += play(u64(seed)).2 }
  expect off > 100
}
