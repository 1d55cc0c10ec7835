// A slow planner that's written from the rules alone. It goes pixel by pixel, and tries every order
// and every way of handing out overlays. The driver has to lift the same layers.

import random
import ../planes { Area, Arrangement, Chip, Driver, Image, Layer, Monitor, Overlay, Plan }
import ../registers { Registers }
import ../simulator { Simulator }
import ./worlds { any_chip, any_successor, pixels }

data Part { monitor: Int, layer: Int }
data Use { blocks: Int = 0, bandwidth: Int = 0, overlays: List<Int> = [] }
data Problem { hardware: Chip, wanted: Arrangement, before: List<Use> }

fn Problem.pixels_of(self, part: Part) -> List<(Int, Int)> {
  monitor = @wanted.monitors[part.monitor] else return []
  pixels(monitor, @wanted.layers[part.layer].area)
}

fn is_able(overlay: Overlay, layer: Layer) -> Bool {
  scales = [(layer.image.width, layer.area.width), (layer.image.height, layer.area.height)]
  layer.image.width <= overlay.max_width
    and layer.image.height <= overlay.max_height
    and (overlay.reads_yuv or layer.image.format is not :yuyv)
    and scales.all(
      ((from, to)) => F64(overlay.min_scale) <= F64(100 * to) / F64(from) <= F64(overlay.max_scale)
    )
}

fn Use.add(edit self, hardware: Chip, monitor: Monitor, image: Image, area: Area) {
  // A column of the image is read if any of it falls on the monitor.
  var columns = 0, rows = 0, drain = 0, blocks = 0
  for column in 0..image.width {
    left = (area.x - monitor.x) * image.width + column * area.width
    if left + area.width > 0 and left < monitor.mode.width * image.width { columns += 1 }
  }

  while rows * area.height < image.height { rows += 1 }
  bytes = columns * rows * if image.format is :argb8888 { 4 } else { 2 }
  while drain * monitor.mode.total_width * 1000 < bytes * monitor.mode.pixel_clock { drain += 1 }
  while blocks * hardware.block_bytes < drain * (hardware.pause + 1) { blocks += 1 }
  @blocks += blocks + 1
  @bandwidth += drain
}

fn Problem.usage(self, parts: [Part]) -> List<Use> {
  var all = List.filled(3, Use {})
  for id, slot in @wanted.monitors {
    monitor = slot else continue
    (width, height) = (monitor.mode.width, monitor.mode.height)
    screen = Area { x: monitor.x, y: monitor.y, width, height }
    all[id].add(@hardware, monitor, Image { address: 0, width, height }, screen)
    for part in parts.filter(part => part.monitor == id) {
      all[id].add(
        @hardware,
        monitor,
        @wanted.layers[part.layer].image,
        @wanted.layers[part.layer].area,
      )
    }
  }

  all
}

fn Problem.has_room(self, usage: [Use]) -> Bool {
  usage.sum(use => use.blocks) <= @hardware.blocks
    and usage.sum(use => use.bandwidth) <= @hardware.budget
}

// `turns` says when each monitor changes over.
fn Problem.can_assign(self, parts: [Part], turns: [Int], taken: [Int]) -> Bool {
  part = parts.first() else return true
  for id, overlay in @hardware.overlays {
    is_held =
      [0, 1, 2].any(other => turns[other] > turns[part.monitor] and @before[other].overlays.has(id))
    if is_held or taken.has(id) or not is_able(overlay, @wanted.layers[part.layer]) { continue }
    if @can_assign(parts[1..], turns, taken + [id]) { return true }
  }

  false
}

fn Problem.fits(self, parts: [Part]) -> Bool {
  if parts.size > @hardware.overlays.size { return false }
  after = @usage(parts)
  [[0, 1, 2], [0, 2, 1], [1, 0, 2], [1, 2, 0], [2, 0, 1], [2, 1, 0]].any(turns => {
    [0, 1, 2].all(now => @has_room([0, 1, 2].map(id => if turns[id] <= now {
      after[id]
    } else {
      @before[id]
    }))) and @can_assign(parts, turns, [])
  })
}

fn Problem.parts(self) -> List<Part> {
  List.filled_by(3 * @wanted.layers.size, at => Part { monitor: at % 3, layer: at / 3 })
}

fn Problem.worth(self, part: Part) -> Int {
  match @wanted.layers[part.layer].motion {
    :still => 0
    :moving(rate) => @pixels_of(part).size * rate
    :cursor => if @pixels_of(part).is_empty() { 0 } else { 1_000_000 }
  }
}

fn Problem.covers(self, upper: Part, lower: Part) -> Bool {
  upper.monitor == lower.monitor
    and upper.layer > lower.layer
    and Set.of(@pixels_of(upper)).has_any(Set.of(@pixels_of(lower)))
}

fn Problem.solve(self) -> List<Part> {
  var lifted = List<Part>()
  moving = @parts().filter(part => @worth(part) > 0)
  for candidate in moving.sorted_by(part => (-@worth(part), -part.layer, part.monitor)) {
    var trial = copy lifted
    trial.push_unique(candidate)
    for part in @parts() {
      if trial.any(lower => @covers(part, lower)) { trial.push_unique(part) }
    }

    if @fits(trial) { lifted = trial }
  }

  @parts().filter(part => lifted.has(part))
}

fn usage_of(plan: Plan) -> List<Use> {
  [0, 1, 2].map(id => Use {
    blocks: plan.streams(id).sum(stream => stream.share.count_ones()),
    bandwidth: plan.streams(id).sum(stream => Int(stream.drain)),
    overlays: plan.streams(id).map(stream => Int(stream.plane)),
  })
}

// Returns the number of layers that were lifted.
fn compare(seed: u64) -> Int {
  var rng = random.new(seed)
  hardware = any_chip(edit rng)
  var driver = Driver(hardware), simulator = Simulator(hardware), total = 0
  var wanted = Arrangement { monitors: [none, none, none] }, before = List.filled(3, Use {})
  for _ in 0..12 {
    wanted = any_successor(edit rng, wanted)
    problem = Problem { hardware, wanted, before }
    bare = problem.usage([])
    is_hurried = wanted.monitors.any(slot => {
      mode = slot?.mode else return false
      blank_pixels = (mode.total_height - mode.height) * mode.total_width
      blank_pixels * 1000 / mode.pixel_clock < 2 * hardware.pause + 2
    })

    plan = driver.check(wanted) catch refusal {
      expect is_hurried or not problem.has_room(bare)
      expect (refusal is :over_budget(_)) == (bare.sum(use => use.bandwidth) > hardware.budget)
      continue
    }

    lifted = problem.parts().filter(part => plan.overlay_of(part.monitor, part.layer) is not none)
    expect not is_hurried and problem.has_room(bare) and lifted == problem.solve()
    before = usage_of(plan)
    expect before.map(use => Use { ..use, overlays: [] }) == problem.usage(lifted)
    total += lifted.size

    with Registers = edit simulator { driver.commit(plan) }

    while not [0, 1, 2].all(id => driver.is_showing(id)) {
      simulator.run(50)
      with Registers = edit simulator { driver.advance() }
    }
  }

  total
}

test "the driver lifts and refuses what the plain planner does" (seed: u64) { _ = compare(seed) }

test "the comparisons lift many layers" {
  var total = 0
  for seed in 0..50 { total += compare(u64(seed)) }
  expect total > 500
}
