// Shows arrangements on a simulated chip, and has the plain planner judge each plan.

import ../../planes { Arrangement, Chip, Driver, Plan }
import ../../registers { Registers }
import ../../simulator { Simulator }
import ./planner { Part, Problem, Use }

// A driver and its chip, and what the plain planner needs to know of the last commit.
pub type Bench {
  hardware: Chip,
  driver: Driver,
  simulator: Simulator,
  before: List<Use> = List.filled(3, Use {}),
}

pub fn Bench.new(hardware: Chip) -> Bench {
  Bench { hardware, driver: Driver(hardware), simulator: Simulator(hardware) }
}

// Shows an arrangement, unless both planners refuse it, and returns the parts that were lifted.
pub fn Bench.show(edit self, wanted: Arrangement) -> List<Part> {
  problem = Problem(@hardware, wanted, @before)
  bare = problem.backgrounds
  is_hurried = wanted.monitors.any(slot => {
    mode = slot?.mode else return false
    blank_pixels = (mode.total_height - mode.height) * mode.total_width
    blank_pixels * 1000 / mode.pixel_clock < 2 * @hardware.pause + 2
  })

  plan = @driver.check(wanted) catch refusal {
    expect is_hurried or not problem.has_room(bare)
    expect (refusal is :over_budget(_)) == (bare.sum(use => use.bandwidth) > @hardware.budget)
    return []
  }

  expect not is_hurried and problem.has_room(bare)
  lifted = problem.parts.filter(part => plan.overlay_of(part.monitor, part.layer) is not none)
  problem.expect_solved_by(plan, lifted)
  above = problem.above(lifted)
  off = problem.off(lifted)
  hidden = problem.parts.filter(part => problem.is_hidden(part))
  for id in 0..3 {
    expect plan.reads_background(id) == (wanted.monitors[id] is not none and not off.has(id))
    for at in 0..wanted.layers.size {
      expect (plan.overlay_of(id, at) is not none) == has_part(lifted, id, at)
      expect (plan.side_of(id, at) is not none) == has_part(lifted, id, at)
      expect (plan.side_of(id, at) == :above) == has_part(above, id, at)
      expect wanted.is_hidden(id, at) == has_part(hidden, id, at)
    }
  }

  @before = usage_of(plan)
  expect @before.map(use => Use { ..use, overlays: [] }) == problem.usage(lifted, off)

  with Registers = edit @simulator { @driver.commit(plan) }
  while not [0, 1, 2].all(id => @driver.is_showing(id)) {
    @simulator.run(50)
    with Registers = edit @simulator { @driver.advance() }
  }

  expect @simulator.fault is none
  for part in lifted { @expect_corners(problem, lifted, above, part) }
  lifted
}

// At each corner of a part, the chip blends the layers beneath, the background unless it's off,
// and the layers above.
fn Bench.expect_corners(self, problem: Problem, lifted: [Part], above: [Part], part: Part) {
  wanted = problem.wanted
  monitor = wanted.monitors[part.monitor] else panic("a part's monitor is on")
  background: List<u32> = if problem.off(lifted).has(part.monitor) {
    []
  } else {
    [monitor.background]
  }

  for x in [part.columns.first, part.columns.last] {
    for y in [part.rows.first, part.rows.last] {
      here = lifted.filter(
        other => other.monitor == part.monitor and other.columns.has(x) and other.rows.has(y)
      )
      under = addresses(wanted, here.filter(other => not above.has(other)))
      over = addresses(wanted, here.filter(other => above.has(other)))
      expect @simulator.images_at(part.monitor, x - monitor.x, y - monitor.y)
        == under + background + over
    }
  }
}

fn usage_of(plan: Plan) -> List<Use> {
  [0, 1, 2].map(id => Use {
    blocks: plan.streams(id).sum(stream => stream.share.count_ones()),
    bandwidth: plan.streams(id).sum(stream => Int(stream.drain)),
    overlays: plan.streams(id).map(stream => Int(stream.plane)),
  })
}

fn has_part(parts: [Part], monitor: Int, layer: Int) -> Bool {
  parts.any(part => part.monitor == monitor and part.layer == layer)
}

fn addresses(wanted: Arrangement, parts: [Part]) -> List<u32> {
  parts.map(part => wanted.layers[part.layer].image.address)
}
