// A caller that only redraws a background when README.md says to has to get the right picture.

import random { Rng }
import ../planes { Arrangement, Driver, Layer }
import ./support/scenes { Scene }
import ./support/worlds { any_chip, any_motion, any_successor, with_games }

// Only the images at odd addresses are ever marked solid, and they're opaque even when they aren't.
fn is_opaque(layer: Layer) -> Bool { layer.image.address % 2 == 1 }

fn any_desktop(edit rng: Rng) -> Arrangement {
  var wanted = any_successor(edit rng, Arrangement { monitors: [none, none, none] })
  if rng.chance(0.3) { wanted = with_games(edit rng, wanted) }
  for edit layer in wanted.layers {
    layer.image.address = 2 * layer.image.address + u32(Int(layer.is_solid))
  }

  wanted
}

// Changes one thing, so that no other change calls for the redraw.
fn with_any_change(edit rng: Rng, last: Arrangement) -> Arrangement {
  if last.layers.is_empty() { return any_desktop(edit rng) }
  var next = copy last
  (at, other) = (rng.below(next.layers.size), rng.below(next.layers.size))
  edit layer = next.layers[at]
  match rng.below(12) {
    0 => layer.area.x += rng.between(-2, 2)
    1 => layer.area.height = rng.between(1, 7)
    2 => layer.image.address += 100
    3 => layer.motion = any_motion(edit rng)
    4 => layer.is_solid = not layer.is_solid and layer.image.address % 2 == 1
    5 => _ = next.layers.remove(at)
    6 => next.layers.insert(at, any_desktop(edit rng).layers.last() else return next)
    7 => if edit next.monitors[rng.below(3)] is some(monitor) { monitor.y = rng.between(-1, 1) }
    8 => next.monitors[other % 3] = any_desktop(edit rng).monitors[other % 3]
    else => next.layers.swap(at, other)
  }

  next
}

// Returns how often a background was used again without a redraw.
fn follow_advice(seed: u64) -> Int {
  var rng = random.new(seed), drawn: [Scene?; 3] = [none, none, none], reused = 0
  driver = Driver(any_chip(edit rng))
  var wanted = any_desktop(edit rng)
  for _ in 0..40 {
    wanted = with_any_change(edit rng, wanted)
    plan = driver.check(wanted) catch _ { continue }
    for id in 0..3 {
      if not plan.reads_background(id) { continue }
      scene = Scene { wanted, plan, id }
      if drawn[id] is some(earlier) and not scene.needs_redraw(earlier) {
        scene.expect_right_looks(earlier, is_opaque)
        reused += 1
      } else {
        drawn[id] = scene
      }
    }
  }

  reused
}

test "a caller that only redraws when README.md says to always gets the right picture" (seed: u64) {
  _ = follow_advice(seed)
}

test "that caller often skips a redraw" {
  var reused = 0
  for seed in 0..50 { reused += follow_advice(u64(seed)) }
  expect reused > 1000
}

test "neither a new image on an overlay nor moving a cursor that's above calls for a redraw" (
  seed: u64,
) {
  var rng = random.new(seed)
  (driver, wanted) = (Driver(any_chip(edit rng)), any_desktop(edit rng))
  plan = driver.check(wanted) catch _ { return }
  for id in 0..3 {
    for at, layer in wanted.layers {
      side = plan.side_of(id, at) else continue
      var next = copy wanted
      next.layers[at].image.address += 100
      drawn = Scene { wanted, plan, id }
      expect not Scene { wanted: next, plan: driver.check(next), id }.needs_redraw(drawn)

      // A move may change what fits, and a solid cursor may hide a layer or uncover one.
      if side is :beneath or layer.motion is not :cursor { continue }
      next.layers[at].area.x += 1
      moved = Scene { wanted: next, plan: driver.check(next), id }
      if moved.places() == drawn.places() { expect not moved.needs_redraw(drawn) }
    }
  }
}
