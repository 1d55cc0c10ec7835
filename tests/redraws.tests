// A caller that only redraws a background when README.md says to has to get the right picture.

import random { Rng }
import ../helpers { cursor, desk, film, solid, window }
import ../planes { Area, Arrangement, Driver, Image, Layer, Monitor, MonitorId, Plan, Side }
import ../samples { full_hd_60, sample_chip }
import ./support/worlds { any_chip, any_motion, any_successor, with_games }

// An arrangement and its plan, on one monitor that's on.
data Scene { wanted: Arrangement, plan: Plan, id: MonitorId }

fn Scene.screen(self) -> Area {
  (@wanted.monitors[@id] else panic("the monitor is off")).area()
}

// With no image, it clears its area.
data Step { area: Area, image: Image? }

// README.md's rule. Here an image's pixels only change along with its address.
fn Scene.needs_redraw(self, drawn: Scene) -> Bool {
  @screen() != drawn.screen() or @steps() != drawn.steps()
}

fn Scene.steps(self) -> List<Step> {
  var steps = List<Step>()
  for at, layer in @wanted.layers {
    side = @plan.side_of(@id, at)
    if side == :above or @wanted.is_hidden(@id, at) or not layer.area.overlaps(@screen()) {
      continue
    }

    steps.push(Step { area: layer.area, image: if side == :beneath { none } else { layer.image } })
  }

  steps
}

// The images that can be seen at a pixel from the bottom up, and where each is on the desktop.
// Those at odd addresses are opaque, and only they are ever marked solid.
type Look = List<(Image, Area)>

fn draw(edit look: Look, image: Image, area: Area) {
  if image.address % 2 == 1 { look.clear() }
  look.push((image, area))
}

// Whether a layer has a pixel that's measured from the monitor's corner.
fn Scene.is_at(self, layer: Layer, x: Int, y: Int) -> Bool {
  layer.area.overlaps(Area { x: @screen().x + x, y: @screen().y + y, width: 1, height: 1 })
}

fn Scene.background_at(self, x: Int, y: Int) -> Look {
  var look = Look()
  for at, layer in @wanted.layers {
    if not @is_at(layer, x, y) or @wanted.is_hidden(@id, at) { continue }
    match @plan.side_of(@id, at) {
      none => draw(edit look, layer.image, layer.area)
      some(:beneath) => look.clear()
      some(:above) => {}
    }
  }

  look
}

// Blends a background that was drawn for another scene with this one's overlays.
fn Scene.expect_right_looks(self, drawn: Scene) {
  for y in 0..@screen().height {
    for x in 0..@screen().width {
      var in_order = Look(), blended = Look()
      for at, layer in @wanted.layers {
        if not @is_at(layer, x, y) { continue }
        draw(edit in_order, layer.image, layer.area)
        if @plan.side_of(@id, at) == :beneath { draw(edit blended, layer.image, layer.area) }
      }

      for (image, area) in drawn.background_at(x, y) { draw(edit blended, image, area) }
      for at, layer in @wanted.layers {
        if @is_at(layer, x, y) and @plan.side_of(@id, at) == :above {
          draw(edit blended, layer.image, layer.area)
        }
      }

      expect blended == in_order
    }
  }
}

fn any_desktop(edit rng: Rng) -> Arrangement {
  var wanted = any_successor(edit rng, Arrangement { monitors: [none, none, none] })
  if rng.chance(0.3) { wanted = with_games(edit rng, wanted) }
  for edit layer in wanted.layers {
    layer.image.address = 2 * layer.image.address + u32(Int(layer.is_solid))
  }

  wanted
}

// Changes one thing, so that no other change calls for the redraw.
fn with_any_change(edit rng: Rng, last: Arrangement) -> Arrangement {
  if last.layers.is_empty() { return any_desktop(edit rng) }
  var next = copy last
  (at, other) = (rng.below(next.layers.size), rng.below(next.layers.size))
  edit layer = next.layers[at]
  match rng.below(12) {
    0 => layer.area.x += rng.between(-2, 2)
    1 => layer.area.height = rng.between(1, 7)
    2 => layer.image.address += 100
    3 => layer.motion = any_motion(edit rng)
    4 => layer.is_solid = not layer.is_solid and layer.image.address % 2 == 1
    5 => _ = next.layers.remove(at)
    6 => next.layers.insert(at, any_desktop(edit rng).layers.last() else return next)
    7 => if edit next.monitors[rng.below(3)] is some(monitor) { monitor.y = rng.between(-1, 1) }
    8 => next.monitors[other % 3] = any_desktop(edit rng).monitors[other % 3]
    else => next.layers.swap(at, other)
  }

  next
}

// Returns how often a background was used again without a redraw.
fn follow_advice(seed: u64) -> Int {
  var rng = random.new(seed), drawn: [Scene?; 3] = [none, none, none], reused = 0
  driver = Driver(any_chip(edit rng))
  var wanted = any_desktop(edit rng)
  for _ in 0..40 {
    wanted = with_any_change(edit rng, wanted)
    plan = driver.check(wanted) catch _ { continue }
    for id in 0..3 {
      if not plan.reads_background(id) { continue }
      scene = Scene { wanted, plan, id }
      if drawn[id] is some(earlier) and not scene.needs_redraw(earlier) {
        scene.expect_right_looks(earlier)
        reused += 1
      } else {
        drawn[id] = scene
      }
    }
  }

  reused
}

test "a caller that only redraws when README.md says to always gets the right picture" (seed: u64) {
  _ = follow_advice(seed)
}

test "that caller often skips a redraw" {
  var reused = 0
  for seed in 0..50 { reused += follow_advice(u64(seed)) }
  expect reused > 1000
}

test "neither a new image on an overlay nor moving a cursor that's above calls for a redraw" (
  seed: u64,
) {
  var rng = random.new(seed)
  (driver, wanted) = (Driver(any_chip(edit rng)), any_desktop(edit rng))
  plan = driver.check(wanted) catch _ { return }
  for id in 0..3 {
    for at, layer in wanted.layers {
      side = plan.side_of(id, at) else continue
      var next = copy wanted
      next.layers[at].image.address += 100
      drawn = Scene { wanted, plan, id }
      expect not Scene { wanted: next, plan: driver.check(next), id }.needs_redraw(drawn)

      // A move may change what fits, and a solid cursor may hide a layer or uncover one.
      if side is :beneath or layer.motion is not :cursor { continue }
      next.layers[at].area.x += 1
      moved = Scene { wanted: next, plan: driver.check(next), id }
      if moved.places() == drawn.places() { expect not moved.needs_redraw(drawn) }
    }
  }
}

fn Scene.places(self) -> List<(Side?, Bool)> {
  List.filled_by(@wanted.layers.size, at => (@plan.side_of(@id, at), @wanted.is_hidden(@id, at)))
}

fn on_one_monitor(take layers: List<Layer>) -> Scene {
  monitor = Monitor { mode: full_hd_60, background: 1000 }
  wanted = Arrangement { monitors: [monitor, none, none], layers }
  Scene { plan: Driver(sample_chip).check(wanted), wanted, id: 0 }
}

test "raising a film that's beneath over a window calls for a redraw, and its next image doesn't" {
  editor = solid(window(50, 50, 400, 300, address: 3))
  caption = window(300, 700, 880, 60, address: 4)
  before = on_one_monitor([film(address: 1), editor, caption])
  after = on_one_monitor([editor, film(address: 1), caption])
  expect before.plan.side_of(0, 0) == :beneath and after.plan.side_of(0, 1) == :beneath
  expect before.background_at(200, 200) == [(editor.image, editor.area)]
  expect after.background_at(200, 200) == []
  expect after.needs_redraw(before)
  expect not on_one_monitor([editor, film(address: 5), caption]).needs_redraw(after)
}

test "moving a solid cursor off an icon calls for a redraw, and moving it further doesn't" {
  [over, off, further] = [700, 800, 810].map(x => {
    wanted = desk([window(710, 410, 32, 32, address: 2), solid(cursor(x, 400))])
    Scene { plan: Driver(sample_chip).check(wanted), wanted, id: 0 }
  }) else panic("there are three")

  expect over.places() == [(none, true), (:above, false)]
  expect off.places() == [(none, false), (:above, false)]
  expect off.needs_redraw(over) and not further.needs_redraw(off)
}
