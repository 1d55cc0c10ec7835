// A caller that only redraws a background when README.md says to has to get the right picture.

import ../helpers { solid }
import ../planes { Area, Arrangement, Driver, Image, Layer, Monitor, MonitorId, Plan, Side }
import ../samples { full_hd_60, sample_chip }

// An arrangement and its plan, on one monitor that's on.
data Scene { wanted: Arrangement, plan: Plan, id: MonitorId }

fn Scene.screen(self) -> Area {
  (@wanted.monitors[@id] else panic("the monitor is off")).area()
}

// With no image, it clears its area.
data Step { area: Area, image: Image? }

// README.md's advice: redraw if what's drawn changes, or a layer changes sides or moves beneath.
fn Scene.needs_redraw(self, drawn: Scene) -> Bool {
  (steps, earlier) = (@steps(), drawn.steps())
  @screen() != drawn.screen()
    or steps.filter(step => step.image is not none)
      != earlier.filter(step => step.image is not none)
    or steps.filter(step => step.image is none) != earlier.filter(step => step.image is none)
}

fn Scene.steps(self) -> List<Step> {
  var steps = List<Step>()
  for at, layer in @wanted.layers {
    side = @plan.side_of(@id, at)
    if side == :above or @wanted.is_hidden(@id, at) or not layer.area.overlaps(@screen()) {
      continue
    }

    steps.push(Step { area: layer.area, image: if side == :beneath { none } else { layer.image } })
  }

  steps
}

// The images that can be seen at a pixel from the bottom up, and where each is on the desktop.
// Those at odd addresses are opaque, and only they are ever marked solid.
type Look = List<(Image, Area)>

fn draw(edit look: Look, image: Image, area: Area) {
  if image.address % 2 == 1 { look.clear() }
  look.push((image, area))
}

// Whether a layer has a pixel that's measured from the monitor's corner.
fn Scene.is_at(self, layer: Layer, x: Int, y: Int) -> Bool {
  layer.area.overlaps(Area { x: @screen().x + x, y: @screen().y + y, width: 1, height: 1 })
}

fn Scene.background_at(self, x: Int, y: Int) -> Look {
  var look = Look()
  for at, layer in @wanted.layers {
    if not @is_at(layer, x, y) or @wanted.is_hidden(@id, at) { continue }
    match @plan.side_of(@id, at) {
      none => draw(edit look, layer.image, layer.area)
      some(:beneath) => look.clear()
      some(:above) => {}
    }
  }

  look
}

fn layer_of(address: u32, x: Int, y: Int, width: Int, height: Int) -> Layer {
  Layer { image: Image { address, width, height }, area: Area { x, y, width, height } }
}

fn on_one_monitor(take layers: List<Layer>) -> Scene {
  monitor = Monitor { mode: full_hd_60, background: 1000 }
  wanted = Arrangement { monitors: [monitor, none, none], layers }
  Scene { plan: Driver(sample_chip).check(wanted), wanted, id: 0 }
}

test "raising a film that's beneath over a window calls for a redraw, and its next image doesn't" {
  var video = Layer { ..solid(layer_of(1, 100, 100, 1280, 720)), motion: :moving(30) }
  video.image.format = :yuyv
  (window, caption) = (solid(layer_of(3, 50, 50, 400, 300)), layer_of(4, 300, 700, 880, 60))
  before = on_one_monitor([video, window, caption])
  after = on_one_monitor([window, video, caption])
  expect before.plan.side_of(0, 0) == :beneath and after.plan.side_of(0, 1) == :beneath
  expect before.background_at(200, 200) == [(window.image, window.area)]
  expect after.background_at(200, 200) == []
  expect after.needs_redraw(before)

  video.image.address = 5
  expect not on_one_monitor([window, video, caption]).needs_redraw(after)
}
