// How a monitor looks at each pixel, if the caller draws its background as README.md says.

import ../../planes { Area, Arrangement, Image, Layer, Monitor, MonitorId, Plan, Side }

// An arrangement and its plan, on one monitor that's on. Pixels are measured from its corner.
pub data Scene { wanted: Arrangement, plan: Plan, id: MonitorId }

pub fn Scene.monitor(self) -> Monitor { @wanted.monitors[@id] else panic("the monitor is off") }

// The positions of the layers that have a pixel, from the bottom up.
pub fn Scene.layers_at(self, x: Int, y: Int) -> List<Int> {
  (left, top) = (@monitor().x, @monitor().y)
  var found = List<Int>()
  for at, layer in @wanted.layers {
    area = layer.area
    if 0 <= left + x - area.x < area.width and 0 <= top + y - area.y < area.height {
      found.push(at)
    }
  }

  found
}

// The layers that the chip is to blend at a pixel, from the bottom up. The background is none.
pub fn Scene.blended_at(self, x: Int, y: Int) -> List<Layer?> {
  var beneath = List<Layer?>(), above = List<Layer?>()
  for at in @layers_at(x, y) {
    match @plan.side_of(@id, at) {
      none => {}
      some(:beneath) => beneath.push(@wanted.layers[at])
      some(:above) => above.push(@wanted.layers[at])
    }
  }

  if @plan.reads_background(@id) { beneath.push(none) }
  beneath + above
}

// The images that can be seen at a pixel from the bottom up, and where each is on the desktop. If
// two pixels have the same ones, they look alike whatever the images hold.
type Look = List<(Image, Area)>

fn draw(edit look: Look, layer: Layer, is_opaque: fn(Layer) -> Bool) {
  if is_opaque(layer) { look.clear() }
  look.push((layer.image, layer.area))
}

// The layers that are drawn at a pixel of the background, since it was last cleared there.
pub fn Scene.background_at(self, x: Int, y: Int) -> List<Layer> {
  var drawn = List<Layer>()
  for at in @layers_at(x, y) {
    if @wanted.is_hidden(@id, at) { continue }
    match @plan.side_of(@id, at) {
      none => drawn.push(@wanted.layers[at])
      some(:beneath) => drawn.clear()
      some(:above) => {}
    }
  }

  drawn
}

// Blends this scene's overlays with a background that was drawn for `drawn`, and expects each pixel
// to look as if all the layers had been drawn in order.
pub fn Scene.expect_right_looks(self, drawn: Scene, is_opaque: fn(Layer) -> Bool) {
  for y in 0..@monitor().mode.height {
    for x in 0..@monitor().mode.width {
      var in_order = Look(), blended = Look()
      for at in @layers_at(x, y) { draw(edit in_order, @wanted.layers[at], is_opaque) }
      for plane in @blended_at(x, y) {
        layers: List<Layer> = if plane is some(lifted) {
          [lifted]
        } else {
          drawn.background_at(x, y)
        }

        for layer in layers { draw(edit blended, layer, is_opaque) }
      }

      expect blended == in_order
    }
  }
}

// With no image, it clears its area.
data Step { area: Area, image: Image? }

// README.md's rule. Here an image's pixels only change along with its address.
pub fn Scene.needs_redraw(self, drawn: Scene) -> Bool {
  @monitor().area() != drawn.monitor().area() or @steps() != drawn.steps()
}

fn Scene.steps(self) -> List<Step> {
  var steps = List<Step>()
  for at, layer in @wanted.layers {
    side = @plan.side_of(@id, at)
    if side == :above or @wanted.is_hidden(@id, at) or not layer.area.overlaps(@monitor().area()) {
      continue
    }

    steps.push(Step { area: layer.area, image: if side == :beneath { none } else { layer.image } })
  }

  steps
}

// Each layer's side, and whether it's hidden.
pub fn Scene.places(self) -> List<(Side?, Bool)> {
  List.filled_by(@wanted.layers.size, at => (@plan.side_of(@id, at), @wanted.is_hidden(@id, at)))
}
