// When a background that's already drawn will do for another plan.

part of proved

// If two plans give a monitor's background the same steps, then a pixel of it gets the same images
// in the same places. So a background that was drawn for one will do for the other.
pub proof fn same_steps_need_no_redraw(
  earlier: Plan,
  was: Arrangement,
  made: Plan,
  wanted: Arrangement,
  pixel: Pixel,
) {
  spec id = pixel.monitor

  require is_shown(was, pixel), is_shown(wanted, pixel)
  require steps(earlier, was, id, was.layers.size) == steps(made, wanted, id, wanted.layers.size)

  claim images(was, in_background(earlier, was, pixel, was.layers.size))
    == images(wanted, in_background(made, wanted, pixel, wanted.layers.size))

  steps_decide(earlier, was, pixel, was.layers.size)

  // The same goes for the later plan.
  steps_decide(made, wanted, pixel, wanted.layers.size)
}

// With no image, it clears its area.
data Step { area: Area, image: Image? }

// They're listed as README.md says.
spec fn steps(made: Plan, wanted: Arrangement, id: MonitorId, end: Size) -> [Step] {
  if end == 0 { return [] }
  lower = steps(made, wanted, id, end - 1)
  layer = wanted.layers.get(end - 1) else return lower
  side = made.side_of(id, end - 1)
  if side == :above or wanted.is_hidden(id, end - 1) or shown_part(wanted, id, end - 1) is none {
    return lower
  }

  lower + [Step { area: layer.area, image: if side == :beneath { none } else { layer.image } }]
}

spec fn images(wanted: Arrangement, layers: [Int]) -> [Step] {
  top = layers.last() else return []
  lower = images(wanted, layers[..layers.size - 1])
  layer = wanted.layers.get(top) else return lower
  lower + [Step { area: layer.area, image: layer.image }]
}
