// Lemmas about how a pixel looks.

part of proved

// The layers before `end` look right, unless a solid one is still to come and cover them.
proof fn right_so_far(made: Plan, wanted: Arrangement, pixel: Pixel, end: Size) {
  spec id = pixel.monitor

  require is_shown(wanted, pixel), end <= wanted.layers.size, plan.keeps_order(made, wanted)
  require every at, layer in wanted.layers { made.side_of(id, at) != :beneath or layer.is_solid }
  require plan.reads_right_backgrounds(made, wanted)

  claim looks_right(made, wanted, pixel, end) or any later in end..wanted.layers.size {
    is_solid(wanted, later) and is_at(wanted, later, pixel)
  }

  if end > 0 {
    at = end - 1
    right_so_far(made, wanted, pixel, at)
    if is_at(wanted, at, pixel) and made.side_of(id, at) != :above {
      none_is_above(made, wanted, pixel, at, at)
    }
  }
}

// A layer that isn't above the background covers none that is.
proof fn none_is_above(made: Plan, wanted: Arrangement, pixel: Pixel, upper: Size, end: Size) {
  require is_shown(wanted, pixel), end <= upper, plan.keeps_order(made, wanted)
  require is_at(wanted, upper, pixel), made.side_of(pixel.monitor, upper) != :above
  claim on_side(made, wanted, pixel, :above, end) == []

  if end > 0 {
    none_is_above(made, wanted, pixel, upper, end - 1)
    prove if is_at(wanted, end - 1, pixel) {
      selection.meet_on(wanted, pixel.monitor, end - 1, wanted.layers[upper].area)
    }
  }
}

// A pixel of a background can be worked out from the steps alone.
proof fn steps_decide(made: Plan, wanted: Arrangement, pixel: Pixel, end: Size) {
  require is_shown(wanted, pixel), end <= wanted.layers.size
  claim images(wanted, in_background(made, wanted, pixel, end))
    == left_at(steps(made, wanted, pixel.monitor, end), pixel)

  if end > 0 { steps_decide(made, wanted, pixel, end - 1) }
}

// The steps that draw at a pixel, after the last that clears it.
spec fn left_at(list: [Step], pixel: Pixel) -> [Step] {
  step = list.last() else return []
  lower = left_at(list[..list.size - 1], pixel)
  if not step.area.has(pixel.x, pixel.y) { return lower }
  if step.image is none { [] } else { lower + [step] }
}
