// What a monitor shows at each pixel, if the caller draws its background as README.md says.

part of proved

// A pixel of the desktop, as one monitor shows it.
pub data Pixel { monitor: MonitorId, x: Int, y: Int }

// If the caller draws the backgrounds as the plan says, then each pixel looks as if all the layers
// had been drawn in order.
pub proof fn looks_as_if_in_order(driver: Driver, wanted: Arrangement, pixel: Pixel) {
  require is_shown(wanted, pixel)
  claim if driver.check(wanted) returns made {
    looks_right(made, wanted, pixel, wanted.layers.size)
  }

  if driver.check(wanted) returns made { right_so_far(made, wanted, pixel, wanted.layers.size) }
}

// Where two layers share a pixel of a monitor, the upper one is blended later, unless the lower
// one is in the background. Then the upper one may be drawn over it there, or else be solid and
// beneath, so that the caller clears the pixel. The only layers that aren't blended at all are
// hidden ones, in a background that's off.
//
// `looks_as_if_in_order` goes by the plan's sides, and takes it that each side is blended in the
// order of its layers. This adds that the streams, which are what the chip is given, really are in
// that order, even at a pixel where a solid layer covers both.
pub proof fn upper_is_on_top(
  driver: Driver,
  wanted: Arrangement,
  id: MonitorId,
  lower: Size,
  upper: Size,
  x: Int,
  y: Int,
) {
  require lower < upper < wanted.layers.size
  require wanted.layers[lower].area.has(x, y), wanted.layers[upper].area.has(x, y)
  require wanted.monitors[id] is some(monitor) and monitor.area().has(x, y)
  claim if driver.check(wanted) returns made {
    is_left_out(made, wanted, id, lower)
      or is_left_out(made, wanted, id, upper)
      or level_of(made, id, lower) is some(below)
        and level_of(made, id, upper) is some(above)
        and (is_blended_before(made.streams(id), below, above)
          or made.reads_background(id)
            and below == 0
            and (above == 0
              or made.side_of(id, upper) == :beneath and wanted.layers[upper].is_solid))
  }

  prove selection.meet_on(wanted, id, lower, wanted.layers[upper].area)

  if driver.check(wanted) returns made
      and not is_left_out(made, wanted, id, lower)
      and not is_left_out(made, wanted, id, upper) {
    plan.levels_rise(made, wanted, id, lower, upper)
  }
}

// A monitor's background is only off if one solid layer has every pixel of it. It's then none of
// the monitor's streams, which are all that the monitor holds blocks and bandwidth for.
pub proof fn background_is_only_off_if_filled(
  driver: Driver,
  wanted: Arrangement,
  id: MonitorId,
  monitor: Monitor,
) {
  require wanted.monitors[id] == monitor
  claim if driver.check(wanted) returns made and not made.reads_background(id) {
    any layer in wanted.layers {
      layer.is_solid
        and every x: Int, y: Int { not monitor.area().has(x, y) or layer.area.has(x, y) }
    }
  }

  claim if driver.check(wanted) returns made and not made.reads_background(id) {
    held = plan.setups_of(made)[id].footprint
    held.bandwidth == made.streams(id).sum(stream => Int(stream.drain))
      and held.blocks.count_ones() == made.streams(id).sum(stream => stream.share.count_ones())
      and every stream in made.streams(id) { stream.plane < max_overlays }
  }
}

spec fn is_left_out(made: Plan, wanted: Arrangement, id: MonitorId, layer: Size) -> Bool {
  not made.reads_background(id)
    and made.overlay_of(id, layer) is none
    and wanted.is_hidden(id, layer)
}

// Here and below, `end` leaves out the layers from that position up.
spec fn looks_right(made: Plan, wanted: Arrangement, pixel: Pixel, end: Size) -> Bool {
  background = if made.reads_background(pixel.monitor) {
    in_background(made, wanted, pixel, end)
  } else {
    []
  }

  blended = on_side(made, wanted, pixel, :beneath, end)
    + background
    + on_side(made, wanted, pixel, :above, end)
  seen(wanted, blended) == seen(wanted, in_order(wanted, pixel, end))
}

// Of some layers that are blended from the bottom up, those that can be seen.
spec fn seen(wanted: Arrangement, layers: [Int]) -> [Int] {
  top = layers.last() else return []
  if is_solid(wanted, top) { [top] } else { seen(wanted, layers[..layers.size - 1]) + [top] }
}

spec fn in_order(wanted: Arrangement, pixel: Pixel, end: Size) -> [Int] {
  if end == 0 { return [] }
  lower = in_order(wanted, pixel, end - 1)
  if is_at(wanted, end - 1, pixel) { lower + [end - 1] } else { lower }
}

spec fn on_side(made: Plan, wanted: Arrangement, pixel: Pixel, side: Side, end: Size) -> [Int] {
  if end == 0 { return [] }
  lower = on_side(made, wanted, pixel, side, end - 1)
  is_here = is_at(wanted, end - 1, pixel) and made.side_of(pixel.monitor, end - 1) == side
  if is_here { lower + [end - 1] } else { lower }
}

// It's drawn as README.md says.
spec fn in_background(made: Plan, wanted: Arrangement, pixel: Pixel, end: Size) -> [Int] {
  if end == 0 { return [] }
  lower = in_background(made, wanted, pixel, end - 1)
  if not is_at(wanted, end - 1, pixel) or wanted.is_hidden(pixel.monitor, end - 1) { return lower }
  match made.side_of(pixel.monitor, end - 1) {
    none => lower + [end - 1]
    some(:beneath) => []
    some(:above) => lower
  }
}

spec fn is_shown(wanted: Arrangement, pixel: Pixel) -> Bool {
  wanted.monitors[pixel.monitor] is some(monitor) and monitor.area().has(pixel.x, pixel.y)
}

spec fn is_at(wanted: Arrangement, at: Int, pixel: Pixel) -> Bool {
  wanted.layers.get(at) is some(layer) and layer.area.has(pixel.x, pixel.y)
}

spec fn is_solid(wanted: Arrangement, at: Int) -> Bool {
  wanted.layers.get(at) is some(layer) and layer.is_solid
}
