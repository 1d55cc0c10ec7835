// The rules that a plan keeps, in the words that its claims use. None of this is built.

part of plan

// Whatever covers a layer that's above the background is above it too.
pub spec fn keeps_order(plan: Plan, wanted: Arrangement) -> Bool {
  every id in 0..monitor_count {
    every upper in 0..wanted.layers.size {
      every lower in 0..upper {
        if plan.side_of(id, lower) == :above
            and selection.meet_on(wanted, id, lower, wanted.layers[upper].area) {
          plan.side_of(id, upper) == :above
        }
      }
    }
  }
}

// A layer has a side if it has an overlay, and is only beneath if something that covers it isn't
// above.
pub spec fn prefers_above(plan: Plan, wanted: Arrangement) -> Bool {
  every id in 0..monitor_count {
    every lower in 0..wanted.layers.size {
      (plan.side_of(id, lower) is none) == (plan.overlay_of(id, lower) is none)
        and (plan.side_of(id, lower) != :beneath or any upper in lower + 1..wanted.layers.size {
          selection.meet_on(wanted, id, lower, wanted.layers[upper].area)
            and plan.side_of(id, upper) != :above
        })
    }
  }
}

// A monitor that's on has its background read, unless a solid layer on an overlay fills it and
// every other layer there is lifted or hidden.
pub spec fn reads_right_backgrounds(plan: Plan, wanted: Arrangement) -> Bool {
  every id in 0..monitor_count {
    is_filled = any at in 0..wanted.layers.size {
      plan.overlay_of(id, at) is not none and arrangement.is_solid_fill(wanted, id, at)
    }

    has_layer_to_draw = any at in 0..wanted.layers.size {
      arrangement.shown_part(wanted, id, at) is not none
        and plan.overlay_of(id, at) is none
        and not wanted.is_hidden(id, at)
    }

    plan.reads_background(id)
      == (wanted.monitors[id] is not none and (has_layer_to_draw or not is_filled))
  }
}

// A layer is offered every overlay that can show it. In a trade, that's only those that are kept
// for its own monitor, and for a cursor, any that it borrows as well.
pub spec fn offers_all(plan: Plan, chip: Chip, wanted: Arrangement) -> Bool {
  plan.selection.has_full_offers(chip, plan.before, wanted)
}

// Why an arrangement has to be refused, if it does. Its layers play no part.
pub spec fn refusal_of(chip: Chip, wanted: Arrangement) -> Refusal? {
  [a, b, c] = wanted.monitors
  bandwidth = background_drain(a) + background_drain(b) + background_drain(c)
  blocks = background_blocks(chip, a) + background_blocks(chip, b) + background_blocks(chip, c)
  if bandwidth > chip.budget { return :over_budget(bandwidth) }
  if blocks > chip.blocks { return :queue_too_small(blocks) }
  if is_hurried(chip, a) { return :blanking_too_short(0) }
  if is_hurried(chip, b) { return :blanking_too_short(1) }
  if is_hurried(chip, c) { return :blanking_too_short(2) }
  none
}

// Four bytes for each pixel of a line, in the time that the line takes.
spec fn background_drain(slot: Monitor?) -> Int {
  claim 0 <= result < 1 << 27 and (result == 0) == (slot is none)

  mode = slot?.mode else return 0
  (4 * mode.width * mode.pixel_clock).ceil_div(mode.total_width * 1000)
}

spec fn background_blocks(chip: Chip, slot: Monitor?) -> Int {
  claim 0 <= result < 1 << 42

  if slot is none { 0 } else { queue.blocks_for(chip, background_drain(slot)) }
}

spec fn is_hurried(chip: Chip, slot: Monitor?) -> Bool {
  slot is some(monitor) and queue.blanking(monitor.mode) < 2 * chip.pause + 2
}

spec fn is_background(chip: Chip, slot: Monitor?, need: Need) -> Bool {
  need.bandwidth == background_drain(slot) and need.blocks == background_blocks(chip, slot)
}

// A monitor gets the mode that was asked for, its background unless that's off, and then just the
// layers that have overlays, in the order of the arrangement and each on its side.
pub spec fn shows(plan: Plan, wanted: Arrangement, id: MonitorId) -> Bool {
  is_setup_for(plan.setups[id], plan.selection, wanted, id)
}

spec fn is_setup_for(setup: Setup, chosen: Selection, wanted: Arrangement, id: MonitorId) -> Bool {
  opaque
  match wanted.monitors[id] {
    none => setup.mode is none and setup.streams().size == 0
    some(monitor) => setup.mode == monitor.mode
      and is_stack_for(setup.streams(), chosen, wanted, id, monitor, wanted.layers.size)
  }
}

// The same for a monitor that's on, and only for the layers below `end`.
spec fn is_stack_for(
  streams: [Stream],
  chosen: Selection,
  wanted: Arrangement,
  id: MonitorId,
  monitor: Monitor,
  end: Int,
) -> Bool {
  layers = lifted(chosen, id, end)
  first = Int(not chosen.is_background_off[id])
  streams.size == first + layers.size
    and (first == 0 or is_background_of(streams[0], id, monitor))
    and every level, layer in layers {
      0 <= layer < wanted.layers.size
        and chosen.overlay_of(id, layer) == streams[first + level].plane
        and (chosen.side_of(id, layer) == :beneath) == streams[first + level].is_beneath
        and is_layer_on(streams[first + level], wanted.layers[layer], monitor)
    }
}

spec fn is_background_of(stream: Stream, id: MonitorId, monitor: Monitor) -> Bool {
  Mode { width, height, .. } = monitor.mode
  stream.plane == max_overlays + id
    and stream.image == Image { address: monitor.background, width, height, format: :argb8888 }
    and stream.area == Area { x: 0, y: 0, width, height }
    and not stream.is_beneath
}

spec fn is_layer_on(stream: Stream, layer: Layer, monitor: Monitor) -> Bool {
  stream.image == layer.image
    and monitor.x + stream.area.x == layer.area.x
    and monitor.y + stream.area.y == layer.area.y
    and stream.area.width == layer.area.width
    and stream.area.height == layer.area.height
}

// The layers below `end` that have an overlay on a monitor, from the bottom up.
spec fn lifted(chosen: Selection, id: MonitorId, end: Int) -> [Int] {
  claim every layer in result { 0 <= layer < end }
  claim every i in 0..result.size {
    every j in 0..i { result[j] < result[i] }
  }

  claim every pick in chosen.picks() {
    if pick.monitor == id and pick.layer < end { result.has(pick.layer) }
  }

  if end <= 0 { return [] }
  is_lifted = chosen.picks().any(pick => pick.monitor == id and pick.layer == end - 1)
  lifted(chosen, id, end - 1) + if is_lifted { [end - 1] } else { [] }
}

// The position among a monitor's streams of the one that shows a layer, which may be the
// background.
pub spec fn level_of(plan: Plan, id: MonitorId, layer: Size) -> Int? {
  plane = if plan.overlay_of(id, layer) is some(overlay) { Int(overlay) } else { max_overlays + id }
  plan.streams(id).find_where(stream => stream.plane == plane)
}

// Whether the chip blends one of a monitor's streams before another, as registers.stet says.
pub spec fn is_blended_before(streams: [Stream], first: Int, second: Int) -> Bool {
  a = streams.get(first) else return false
  b = streams.get(second) else return false
  if a.is_beneath == b.is_beneath { first < second } else { a.is_beneath }
}

// It has no plane but the monitor's background, and the overlays of its layers below `end`.
spec fn has_planes_of(footprint: Footprint, chosen: Selection, id: MonitorId, end: Int) -> Bool {
  footprint.is_for(id) and every overlay in 0..max_overlays {
    if footprint.planes & plane_bit(overlay) != 0 {
      any at, pick in chosen.picks() {
        pick.monitor == id and pick.layer < end and chosen.changeover.overlays[at] == overlay
      }
    }
  }
}

// The monitors share no block or plane, and stay inside the memory and the budget. Each overlay
// that's used exists, and can read and scale its layer. It's only beneath the background if that
// layer is solid and the chip can show it there.
pub spec fn fits(plan: Plan, chip: Chip, wanted: Arrangement) -> Bool {
  is_safe(chip, footprints_of(plan.setups)) and every id in 0..monitor_count {
    every at, layer in wanted.layers {
      if plan.overlay_of(id, at) is some(overlay) {
        overlay < chip.overlays.size
          and chip.overlays[overlay].can_show(layer)
          and (plan.side_of(id, at) == :above or layer.is_solid and chip.can_show_beneath)
      }
    }
  }
}
