// Tests a whole arrangement, and works out all that committing it would write.

part plan_rules, proofs/plan

import ../model/arrangement {
  Area, Arrangement, Image, Layer, Mode, Monitor, MonitorId, monitor_count,
}
import ../model/chip { Chip, OverlayId, max_overlays }
import ./changeover { Footprints, Lingering, Need, Needs, Order, is_route, is_settled }
import ./queue { Demand }
import ./selection { Selection, Side, bandwidth_from, blocks_from }
import ./setup { Footprint, Setup, Stream, background_plane, is_safe, plane_bit }

// The first two give what the backgrounds need with no overlay at all.
pub type Refusal =
  | over_budget(Int)      // In bytes per microsecond.
  | queue_too_small(Int)  // In blocks.
  | blanking_too_short(MonitorId)

pub Refusal is Shown {
  fn text(self) -> Text {
    match self {
      :over_budget(bytes) =>
        "the monitors need {bytes} bytes a microsecond, which is over the budget"
      :queue_too_small(blocks) => "the monitors need {blocks} blocks, and the queue has fewer"
      :blanking_too_short(id) =>
        "monitor {id} has too few blank lines to fill its queue after a pause"
    }
  }
}

pub type Setups = [Setup; monitor_count]

// An arrangement that has passed its test. It's only good for the chip and the footprints that it
// was tested against.
pub type Plan { chip: Frozen<Chip>, before: Footprints, selection: Selection, setups: Setups }
  claim every setup in @setups { setup.is_provided_for(@chip) }
  claim is_settled(@chip, footprints_of(@setups))
  claim is_route(@chip, @before, footprints_of(@setups), @selection.changeover.order)

pub fn footprints_of(setups: Setups) -> Footprints {
  [setups[0].footprint, setups[1].footprint, setups[2].footprint]
}

// `before` is what the last commit takes.
pub fn make(
  chip: Frozen<Chip>,
  before: Footprints,
  wanted: Arrangement,
  lingering: Lingering,
) -> Plan fails Refusal {
  proved require is_settled(chip, before)
  claim never panics except ["deep recursion"]
  claim terminates
  claim if succeeds {
    starts_from(result, chip, before) and fits(result, chip, wanted)
  }

  claim if succeeds { offers_all(result, chip, wanted) }
  claim if succeeds { reads_right_backgrounds(result, wanted) }
  claim fails == (refusal_of(chip, wanted) is not none)
  claim if fails refusal { refusal_of(chip, wanted) == refusal }
  claim if succeeds {
    keeps_order(result, wanted) and prefers_above(result, wanted)
  }

  claim if succeeds {
    every id in 0..monitor_count { shows(result, wanted, id) }
  }

  claim if succeeds {
    every setup in result.setups { setup.is_provided_for(chip) }
  }

  backgrounds = background_needs(chip, wanted)
  chosen = selection.select(chip, before, wanted, backgrounds, lingering)
  pools = changeover.divide_blocks(chip, before, chosen.needs, chosen.changeover.order, lingering)
  setups = [
    build_setup(chip, wanted, chosen, 0, pools[0]),
    build_setup(chip, wanted, chosen, 1, pools[1]),
    build_setup(chip, wanted, chosen, 2, pools[2]),
  ]

  proof forms_route(chip, before, wanted, chosen, pools, footprints_of(setups))
  made = Plan { chip, before, selection: chosen, setups }
  proof sound_fits(made, chip, wanted)
  proof closed_keeps_order(made, wanted)
  proof raised_prefers_above(made, wanted)
  proof setups_read_right_backgrounds(made, wanted)
  made
}

// The overlay that shows a layer on a monitor. If there's none, then whatever part of the layer is
// on that monitor belongs in its background, unless it's hidden. `layer` is a position in the
// arrangement's layers.
pub fn Plan.overlay_of(self, monitor: MonitorId, layer: Size) -> OverlayId? {
  @selection.overlay_of(monitor, layer)
}

// Whether a layer's overlay is above a monitor's background or beneath it, or none if it has no
// overlay there. Draw a background from the bottom layer up, and on reaching a layer that's
// beneath, clear its area to transparent.
pub fn Plan.side_of(self, monitor: MonitorId, layer: Size) -> Side? {
  @selection.side_of(monitor, layer)
}

// Whether the chip reads a monitor's background. If not, there's no need to draw it. It's false for
// a monitor that's off.
pub fn Plan.reads_background(self, monitor: MonitorId) -> Bool {
  @setups[monitor].reads_background()
}

// A monitor's background if it's read, and then its overlays in the order of their layers,
// whichever side they're on, with their shares of the queue.
pub fn Plan.streams(self, monitor: MonitorId) -> [Stream] { @setups[monitor].streams() }

// These are for the driver. They aren't methods, since the package's users would see those.
pub fn setups_of(plan: Plan) -> read Setups { plan.setups }
pub fn order_of(plan: Plan) -> Order { plan.selection.changeover.order }

pub fn starts_from(plan: Plan, chip: Frozen<Chip>, footprints: Footprints) -> Bool {
  plan.before == footprints and plan.chip == chip
}

fn background_needs(chip: Chip, wanted: Arrangement) -> Needs fails Refusal {
  claim never panics
  claim fails == (refusal_of(chip, wanted) is not none)
  claim if fails refusal { refusal_of(chip, wanted) == refusal }
  claim if succeeds {
    every id in 0..monitor_count { is_background(chip, wanted.monitors[id], result[id]) }
  }

  var needs = [Need {}; monitor_count]
  for id, slot in wanted.monitors {
    invariant every other in 0..monitor_count {
      if other < id {
        is_background(chip, wanted.monitors[other], needs[other])
      } else {
        needs[other] == Need {}
      }
    }

    monitor = slot else continue
    demand = background_demand(chip, monitor)
    needs[id] = Need { blocks: demand.blocks, bandwidth: demand.drain }
  }

  prove every id in 0..monitor_count { is_background(chip, wanted.monitors[id], needs[id]) }
  bandwidth = needs.sum(need => need.bandwidth)
  if bandwidth > chip.budget { fail :over_budget(bandwidth) }
  blocks = needs.sum(need => need.blocks)
  if blocks > chip.blocks { fail :queue_too_small(blocks) }
  for id, slot in wanted.monitors {
    if slot is some(monitor) and not queue.has_time_to_prefill(chip, monitor.mode) {
      fail :blanking_too_short(id)
    }
  }

  needs
}

fn background_image(monitor: Monitor) -> Image {
  Image { address: monitor.background, width: monitor.mode.width, height: monitor.mode.height }
}

fn background_demand(chip: Chip, monitor: Monitor) -> Demand {
  spec mode = monitor.mode
  claim result.suits(chip)
    and result.drain == queue.rate_on(mode, background_image(monitor), 0, mode.width, mode.height)
  claim result.drain == background_drain(monitor)
    and result.blocks == background_blocks(chip, monitor)

  area = monitor.area()
  queue.demand(chip, queue.drain_rate(monitor.mode, background_image(monitor), area, area))
}

fn build_setup(
  chip: Chip,
  wanted: Arrangement,
  chosen: Selection,
  id: MonitorId,
  pool: u64,
) -> Setup {
  spec need = chosen.needs[id]
  proved require chosen.is_closed(wanted), chosen.has_own_overlays()
  proved require every pick in chosen.picks() { pick.is_measured(chip, wanted) }
  proved require is_background(chip, wanted.monitors[id], chosen.backgrounds[id])
  proved require not is_hurried(chip, wanted.monitors[id])
  proved require need.blocks == pool.count_ones(), need.bandwidth <= chip.budget
  claim never panics
  claim terminates
  claim is_setup_for(result, chosen, wanted, id) and result.is_provided_for(chip)
  claim result.footprint.blocks & ~pool == 0 and result.footprint.has_reserve(chip)
  claim result.footprint.bandwidth == need.bandwidth
  claim has_planes_of(result.footprint, chosen, id, wanted.layers.size)

  proof selection.lowest_is_next(chosen, id, 0)
  monitor = wanted.monitors[id] else return Setup(none)
  var built = Setup(monitor.mode)
  if not chosen.is_background_off[id] {
    screen = from_corner(monitor, monitor.area())
    demand = background_demand(chip, monitor)
    proof queue.threshold_fits(chip, demand)
    built.add(background_plane(id), background_image(monitor), screen, demand, pool)
  }

  // The picks are in order of rank, and the overlays have to be in the order of the layers.
  var from = 0
  while chosen.lowest_from(id, from) is some(at) {
    spec used = built.footprint

    decreases wanted.layers.size - from
    invariant from <= wanted.layers.size and built.mode == monitor.mode
    invariant is_stack_for(built.streams(), chosen, wanted, id, monitor, from)
    invariant built.is_provided_for(chip)
    invariant used.has_reserve(chip)
    invariant used.blocks & ~pool == 0 and has_planes_of(used, chosen, id, from)
    invariant u8.wrap(used.planes).count_ones() == built.overlays().size
    invariant used.blocks.count_ones() + blocks_from(chosen.picks(), id, from) == need.blocks
    invariant used.bandwidth + bandwidth_from(chosen.picks(), id, from) == need.bandwidth

    pick = chosen.picks()[at]
    layer = wanted.layers[pick.layer]
    overlay = chosen.changeover.overlays[at]
    proof {
      selection.lowest_is_next(chosen, id, from)
      selection.lowest_is_next(chosen, id, pick.layer + 1)
      queue.threshold_fits(chip, pick.demand)
      queue.two_streams_need_more_than_one(chip, built.footprint.bandwidth, pick.demand.drain)
      setup.has_room_for(built.footprint, overlay, pool)
      lifted_is_same(chosen, id, from, pick.layer)
    }

    prove built.overlays().size < max_overlays
    area = from_corner(monitor, layer.area)
    built.add(overlay, layer.image, area, pick.demand, pool, is_beneath: pick.side is :beneath)
    from = pick.layer + 1
  }

  proof selection.lowest_is_next(chosen, id, from)
  proof lifted_is_same(chosen, id, from, wanted.layers.size)
  built
}

fn from_corner(monitor: Monitor, area: Area) -> Area {
  Area { ..area, x: area.x - monitor.x, y: area.y - monitor.y }
}
