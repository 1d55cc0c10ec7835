// Tests a whole arrangement, and works out all that committing it would write.

import ../model/arrangement { Area, Arrangement, Image, Monitor, MonitorId, monitor_count }
import ../model/chip { Chip, OverlayId }
import ./changeover { Footprints, Need, Needs, Order }
import ./queue { Demand }
import ./selection { Selection }
import ./setup { Setup, Stream, background_plane }

// The first two give what the backgrounds need with no overlay at all.
pub type Refusal =
  | over_budget(Int)      // In bytes per microsecond.
  | queue_too_small(Int)  // In blocks.
  | blanking_too_short(MonitorId)

pub Refusal is Shown {
  fn text(self) -> Text {
    match self {
      :over_budget(bytes) =>
        "the monitors need {bytes} bytes a microsecond, which is over the budget"
      :queue_too_small(blocks) => "the monitors need {blocks} blocks, and the queue has fewer"
      :blanking_too_short(id) =>
        "monitor {id} has too few blank lines to fill its queue after a pause"
    }
  }
}

pub type Setups = [Setup; monitor_count]

// An arrangement that has passed its test. It's only good for the chip and the footprints that it
// was tested against.
pub type Plan { chip: Frozen<Chip>, before: Footprints, selection: Selection, setups: Setups }

pub fn make(chip: Frozen<Chip>, before: Footprints, wanted: Arrangement) -> Plan fails Refusal {
  chosen = selection.select(chip, before, wanted, background_needs(chip, wanted))
  pools = changeover.divide_blocks(chip, before, chosen.needs, chosen.changeover.order)
  setups = [
    build_setup(chip, wanted, chosen, 0, pools[0]),
    build_setup(chip, wanted, chosen, 1, pools[1]),
    build_setup(chip, wanted, chosen, 2, pools[2]),
  ]

  Plan { chip, before, selection: chosen, setups }
}

// The overlay that shows a layer on a monitor. If there's none, then whatever part of the layer is
// on that monitor belongs in its background. `layer` is a position in the arrangement's layers.
pub fn Plan.overlay_of(self, monitor: MonitorId, layer: Size) -> OverlayId? {
  @selection.changeover.overlays[try @selection.find(monitor, layer)]
}

// A monitor's background and then its overlays from the bottom up, with their shares of the queue.
pub fn Plan.streams(self, monitor: MonitorId) -> [Stream] { @setups[monitor].streams() }

// These are for the driver. They aren't methods, since the package's users would see those.
pub fn setups_of(plan: Plan) -> read Setups { plan.setups }
pub fn order_of(plan: Plan) -> Order { plan.selection.changeover.order }

pub fn starts_from(plan: Plan, chip: Frozen<Chip>, footprints: Footprints) -> Bool {
  plan.before == footprints and plan.chip == chip
}

fn background_needs(chip: Chip, wanted: Arrangement) -> Needs fails Refusal {
  claim fails == (refusal_of(chip, wanted) is not none)
  claim if fails refusal { refusal_of(chip, wanted) == refusal }

  var needs = [Need {}; monitor_count]
  for id, slot in wanted.monitors {
    invariant every other in 0..monitor_count {
      if other < id {
        is_background(chip, wanted.monitors[other], needs[other])
      } else {
        needs[other] == Need {}
      }
    }

    monitor = slot else continue
    demand = background_demand(chip, monitor)
    needs[id] = Need { blocks: demand.blocks, bandwidth: demand.drain }
  }

  prove every id in 0..monitor_count { is_background(chip, wanted.monitors[id], needs[id]) }
  bandwidth = needs.sum(need => need.bandwidth)
  if bandwidth > chip.budget { fail :over_budget(bandwidth) }
  blocks = needs.sum(need => need.blocks)
  if blocks > chip.blocks { fail :queue_too_small(blocks) }
  for id, slot in wanted.monitors {
    if slot is some(monitor) and not queue.has_time_to_prefill(chip, monitor.mode) {
      fail :blanking_too_short(id)
    }
  }

  needs
}

fn background_image(monitor: Monitor) -> Image {
  Image { address: monitor.background, width: monitor.mode.width, height: monitor.mode.height }
}

fn background_demand(chip: Chip, monitor: Monitor) -> Demand {
  claim result.drain == background_drain(monitor)
    and result.blocks == background_blocks(chip, monitor)

  area = monitor.area()
  queue.demand(chip, queue.drain_rate(monitor.mode, background_image(monitor), area, area))
}

fn build_setup(
  chip: Chip,
  wanted: Arrangement,
  chosen: Selection,
  id: MonitorId,
  pool: u64,
) -> Setup {
  monitor = wanted.monitors[id] else return Setup(none)
  var built = Setup(monitor.mode)
  screen = from_corner(monitor, monitor.area())
  built.add(
    background_plane(id),
    background_image(monitor),
    screen,
    background_demand(chip, monitor),
    pool,
  )

  // The picks are in order of rank, and the overlays have to be in the order of the layers.
  var from = 0
  while chosen.lowest_from(id, from) is some(at) {
    pick = chosen.picks()[at]
    layer = wanted.layers[pick.layer]
    built.add(
      chosen.changeover.overlays[at],
      layer.image,
      from_corner(monitor, layer.area),
      pick.demand,
      pool,
    )
    from = pick.layer + 1
  }

  built
}

fn from_corner(monitor: Monitor, area: Area) -> Area {
  Area { ..area, x: area.x - monitor.x, y: area.y - monitor.y }
}

// Whatever covers a layer that has an overlay has one too, so the background never hides under it.
pub spec fn keeps_order(plan: Plan, wanted: Arrangement) -> Bool {
  every id in 0..monitor_count {
    every upper in 0..wanted.layers.size {
      every lower in 0..upper {
        if plan.overlay_of(id, lower) is not none
            and selection.meet_on(wanted, id, lower, wanted.layers[upper].area) {
          plan.overlay_of(id, upper) is not none
        }
      }
    }
  }
}

// Why an arrangement has to be refused, if it does. Its layers play no part.
pub spec fn refusal_of(chip: Chip, wanted: Arrangement) -> Refusal? {
  [a, b, c] = wanted.monitors
  bandwidth = background_drain(a) + background_drain(b) + background_drain(c)
  blocks = background_blocks(chip, a) + background_blocks(chip, b) + background_blocks(chip, c)
  if bandwidth > chip.budget { return :over_budget(bandwidth) }
  if blocks > chip.blocks { return :queue_too_small(blocks) }
  if is_hurried(chip, a) { return :blanking_too_short(0) }
  if is_hurried(chip, b) { return :blanking_too_short(1) }
  if is_hurried(chip, c) { return :blanking_too_short(2) }
  none
}

// Four bytes for each pixel of a line, in the time that the line takes.
spec fn background_drain(slot: Monitor?) -> Int {
  claim 0 <= result < 1 << 27

  mode = slot?.mode else return 0
  (4 * mode.width * mode.pixel_clock).ceil_div(mode.total_width * 1000)
}

spec fn background_blocks(chip: Chip, slot: Monitor?) -> Int {
  claim 0 <= result < 1 << 42

  if slot is none { 0 } else { queue.blocks_for(chip, background_drain(slot)) }
}

spec fn is_hurried(chip: Chip, slot: Monitor?) -> Bool {
  slot is some(monitor) and queue.blanking(monitor.mode) < 2 * chip.pause + 2
}

spec fn is_background(chip: Chip, slot: Monitor?, need: Need) -> Bool {
  need.bandwidth == background_drain(slot) and need.blocks == background_blocks(chip, slot)
}
