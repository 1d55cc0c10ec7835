// Finds an order in which the monitors can change over. Each latches at its own moment, so the chip
// runs on a mix of old and new setups for a while, and every such mix has to fit. A monitor may
// only take the blocks, overlays and bandwidth that are idle, or that one before it has given up.

import ../model/arrangement { MonitorId, monitor_count }
import ../model/chip { Chip, OverlayId, max_overlays }
import ./matching { Choices, Matching }
import ./setup { Footprint, all_blocks, lowest_bits }

pub type Order = [MonitorId; monitor_count]
pub type Footprints = [Footprint; monitor_count]

// The total of a monitor's streams.
pub data Need { blocks: Int = 0, bandwidth: Int = 0 }
pub type Needs = [Need; monitor_count]

// A layer's request for an overlay. `able` has a bit for each that can show it.
pub data Request { monitor: MonitorId, able: u8 }

// `overlays` answers the requests, in their order.
pub data Changeover { order: Order, overlays: [OverlayId; max_overlays] }

const orders: [Order; 6] = [[0, 1, 2], [0, 2, 1], [1, 0, 2], [1, 2, 0], [2, 0, 1], [2, 1, 0]]

// Returns none if no order works, even if the new setups would fit, as when two monitors would have
// to trade overlays.
pub fn find(chip: Chip, before: Footprints, needs: Needs, requests: [Request]) -> Changeover? {
  require requests.size <= max_overlays

  for order in orders {
    if fits_at_each_step(chip, before, needs, order)
        and match_overlays(before, requests, order) is some(overlays) {
      return Changeover { order, overlays }
    }
  }

  none
}

fn fits_at_each_step(chip: Chip, before: Footprints, needs: Needs, order: Order) -> Bool {
  var blocks = before.sum(held => held.blocks.count_ones())
  var bandwidth = before.sum(held => Int(held.bandwidth))
  for monitor in order {
    blocks += needs[monitor].blocks - before[monitor].blocks.count_ones()
    bandwidth += needs[monitor].bandwidth - before[monitor].bandwidth
    if blocks > chip.blocks or bandwidth > chip.budget { return false }
  }

  true
}

// To keep one monitor from waiting for another, a layer first tries its own monitor's overlays,
// then the idle ones, and only then those of the monitors that go before it.
fn match_overlays(
  before: Footprints,
  requests: [Request],
  order: Order,
) -> [OverlayId; max_overlays]? {
  [first, second, third] = order

  // The overlays are the low eight planes.
  held = [u8.wrap(before[0].planes), u8.wrap(before[1].planes), u8.wrap(before[2].planes)]
  idle = ~(held[0] | held[1] | held[2])
  var released = [u8(0); monitor_count]
  released[second] = held[first]
  released[third] = held[first] | held[second]

  var matching = Matching(), choices: Choices = [0; max_overlays]
  for offer in [held, [idle; monitor_count], released] {
    for at, request in requests { choices[at] |= request.able & offer[request.monitor] }
    if matching.extend(choices, requests.size) { return matching.overlays }
  }

  none
}

// Chooses each monitor's blocks, with the same preferences, for an order that `find` returned.
pub fn divide_blocks(
  chip: Chip,
  before: Footprints,
  needs: Needs,
  order: Order,
) -> [u64; monitor_count] {
  var idle = all_blocks(chip) & ~(before[0].blocks | before[1].blocks | before[2].blocks)
  var released: u64 = 0, pools = [u64(0); monitor_count]
  for monitor in order {
    var pool: u64 = 0
    for offer in [before[monitor].blocks, idle, released] {
      pool |= lowest_bits(offer, needs[monitor].blocks - pool.count_ones())
    }

    idle &= ~pool
    released = (released | before[monitor].blocks) & ~pool
    pools[monitor] = pool
  }

  pools
}
