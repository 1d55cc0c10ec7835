// Finds an order in which the monitors can change over. Each latches at its own moment, so the chip
// runs on a mix of old and new setups for a while, and every such mix has to fit. A monitor may
// only take the blocks, overlays and bandwidth that are idle, or that one before it has given up.

part changeover/overlays, changeover/blocks
part changeover_rules, proofs/changeover

import ../model/arrangement { MonitorId, monitor_count }
import ../model/chip { Chip, OverlayId, max_overlays }
import ./matching { Choices, Matching, has }
import ./queue
import ./setup {
  Footprint, all_blocks, are_apart, can_coexist, counts_add, is_safe, lowest_bits, plane_bit,
}

pub type Order = [MonitorId; monitor_count]
pub type Footprints = [Footprint; monitor_count]

// The total of a monitor's streams.
pub data Need { blocks: Int = 0, bandwidth: Int = 0 }
pub type Needs = [Need; monitor_count]

// `overlays` answers the requests, in their order.
pub data Changeover { order: Order, overlays: [OverlayId; max_overlays] }

const orders: [Order; 6] = [[0, 1, 2], [0, 2, 1], [1, 0, 2], [1, 2, 0], [2, 0, 1], [2, 1, 0]]

// Returns none if no order works, even if the new setups would fit, as when two monitors would have
// to trade overlays. `in_use` has the overlays that a monitor may not have let go of yet. They
// affect which overlays are chosen, but not whether there's a changeover.
pub fn find(
  chip: Chip,
  before: Footprints,
  needs: Needs,
  requests: [Request],
  in_use: u8 = 0,
) -> Changeover? {
  require requests.size <= max_overlays
  proved require are_in_range(needs)
  claim never panics except ["deep recursion"]
  claim if is_safe(chip, before) and result is some(found) {
    found.is_valid(chip, before, needs, requests)
  }

  claim if requests.size == 0 and is_settled(chip, before) and are_backgrounds(chip, needs) {
    result is not none
  }

  proof if is_settled(chip, before) and are_backgrounds(chip, needs) {
    backgrounds_have_order(chip, before, needs)
  }

  for order in orders {
    if fits_at_each_step(chip, before, needs, order)
        and hand_out_overlays(before, requests, order, in_use) is some(overlays) {
      return Changeover { order, overlays }
    }
  }

  none
}

fn fits_at_each_step(chip: Chip, before: Footprints, needs: Needs, order: Order) -> Bool {
  proved require are_in_range(needs)
  claim never panics
  claim if is_order(order) { result == has_room(chip, before, needs, order) }

  var blocks = before.sum(held => held.blocks.count_ones())
  var bandwidth = before.sum(held => Int(held.bandwidth))
  for monitor in order {
    blocks += needs[monitor].blocks - before[monitor].blocks.count_ones()
    bandwidth += needs[monitor].bandwidth - before[monitor].bandwidth
    if blocks > chip.blocks or bandwidth > chip.budget { return false }
  }

  true
}

// Fits a new commit into a changeover that's under way. The monitors that it changes go first, and
// mustn't leave the others without a way on.
pub fn order_ahead(
  chip: Chip,
  from: Footprints,
  to: Footprints,
  is_changed: [Bool; monitor_count],
) -> Order? {
  claim never panics
  claim (result is not none) == has_route_ahead(chip, from, to, is_changed)
  claim if result is some(order) {
    is_route(chip, from, to, order) and starts_with(order, is_changed)
  }

  for order in orders {
    [a, b, c] = order
    if is_changed[a] < is_changed[b] or is_changed[b] < is_changed[c] { continue }
    if can_coexist(chip, [from[a], from[b], from[c]])
        and can_coexist(chip, [to[a], from[b], from[c]])
        and can_coexist(chip, [to[a], to[b], from[c]])
        and can_coexist(chip, [to[a], to[b], to[c]]) {
      return order
    }
  }

  none
}
