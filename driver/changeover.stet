// Finds an order in which the monitors can change over. Each latches at its own moment, so the chip
// runs on a mix of old and new setups for a while, and every such mix has to fit.
//
// What the last commit gives to no monitor is unassigned. Of that, some may linger on a monitor
// that has yet to latch, and the rest is idle. A monitor may only take what's its own, what's
// unassigned, or what one before it has released.

part changeover/overlays, changeover/blocks
part changeover_rules, proofs/changeover

import ../model/arrangement { MonitorId, monitor_count }
import ../model/chip { Chip, OverlayId, max_overlays }
import ./matching { Choices, Matching, has }
import ./queue
import ./setup {
  Footprint, all_blocks, are_apart, can_coexist, counts_add, is_safe, lowest_bits, plane_bit,
}

pub type Order = [MonitorId; monitor_count]
pub type Footprints = [Footprint; monitor_count]

// The total of a monitor's streams.
pub data Need { blocks: Int = 0, bandwidth: Int = 0 }
pub type Needs = [Need; monitor_count]

// `overlays` answers the requests, in their order.
pub data Changeover { order: Order, overlays: [OverlayId; max_overlays] }

// The unassigned overlays and blocks that a monitor may still be using, with a bit for each.
pub data Lingering { overlays: u8, blocks: u64 }

pub const nothing_lingers = Lingering { overlays: 0, blocks: 0 }

// `committed` is what the last commit gives each monitor, and `held` is all that each may be using.
pub fn Lingering.new(committed: Footprints, held: Footprints) -> Lingering {
  (assigned, used) = (all_of(committed), all_of(held))
  Lingering {
    overlays: used.overlays() & ~assigned.overlays(),
    blocks: used.blocks & ~assigned.blocks,
  }
}

fn all_of(footprints: Footprints) -> Footprint {
  footprints[0].either(footprints[1]).either(footprints[2])
}

const orders: [Order; 6] = [[0, 1, 2], [0, 2, 1], [1, 0, 2], [1, 2, 0], [2, 0, 1], [2, 1, 0]]

// Returns none if no order works, even if the new setups would fit, as when two monitors would have
// to trade overlays. What lingers can be waited for, so it has no bearing on whether one works.
pub fn find(chip: Chip, before: Footprints, needs: Needs, requests: [Request]) -> Changeover? {
  require requests.size <= max_overlays
  proved require are_in_range(needs)
  claim never panics except ["deep recursion"]
  claim if is_safe(chip, before) and result is some(found) {
    found.is_valid(chip, before, needs, requests)
  }

  claim if requests.size == 0 and is_settled(chip, before) and are_backgrounds(chip, needs) {
    result is not none
  }

  proof if is_settled(chip, before) and are_backgrounds(chip, needs) {
    backgrounds_have_order(chip, before, needs)
  }

  for order in orders {
    if fits_at_each_step(chip, before, needs, order)
        and hand_out_overlays(before, requests, order, nothing_lingers) is some(overlays) {
      return Changeover { order, overlays }
    }
  }

  none
}

fn fits_at_each_step(chip: Chip, before: Footprints, needs: Needs, order: Order) -> Bool {
  proved require are_in_range(needs)
  claim never panics
  claim if is_order(order) { result == has_room(chip, before, needs, order) }

  var blocks = before.sum(held => held.blocks.count_ones())
  var bandwidth = before.sum(held => Int(held.bandwidth))
  for monitor in order {
    blocks += needs[monitor].blocks - before[monitor].blocks.count_ones()
    bandwidth += needs[monitor].bandwidth - before[monitor].bandwidth
    if blocks > chip.blocks or bandwidth > chip.budget { return false }
  }

  true
}

// Fits a new commit into a changeover that's under way. The monitors that it changes go first, and
// mustn't leave the others without a way on.
pub fn find_route_ahead(
  chip: Chip,
  from: Footprints,
  to: Footprints,
  is_changed: [Bool; monitor_count],
) -> Order? {
  claim never panics
  claim (result is not none) == has_route_ahead(chip, from, to, is_changed)
  claim if result is some(order) {
    is_route(chip, from, to, order) and starts_with(order, is_changed)
  }

  for order in orders {
    [a, b, c] = order
    changed_go_first = (is_changed[a] or not is_changed[b]) and (is_changed[b] or not is_changed[c])
    if not changed_go_first { continue }
    if can_coexist(chip, [from[a], from[b], from[c]])
        and can_coexist(chip, [to[a], from[b], from[c]])
        and can_coexist(chip, [to[a], to[b], from[c]])
        and can_coexist(chip, [to[a], to[b], to[c]]) {
      return order
    }
  }

  none
}
