// The rules that a changeover keeps, in the words that its claims use. None of this is built.

part of changeover

// The monitors fit the chip before the first turn, and after each one.
pub spec fn is_route(chip: Chip, from: Footprints, to: Footprints, order: Order) -> Bool {
  [a, b, c] = order
  is_order(order)
    and can_coexist(chip, [from[a], from[b], from[c]])
    and can_coexist(chip, [to[a], from[b], from[c]])
    and can_coexist(chip, [to[a], to[b], from[c]])
    and can_coexist(chip, [to[a], to[b], to[c]])
}

pub spec fn has_route_ahead(
  chip: Chip,
  from: Footprints,
  to: Footprints,
  is_changed: [Bool; monitor_count],
) -> Bool {
  any order in orders {
    is_route(chip, from, to, order) and starts_with(order, is_changed)
  }
}

// The monitors that are marked go before the others.
pub spec fn starts_with(order: Order, is_marked: [Bool; monitor_count]) -> Bool {
  every turn in 1..monitor_count { is_marked[order[turn - 1]] or not is_marked[order[turn]] }
}

// Monitors that use these can be given any backgrounds that fit the chip.
pub spec fn is_settled(chip: Chip, footprints: Footprints) -> Bool {
  is_safe(chip, footprints) and every id in 0..monitor_count {
    footprints[id].is_for(id) and footprints[id].has_reserve(chip)
  }
}

// It has each monitor once.
pub spec fn is_order(order: Order) -> Bool {
  order[0] != order[1] and order[0] != order[2] and order[1] != order[2]
}

pub spec fn Changeover.is_valid(
  self,
  chip: Chip,
  before: Footprints,
  needs: Needs,
  requests: [Request],
) -> Bool {
  is_order(@order)
    and has_room(chip, before, needs, @order)
    and answers(@overlays, before, requests, @order)
}

// There are enough blocks and bandwidth after each monitor's turn.
pub spec fn has_room(chip: Chip, before: Footprints, needs: Needs, order: Order) -> Bool {
  [a, b, c] = order
  fit(chip, needs[a], need_of(before[b]), need_of(before[c]))
    and fit(chip, needs[a], needs[b], need_of(before[c]))
    and fit(chip, needs[a], needs[b], needs[c])
}

pub spec fn fit(chip: Chip, a: Need, b: Need, c: Need) -> Bool {
  a.blocks + b.blocks + c.blocks <= chip.blocks
    and a.bandwidth + b.bandwidth + c.bandwidth <= chip.budget
}

// No sum of them can overflow.
pub spec fn are_in_range(needs: Needs) -> Bool {
  every need in needs { 0 <= need.blocks < 1 << 60 and 0 <= need.bandwidth < 1 << 60 }
}

spec fn need_of(footprint: Footprint) -> Need {
  Need { blocks: footprint.blocks.count_ones(), bandwidth: footprint.bandwidth }
}

// Each request gets an overlay of its own, which can show it and is free by its monitor's turn.
spec fn answers(
  overlays: [OverlayId; max_overlays],
  before: Footprints,
  requests: [Request],
  order: Order,
) -> Bool {
  requests.size <= max_overlays and every at, request in requests {
    has(request.able, overlays[at])
      and is_free_for(request.monitor, overlays[at], before, order)
      and every earlier in 0..at { overlays[earlier] != overlays[at] }
  }
}

// Some source has each of these overlays for the monitor.
spec fn is_drawn_from(overlays: u8, sources: [OverlaySets], monitor: MonitorId) -> Bool {
  every overlay in 0..max_overlays {
    if has(overlays, overlay) {
      any source in sources { has(source[monitor], overlay) }
    }
  }
}

// No monitor with a later turn has the overlay.
pub spec fn is_free_for(
  monitor: MonitorId,
  overlay: OverlayId,
  before: Footprints,
  order: Order,
) -> Bool {
  [first, second, third] = order
  (monitor != first or before[second].planes & plane_bit(overlay) == 0)
    and (monitor == third or before[third].planes & plane_bit(overlay) == 0)
}

spec fn have_own_planes(footprints: Footprints) -> Bool {
  [a, b, c] = footprints
  a.planes & b.planes == 0 and a.planes & c.planes == 0 and b.planes & c.planes == 0
}

// Each monitor gets the blocks that it needs, inside the memory. They're nobody else's, and are
// free by its turn.
pub spec fn are_pools(
  pools: [u64; monitor_count],
  chip: Chip,
  before: Footprints,
  needs: Needs,
  order: Order,
) -> Bool {
  [a, b, c] = order
  are_apart(pools[a], pools[b], pools[c])
    and pools[a] & before[b].blocks == 0
    and pools[a] & before[c].blocks == 0
    and pools[b] & before[c].blocks == 0
    and every monitor in order {
      pools[monitor] & ~all_blocks(chip) == 0
        and pools[monitor].count_ones() == needs[monitor].blocks
    }
}

// Every monitor with an earlier turn has already changed over.
pub spec fn is_next(from: Footprints, to: Footprints, order: Order, monitor: MonitorId) -> Bool {
  [a, b, _] = order
  monitor == a or from[a] == to[a] and (monitor == b or from[b] == to[b])
}

// Each is for one stream or none, and together they fit the chip.
pub spec fn are_backgrounds(chip: Chip, needs: Needs) -> Bool {
  fit(chip, needs[0], needs[1], needs[2]) and every need in needs {
    need == Need {} or need.bandwidth > 0 and need.blocks == queue.blocks_for(chip, need.bandwidth)
  }
}
