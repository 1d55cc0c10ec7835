// Finds an order in which the monitors can change over. Each latches at its own moment, so the chip
// runs on a mix of old and new setups for a while, and every such mix has to fit. A monitor may
// only take the blocks, overlays and bandwidth that are idle, or that one before it has given up.

part proofs/changeover

import ../model/arrangement { MonitorId, monitor_count }
import ../model/chip { Chip, OverlayId, max_overlays }
import ./matching { Choices, Matching, has }
import ./queue
import ./setup {
  Footprint, all_blocks, are_apart, can_coexist, counts_add, is_safe, lowest_bits, plane_bit,
}

pub type Order = [MonitorId; monitor_count]
pub type Footprints = [Footprint; monitor_count]

// Some overlays for each monitor, with a bit for each.
pub type Allotment = [u8; monitor_count]
pub const any_overlay: Allotment = [0xff; monitor_count]

// The total of a monitor's streams.
pub data Need { blocks: Int = 0, bandwidth: Int = 0 }
pub type Needs = [Need; monitor_count]

// A layer's request for an overlay. `able` has a bit for each that can show it, and `offered` for
// each that its monitor may be given for its sake. `layer` is its position in the stack.
pub data Request { monitor: MonitorId, able: u8, offered: u8 = 0xff, layer: Size = 0 }

// `overlays` answers the requests, in their order.
pub data Changeover { order: Order, overlays: [OverlayId; max_overlays] }

const orders: [Order; 6] = [[0, 1, 2], [0, 2, 1], [1, 0, 2], [1, 2, 0], [2, 0, 1], [2, 1, 0]]

// Returns none if no order works, even if the new setups would fit, as when two monitors would have
// to trade overlays. `in_use` has the overlays that a monitor may not have let go of yet. They
// affect which overlays are chosen, but not whether there's a changeover.
pub fn find(
  chip: Chip,
  before: Footprints,
  needs: Needs,
  requests: [Request],
  in_use: u8 = 0,
) -> Changeover? {
  require requests.size <= max_overlays
  proved require are_in_range(needs)
  claim never panics except ["deep recursion"]
  claim if is_safe(chip, before) and result is some(found) {
    found.is_valid(chip, before, needs, requests)
  }

  claim if requests.size == 0 and is_settled(chip, before) and are_backgrounds(chip, needs) {
    result is not none
  }

  proof if is_settled(chip, before) and are_backgrounds(chip, needs) {
    backgrounds_have_order(chip, before, needs)
  }

  for order in orders {
    if fits_at_each_step(chip, before, needs, order)
        and match_overlays(before, requests, order, in_use) is some(overlays) {
      return Changeover { order, overlays }
    }
  }

  none
}

fn fits_at_each_step(chip: Chip, before: Footprints, needs: Needs, order: Order) -> Bool {
  proved require are_in_range(needs)
  claim never panics
  claim if is_order(order) { result == has_room(chip, before, needs, order) }

  var blocks = before.sum(held => held.blocks.count_ones())
  var bandwidth = before.sum(held => Int(held.bandwidth))
  for monitor in order {
    blocks += needs[monitor].blocks - before[monitor].blocks.count_ones()
    bandwidth += needs[monitor].bandwidth - before[monitor].bandwidth
    if blocks > chip.blocks or bandwidth > chip.budget { return false }
  }

  true
}

// To keep one monitor from waiting for another, a layer first tries its own monitor's overlays,
// then the idle ones, then those that an earlier commit gave up but that may still be in use, and
// only then those of the monitors that go before it.
fn match_overlays(
  before: Footprints,
  requests: [Request],
  order: Order,
  in_use: u8,
) -> [OverlayId; max_overlays]? {
  require requests.size <= max_overlays
  claim if is_order(order) and have_own_planes(before) and result is some(overlays) {
    answers(overlays, before, requests, order)
  }

  claim if requests.size == 0 { result is not none }

  [first, second, third] = order
  (held, idle) = overlays_of(before)
  var released = [u8(0); monitor_count]
  released[second] = held[first]
  released[third] = held[first] | held[second]

  spec allowed = [
    held[0] | idle | released[0],
    held[1] | idle | released[1],
    held[2] | idle | released[2],
  ]
  prove every monitor in 0..monitor_count {
    every overlay in 0..max_overlays {
      if is_order(order) and have_own_planes(before) and has(allowed[monitor], overlay) {
        is_free_for(monitor, overlay, before, order)
      }
    }
  }

  offers = [held, [idle & ~in_use; monitor_count], [idle; monitor_count], released]
  pair(requests, allot(requests, offers))
}

// Pairs each monitor's layers with its overlays from the top down, with no regard to the layers'
// ranks or to where the overlays came from. So the next check pairs them the same way, and the
// monitor isn't written to again.
fn pair(requests: [Request], allotment: Allotment) -> [OverlayId; max_overlays]? {
  require requests.size <= max_overlays
  claim if requests.size == 0 { result is not none }
  claim if result is some(overlays) {
    every at, request in requests {
      has(request.able & allotment[request.monitor], overlays[at])
        and every earlier in 0..at { overlays[earlier] != overlays[at] }
    }
  }

  var depths = [0; max_overlays]
  for at, request in requests {
    depths[at] = requests.count(other => other.layer > request.layer)
  }

  var matching = Matching(), choices: Choices = [0; max_overlays]
  for depth in 0..requests.size {
    invariant every i, each in requests { choices[i] & ~(each.able & allotment[each.monitor]) == 0 }

    for at, request in requests {
      if depths[at] == depth { choices[at] |= request.able & allotment[request.monitor] }
    }

    if matching.extend(choices, requests.size) { return matching.overlays }
  }

  if requests.is_empty() { matching.overlays } else { none }
}

// The overlays that each monitor would get if the monitors could trade. This decides which layers
// are lifted, so it ignores what's still in use, which can change between two checks.
pub fn allot_with_trades(before: Footprints, requests: [Request]) -> Allotment {
  require requests.size <= max_overlays

  (held, idle) = overlays_of(before)
  allot(requests, [held, [idle; monitor_count], [idle; monitor_count], any_overlay])
}

// Those that each monitor holds, and those that are idle. They're the low eight planes.
pub fn overlays_of(footprints: Footprints) -> (Allotment, u8) {
  [a, b, c] = footprints
  held = [u8.wrap(a.planes), u8.wrap(b.planes), u8.wrap(c.planes)]
  (held, ~(held[0] | held[1] | held[2]))
}

// Gives each monitor enough overlays for its requests, if the offers have them. It only turns to an
// offer when the earlier ones fall short.
fn allot(requests: [Request], offers: [Allotment; 4]) -> Allotment {
  spec offered = [
    offers[0][0] | offers[1][0] | offers[2][0] | offers[3][0],
    offers[0][1] | offers[1][1] | offers[2][1] | offers[3][1],
    offers[0][2] | offers[1][2] | offers[2][2] | offers[3][2],
  ]

  require requests.size <= max_overlays
  claim every id in 0..monitor_count { result[id] & ~offered[id] == 0 }

  var matching = Matching(), choices: Choices = [0; max_overlays]
  for offer in offers {
    for at, request in requests {
      invariant every i, each in requests { choices[i] & ~offered[each.monitor] == 0 }

      choices[at] |= request.able & request.offered & offer[request.monitor]
    }

    if matching.extend(choices, requests.size) { break }
  }

  var allotment: Allotment = [0; monitor_count]
  for at, request in requests {
    invariant every id in 0..monitor_count { allotment[id] & ~offered[id] == 0 }

    allotment[request.monitor] |= choices[at] & (1 << matching.overlays[at])
  }

  allotment
}

// Fits a new commit into a changeover that's under way. The monitors that it changes go first, and
// mustn't leave the others without a way on.
pub fn order_ahead(
  chip: Chip,
  from: Footprints,
  to: Footprints,
  is_changed: [Bool; monitor_count],
) -> Order? {
  claim never panics
  claim (result is not none) == has_route_ahead(chip, from, to, is_changed)
  claim if result is some(order) {
    is_route(chip, from, to, order) and starts_with(order, is_changed)
  }

  for order in orders {
    [a, b, c] = order
    if is_changed[a] < is_changed[b] or is_changed[b] < is_changed[c] { continue }
    if can_coexist(chip, [from[a], from[b], from[c]])
        and can_coexist(chip, [to[a], from[b], from[c]])
        and can_coexist(chip, [to[a], to[b], from[c]])
        and can_coexist(chip, [to[a], to[b], to[c]]) {
      return order
    }
  }

  none
}

// Chooses each monitor's blocks, with the same preferences, for an order that `find` returned.
pub fn divide_blocks(
  chip: Chip,
  before: Footprints,
  needs: Needs,
  order: Order,
  in_use: u64 = 0,
) -> [u64; monitor_count] {
  proved require is_safe(chip, before), is_order(order), has_room(chip, before, needs, order)
  proved require every need in needs { need.blocks >= 0 }
  claim are_pools(result, chip, before, needs, order)

  [first, second, third] = order
  proof setup.is_safe_in_any_order(chip, before, first, second, third)
  var pools = [u64(0); monitor_count]
  (pools[first], pools[second], pools[third]) = take_pools(
    all_blocks(chip),
    (before[first].blocks, before[second].blocks, before[third].blocks),
    (needs[first].blocks, needs[second].blocks, needs[third].blocks),
    in_use,
  )
  pools
}

// The same for three monitors that are listed by their turns. `all` has the memory's blocks.
fn take_pools(
  all: u64,
  held: (u64, u64, u64),
  counts: (Size, Size, Size),
  in_use: u64,
) -> (u64, u64, u64) {
  proved require are_apart(held.0, held.1, held.2), (held.0 | held.1 | held.2) & ~all == 0
  proved require counts.0 + held.1.count_ones() + held.2.count_ones() <= all.count_ones()
  proved require counts.0 + counts.1 + max(held.2.count_ones(), counts.2) <= all.count_ones()
  claim are_apart(result.0, result.1, result.2) and are_apart(result.0, held.1, held.2)
  claim result.1 & held.2 == 0
    and result.0 & ~all == 0
    and result.1 & ~all == 0
    and result.2 & ~all == 0
  claim (result.0.count_ones(), result.1.count_ones(), result.2.count_ones()) == counts

  (a, b, c) = held
  var idle = all & ~(a | b | c), released: u64 = 0
  proof {
    counts_add(a, b, c)
    counts_add(idle, a | b | c, 0)
    prove idle | (a | b | c) | 0 == all
  }

  spec spare = idle
  first = take_pool(a, edit idle, edit released, counts.0, in_use)
  proof stays_apart(all, (a, spare, 0), (first, idle, released), b, c)
  spec for_second = (b, idle, released)
  second = take_pool(b, edit idle, edit released, counts.1, in_use)
  proof stays_apart(all, for_second, (second, idle, released), c, first)
  spec for_third = (c, idle, released)
  third = take_pool(c, edit idle, edit released, counts.2, in_use)
  proof stays_apart(all, for_third, (third, idle, released), first, second)
  (first, second, third)
}

// Takes a monitor's blocks from its own, the idle ones and the released ones, and releases the rest
// of its own.
fn take_pool(own: u64, edit idle: u64, edit released: u64, count: Size, in_use: u64) -> u64 {
  spec available = own.count_ones() + old idle.count_ones() + old released.count_ones()
  proved require are_apart(own, idle, released), count <= available
  claim are_apart(result, idle, released)
    and result | idle | released == own | old idle | old released
  claim result.count_ones() == count
    and idle.count_ones() + released.count_ones() == available - count

  kept = lowest_bits(own, count)
  woken = unused_first(idle, count - kept.count_ones(), in_use)
  inherited = lowest_bits(released, count - kept.count_ones() - woken.count_ones())
  proof { counts_add(kept, woken, inherited) }

  idle &= ~woken
  released = (released & ~inherited) | (own & ~kept)
  kept | woken | inherited
}

// Takes `count` of some blocks, or all if there are fewer. Those that are in use come last.
fn unused_first(blocks: u64, count: Size, in_use: u64) -> u64 {
  claim result & ~blocks == 0
  claim result.count_ones() == min(count, blocks.count_ones())

  unused = lowest_bits(blocks & ~in_use, count)
  used = lowest_bits(blocks & in_use, count - unused.count_ones())
  proof {
    counts_add(unused, used, 0)
    counts_add(blocks & ~in_use, blocks & in_use, 0)
    prove (blocks & ~in_use) | (blocks & in_use) | 0 == blocks
  }

  unused | used
}

// The monitors fit the chip before the first turn, and after each one.
pub spec fn is_route(chip: Chip, from: Footprints, to: Footprints, order: Order) -> Bool {
  [a, b, c] = order
  is_order(order)
    and can_coexist(chip, [from[a], from[b], from[c]])
    and can_coexist(chip, [to[a], from[b], from[c]])
    and can_coexist(chip, [to[a], to[b], from[c]])
    and can_coexist(chip, [to[a], to[b], to[c]])
}

pub spec fn has_route_ahead(
  chip: Chip,
  from: Footprints,
  to: Footprints,
  is_changed: [Bool; monitor_count],
) -> Bool {
  any order in orders {
    is_route(chip, from, to, order) and starts_with(order, is_changed)
  }
}

// The monitors that are marked go before the others.
pub spec fn starts_with(order: Order, is_marked: [Bool; monitor_count]) -> Bool {
  every turn in 1..monitor_count { is_marked[order[turn - 1]] or not is_marked[order[turn]] }
}

// Monitors that use these can be given any backgrounds that fit the chip.
pub spec fn is_settled(chip: Chip, footprints: Footprints) -> Bool {
  is_safe(chip, footprints) and every id in 0..monitor_count {
    footprints[id].is_for(id) and footprints[id].has_reserve(chip)
  }
}

// It has each monitor once.
pub spec fn is_order(order: Order) -> Bool {
  order[0] != order[1] and order[0] != order[2] and order[1] != order[2]
}

pub spec fn Changeover.is_valid(
  self,
  chip: Chip,
  before: Footprints,
  needs: Needs,
  requests: [Request],
) -> Bool {
  is_order(@order)
    and has_room(chip, before, needs, @order)
    and answers(@overlays, before, requests, @order)
}

// There are enough blocks and bandwidth after each monitor's turn.
pub spec fn has_room(chip: Chip, before: Footprints, needs: Needs, order: Order) -> Bool {
  [a, b, c] = order
  fit(chip, needs[a], need_of(before[b]), need_of(before[c]))
    and fit(chip, needs[a], needs[b], need_of(before[c]))
    and fit(chip, needs[a], needs[b], needs[c])
}

pub spec fn fit(chip: Chip, a: Need, b: Need, c: Need) -> Bool {
  a.blocks + b.blocks + c.blocks <= chip.blocks
    and a.bandwidth + b.bandwidth + c.bandwidth <= chip.budget
}

// No sum of them can overflow.
pub spec fn are_in_range(needs: Needs) -> Bool {
  every need in needs { 0 <= need.blocks < 1 << 60 and 0 <= need.bandwidth < 1 << 60 }
}

spec fn need_of(footprint: Footprint) -> Need {
  Need { blocks: footprint.blocks.count_ones(), bandwidth: footprint.bandwidth }
}

// Each request gets an overlay of its own, which can show it and is free by its monitor's turn.
spec fn answers(
  overlays: [OverlayId; max_overlays],
  before: Footprints,
  requests: [Request],
  order: Order,
) -> Bool {
  requests.size <= max_overlays and every at, request in requests {
    has(request.able, overlays[at])
      and is_free_for(request.monitor, overlays[at], before, order)
      and every earlier in 0..at { overlays[earlier] != overlays[at] }
  }
}

// No monitor with a later turn has the overlay.
pub spec fn is_free_for(
  monitor: MonitorId,
  overlay: OverlayId,
  before: Footprints,
  order: Order,
) -> Bool {
  [first, second, third] = order
  (monitor != first or before[second].planes & plane_bit(overlay) == 0)
    and (monitor == third or before[third].planes & plane_bit(overlay) == 0)
}

spec fn have_own_planes(footprints: Footprints) -> Bool {
  [a, b, c] = footprints
  a.planes & b.planes == 0 and a.planes & c.planes == 0 and b.planes & c.planes == 0
}

// Each monitor gets the blocks that it needs, inside the memory. They're nobody else's, and are
// free by its turn.
pub spec fn are_pools(
  pools: [u64; monitor_count],
  chip: Chip,
  before: Footprints,
  needs: Needs,
  order: Order,
) -> Bool {
  [a, b, c] = order
  are_apart(pools[a], pools[b], pools[c])
    and pools[a] & before[b].blocks == 0
    and pools[a] & before[c].blocks == 0
    and pools[b] & before[c].blocks == 0
    and every monitor in order {
      pools[monitor] & ~all_blocks(chip) == 0
        and pools[monitor].count_ones() == needs[monitor].blocks
    }
}

// Every monitor with an earlier turn has already changed over.
pub spec fn is_next(from: Footprints, to: Footprints, order: Order, monitor: MonitorId) -> Bool {
  [a, b, _] = order
  monitor == a or from[a] == to[a] and (monitor == b or from[b] == to[b])
}

// Each is for one stream or none, and together they fit the chip.
pub spec fn are_backgrounds(chip: Chip, needs: Needs) -> Bool {
  fit(chip, needs[0], needs[1], needs[2]) and every need in needs {
    need == Need {} or need.bandwidth > 0 and need.blocks == queue.blocks_for(chip, need.bandwidth)
  }
}
