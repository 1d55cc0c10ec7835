// Lemmas about changeovers.

part of changeover

// Blocks that only move among three sets stay in the memory, and away from the other monitors'.
proof fn stays_apart(all: u64, was: (u64, u64, u64), now: (u64, u64, u64), a: u64, b: u64) {
  require now.0 | now.1 | now.2 == was.0 | was.1 | was.2
  require avoid(was, a), avoid(was, b), avoid(was, ~all)
  claim avoid(now, a) and avoid(now, b) and avoid(now, ~all)
}

spec fn avoid(sets: (u64, u64, u64), other: u64) -> Bool {
  sets.0 & other == 0 and sets.1 & other == 0 and sets.2 & other == 0
}

// A monitor whose turn has come can hold both its old and its new setup.
pub proof fn next_can_go(
  chip: Chip,
  from: Footprints,
  to: Footprints,
  order: Order,
  monitor: MonitorId,
) {
  require is_route(chip, from, to, order)
  claim if is_next(from, to, order, monitor) {
    is_safe(chip, from.with_item_at(monitor, from[monitor].either(to[monitor])))
  }

  [a, b, c] = order
  if is_next(from, to, order, monitor) {
    moved = from.with_item_at(monitor, to[monitor])
    both = from.with_item_at(monitor, from[monitor].either(to[monitor]))
    (left, right) = ((monitor + 1) % monitor_count, (monitor + 2) % monitor_count)
    setup.is_safe_in_any_order(chip, from, a, b, c)
    setup.is_safe_in_any_order(chip, moved, a, b, c)
    setup.is_safe_in_any_order(chip, from, monitor, left, right)
    setup.is_safe_in_any_order(chip, moved, monitor, left, right)
    setup.either_fits(chip, from[monitor], to[monitor], from[left], from[right])
    setup.is_safe_in_any_order(chip, both, monitor, left, right)
  }
}

// A monitor that goes in its turn, or early and without taking bandwidth, holds up no other.
pub proof fn route_goes_on(
  chip: Chip,
  from: Footprints,
  to: Footprints,
  order: Order,
  monitor: MonitorId,
) {
  spec after = from.with_item_at(monitor, to[monitor])

  require is_route(chip, from, to, order), is_safe(chip, after)
  require is_next(from, to, order, monitor) or to[monitor].bandwidth <= from[monitor].bandwidth

  claim is_route(chip, after, to, order)

  [a, b, c] = order
  setup.is_safe_in_any_order(chip, after, a, b, c)
}

// A background that needs no more bandwidth than its monitor had needs no more blocks either. So
// those go first, and then the others that free blocks.
proof fn backgrounds_have_order(chip: Chip, before: Footprints, needs: Needs) {
  require is_settled(chip, before), are_backgrounds(chip, needs)
  claim has_room(chip, before, needs, [0, 1, 2])
    or has_room(chip, before, needs, [0, 2, 1])
    or has_room(chip, before, needs, [1, 0, 2])
    or has_room(chip, before, needs, [1, 2, 0])
    or has_room(chip, before, needs, [2, 0, 1])
    or has_room(chip, before, needs, [2, 1, 0])

  queue.more_drain_needs_more_blocks(chip, needs[0].bandwidth, before[0].bandwidth)
  queue.more_drain_needs_more_blocks(chip, needs[1].bandwidth, before[1].bandwidth)
  queue.more_drain_needs_more_blocks(chip, needs[2].bandwidth, before[2].bandwidth)
  counts_fit(chip, before)
}

proof fn counts_fit(chip: Chip, footprints: Footprints) {
  require is_safe(chip, footprints)
  claim fit(chip, need_of(footprints[0]), need_of(footprints[1]), need_of(footprints[2]))

  setup.is_safe_in_any_order(chip, footprints, 0, 1, 2)
  [a, b, c] = footprints
  used = a.blocks | b.blocks | c.blocks
  counts_add(a.blocks, b.blocks, c.blocks)
  counts_add(used, all_blocks(chip) & ~used, 0)
  prove used | (all_blocks(chip) & ~used) | 0 == all_blocks(chip)
}
