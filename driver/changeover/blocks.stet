// Divides the queue's blocks among the monitors, once they have an order.

part of changeover

// Chooses each monitor's blocks, for an order that `find` returned. It prefers its own, then the
// idle ones, then those that linger, and only then those of the monitors that go before it.
pub fn divide_blocks(
  chip: Chip,
  before: Footprints,
  needs: Needs,
  order: Order,
  lingering: Lingering,
) -> [u64; monitor_count] {
  proved require is_safe(chip, before), is_order(order), has_room(chip, before, needs, order)
  proved require every need in needs { need.blocks >= 0 }
  claim are_pools(result, chip, before, needs, order)

  [first, second, third] = order
  proof setup.is_safe_in_any_order(chip, before, first, second, third)
  var pools = [u64(0); monitor_count]
  (pools[first], pools[second], pools[third]) = take_pools(
    all_blocks(chip),
    (before[first].blocks, before[second].blocks, before[third].blocks),
    (needs[first].blocks, needs[second].blocks, needs[third].blocks),
    lingering,
  )
  pools
}

// The same for three monitors that are listed by their turns. `all` has the memory's blocks.
fn take_pools(
  all: u64,
  held: (u64, u64, u64),
  counts: (Size, Size, Size),
  lingering: Lingering,
) -> (u64, u64, u64) {
  proved require are_apart(held.0, held.1, held.2), (held.0 | held.1 | held.2) & ~all == 0
  proved require counts.0 + held.1.count_ones() + held.2.count_ones() <= all.count_ones()
  proved require counts.0 + counts.1 + max(held.2.count_ones(), counts.2) <= all.count_ones()
  claim are_apart(result.0, result.1, result.2) and are_apart(result.0, held.1, held.2)
  claim result.1 & held.2 == 0
    and result.0 & ~all == 0
    and result.1 & ~all == 0
    and result.2 & ~all == 0
  claim (result.0.count_ones(), result.1.count_ones(), result.2.count_ones()) == counts

  (a, b, c) = held
  var unassigned = all & ~(a | b | c), released: u64 = 0
  proof {
    counts_add(a, b, c)
    counts_add(unassigned, a | b | c, 0)
    prove unassigned | (a | b | c) | 0 == all
  }

  spec for_first = (a, unassigned, released)
  first = take_pool(a, edit unassigned, edit released, counts.0, lingering)
  proof stays_apart(all, for_first, (first, unassigned, released), b, c)
  spec for_second = (b, unassigned, released)
  second = take_pool(b, edit unassigned, edit released, counts.1, lingering)
  proof stays_apart(all, for_second, (second, unassigned, released), c, first)
  spec for_third = (c, unassigned, released)
  third = take_pool(c, edit unassigned, edit released, counts.2, lingering)
  proof stays_apart(all, for_third, (third, unassigned, released), first, second)
  (first, second, third)
}

// Takes a monitor's blocks from its own, the unassigned ones and the released ones, and releases
// the rest of its own.
fn take_pool(
  own: u64,
  edit unassigned: u64,
  edit released: u64,
  count: Size,
  lingering: Lingering,
) -> u64 {
  spec available = own.count_ones() + old unassigned.count_ones() + old released.count_ones()
  proved require are_apart(own, unassigned, released), count <= available
  claim are_apart(result, unassigned, released)
    and result | unassigned | released == own | old unassigned | old released
  claim result.count_ones() == count
    and unassigned.count_ones() + released.count_ones() == available - count

  reused = lowest_bits(own, count)
  taken = idle_first(unassigned, count - reused.count_ones(), lingering)
  inherited = lowest_bits(released, count - reused.count_ones() - taken.count_ones())
  proof { counts_add(reused, taken, inherited) }

  unassigned &= ~taken
  released = (released & ~inherited) | (own & ~reused)
  reused | taken | inherited
}

// Takes `count` of the unassigned blocks, or all if there are fewer. Those that linger come last.
fn idle_first(unassigned: u64, count: Size, lingering: Lingering) -> u64 {
  claim result & ~unassigned == 0
  claim result.count_ones() == min(count, unassigned.count_ones())

  idle = lowest_bits(unassigned & ~lingering.blocks, count)
  lingers = lowest_bits(unassigned & lingering.blocks, count - idle.count_ones())
  proof {
    counts_add(idle, lingers, 0)
    counts_add(unassigned & ~lingering.blocks, unassigned & lingering.blocks, 0)
    prove (unassigned & ~lingering.blocks) | (unassigned & lingering.blocks) | 0 == unassigned
  }

  idle | lingers
}
