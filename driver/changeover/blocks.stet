// Divides the queue's blocks among the monitors, once they have an order.

part of changeover

// Chooses each monitor's blocks, with the same preferences, for an order that `find` returned.
pub fn divide_blocks(
  chip: Chip,
  before: Footprints,
  needs: Needs,
  order: Order,
  in_use: u64 = 0,
) -> [u64; monitor_count] {
  proved require is_safe(chip, before), is_order(order), has_room(chip, before, needs, order)
  proved require every need in needs { need.blocks >= 0 }
  claim are_pools(result, chip, before, needs, order)

  [first, second, third] = order
  proof setup.is_safe_in_any_order(chip, before, first, second, third)
  var pools = [u64(0); monitor_count]
  (pools[first], pools[second], pools[third]) = take_pools(
    all_blocks(chip),
    (before[first].blocks, before[second].blocks, before[third].blocks),
    (needs[first].blocks, needs[second].blocks, needs[third].blocks),
    in_use,
  )
  pools
}

// The same for three monitors that are listed by their turns. `all` has the memory's blocks.
fn take_pools(
  all: u64,
  held: (u64, u64, u64),
  counts: (Size, Size, Size),
  in_use: u64,
) -> (u64, u64, u64) {
  proved require are_apart(held.0, held.1, held.2), (held.0 | held.1 | held.2) & ~all == 0
  proved require counts.0 + held.1.count_ones() + held.2.count_ones() <= all.count_ones()
  proved require counts.0 + counts.1 + max(held.2.count_ones(), counts.2) <= all.count_ones()
  claim are_apart(result.0, result.1, result.2) and are_apart(result.0, held.1, held.2)
  claim result.1 & held.2 == 0
    and result.0 & ~all == 0
    and result.1 & ~all == 0
    and result.2 & ~all == 0
  claim (result.0.count_ones(), result.1.count_ones(), result.2.count_ones()) == counts

  (a, b, c) = held
  var idle = all & ~(a | b | c), released: u64 = 0
  proof {
    counts_add(a, b, c)
    counts_add(idle, a | b | c, 0)
    prove idle | (a | b | c) | 0 == all
  }

  spec spare = idle
  first = take_pool(a, edit idle, edit released, counts.0, in_use)
  proof stays_apart(all, (a, spare, 0), (first, idle, released), b, c)
  spec for_second = (b, idle, released)
  second = take_pool(b, edit idle, edit released, counts.1, in_use)
  proof stays_apart(all, for_second, (second, idle, released), c, first)
  spec for_third = (c, idle, released)
  third = take_pool(c, edit idle, edit released, counts.2, in_use)
  proof stays_apart(all, for_third, (third, idle, released), first, second)
  (first, second, third)
}

// Takes a monitor's blocks from its own, the idle ones and the released ones, and releases the rest
// of its own.
fn take_pool(own: u64, edit idle: u64, edit released: u64, count: Size, in_use: u64) -> u64 {
  spec available = own.count_ones() + old idle.count_ones() + old released.count_ones()
  proved require are_apart(own, idle, released), count <= available
  claim are_apart(result, idle, released)
    and result | idle | released == own | old idle | old released
  claim result.count_ones() == count
    and idle.count_ones() + released.count_ones() == available - count

  reused = lowest_bits(own, count)
  woken = unused_first(idle, count - reused.count_ones(), in_use)
  inherited = lowest_bits(released, count - reused.count_ones() - woken.count_ones())
  proof { counts_add(reused, woken, inherited) }

  idle &= ~woken
  released = (released & ~inherited) | (own & ~reused)
  reused | woken | inherited
}

// Takes `count` of some blocks, or all if there are fewer. Those that are in use come last.
fn unused_first(blocks: u64, count: Size, in_use: u64) -> u64 {
  claim result & ~blocks == 0
  claim result.count_ones() == min(count, blocks.count_ones())

  unused = lowest_bits(blocks & ~in_use, count)
  used = lowest_bits(blocks & in_use, count - unused.count_ones())
  proof {
    counts_add(unused, used, 0)
    counts_add(blocks & ~in_use, blocks & in_use, 0)
    prove (blocks & ~in_use) | (blocks & in_use) | 0 == blocks
  }

  unused | used
}
