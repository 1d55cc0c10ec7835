// Lemmas about plans.

part of plan

proof fn closed_keeps_order(plan: Plan, wanted: Arrangement) {
  require plan.selection.is_closed(wanted)
  claim keeps_order(plan, wanted)
}

proof fn raised_prefers_above(plan: Plan, wanted: Arrangement) {
  require plan.selection.is_closed(wanted), plan.selection.is_raised(wanted)
  claim prefers_above(plan, wanted)
}

proof fn sound_fits(plan: Plan, chip: Chip, wanted: Arrangement) {
  require plan.selection.is_sound(chip, plan.before, wanted)
  require is_safe(chip, footprints_of(plan.setups))
  claim fits(plan, chip, wanted)

  prove every at, pick in plan.selection.picks() {
    overlay = plan.selection.changeover.overlays[at]
    chip.overlays_for(wanted.layers[pick.layer]) & (1 << overlay) != 0
  }
}

proof fn setups_read_right_backgrounds(plan: Plan, wanted: Arrangement) {
  require plan.selection.has_right_backgrounds(wanted)
  require every id in 0..monitor_count { shows(plan, wanted, id) }
  claim reads_right_backgrounds(plan, wanted)
}

proof fn lifted_is_same(chosen: Selection, id: MonitorId, from: Int, to: Int) {
  require from <= to,
    every pick in chosen.picks() { pick.monitor != id or not from <= pick.layer < to }
  claim lifted(chosen, id, to) == lifted(chosen, id, from)
}

// Each layer that's read has a level, and an upper one on an overlay has a higher level than a
// lower one.
pub proof fn levels_rise(plan: Plan, wanted: Arrangement, id: MonitorId, lower: Size, upper: Size) {
  require shows(plan, wanted, id),
    wanted.monitors[id] is not none,
    lower < upper < wanted.layers.size
  require plan.reads_background(id)
    or plan.overlay_of(id, lower) is not none and plan.overlay_of(id, upper) is not none
  claim level_of(plan, id, lower) is some(below)
    and level_of(plan, id, upper) is some(above)
    and (below == 0 and plan.reads_background(id)) == (plan.overlay_of(id, lower) is none)
    and (above == 0 and plan.reads_background(id)) == (plan.overlay_of(id, upper) is none)
    and 0 <= above
    and (plan.overlay_of(id, upper) is none or below < above)
    and plan.streams(id)[below].is_beneath == (plan.side_of(id, lower) == :beneath)
    and plan.streams(id)[above].is_beneath == (plan.side_of(id, upper) == :beneath)

  // The lower layer's level is a position in the list of lifted layers, which is in order.
  level_is_position(plan, wanted, id, lower)

  // The same goes for the upper layer.
  level_is_position(plan, wanted, id, upper)
}

proof fn level_is_position(plan: Plan, wanted: Arrangement, id: MonitorId, layer: Size) {
  require shows(plan, wanted, id), wanted.monitors[id] is not none, layer < wanted.layers.size
  claim if plan.overlay_of(id, layer) is not none {
    level_of(plan, id, layer) is some(level)
      and lifted(plan.selection, id, wanted.layers.size).get(level - Int(plan.reads_background(id)))
        == layer
  }
}

// Setups that keep to their pools and their overlays fit the chip after each turn.
proof fn forms_route(
  chip: Chip,
  before: Footprints,
  wanted: Arrangement,
  chosen: Selection,
  pools: [u64; monitor_count],
  after: Footprints,
) {
  spec order = chosen.changeover.order

  require is_settled(chip, before), chosen.is_sound(chip, before, wanted)
  require changeover.are_pools(pools, chip, before, chosen.needs, order)
  require every id in 0..monitor_count {
    after[id].blocks & ~pools[id] == 0
      and after[id].bandwidth == chosen.needs[id].bandwidth
      and after[id].has_reserve(chip)
      and has_planes_of(after[id], chosen, id, wanted.layers.size)
  }

  claim is_route(chip, before, after, order) and is_settled(chip, after)

  [a, b, c] = order
  setup.is_safe_in_any_order(chip, before, a, b, c)
  planes_are_apart(after[a], a, after[b], b)
  planes_are_apart(after[a], a, after[c], c)
  planes_are_apart(after[b], b, after[c], c)
  planes_are_apart(after[a], a, before[b], b)
  planes_are_apart(after[a], a, before[c], c)
  planes_are_apart(after[b], b, before[c], c)
  coexist_in(chip, after[a], before[b], before[c], (pools[a], before[b].blocks, before[c].blocks))
  coexist_in(chip, after[a], after[b], before[c], (pools[a], pools[b], before[c].blocks))
  coexist_in(chip, after[a], after[b], after[c], (pools[a], pools[b], pools[c]))
}

proof fn coexist_in(chip: Chip, a: Footprint, b: Footprint, c: Footprint, pools: (u64, u64, u64)) {
  spec outside = ~setup.all_blocks(chip)

  require setup.are_apart(pools.0, pools.1, pools.2)
  require pools.0 & outside == 0, pools.1 & outside == 0, pools.2 & outside == 0
  require a.blocks & ~pools.0 == 0, b.blocks & ~pools.1 == 0, c.blocks & ~pools.2 == 0
  require a.planes & b.planes == 0, a.planes & c.planes == 0, b.planes & c.planes == 0
  require a.bandwidth + b.bandwidth + c.bandwidth <= chip.budget

  claim setup.can_coexist(chip, [a, b, c])
}

proof fn planes_are_apart(one: Footprint, id: MonitorId, other: Footprint, other_id: MonitorId) {
  require id != other_id, one.is_for(id), other.is_for(other_id)
  require every overlay in 0..max_overlays {
    one.planes & plane_bit(overlay) == 0 or other.planes & plane_bit(overlay) == 0
  }

  claim one.planes & other.planes == 0 by bits
}
