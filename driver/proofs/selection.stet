// Lemmas about selections.

part of selection

// A monitor's totals fall by one pick's demand at each step of `lowest_from`.
pub proof fn lowest_is_next(chosen: Selection, id: MonitorId, from: Size) {
  require every pick in chosen.picks() { pick.demand.blocks >= 0 }

  spec picks = chosen.picks()
  claim blocks_from(picks, id, from) >= 0 and bandwidth_from(picks, id, from) >= 0
  claim match chosen.lowest_from(id, from) {
    none => blocks_from(picks, id, from) == 0 and bandwidth_from(picks, id, from) == 0
    some(at) => blocks_from(picks, id, from)
        == picks[at].demand.blocks + blocks_from(picks, id, picks[at].layer + 1)
      and bandwidth_from(picks, id, from)
        == picks[at].demand.drain + bandwidth_from(picks, id, picks[at].layer + 1)
  }
}

// More picks on one monitor never switch its background back on, and don't affect the others'.
proof fn more_picks(earlier: Selection, later: Selection, wanted: Arrangement, monitor: MonitorId) {
  require later.keeps_picks_of(earlier), later.has_only_added_to(earlier, monitor)
  claim every id in 0..monitor_count {
    (later.has_solid_fill(wanted, id) or not earlier.has_solid_fill(wanted, id))
      and (earlier.leaves_layer(wanted, id) or not later.leaves_layer(wanted, id))
  }

  claim every id in 0..monitor_count {
    id == monitor
      or later.has_solid_fill(wanted, id) == earlier.has_solid_fill(wanted, id)
        and later.leaves_layer(wanted, id) == earlier.leaves_layer(wanted, id)
  }
}
