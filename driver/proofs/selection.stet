// Lemmas about selections.

part of selection

// A monitor's totals fall by one pick's demand at each step of `lowest_from`.
pub proof fn lowest_is_next(chosen: Selection, id: MonitorId, from: Size) {
  require every pick in chosen.picks() { pick.demand.blocks >= 0 }

  spec picks = chosen.picks()
  claim blocks_from(picks, id, from) >= 0 and bandwidth_from(picks, id, from) >= 0
  claim match chosen.lowest_from(id, from) {
    none => blocks_from(picks, id, from) == 0 and bandwidth_from(picks, id, from) == 0
    some(at) => blocks_from(picks, id, from)
        == picks[at].demand.blocks + blocks_from(picks, id, picks[at].layer + 1)
      and bandwidth_from(picks, id, from)
        == picks[at].demand.drain + bandwidth_from(picks, id, picks[at].layer + 1)
  }
}
