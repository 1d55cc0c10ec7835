// Chooses the layers that are lifted, which means that they get overlays. This file has the order
// of the work, and each step is in selection/.

part selection/tries, selection/sides, selection/backgrounds, selection/trades
part selection_rules, proofs/selection

import ../model/arrangement {
  Area, Arrangement, Layer, MonitorId, hides, is_solid_fill, monitor_count, shown_part,
}
import ../model/chip { Chip, OverlayId, max_overlays }
import ./changeover {
  Changeover, Footprints, Lingering, Need, Needs, OverlaySets, Request, any_overlay,
  are_backgrounds, are_in_range, is_settled,
}
import ./queue { Demand }
import ./setup { Footprint, is_safe, lowest_bits, plane_bit }
import ./shortlist { Candidate, Shortlist }

// Where an overlay is blended, compared with its monitor's background.
pub type Side = above | beneath

// A layer that's lifted on one monitor, and the part of the desktop where its overlay shows it.
pub data Pick { monitor: MonitorId, layer: Size, visible: Area, demand: Demand, side: Side }

const unused = Pick {
  monitor: 0,
  layer: 0,
  visible: Area { x: 0, y: 0, width: 1, height: 1 },
  demand: Demand { drain: 0, threshold: 0, blocks: 0 },
  side: :above,
}

// What the monitors hold on a new driver.
const nothing_held: Footprints = [Footprint {}; monitor_count]

// The picks, the requests and the changeover's overlays are all in the same order.
pub type Selection {
  slots: [Pick; max_overlays] = [unused; max_overlays],
  requests: [Request; max_overlays] = [Request { monitor: 0, able: 0 }; max_overlays],
  count: Size = 0,
  kept: OverlaySets,  // The overlays that are kept for each monitor. Outside a trade, that's all.
  pub readonly needs: Needs,
  pub readonly changeover: Changeover,
  pub readonly backgrounds: Needs,  // What each needs, unless it's off.
  pub readonly is_background_off: [Bool; monitor_count] = [false; monitor_count],
} where count <= max_overlays
  // No layer is picked twice for one monitor.
  claim every i in 0..@count {
    every j in 0..i {
      @slots[i].monitor != @slots[j].monitor or @slots[i].layer != @slots[j].layer
    }
  }

  // What a monitor needs is what its background and its picks do.
  claim every id in 0..monitor_count {
    background = if @is_background_off[id] { Need {} } else { @backgrounds[id] }
    @needs[id].blocks == background.blocks + blocks_from(@slots[..@count], id, 0)
      and @needs[id].bandwidth == background.bandwidth + bandwidth_from(@slots[..@count], id, 0)
  }

  claim every method { @backgrounds == old @backgrounds and @kept == old @kept }

// Chooses the layers, then their overlays, and then their sides. `before` is what the last commit
// takes, and `needs` are those of the backgrounds, which have to fit the chip.
pub fn select(
  chip: Chip,
  before: Footprints,
  wanted: Arrangement,
  needs: Needs,
  lingering: Lingering,
) -> Selection {
  proved require is_settled(chip, before), are_backgrounds(chip, needs)
  claim never panics except ["deep recursion"]
  claim terminates
  claim result.backgrounds == needs
  claim result.is_closed(wanted) and result.is_sound(chip, before, wanted)
  claim result.is_raised(wanted) and result.has_full_offers(chip, before, wanted)
  claim result.has_right_backgrounds(wanted)

  shortlist = Shortlist(chip, wanted)
  goal = goal_for(chip, wanted, needs, shortlist)
  var chosen = choose_layers(chip, before, wanted, shortlist, goal)
  chosen.prefer_idle_overlays(chip, before, wanted, goal, lingering)
  chosen.raise_uncovered(chip, before, wanted)
  chosen
}

// What a new driver would lift. It goes down the shortlist, and lifts each layer that still fits.
fn goal_for(chip: Chip, wanted: Arrangement, needs: Needs, shortlist: Shortlist) -> Selection {
  proved require are_backgrounds(chip, needs)
  proved require every candidate in shortlist.best_first() { candidate.is_visible(wanted) }
  claim never panics except ["deep recursion"]
  claim terminates
  claim result.backgrounds == needs and result.kept == any_overlay
  claim result.is_closed(wanted) and result.is_sound(chip, nothing_held, wanted)
  claim result.has_right_backgrounds(wanted)

  var goal = Selection(chip, nothing_held, needs, any_overlay)
  for candidate in shortlist.best_first() {
    goal.try_candidate(chip, nothing_held, wanted, candidate)
  }

  goal
}

// Chooses the goal if a changeover leads there. If not, there's a trade, and it settles for some of
// the goal's layers, so that the next changeover does.
fn choose_layers(
  chip: Chip,
  before: Footprints,
  wanted: Arrangement,
  shortlist: Shortlist,
  goal: Selection,
) -> Selection {
  proved require is_settled(chip, before), goal.is_gathered(chip, wanted), goal.kept == any_overlay
  proved require every candidate in shortlist.best_first() { candidate.is_visible(wanted) }
  claim never panics except ["deep recursion"]
  claim terminates
  claim result.backgrounds == goal.backgrounds
  claim result.is_closed(wanted) and result.is_sound(chip, before, wanted)
  claim result.kept == kept_for(chip, before, goal)
  claim result.has_right_backgrounds(wanted)

  requests = goal.requests[..goal.count]
  if changeover.find(chip, before, goal.needs, requests) is some(direct) {
    return Selection { ..goal, changeover: direct }
  }

  var step = Selection(chip, before, goal.backgrounds, changeover.kept_in_trade(before, requests))
  step.approach(chip, before, wanted, shortlist, goal)
  step
}

// Hands the overlays out again, with those that linger last, so that the commit needn't wait. What
// lingers can change between two checks, so it only counts once the layers are chosen.
fn Selection.prefer_idle_overlays(
  edit self,
  chip: Chip,
  before: Footprints,
  wanted: Arrangement,
  goal: Selection,
  lingering: Lingering,
) {
  proved require is_safe(chip, before), are_in_range(goal.needs)
  proved require @is_gathered(chip, wanted), @is_sound(chip, before, wanted)
  claim never panics except ["deep recursion"]
  claim terminates
  claim identical(self, Selection { ..old self, changeover: @changeover })
  claim @is_gathered(chip, wanted) and @is_sound(chip, before, wanted)

  if lingering.overlays == 0 { return }
  var sooner = self
  (requests, order) = (@requests[..@count], @changeover.order)
  sooner.changeover.overlays =
    changeover.hand_out_overlays(before, requests, order, lingering) else return

  // In a trade, it was only the first choice of overlays that was found to lead to the goal. With
  // these, a monitor might hold one that forces another trade.
  if sooner.leads_to(chip, goal) { self = sooner }
}

// It has only the backgrounds.
fn Selection.new(chip: Chip, before: Footprints, needs: Needs, kept: OverlaySets) -> Selection {
  proved require is_settled(chip, before), are_backgrounds(chip, needs)
  claim never panics except ["deep recursion"]
  claim result.count == 0 and result.backgrounds == needs and are_in_range(result.needs)
  claim result.kept == kept and result.is_background_off == [false; monitor_count]
  claim result.changeover.is_valid(chip, before, result.needs, result.requests[..0])

  // `backgrounds_have_order` shows why there's always one.
  bare = changeover.find(chip, before, needs, []) else panic("the backgrounds have no changeover")

  Selection { kept, needs, changeover: bare, backgrounds: needs }
}

pub fn Selection.picks(self) -> [Pick] { @slots[..@count] }

// A layer's position among the picks.
pub fn Selection.find(self, monitor: MonitorId, layer: Size) -> Size? {
  @picks().find_where(pick => pick.monitor == monitor and pick.layer == layer)
}

pub fn Selection.overlay_of(self, monitor: MonitorId, layer: Size) -> OverlayId? {
  @changeover.overlays[try @find(monitor, layer)]
}

pub fn Selection.side_of(self, monitor: MonitorId, layer: Size) -> Side? {
  @slots[try @find(monitor, layer)].side
}

// The position among the picks of a monitor's lowest layer that's at `from` or above it.
pub fn Selection.lowest_from(self, monitor: MonitorId, from: Size) -> Size? {
  claim if result is some(at) {
    at < @count and @slots[at].monitor == monitor and @slots[at].layer >= from
  }

  claim every i in 0..@count {
    if @slots[i].monitor == monitor and @slots[i].layer >= from {
      result is some(at) and at < @count and @slots[at].layer <= @slots[i].layer
    }
  }

  var lowest: Size? = none, bound = Int.max_value()
  for at, pick in @picks() {
    invariant if lowest is some(i) {
      i < at and @slots[i].monitor == monitor and from <= @slots[i].layer == bound
    } else {
      bound == Int.max_value()
    }

    if pick.monitor == monitor and from <= pick.layer < bound {
      lowest = at
      bound = pick.layer
    }
  }

  lowest
}
