// Chooses the layers that get overlays. A layer can only be lifted above the background together
// with all the layers that cover it. A solid one may go beneath it alone, if the chip allows.
// A background is switched off if a solid pick fills its monitor, and nothing is left to draw in
// it.

part trades, proofs/selection

import ../model/arrangement {
  Area, Arrangement, Layer, MonitorId, hides, is_solid_fill, monitor_count, shown_part,
}
import ../model/chip { Chip, OverlayId, max_overlays }
import ./changeover {
  Allotment, Changeover, Footprints, Need, Needs, Request, any_overlay, are_backgrounds,
  are_in_range, is_settled,
}
import ./queue { Demand }
import ./setup { Footprint, is_safe, lowest_bits, plane_bit }
import ./shortlist { Candidate, Shortlist }

// Where an overlay is blended, compared with its monitor's background.
pub type Side = above | beneath

// A layer that has an overlay on one monitor, and the part of the desktop where that shows it.
pub data Pick { monitor: MonitorId, layer: Size, visible: Area, demand: Demand, side: Side }

const unused = Pick {
  monitor: 0,
  layer: 0,
  visible: Area { x: 0, y: 0, width: 1, height: 1 },
  demand: Demand { drain: 0, threshold: 0, blocks: 0 },
  side: :above,
}

const idle: Footprints = [Footprint {}; monitor_count]

// The picks, the requests and the changeover's overlays are all in the same order.
pub type Selection {
  slots: [Pick; max_overlays] = [unused; max_overlays],
  requests: [Request; max_overlays] = [Request { monitor: 0, able: 0 }; max_overlays],
  count: Size = 0,
  allowed: Allotment,  // The overlays that each monitor may ask for.
  pub readonly needs: Needs,
  pub readonly changeover: Changeover,
  pub readonly backgrounds: Needs,  // What each needs, unless it's off.
  pub readonly is_background_off: [Bool; monitor_count] = [false; monitor_count],
} where count <= max_overlays
  // No layer is picked twice for one monitor.
  claim every i in 0..@count {
    every j in 0..i {
      @slots[i].monitor != @slots[j].monitor or @slots[i].layer != @slots[j].layer
    }
  }

  // What a monitor needs is what its background and its picks do.
  claim every id in 0..monitor_count {
    background = if @is_background_off[id] { Need {} } else { @backgrounds[id] }
    @needs[id].blocks == background.blocks + blocks_from(@slots[..@count], id, 0)
      and @needs[id].bandwidth == background.bandwidth + bandwidth_from(@slots[..@count], id, 0)
  }

  claim every method {
    @backgrounds == old @backgrounds and @allowed == old @allowed
  }

// Chooses the layers, and then their sides. `needs` are those of the backgrounds, which have to fit
// the chip. `in_use` has the overlays that a monitor may not have let go of yet.
pub fn select(
  chip: Chip,
  before: Footprints,
  wanted: Arrangement,
  needs: Needs,
  in_use: u8 = 0,
) -> Selection {
  proved require is_settled(chip, before), are_backgrounds(chip, needs)
  claim never panics except ["deep recursion"]
  claim terminates
  claim result.backgrounds == needs
  claim result.is_closed(wanted) and result.is_sound(chip, before, wanted)
  claim result.is_raised(wanted) and result.has_full_offers(chip, before, wanted)
  claim result.has_right_backgrounds(wanted)

  var chosen = choose_layers(chip, before, wanted, needs, in_use)
  chosen.raise_uncovered(chip, before, wanted)
  chosen
}

// Goes down the shortlist, and lifts each layer that still fits the chip. If no changeover leads
// there, it settles for some of those layers, so that the next one does.
fn choose_layers(
  chip: Chip,
  before: Footprints,
  wanted: Arrangement,
  needs: Needs,
  in_use: u8,
) -> Selection {
  proved require is_settled(chip, before), are_backgrounds(chip, needs)
  claim never panics except ["deep recursion"]
  claim terminates
  claim result.backgrounds == needs
  claim result.is_closed(wanted) and result.is_sound(chip, before, wanted)
  claim result.allowed == allowed_for(chip, before, wanted, needs)
  claim result.has_right_backgrounds(wanted)

  shortlist = Shortlist(chip, wanted)
  goal = goal_for(chip, wanted, needs, shortlist)
  requests = goal.requests[..goal.count]
  chosen = if changeover.find(chip, before, goal.needs, requests) is some(direct) {
    Selection { ..goal, changeover: direct }
  } else {
    var step = Selection(chip, before, needs, changeover.allot_with_trades(before, requests))
    step.approach(chip, before, wanted, shortlist, goal)
    step
  }

  // What's in use can change between two checks, so it only counts once the layers are chosen.
  (_, given_up) = changeover.overlays_of(before)
  if in_use & given_up == 0 { return chosen }
  var sooner = chosen
  if sooner.find_changeover(chip, before, in_use) and sooner.leads_to(chip, goal) {
    sooner
  } else {
    chosen
  }
}

// What's lifted if the chip is idle.
fn goal_for(chip: Chip, wanted: Arrangement, needs: Needs, shortlist: Shortlist) -> Selection {
  proved require are_backgrounds(chip, needs)
  proved require every candidate in shortlist.best_first() { candidate.is_visible(wanted) }
  claim never panics except ["deep recursion"]
  claim terminates
  claim result.backgrounds == needs and result.allowed == any_overlay
  claim result.is_closed(wanted) and result.is_sound(chip, idle, wanted)
  claim result.has_right_backgrounds(wanted)

  var goal = Selection(chip, idle, needs, any_overlay)
  for candidate in shortlist.best_first() { goal.try_to_lift(chip, idle, wanted, candidate) }
  goal
}

// It has only the backgrounds.
fn Selection.new(chip: Chip, before: Footprints, needs: Needs, allowed: Allotment) -> Selection {
  proved require is_settled(chip, before), are_backgrounds(chip, needs)
  claim never panics except ["deep recursion"]
  claim result.count == 0 and result.backgrounds == needs and are_in_range(result.needs)
  claim result.allowed == allowed and result.is_background_off == [false; monitor_count]
  claim result.changeover.is_valid(chip, before, result.needs, result.requests[..0])

  // `backgrounds_have_order` shows why there's always one.
  bare = changeover.find(chip, before, needs, []) else panic("the backgrounds have no changeover")

  Selection { allowed, needs, changeover: bare, backgrounds: needs }
}

pub fn Selection.picks(self) -> [Pick] { @slots[..@count] }

// A layer's position among the picks.
pub fn Selection.find(self, monitor: MonitorId, layer: Size) -> Size? {
  @picks().find_where(pick => pick.monitor == monitor and pick.layer == layer)
}

pub fn Selection.overlay_of(self, monitor: MonitorId, layer: Size) -> OverlayId? {
  @changeover.overlays[try @find(monitor, layer)]
}

pub fn Selection.side_of(self, monitor: MonitorId, layer: Size) -> Side? {
  @slots[try @find(monitor, layer)].side
}

// The position among the picks of a monitor's lowest layer that's at `from` or above it.
pub fn Selection.lowest_from(self, monitor: MonitorId, from: Size) -> Size? {
  claim if result is some(at) {
    at < @count and @slots[at].monitor == monitor and @slots[at].layer >= from
  }

  claim every i in 0..@count {
    if @slots[i].monitor == monitor and @slots[i].layer >= from {
      result is some(at) and at < @count and @slots[at].layer <= @slots[i].layer
    }
  }

  var lowest: Size? = none, bound = Int.max_value()
  for at, pick in @picks() {
    invariant if lowest is some(i) {
      i < at and @slots[i].monitor == monitor and from <= @slots[i].layer == bound
    } else {
      bound == Int.max_value()
    }

    if pick.monitor == monitor and from <= pick.layer < bound {
      lowest = at
      bound = pick.layer
    }
  }

  lowest
}

// A trial that fails is thrown away, so what's been chosen so far is always fit to return, and a
// layer that's left out takes nothing from the others.
fn Selection.try_to_lift(
  edit self,
  chip: Chip,
  before: Footprints,
  wanted: Arrangement,
  candidate: Candidate,
) {
  proved require is_safe(chip, before), candidate.is_visible(wanted)
  proved require @is_gathered(chip, wanted), @is_sound(chip, before, wanted)
  claim never panics except ["deep recursion"]
  claim terminates
  claim @is_gathered(chip, wanted) and @is_sound(chip, before, wanted)
  claim @keeps_picks_of(old self)
  claim identical(self, old self) or @has_pick(old @count, candidate.monitor, candidate.layer)

  Candidate { monitor, layer, .. } = candidate
  if @count == chip.overlays.size or @find(monitor, layer) is not none { return }
  var trial = self
  if not trial.bring(chip, wanted, monitor, layer) { return }
  fits = trial.find_changeover(chip, before)
  if not fits and not is_solid_fill(wanted, monitor, layer) { return }

  // This looks at every layer above, so it's left until now. Few trials get this far.
  if wanted.is_hidden(monitor, layer) { return }
  if fits or trial.bring_rest(chip, wanted, monitor) and trial.find_changeover(chip, before) {
    self = trial
  }
}

// Returns whether the picks fit the chip, and the monitors can change over to them.
fn Selection.find_changeover(edit self, chip: Chip, before: Footprints, in_use: u8 = 0) -> Bool {
  proved require is_safe(chip, before), are_in_range(@needs)
  claim never panics except ["deep recursion"]
  claim terminates
  claim identical(self, Selection { ..old self, changeover: @changeover })
  claim if result {
    @changeover.is_valid(chip, before, @needs, @requests[..@count])
  }

  @changeover = changeover.find(chip, before, @needs, @requests[..@count], in_use) else return false
  true
}

// Picks a layer and those that it needs, and switches the background off if that's then unused. If
// it returns false, they can't fit, and the selection is only good for throwing away.
fn Selection.bring(
  edit self,
  chip: Chip,
  wanted: Arrangement,
  monitor: MonitorId,
  layer: Size,
) -> Bool {
  proved require @is_gathered(chip, wanted)
  proved require @find(monitor, layer) is none, shown_part(wanted, monitor, layer) is not none
  claim never panics
  claim terminates
  claim if result { @is_gathered(chip, wanted) }
  claim if result {
    @keeps_picks_of(old self) and @has_pick(old @count, monitor, layer)
  }

  has_room = if chip.can_show_beneath and wanted.layers[layer].is_solid {
    @add(chip, wanted, monitor, layer, :beneath)
  } else {
    @lift(chip, wanted, monitor, layer)
  }

  if not has_room { return false }
  proof more_picks(old self, self, wanted, monitor)
  if @has_solid_fill(wanted, monitor) and @highest_to_draw(wanted, monitor) is none {
    @switch_off_background(chip, wanted, monitor)
  }

  true
}

// The same for each layer on a monitor that's neither picked nor hidden.
fn Selection.bring_rest(edit self, chip: Chip, wanted: Arrangement, monitor: MonitorId) -> Bool {
  proved require @is_gathered(chip, wanted)
  claim never panics
  claim terminates
  claim if result { @is_gathered(chip, wanted) and @keeps_picks_of(old self) }

  while @highest_to_draw(wanted, monitor) is some(layer) {
    decreases max_overlays - @count

    if not @bring(chip, wanted, monitor, layer) { return false }
  }

  true
}

// Whether a solid pick fills a monitor.
fn Selection.has_solid_fill(self, wanted: Arrangement, monitor: MonitorId) -> Bool {
  @picks().any(pick => pick.monitor == monitor and is_solid_fill(wanted, monitor, pick.layer))
}

// The highest layer on a monitor that's neither picked nor hidden. Asking `is_hidden` of each would
// take quadratic time. But all that's above that layer is picked or hidden by a pick, so it's
// enough to look among the picks for what hides one.
fn Selection.highest_to_draw(self, wanted: Arrangement, monitor: MonitorId) -> Size? {
  proved require @is_closed(wanted)
  claim never panics
  claim (result is not none) == @leaves_layer(wanted, monitor)
  claim if result is some(at) {
    @find(monitor, at) is none and shown_part(wanted, monitor, at) is not none
  }

  screen = try wanted.monitors[monitor]
  for at, layer in reverse wanted.layers {
    invariant every upper in at..wanted.layers.size {
      if shown_part(wanted, monitor, upper) is some(part) {
        any pick in @picks() { pick.stands_for(wanted, monitor, upper, part) }
      }
    }

    visible = layer.area.intersection(screen.area()) else continue
    if not @picks().any(pick => pick.stands_for(wanted, monitor, at, visible)) { return at }
  }

  none
}

// Whether the pick is the layer with this position and part on a monitor, or hides it.
fn Pick.stands_for(self, wanted: Arrangement, monitor: MonitorId, layer: Size, part: Area) -> Bool {
  @monitor == monitor and (@layer == layer or @layer > layer and hides(wanted.layers[@layer], part))
}

fn Selection.switch_off_background(edit self, chip: Chip, wanted: Arrangement, monitor: MonitorId) {
  proved require @is_measured(chip, wanted)
  claim never panics
  claim @is_measured(chip, wanted) and @slots == old @slots and @count == old @count
  claim @is_background_off == (old @is_background_off).with_item_at(monitor, true)

  proof lowest_is_next(self, monitor, 0)
  if @is_background_off[monitor] { return }
  @is_background_off[monitor] = true
  @needs[monitor].blocks -= @backgrounds[monitor].blocks
  @needs[monitor].bandwidth -= @backgrounds[monitor].bandwidth
}

// Puts a layer above the background, with those that cover it, those that cover them, and so on. It
// returns false as soon as `add` does.
fn Selection.lift(
  edit self,
  chip: Chip,
  wanted: Arrangement,
  monitor: MonitorId,
  bottom: Size,
) -> Bool {
  proved require @is_measured(chip, wanted)
  proved require @find(monitor, bottom) is none, shown_part(wanted, monitor, bottom) is not none
  proved require @is_closed(wanted)
  claim never panics
  claim terminates
  claim if result { @is_closed(wanted) and @is_measured(chip, wanted) }
  claim if result {
    @keeps_picks_of(old self) and @has_pick(old @count, monitor, bottom)
  }

  claim if result { @has_only_added_to(old self, monitor) }
  claim @is_background_off == old @is_background_off

  // The picks before this one are either beneath, or already have all that covers them.
  var first_open: Size = @count
  if not @add(chip, wanted, monitor, bottom, :above) { return false }
  for at in bottom + 1..wanted.layers.size {
    invariant first_open <= @count and @is_measured(chip, wanted)
    invariant @keeps_picks_of(old self) and @has_pick(old @count, monitor, bottom)
    invariant @has_only_added_to(old self, monitor)
    invariant every i in 0..@count {
      is_open = i >= first_open and @slots[i].monitor == monitor
      @has_covers(wanted, @slots[i], if is_open { at } else { wanted.layers.size })
    }

    area = wanted.layers[at].area
    if not @slots[first_open..@count].any(
      pick => pick.is_under(monitor, at, area) and pick.side is :above
    ) {
      continue
    }

    if @find(monitor, at) is some(earlier) {
      if @slots[earlier].side is :beneath { first_open = min(first_open, earlier) }
      @slots[earlier].side = :above
    } else if not @add(chip, wanted, monitor, at, :above) {
      return false
    }
  }

  true
}

// Whether a layer with this position and area covers the pick on a monitor.
fn Pick.is_under(self, monitor: MonitorId, layer: Size, area: Area) -> Bool {
  @visible.overlaps(area) and @monitor == monitor and @layer < layer
}

// A solid layer that was lifted alone only stays beneath if something that covers it isn't above.
fn Selection.raise_uncovered(edit self, chip: Chip, before: Footprints, wanted: Arrangement) {
  proved require @is_closed(wanted), @is_sound(chip, before, wanted)
  claim never panics
  claim terminates
  claim @is_closed(wanted) and @is_sound(chip, before, wanted)
  claim @is_raised(wanted)
  claim @count == old @count and @keeps_picks_of(old self)

  while @picks().find_where(pick => @can_raise(wanted, pick)) is some(at) {
    decreases @picks().count(pick => pick.side is :beneath)
    invariant @keeps_picks_of(old self)

    @slots[at].side = :above
  }
}

fn Selection.can_raise(self, wanted: Arrangement, pick: Pick) -> Bool {
  claim result == (pick.side is :beneath and not @holds_down(wanted, pick))

  if pick.side is :above { return false }
  for at in pick.layer + 1..wanted.layers.size {
    if pick.visible.overlaps(wanted.layers[at].area) and @side_of(pick.monitor, at) != :above {
      return false
    }
  }

  true
}

// Adds one layer that's visible on the monitor. It returns false if there aren't enough overlays,
// or if the chip is too small for this monitor even without its background.
fn Selection.add(
  edit self,
  chip: Chip,
  wanted: Arrangement,
  monitor: MonitorId,
  at: Size,
  side: Side,
) -> Bool {
  proved require @is_measured(chip, wanted)
  proved require @find(monitor, at) is none, shown_part(wanted, monitor, at) is not none
  proved require side is :above or chip.can_show_beneath and wanted.layers[at].is_solid
  claim never panics
  claim terminates
  claim if result {
    @count == old @count + 1
      and @slots[old @count].monitor == monitor
      and @slots[old @count].layer == at
      and @slots[old @count].side == side
      and shown_part(wanted, monitor, at) == @slots[old @count].visible
      and every i in 0..old @count { @slots[i] == old @slots[i] }
  }

  claim if result { @is_measured(chip, wanted) }

  // A layer that turns out not to fit has had the same offer.
  claim if old @count < chip.overlays.size {
    @requests[old @count].able == chip.overlays_for(wanted.layers[at])
      and @requests[old @count].offered == @allowed[monitor]
  }

  if @count == chip.overlays.size { return false }
  layer = wanted.layers[at]
  screen = wanted.monitors[monitor] else panic("a lifted layer's monitor is on")
  visible = layer.area.intersection(screen.area()) else panic("a lifted layer is visible")
  demand = queue.demand(chip, queue.drain_rate(screen.mode, layer.image, layer.area, visible))

  @slots[@count] = Pick { monitor, layer: at, visible, demand, side }
  @requests[@count] = Request {
    monitor,
    able: chip.overlays_for(layer),
    offered: @allowed[monitor],
    layer: at,
  }

  @count += 1
  @needs[monitor].blocks += demand.blocks
  @needs[monitor].bandwidth += demand.drain
  @may_fit(chip, monitor)
}

fn Selection.may_fit(self, chip: Chip, monitor: MonitorId) -> Bool {
  @needs[monitor].blocks - @backgrounds[monitor].blocks <= chip.blocks
    and @needs[monitor].bandwidth - @backgrounds[monitor].bandwidth <= chip.budget
}

// Every layer that covers a pick that's above the background has been picked, and is above it too.
pub spec fn Selection.is_closed(self, wanted: Arrangement) -> Bool {
  every i in 0..@count { @has_covers(wanted, @slots[i], wanted.layers.size) }
}

// The same for one pick, and only for the layers below `end`.
spec fn Selection.has_covers(self, wanted: Arrangement, pick: Pick, end: Int) -> Bool {
  shown_part(wanted, pick.monitor, pick.layer) == pick.visible
    and every upper in pick.layer + 1..min(end, wanted.layers.size) {
      if pick.side is :above and pick.visible.overlaps(wanted.layers[upper].area) {
        any i in 0..@count {
          @slots[i].monitor == pick.monitor
            and @slots[i].layer == upper
            and @slots[i].side is :above
        }
      }
    }
}

// A background is off exactly when a solid pick fills its monitor, and nothing is left to draw.
pub spec fn Selection.has_right_backgrounds(self, wanted: Arrangement) -> Bool {
  every id in 0..monitor_count {
    @is_background_off[id] == (@has_solid_fill(wanted, id) and not @leaves_layer(wanted, id))
  }
}

// Some layer that's on a monitor is neither picked nor hidden.
spec fn Selection.leaves_layer(self, wanted: Arrangement, monitor: MonitorId) -> Bool {
  any at in 0..wanted.layers.size {
    shown_part(wanted, monitor, at) is not none
      and not wanted.is_hidden(monitor, at)
      and every i in 0..@count { not @has_pick(i, monitor, at) }
  }
}

// The earlier picks are still there, though their sides may have changed.
spec fn Selection.keeps_picks_of(self, earlier: Selection) -> Bool {
  every i in 0..earlier.count {
    @has_pick(i, earlier.slots[i].monitor, earlier.slots[i].layer)
  }
}

spec fn Selection.has_only_added_to(self, earlier: Selection, monitor: MonitorId) -> Bool {
  every i in earlier.count..@count { @slots[i].monitor == monitor }
}

spec fn Selection.has_pick(self, at: Size, monitor: MonitorId, layer: Size) -> Bool {
  at < @count and @slots[at].monitor == monitor and @slots[at].layer == layer
}

// No pick is beneath the background without need.
pub spec fn Selection.is_raised(self, wanted: Arrangement) -> Bool {
  every i in 0..@count { @slots[i].side is :above or @holds_down(wanted, @slots[i]) }
}

// Some layer that covers the pick is in the background or beneath it.
spec fn Selection.holds_down(self, wanted: Arrangement, pick: Pick) -> Bool {
  any upper in pick.layer + 1..wanted.layers.size {
    pick.visible.overlaps(wanted.layers[upper].area) and @side_of(pick.monitor, upper) != :above
  }
}

pub spec fn meet_on(wanted: Arrangement, monitor: MonitorId, layer: Size, other: Area) -> Bool {
  shown_part(wanted, monitor, layer) is some(visible) and visible.overlaps(other)
}

// It lacks nothing but a changeover, and may not have one.
spec fn Selection.is_gathered(self, chip: Chip, wanted: Arrangement) -> Bool {
  @is_closed(wanted) and @is_measured(chip, wanted) and @has_right_backgrounds(wanted)
}

// The picks are measured, and the changeover meets them all.
pub spec fn Selection.is_sound(self, chip: Chip, before: Footprints, wanted: Arrangement) -> Bool {
  @is_measured(chip, wanted) and @changeover.is_valid(chip, before, @needs, @requests[..@count])
}

// Each pick has its layer's demand and request, and is only beneath if it may be.
spec fn Selection.is_measured(self, chip: Chip, wanted: Arrangement) -> Bool {
  @count <= chip.overlays.size
    and are_backgrounds(chip, @backgrounds)
    and are_in_range(@needs)
    and every id in 0..monitor_count { @may_fit(chip, id) }
    and every i in 0..@count {
      @slots[i].is_measured(chip, wanted)
        and (@slots[i].side is :above
          or chip.can_show_beneath and wanted.layers[@slots[i].layer].is_solid)
        and @requests[i].monitor == @slots[i].monitor
        and is_offer(
          @requests[i],
          chip,
          wanted.layers[@slots[i].layer],
          @allowed[@slots[i].monitor],
        )
    }
}

// Each pick was offered all the overlays that can show its layer and that its monitor may ask for.
pub spec fn Selection.has_full_offers(
  self,
  chip: Chip,
  before: Footprints,
  wanted: Arrangement,
) -> Bool {
  are_backgrounds(chip, @backgrounds) and every i, pick in @picks() {
    wanted.layers.get(pick.layer) is some(layer)
      and is_offer(
        @requests[i],
        chip,
        layer,
        allowed_for(chip, before, wanted, @backgrounds)[pick.monitor],
      )
  }
}

// Only a cursor is ever offered more than its monitor may ask for.
spec fn is_offer(request: Request, chip: Chip, layer: Layer, allowed: u8) -> Bool {
  request.able == chip.overlays_for(layer)
    and (request.offered == allowed or layer.motion is :cursor and allowed & ~request.offered == 0)
}

// A monitor may ask for any overlay, unless no changeover leads to the goal. Then it may ask for
// those that it would have after a trade.
spec fn allowed_for(
  chip: Chip,
  before: Footprints,
  wanted: Arrangement,
  needs: Needs,
) -> Allotment {
  require are_backgrounds(chip, needs)

  goal = goal_for(chip, wanted, needs, Shortlist(chip, wanted))
  requests = goal.requests[..goal.count]
  is_trade = changeover.find(chip, before, goal.needs, requests) is none
  if is_trade { changeover.allot_with_trades(before, requests) } else { any_overlay }
}

pub spec fn Selection.has_own_overlays(self) -> Bool {
  every i in 0..@count {
    every j in 0..i { @changeover.overlays[i] != @changeover.overlays[j] }
  }
}

pub spec fn Pick.is_measured(self, chip: Chip, wanted: Arrangement) -> Bool {
  layer = wanted.layers.get(@layer) else return false
  screen = wanted.monitors[@monitor] else return false
  @demand.suits(chip)
    and @demand.drain == queue.rate_on(
      screen.mode,
      layer.image,
      layer.area.x - screen.x,
      layer.area.width,
      layer.area.height,
    )
}

// These add up a monitor's picks whose layers are at `from` or above it.
pub spec fn blocks_from(picks: [Pick], id: MonitorId, from: Int) -> Int {
  picks.sum(pick => if pick.is_from(id, from) { pick.demand.blocks } else { 0 })
}

pub spec fn bandwidth_from(picks: [Pick], id: MonitorId, from: Int) -> Int {
  picks.sum(pick => if pick.is_from(id, from) { pick.demand.drain } else { 0 })
}

spec fn Pick.is_from(self, id: MonitorId, from: Int) -> Bool { @monitor == id and @layer >= from }
