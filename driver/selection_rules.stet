// The rules that a selection keeps, in the words that its claims use. None of this is built.

part of selection

// Every layer that covers a pick that's above the background has been picked, and is above it too.
pub spec fn Selection.is_closed(self, wanted: Arrangement) -> Bool {
  every i in 0..@count { @has_covers(wanted, @slots[i], wanted.layers.size) }
}

// The same for one pick, and only for the layers below `end`.
spec fn Selection.has_covers(self, wanted: Arrangement, pick: Pick, end: Int) -> Bool {
  shown_part(wanted, pick.monitor, pick.layer) == pick.visible
    and every upper in pick.layer + 1..min(end, wanted.layers.size) {
      if pick.side is :above and pick.visible.overlaps(wanted.layers[upper].area) {
        any i in 0..@count {
          @slots[i].monitor == pick.monitor
            and @slots[i].layer == upper
            and @slots[i].side is :above
        }
      }
    }
}

// A background is off exactly when a solid pick fills its monitor, and nothing is left to draw.
pub spec fn Selection.has_right_backgrounds(self, wanted: Arrangement) -> Bool {
  every id in 0..monitor_count {
    @is_background_off[id] == (@has_solid_fill(wanted, id) and not @leaves_layer(wanted, id))
  }
}

// Some layer that's on a monitor is neither picked nor hidden.
spec fn Selection.leaves_layer(self, wanted: Arrangement, monitor: MonitorId) -> Bool {
  any at in 0..wanted.layers.size {
    shown_part(wanted, monitor, at) is not none
      and not wanted.is_hidden(monitor, at)
      and every i in 0..@count { not @has_pick(i, monitor, at) }
  }
}

// The earlier picks are still there, though their sides may have changed.
spec fn Selection.keeps_picks_of(self, earlier: Selection) -> Bool {
  every i in 0..earlier.count {
    @has_pick(i, earlier.slots[i].monitor, earlier.slots[i].layer)
  }
}

spec fn Selection.has_only_added_to(self, earlier: Selection, monitor: MonitorId) -> Bool {
  every i in earlier.count..@count { @slots[i].monitor == monitor }
}

spec fn Selection.has_pick(self, at: Size, monitor: MonitorId, layer: Size) -> Bool {
  at < @count and @slots[at].monitor == monitor and @slots[at].layer == layer
}

// No pick is beneath the background without need.
pub spec fn Selection.is_raised(self, wanted: Arrangement) -> Bool {
  every i in 0..@count { @slots[i].side is :above or @holds_down(wanted, @slots[i]) }
}

// Some layer that covers the pick is in the background or beneath it.
spec fn Selection.holds_down(self, wanted: Arrangement, pick: Pick) -> Bool {
  any upper in pick.layer + 1..wanted.layers.size {
    pick.visible.overlaps(wanted.layers[upper].area) and @side_of(pick.monitor, upper) != :above
  }
}

pub spec fn meet_on(wanted: Arrangement, monitor: MonitorId, layer: Size, other: Area) -> Bool {
  shown_part(wanted, monitor, layer) is some(visible) and visible.overlaps(other)
}

// It lacks nothing but a changeover, and may not have one.
spec fn Selection.is_gathered(self, chip: Chip, wanted: Arrangement) -> Bool {
  @is_closed(wanted) and @is_measured(chip, wanted) and @has_right_backgrounds(wanted)
}

// The picks are measured, and the changeover meets them all.
pub spec fn Selection.is_sound(self, chip: Chip, before: Footprints, wanted: Arrangement) -> Bool {
  @is_measured(chip, wanted) and @changeover.is_valid(chip, before, @needs, @requests[..@count])
}

// Each pick has its layer's demand and request, and is only beneath if it may be.
spec fn Selection.is_measured(self, chip: Chip, wanted: Arrangement) -> Bool {
  @count <= chip.overlays.size
    and are_backgrounds(chip, @backgrounds)
    and are_in_range(@needs)
    and every id in 0..monitor_count { @may_fit(chip, id) }
    and every i in 0..@count {
      @slots[i].is_measured(chip, wanted)
        and (@slots[i].side is :above
          or chip.can_show_beneath and wanted.layers[@slots[i].layer].is_solid)
        and @requests[i].monitor == @slots[i].monitor
        and is_offer(@requests[i], chip, wanted.layers[@slots[i].layer], @kept[@slots[i].monitor])
    }
}

// Each pick was offered all the overlays that can show its layer and are kept for its monitor.
pub spec fn Selection.has_full_offers(
  self,
  chip: Chip,
  before: Footprints,
  wanted: Arrangement,
) -> Bool {
  if not are_backgrounds(chip, @backgrounds) { return false }
  kept = kept_for(chip, before, goal_for(chip, wanted, @backgrounds, Shortlist(chip, wanted)))
  every i, pick in @picks() {
    wanted.layers.get(pick.layer) is some(layer)
      and is_offer(@requests[i], chip, layer, kept[pick.monitor])
  }
}

// Only a cursor ever borrows an overlay that isn't kept for its monitor.
spec fn is_offer(request: Request, chip: Chip, layer: Layer, kept: u8) -> Bool {
  request.able == chip.overlays_for(layer)
    and request.kept == kept
    and (request.loan == 0 or layer.motion is :cursor)
}

// Every overlay is kept for every monitor, unless no changeover leads to the goal. Then each has
// those that it would have after the trade.
spec fn kept_for(chip: Chip, before: Footprints, goal: Selection) -> OverlaySets {
  require are_in_range(goal.needs)

  requests = goal.requests[..goal.count]
  is_trade = changeover.find(chip, before, goal.needs, requests) is none
  if is_trade { changeover.kept_in_trade(before, requests) } else { any_overlay }
}

pub spec fn Selection.has_own_overlays(self) -> Bool {
  every i in 0..@count {
    every j in 0..i { @changeover.overlays[i] != @changeover.overlays[j] }
  }
}

pub spec fn Pick.is_measured(self, chip: Chip, wanted: Arrangement) -> Bool {
  layer = wanted.layers.get(@layer) else return false
  screen = wanted.monitors[@monitor] else return false
  @demand.suits(chip)
    and @demand.drain == queue.rate_on(
      screen.mode,
      layer.image,
      layer.area.x - screen.x,
      layer.area.width,
      layer.area.height,
    )
}

// These add up a monitor's picks whose layers are at `from` or above it.
pub spec fn blocks_from(picks: [Pick], id: MonitorId, from: Int) -> Int {
  picks.sum(pick => if pick.is_from(id, from) { pick.demand.blocks } else { 0 })
}

pub spec fn bandwidth_from(picks: [Pick], id: MonitorId, from: Int) -> Int {
  picks.sum(pick => if pick.is_from(id, from) { pick.demand.drain } else { 0 })
}

spec fn Pick.is_from(self, id: MonitorId, from: Int) -> Bool { @monitor == id and @layer >= from }
