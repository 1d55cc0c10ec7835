// Decides which side of the background a lifted layer is on. It can only be above together with all
// the layers that cover it. A solid one may be beneath alone, if the chip allows.

part of selection

// Puts a layer above the background, with those that cover it, those that cover them, and so on. It
// returns false as soon as `record_pick` does.
fn Selection.put_above(
  edit self,
  chip: Chip,
  wanted: Arrangement,
  monitor: MonitorId,
  bottom: Size,
) -> Bool {
  proved require @is_measured(chip, wanted)
  proved require @find(monitor, bottom) is none, shown_part(wanted, monitor, bottom) is not none
  proved require @is_closed(wanted)
  claim never panics
  claim terminates
  claim if result { @is_closed(wanted) and @is_measured(chip, wanted) }
  claim if result {
    @keeps_picks_of(old self) and @has_pick(old @count, monitor, bottom)
  }

  claim if result { @has_only_added_to(old self, monitor) }
  claim @is_background_off == old @is_background_off

  // The picks before this one are either beneath, or already have all that covers them.
  var first_open: Size = @count
  if not @record_pick(chip, wanted, monitor, bottom, :above) { return false }
  for at in bottom + 1..wanted.layers.size {
    invariant first_open <= @count and @is_measured(chip, wanted)
    invariant @keeps_picks_of(old self) and @has_pick(old @count, monitor, bottom)
    invariant @has_only_added_to(old self, monitor)
    invariant every i in 0..@count {
      is_open = i >= first_open and @slots[i].monitor == monitor
      @has_covers(wanted, @slots[i], if is_open { at } else { wanted.layers.size })
    }

    area = wanted.layers[at].area
    if not @slots[first_open..@count].any(
      pick => pick.is_under(monitor, at, area) and pick.side is :above
    ) {
      continue
    }

    if @find(monitor, at) is some(earlier) {
      if @slots[earlier].side is :beneath { first_open = min(first_open, earlier) }
      @slots[earlier].side = :above
    } else if not @record_pick(chip, wanted, monitor, at, :above) {
      return false
    }
  }

  true
}

// Whether a layer with this position and area covers the pick on a monitor.
fn Pick.is_under(self, monitor: MonitorId, layer: Size, area: Area) -> Bool {
  @visible.overlaps(area) and @monitor == monitor and @layer < layer
}

// A solid layer that was lifted alone only stays beneath if something that covers it isn't above.
fn Selection.raise_uncovered(edit self, chip: Chip, before: Footprints, wanted: Arrangement) {
  proved require @is_gathered(chip, wanted), @is_sound(chip, before, wanted)
  claim never panics
  claim terminates
  claim @is_gathered(chip, wanted) and @is_sound(chip, before, wanted)
  claim @is_raised(wanted)
  claim @count == old @count and @keeps_picks_of(old self)

  while @picks().find_where(pick => @can_raise(wanted, pick)) is some(at) {
    decreases @picks().count(pick => pick.side is :beneath)
    invariant @keeps_picks_of(old self)

    @slots[at].side = :above
  }
}

fn Selection.can_raise(self, wanted: Arrangement, pick: Pick) -> Bool {
  claim result == (pick.side is :beneath and not @holds_down(wanted, pick))

  if pick.side is :above { return false }
  for at in pick.layer + 1..wanted.layers.size {
    if pick.visible.overlaps(wanted.layers[at].area) and @side_of(pick.monitor, at) != :above {
      return false
    }
  }

  true
}
