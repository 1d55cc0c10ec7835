// Tries one layer, by lifting it with those that it needs, and seeing whether they fit the chip.

part of selection

// A trial that fails is thrown away, so what's been chosen so far is always fit to return, and a
// layer that's left out takes nothing from the others.
fn Selection.try_candidate(
  edit self,
  chip: Chip,
  before: Footprints,
  wanted: Arrangement,
  candidate: Candidate,
) {
  proved require is_safe(chip, before), candidate.is_visible(wanted)
  proved require @is_gathered(chip, wanted), @is_sound(chip, before, wanted)
  claim never panics except ["deep recursion"]
  claim terminates
  claim @is_gathered(chip, wanted) and @is_sound(chip, before, wanted)
  claim @keeps_picks_of(old self)
  claim identical(self, old self) or @has_pick(old @count, candidate.monitor, candidate.layer)

  Candidate { monitor, layer, .. } = candidate
  if @count == chip.overlays.size or @find(monitor, layer) is not none { return }
  var trial = self
  if not trial.lift(chip, wanted, monitor, layer) { return }
  fits = trial.find_changeover(chip, before)
  if not fits and not is_solid_fill(wanted, monitor, layer) { return }

  // This looks at every layer above, so it's left until now. Few trials get this far.
  if wanted.is_hidden(monitor, layer) { return }

  // A game that doesn't fit alone gets a second try, with all that's over it.
  if fits or trial.empty_background(chip, wanted, monitor) and trial.find_changeover(chip, before) {
    self = trial
  }
}

// Lifts a layer and those that it needs, and switches the background off if that's then unused. If
// it returns false, they can't fit, and the selection is only good for throwing away.
fn Selection.lift(
  edit self,
  chip: Chip,
  wanted: Arrangement,
  monitor: MonitorId,
  layer: Size,
) -> Bool {
  proved require @is_gathered(chip, wanted)
  proved require @find(monitor, layer) is none, shown_part(wanted, monitor, layer) is not none
  claim never panics
  claim terminates
  claim if result { @is_gathered(chip, wanted) }
  claim if result {
    @keeps_picks_of(old self) and @has_pick(old @count, monitor, layer)
  }

  has_room = if chip.can_show_beneath and wanted.layers[layer].is_solid {
    @record_pick(chip, wanted, monitor, layer, :beneath)
  } else {
    @put_above(chip, wanted, monitor, layer)
  }

  if not has_room { return false }
  proof more_picks(old self, self, wanted, monitor)
  if @has_solid_fill(wanted, monitor) and @highest_to_draw(wanted, monitor) is none {
    @switch_off_background(chip, wanted, monitor)
  }

  true
}

// Records one layer's pick, request and demand. It returns false if there aren't enough overlays,
// or if the chip is too small for this monitor even without its background.
fn Selection.record_pick(
  edit self,
  chip: Chip,
  wanted: Arrangement,
  monitor: MonitorId,
  at: Size,
  side: Side,
) -> Bool {
  proved require @is_measured(chip, wanted)
  proved require @find(monitor, at) is none, shown_part(wanted, monitor, at) is not none
  proved require side is :above or chip.can_show_beneath and wanted.layers[at].is_solid
  claim never panics
  claim terminates
  claim if result {
    @count == old @count + 1
      and @slots[old @count].monitor == monitor
      and @slots[old @count].layer == at
      and @slots[old @count].side == side
      and shown_part(wanted, monitor, at) == @slots[old @count].visible
      and every i in 0..old @count { @slots[i] == old @slots[i] }
  }

  claim if result { @is_measured(chip, wanted) }

  // A layer that turns out not to fit has had the same offer.
  claim if old @count < chip.overlays.size {
    @requests[old @count].able == chip.overlays_for(wanted.layers[at])
      and @requests[old @count].kept == @kept[monitor]
      and @requests[old @count].loan == 0
  }

  if @count == chip.overlays.size { return false }
  layer = wanted.layers[at]
  screen = wanted.monitors[monitor] else panic("a lifted layer's monitor is on")
  visible = layer.area.intersection(screen.area()) else panic("a lifted layer is visible")
  demand = queue.demand(chip, queue.drain_rate(screen.mode, layer.image, layer.area, visible))

  @slots[@count] = Pick { monitor, layer: at, visible, demand, side }
  @requests[@count] = Request {
    monitor,
    able: chip.overlays_for(layer),
    kept: @kept[monitor],
    layer: at,
  }

  @count += 1
  @needs[monitor].blocks += demand.blocks
  @needs[monitor].bandwidth += demand.drain
  @may_fit(chip, monitor)
}

fn Selection.may_fit(self, chip: Chip, monitor: MonitorId) -> Bool {
  @needs[monitor].blocks - @backgrounds[monitor].blocks <= chip.blocks
    and @needs[monitor].bandwidth - @backgrounds[monitor].bandwidth <= chip.budget
}

// Returns whether the picks fit the chip, and the monitors can change over to them.
fn Selection.find_changeover(edit self, chip: Chip, before: Footprints) -> Bool {
  proved require is_safe(chip, before), are_in_range(@needs)
  claim never panics except ["deep recursion"]
  claim terminates
  claim identical(self, Selection { ..old self, changeover: @changeover })
  claim if result {
    @changeover.is_valid(chip, before, @needs, @requests[..@count])
  }

  @changeover = changeover.find(chip, before, @needs, @requests[..@count]) else return false
  true
}
