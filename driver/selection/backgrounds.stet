// Switches a background off if a solid pick fills its monitor, and nothing is left to draw in it.

part of selection

// Lifts each layer that's still to be drawn in a monitor's background. It returns false as soon as
// `lift` does.
fn Selection.empty_background(
  edit self,
  chip: Chip,
  wanted: Arrangement,
  monitor: MonitorId,
) -> Bool {
  proved require @is_gathered(chip, wanted)
  claim never panics
  claim terminates
  claim if result { @is_gathered(chip, wanted) and @keeps_picks_of(old self) }

  while @highest_to_draw(wanted, monitor) is some(layer) {
    decreases max_overlays - @count

    if not @lift(chip, wanted, monitor, layer) { return false }
  }

  true
}

// Whether a solid pick fills a monitor.
fn Selection.has_solid_fill(self, wanted: Arrangement, monitor: MonitorId) -> Bool {
  @picks().any(pick => pick.monitor == monitor and is_solid_fill(wanted, monitor, pick.layer))
}

// The highest layer on a monitor that's neither picked nor hidden. Asking `is_hidden` of each would
// take quadratic time. But all that's above that layer is picked or hidden by a pick, so it's
// enough to look among the picks for what hides one.
fn Selection.highest_to_draw(self, wanted: Arrangement, monitor: MonitorId) -> Size? {
  proved require @is_closed(wanted)
  claim never panics
  claim (result is not none) == @leaves_layer(wanted, monitor)
  claim if result is some(at) {
    @find(monitor, at) is none and shown_part(wanted, monitor, at) is not none
  }

  screen = try wanted.monitors[monitor]
  for at, layer in reverse wanted.layers {
    invariant every upper in at..wanted.layers.size {
      if shown_part(wanted, monitor, upper) is some(part) {
        any pick in @picks() { pick.stands_for(wanted, monitor, upper, part) }
      }
    }

    visible = layer.area.intersection(screen.area()) else continue
    if not @picks().any(pick => pick.stands_for(wanted, monitor, at, visible)) { return at }
  }

  none
}

// Whether the pick is the layer with this position and part on a monitor, or hides it.
fn Pick.stands_for(self, wanted: Arrangement, monitor: MonitorId, layer: Size, part: Area) -> Bool {
  @monitor == monitor and (@layer == layer or @layer > layer and hides(wanted.layers[@layer], part))
}

fn Selection.switch_off_background(edit self, chip: Chip, wanted: Arrangement, monitor: MonitorId) {
  proved require @is_measured(chip, wanted)
  claim never panics
  claim @is_measured(chip, wanted) and @slots == old @slots and @count == old @count
  claim @is_background_off == (old @is_background_off).with_item_at(monitor, true)

  proof lowest_is_next(self, monitor, 0)
  if @is_background_off[monitor] { return }
  @is_background_off[monitor] = true
  @needs[monitor].blocks -= @backgrounds[monitor].blocks
  @needs[monitor].bandwidth -= @backgrounds[monitor].bandwidth
}
