// A display driver for three monitors. It puts moving layers on the chip's overlays, leaves the
// rest to each monitor's background, and divides the chip's queue so that no pause in memory
// service shows.

pub module

import ./driver/changeover { Footprints, Lingering, Order, is_route, is_settled }
import ./driver/plan { Setups, footprints_of }
import ./driver/selection
import ./driver/setup { Footprint, Setup, can_coexist }
import ./driver/writer { Writer, has_latched }
import ./model/arrangement { monitor_count }
import ./model/chip
import ./registers { Registers }

// What the chip can do.
pub type Chip = chip.Chip
pub type Overlay = chip.Overlay
pub type Overlays = chip.Overlays
pub type OverlayId = chip.OverlayId
pub type BlockCount = chip.BlockCount
pub type BlockBytes = chip.BlockBytes
pub type Pause = chip.Pause
pub type Recovery = chip.Recovery

// What the caller wants to see.
pub type Arrangement = arrangement.Arrangement
pub type Monitor = arrangement.Monitor
pub type MonitorId = arrangement.MonitorId
pub type Mode = arrangement.Mode
pub type Total = arrangement.Total
pub type Kilohertz = arrangement.Kilohertz
pub type Layer = arrangement.Layer
pub type Motion = arrangement.Motion
pub type Image = arrangement.Image
pub type Format = arrangement.Format
pub type Area = arrangement.Area
pub type Coordinate = arrangement.Coordinate
pub type Extent = arrangement.Extent

// What the driver makes of it.
pub type Plan = plan.Plan
pub type Refusal = plan.Refusal
pub type Side = selection.Side
pub type Stream = setup.Stream
pub type PlaneId = setup.PlaneId

pub type CommitError =
  // An earlier commit is still waiting, and this one would have to. Try again after `advance`.
  | busy
  | stale  // The plan was made for another chip, or another commit has changed what's free.

CommitError is Shown {
  fn text(self) -> Text {
    match self {
      :busy => "the last commit is still waiting for a monitor"
      :stale => "the plan no longer matches the chip, so the arrangement has to be tested again"
    }
  }
}

// It can't be copied, since two drivers of one chip would each give away the same blocks.
pub unique type Driver {
  chip: Frozen<Chip>,
  writer: Writer,

  // The last commit, and the order in which its monitors can change over.
  target: Setups,
  order: Order,
  is_unwritten: [Bool; monitor_count],

  // What each monitor's registers hold, and whether the chip has yet to latch them.
  written: Footprints,
  is_unlatched: [Bool; monitor_count],

  // All that each monitor may be using. Until it latches, that covers both its old and new setups.
  held: Footprints,
}
  claim every setup in @target { setup.is_provided_for(@chip) }
  claim is_settled(@chip, footprints_of(@target))
  claim can_coexist(@chip, @held)
  claim every monitor in 0..monitor_count { @held[monitor].covers(@written[monitor]) }

  // The monitors that are still waiting can go in their order, once the others have latched.
  claim is_route(@chip, @written, footprints_of(@target), @order)
  claim every monitor in 0..monitor_count {
    @is_unlatched[monitor] or @held[monitor] == @written[monitor]
  }

  // Once a monitor's setup is written, its registers hold all of it until the next commit.
  claim every monitor in 0..monitor_count {
    @is_unwritten[monitor]
      or @written[monitor] == @target[monitor].footprint
        and @writer.holds(monitor, @target[monitor])
  }

  // Only the chip can say that a monitor has switched, whichever call is asking.
  claim every pub method { @has_waited_for_chip(old self) }

// The chip has to be as it is after a reset, with every register 0.
pub fn Driver.new(take hardware: Chip) -> Driver {
  Driver {
    chip: Frozen.of(hardware),
    writer: Writer(),
    target: [Setup(none); monitor_count],
    order: [0, 1, 2],
    is_unwritten: [false; monitor_count],
    written: [Footprint {}; monitor_count],
    is_unlatched: [false; monitor_count],
    held: [Footprint {}; monitor_count],
  }
}

// Tests an arrangement as the successor of the last commit. Draw the backgrounds as the plan says,
// and then commit it.
pub fn Driver.check(self, wanted: Arrangement) -> Plan fails Refusal uses nothing {
  claim never allocates
  claim never panics except ["deep recursion"]
  claim terminates

  // It only refuses for the reasons that it gives, and a plan can be committed unless the driver is
  // busy.
  claim fails == (plan.refusal_of(@chip, wanted) is not none)
  claim if fails refusal { plan.refusal_of(@chip, wanted) == refusal }
  claim if succeeds and @waiting() == 0 { @accepts(result) }

  // The plan shows what was asked for, in the right order.
  claim if succeeds {
    plan.keeps_order(result, wanted) and plan.prefers_above(result, wanted)
  }

  claim if succeeds {
    every id in 0..monitor_count { plan.shows(result, wanted, id) }
  }

  // A background is off just where a solid layer fills the monitor, and nothing has to be drawn.
  claim if succeeds { plan.reads_right_backgrounds(result, wanted) }

  // It fits the chip, and each stream has the queue that it needs.
  claim if succeeds { plan.fits(result, @chip, wanted) }
  claim if succeeds {
    every setup in plan.setups_of(result) { setup.is_provided_for(@chip) }
  }

  // No overlay is withheld from a layer, except in a trade.
  claim if succeeds { plan.offers_all(result, @chip, wanted) }

  committed = footprints_of(@target)
  plan.make(@chip, committed, wanted, Lingering(committed, @held))
}

// Starts the changeover to a plan. It doesn't wait, so call `advance` until `is_showing` is true.
pub fn Driver.commit(edit self, next: Plan) fails CommitError uses Registers {
  claim if fails { identical(self, old self) and Registers.write never called }
  claim succeeds == (old self).accepts(next)
  claim if succeeds { @target == plan.setups_of(next) }
  claim never uses Registers.write except [Driver.write_if_free]

  if not plan.starts_from(next, @chip, footprints_of(@target)) { fail :stale }
  setups = plan.setups_of(next)
  is_changed = [setups[0] != @target[0], setups[1] != @target[1], setups[2] != @target[2]]
  if @is_unwritten.has(true) {
    @order = @order_ahead(footprints_of(setups), is_changed) else fail :busy
  } else {
    prove @written == footprints_of(@target)
    @order = plan.order_of(next)
  }

  @is_unwritten = [
    @is_unwritten[0] or is_changed[0],
    @is_unwritten[1] or is_changed[1],
    @is_unwritten[2] or is_changed[2],
  ]

  @target = setups
  @advance()
}

// Takes back what the monitors have finished with, and writes the setups that were waiting for it.
// Call it whenever a monitor starts a frame or switches off. It's harmless at any other time.
pub fn Driver.advance(edit self) uses Registers {
  claim @target == old @target
  claim @rounds_left() <= (old self).rounds_left()
  claim if all_had_latched() {
    @rounds_left() == 0 or @rounds_left() < (old self).rounds_left()
  }

  claim never uses Registers.write except [Driver.write_if_free]

  @release_latched()
  @write_waiting()
}

// Whether a monitor was showing the last commit at the last `advance`. From then on, it no longer
// reads the images of earlier ones.
pub fn Driver.is_showing(self, monitor: MonitorId) -> Bool {
  claim if result {
    @writer.holds(monitor, @target[monitor]) and not @is_unlatched[monitor]
  }

  not @is_unwritten[monitor] and not @is_unlatched[monitor]
}

// A commit may go ahead of one that's waiting, if all that it changes can be written at once.
fn Driver.order_ahead(self, next: Footprints, is_changed: [Bool; monitor_count]) -> Order? {
  var held = @held
  for monitor in 0..monitor_count {
    if not is_changed[monitor] { continue }
    if not @is_showing(monitor) { return none }
    held[monitor] = held[monitor].either(next[monitor])
  }

  if can_coexist(@chip, held) {
    changeover.find_route_ahead(@chip, @written, next, is_changed)
  } else {
    none
  }
}

fn Driver.release_latched(edit self) {
  claim @written == old @written
  claim every id in 0..monitor_count {
    @is_as_it_was(old self, id) or has_latched(id) returned true
  }

  claim @waiting() == (old self).waiting()
  claim if @is_latching() { (old self).is_latching() and has_latched returned false }

  for monitor in 0..monitor_count {
    invariant @is_unwritten == old @is_unwritten and @written == old @written
    invariant every id in 0..monitor_count {
      @is_as_it_was(old self, id) or has_latched(id) returned true
    }

    invariant every other in 0..monitor_count {
      old @is_unlatched[other] or not @is_unlatched[other]
    }

    invariant has_latched returned false or every other in 0..monitor { not @is_unlatched[other] }

    @release_if_latched(monitor)
  }
}

// A monitor may go before its turn, so that a slow one doesn't hold up a fast one. But it mustn't
// take bandwidth then, as an earlier monitor may be counting on it.
fn Driver.write_waiting(edit self) {
  claim @target == old @target
  claim @has_loaded_once_at_most(old self)

  // If it writes nothing, there's nothing to write, or a monitor has yet to latch.
  claim @waiting() < (old self).waiting()
    or @waiting() == (old self).waiting()
      and @is_unlatched == old @is_unlatched
      and (@waiting() == 0 or @is_latching())

  var is_early = false
  for turn, monitor in copy @order {
    invariant @has_loaded_once_at_most(old self)
    invariant is_early == any earlier in 0..turn { @is_unwritten[@order[earlier]] }
    invariant @waiting() < (old self).waiting()
      or (@is_unwritten == old @is_unwritten
        and @is_unlatched == old @is_unlatched
        and (not is_early or @is_latching()))

    if not @is_unwritten[monitor] { continue }
    takes_bandwidth = @target[monitor].footprint.bandwidth > @held[monitor].bandwidth
    if not (is_early and takes_bandwidth) { @write_if_free(monitor) }
    if @is_unwritten[monitor] { is_early = true }
  }
}

fn Driver.release_if_latched(edit self, monitor: MonitorId) {
  claim identical(self, old self) or has_latched(monitor) returned true
  claim every other in 0..monitor_count { other == monitor or @held[other] == old @held[other] }
  claim not @is_unlatched[monitor] or has_latched returned false

  if not @is_unlatched[monitor] or not has_latched(monitor) { return }
  proof setup.less_still_fits(@chip, @held, monitor, @written[monitor])
  @is_unlatched[monitor] = false
  @held[monitor] = @written[monitor]
}

// The only place that writes to the chip.
fn Driver.write_if_free(edit self, monitor: MonitorId) {
  spec is_next = changeover.is_next(old @written, footprints_of(old @target), old @order, monitor)
  proved require @is_unwritten[monitor]
  proved require is_next or @target[monitor].footprint.bandwidth <= @held[monitor].bandwidth
  claim if is_next and not (old self).is_latching() { not @is_unwritten[monitor] }
  claim identical(self, old self)
    or @is_unwritten == (old @is_unwritten).with_item_at(monitor, false)
  claim @target == old @target and @order == old @order

  claim never uses Registers.write except [Writer.load]
  claim before Writer.load(_, loaded, next) {
    loaded == monitor
      and next == old @target[monitor]
      and not old @is_unlatched[monitor]
      and setup.is_safe(old @chip, (old @held).with_item_at(monitor, next.footprint))
  }

  claim every other in 0..monitor_count { @held[other].covers(old @held[other]) }
  claim @has_loaded_once_at_most(old self)
  claim if Writer.load called {
    @is_unlatched[monitor] and @written[monitor] == @target[monitor].footprint
  }

  next = @target[monitor]
  var held = @held
  held[monitor] = held[monitor].either(next.footprint)
  proof changeover.next_can_go(@chip, @written, footprints_of(@target), @order, monitor)
  if @is_unlatched[monitor] or not can_coexist(@chip, held) { return }

  proof setup.less_still_fits(@chip, held, monitor, next.footprint)
  proof setup.all_less_still_fit(@chip, held, @written.with_item_at(monitor, next.footprint))
  proof changeover.route_goes_on(@chip, @written, footprints_of(@target), @order, monitor)

  @writer.load(monitor, next)
  @held = held
  @written[monitor] = next.footprint
  @is_unwritten[monitor] = false
  @is_unlatched[monitor] = true
}

// How many more calls of `advance` the changeover may take, if the monitors latch between them.
spec fn Driver.rounds_left(self) -> Int {
  if @waiting() > 0 { @waiting() + 1 } else { Int(@is_latching()) }
}

spec fn Driver.waiting(self) -> Int {
  Int(@is_unwritten[0]) + Int(@is_unwritten[1]) + Int(@is_unwritten[2])
}

spec fn Driver.is_latching(self) -> Bool {
  @is_unlatched[0] or @is_unlatched[1] or @is_unlatched[2]
}

// Each monitor still holds the setup that it had been given. It holds any older one too until the
// chip says that it has latched, and a setup that's just been written never counts as latched.
spec fn Driver.has_waited_for_chip(self, earlier: Driver) -> Bool {
  every id in 0..monitor_count {
    @held[id].covers(earlier.written[id])
      and (@is_as_it_was(earlier, id)
        or not earlier.is_unlatched[id]
        or has_latched(id) returned true)
      and (@is_unlatched[id] or Writer.load(_, id, _) never called)
  }
}

spec fn Driver.is_as_it_was(self, earlier: Driver, id: MonitorId) -> Bool {
  @held[id] == earlier.held[id]
    and @written[id] == earlier.written[id]
    and @is_unlatched[id] == earlier.is_unlatched[id]
}

// A monitor has been left alone, or else it had latched and has now been given another setup.
spec fn Driver.has_loaded_once_at_most(self, earlier: Driver) -> Bool {
  every id in 0..monitor_count {
    if Writer.load(_, id, _) called {
      not earlier.is_unlatched[id] and @is_unlatched[id] and @held[id].covers(earlier.written[id])
    } else {
      @is_as_it_was(earlier, id)
    }
  }
}

// The plan follows the last commit, which has all been written or else can be overtaken.
spec fn Driver.accepts(self, next: Plan) -> Bool {
  setups = plan.setups_of(next)
  is_changed = [setups[0] != @target[0], setups[1] != @target[1], setups[2] != @target[2]]
  plan.starts_from(next, @chip, footprints_of(@target))
    and (@waiting() == 0
      or @has_room_now(footprints_of(setups), is_changed)
        and changeover.has_route_ahead(@chip, @written, footprints_of(setups), is_changed))
}

// The monitors that change are showing, and can hold both their old and their new setups.
spec fn Driver.has_room_now(self, next: Footprints, is_changed: [Bool; monitor_count]) -> Bool {
  both = [
    if is_changed[0] { @held[0].either(next[0]) } else { @held[0] },
    if is_changed[1] { @held[1].either(next[1]) } else { @held[1] },
    if is_changed[2] { @held[2].either(next[2]) } else { @held[2] },
  ]

  can_coexist(@chip, both)
    and every id in 0..monitor_count { not is_changed[id] or @is_showing(id) }
}

// Each time that the chip was asked, it had no update left to latch.
internal spec fn all_had_latched() -> Bool { has_latched never returned false }
