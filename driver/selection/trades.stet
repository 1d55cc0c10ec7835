// If two monitors would each need what the other holds, that's a trade, and no changeover leads to
// the goal. This chooses a step on the way, in which each monitor has the overlays kept for it.

part of selection

// Every set of monitors, starting with none.
const monitor_sets: [List<MonitorId>; 8] = [[], [0], [1], [0, 1], [2], [0, 2], [1, 2], [0, 1, 2]]

// Lifts as much of a goal as it can without a trade, starting with the cursors, and leaves nothing
// to trade at the next check. The backgrounds alone leave none: a monitor may keep one that the
// goal switches off, but it never has blocks to give up while it waits for bandwidth.
fn Selection.approach(
  edit self,
  chip: Chip,
  before: Footprints,
  wanted: Arrangement,
  shortlist: Shortlist,
  goal: Selection,
) {
  proved require is_safe(chip, before), goal.is_gathered(chip, wanted)
  proved require every candidate in shortlist.best_first() { candidate.is_visible(wanted) }
  proved require @is_gathered(chip, wanted), @is_sound(chip, before, wanted)
  claim never panics except ["deep recursion"]
  claim terminates
  claim @is_gathered(chip, wanted) and @is_sound(chip, before, wanted)

  @lift_cursors(chip, before, wanted, goal)
  for candidate in shortlist.best_first() {
    if goal.find(candidate.monitor, candidate.layer) is none { continue }
    var trial = self
    trial.try_candidate(chip, before, wanted, candidate)
    if trial.leads_to(chip, goal) { self = trial }
  }
}

// Lifts each of a goal's cursors that can be, together with those before it. The ones whose
// monitors hold an overlay that can show them go first.
fn Selection.lift_cursors(
  edit self,
  chip: Chip,
  before: Footprints,
  wanted: Arrangement,
  goal: Selection,
) {
  proved require is_safe(chip, before), goal.is_gathered(chip, wanted)
  proved require @is_gathered(chip, wanted), @is_sound(chip, before, wanted)
  claim never panics except ["deep recursion"]
  claim terminates
  claim @is_gathered(chip, wanted) and @is_sound(chip, before, wanted)

  var cursors = self
  for wants_held in [true, false] {
    for at, pick in goal.picks() {
      is_held = before[pick.monitor].overlays() & goal.requests[at].able != 0
      if wanted.layers[pick.layer].motion is not :cursor or is_held != wants_held { continue }
      if cursors.find(pick.monitor, pick.layer) is not none { continue }
      var more = cursors
      if not more.lift(chip, wanted, pick.monitor, pick.layer) { continue }
      self = more.search_savings(chip, before, wanted, goal) else continue
      cursors = more
    }
  }
}

// Some cursors may only fit once a background is off. So this tries them with each set of the
// backgrounds that the goal switches off, and returns the first selection that fits.
fn Selection.search_savings(
  self,
  chip: Chip,
  before: Footprints,
  wanted: Arrangement,
  goal: Selection,
) -> Selection? {
  proved require is_safe(chip, before), are_in_range(goal.needs), @is_gathered(chip, wanted)
  claim never panics except ["deep recursion"]
  claim terminates
  claim if result is some(made) {
    made.is_gathered(chip, wanted)
      and made.is_sound(chip, before, wanted)
      and made.backgrounds == @backgrounds
      and made.kept == @kept
  }

  for savers in monitor_sets {
    if not savers.all(id => goal.is_background_off[id]) { continue }
    var trial = self, has_room = true
    for id in savers {
      has_room = has_room and trial.empty_background(chip, wanted, id)
    }

    if has_room and trial.search_loans(chip, before, wanted, goal) { return trial }
  }

  none
}

// Finds a changeover that leads to the goal, for which the cursors may borrow overlays that their
// monitors hold. A loan can block the next changeover, so this tries each, starting with none.
fn Selection.search_loans(
  edit self,
  chip: Chip,
  before: Footprints,
  wanted: Arrangement,
  goal: Selection,
) -> Bool {
  proved require is_safe(chip, before), are_in_range(goal.needs), @is_gathered(chip, wanted)
  claim never panics except ["deep recursion"]
  claim terminates
  claim if result {
    @is_gathered(chip, wanted) and @is_sound(chip, before, wanted)
  }

  borrowable = @borrowable(before, wanted)
  var loan: u8 = 0
  loop {
    decreases 255 - loan

    for at in 0..@count { @requests[at].loan = borrowable[at] & loan }
    if @find_changeover(chip, before) and @leads_to(chip, goal) { return true }
    loan = next_loan(loan, borrowable) else return false
  }
}

// For each pick that's a cursor, the overlays that can show it, and that its monitor holds although
// they aren't kept for it.
fn Selection.borrowable(self, before: Footprints, wanted: Arrangement) -> [u8; max_overlays] {
  proved require every pick in @picks() { pick.layer < wanted.layers.size }

  var overlays = [u8(0); max_overlays]
  for at, pick in @picks() {
    if wanted.layers[pick.layer].motion is not :cursor { continue }
    overlays[at] = before[pick.monitor].overlays() & @requests[at].able & ~@kept[pick.monitor]
  }

  overlays
}

// A loan is a set of borrowable overlays, with no more of them than there are cursors that could
// borrow. This returns the one whose mask is next after `last`.
fn next_loan(last: u8, borrowable: [u8; max_overlays]) -> u8? {
  claim if result is some(next) { next > last }

  var all: u8 = 0
  for overlays in borrowable { all |= overlays }
  borrowers = borrowable.count(overlays => overlays != 0)
  for mask in Int(last) + 1..=all {
    loan = u8(mask)
    if loan & ~all == 0 and loan.count_ones() <= borrowers { return loan }
  }

  none
}

// Whether a goal has all of these picks, and a changeover leads there once they're showing.
fn Selection.leads_to(self, chip: Chip, goal: Selection) -> Bool {
  proved require are_in_range(goal.needs)
  proved require every need in @needs {
    0 <= need.blocks <= chip.blocks and 0 <= need.bandwidth <= chip.budget
  }

  claim never panics except ["deep recursion"]
  claim terminates

  var after = nothing_held
  for id, need in @needs {
    // It only matters how many blocks there are.
    after[id].blocks = lowest_bits(u64.max_value(), need.blocks)
    after[id].bandwidth = u32(need.bandwidth)
  }

  for at, pick in @picks() {
    if goal.find(pick.monitor, pick.layer) is none { return false }
    after[pick.monitor].planes |= plane_bit(@changeover.overlays[at])
  }

  changeover.find(chip, after, goal.needs, goal.requests[..goal.count]) is not none
}
