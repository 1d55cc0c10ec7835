// A slow planner that's written from the rules alone. It goes column by column and row by row, and
// tries every order and every way of handing out overlays. The driver has to lift the same layers.

import random
import ../helpers { desk, solid, video, window }
import ../planes { Area, Arrangement, Chip, Driver, Image, Layer, Monitor, Overlay, Plan }
import ../registers { Registers }
import ../samples { sample_chip }
import ../simulator { Simulator }
import ./support/worlds {
  any_chip, any_contest, any_fussy_chip, any_real_chip, any_real_desktop, any_shuffle, any_squeeze,
  any_successor, any_tight_chip, with_cursors, with_games,
}

data Use { blocks: Int = 0, bandwidth: Int = 0, overlays: List<Int> = [] }

// The first and the last of some columns or rows of the desktop.
data Span { first: Int, last: Int }

// What one monitor shows of a layer, and what that would take on an overlay.
data Part { monitor: Int, layer: Int, columns: Span, rows: Span, use: Use }

data Problem {
  hardware: Chip,
  wanted: Arrangement,
  before: List<Use>,
  backgrounds: List<Use>,
  parts: List<Part>,
  owners: Owners? = none,
}

// The only monitor that may use each overlay, if any may.
type Owners = List<Int?>

fn Problem.new(hardware: Chip, wanted: Arrangement, before: List<Use>) -> Problem {
  var backgrounds = List.filled(3, Use {}), parts = List<Part>()
  for id, slot in wanted.monitors {
    monitor = slot else continue
    (width, height) = (monitor.mode.width, monitor.mode.height)
    screen = Area { x: monitor.x, y: monitor.y, width, height }
    backgrounds[id] = use_of(hardware, monitor, Image { address: 0, width, height }, screen)
    for at, layer in wanted.layers {
      columns = span_on(monitor.x, width, layer.area.x, layer.area.width) else continue
      rows = span_on(monitor.y, height, layer.area.y, layer.area.height) else continue
      parts.push(Part {
        monitor: id,
        layer: at,
        columns,
        rows,
        use: use_of(hardware, monitor, layer.image, layer.area),
      })
    }
  }

  Problem { hardware, wanted, before, backgrounds, parts }
}

fn span_on(edge: Int, size: Int, start: Int, length: Int) -> Span? {
  var span: Span? = none
  for at in start..start + length {
    if 0 <= at - edge < size { span = Span { first: span?.first else at, last: at } }
  }

  span
}

fn Span.size(self) -> Int { @last + 1 - @first }
fn Span.has(self, at: Int) -> Bool { @first <= at <= @last }
fn Span.has_all(self, other: Span) -> Bool { @has(other.first) and @has(other.last) }
fn Span.meets(self, other: Span) -> Bool { @has(other.first) or other.has(@first) }

fn is_able(overlay: Overlay, layer: Layer) -> Bool {
  scales = [(layer.image.width, layer.area.width), (layer.image.height, layer.area.height)]
  layer.image.width <= overlay.max_width
    and layer.image.height <= overlay.max_height
    and (overlay.reads_yuv or layer.image.format is not :yuyv)
    and scales.all(
      ((from, to)) => F64(overlay.min_scale) <= F64(100 * to) / F64(from) <= F64(overlay.max_scale)
    )
}

fn use_of(hardware: Chip, monitor: Monitor, image: Image, area: Area) -> Use {
  // A column of the image is read if any of it falls on the monitor.
  var columns = 0, rows = 0, drain = 0, blocks = 0
  for column in 0..image.width {
    left = (area.x - monitor.x) * image.width + column * area.width
    if left + area.width > 0 and left < monitor.mode.width * image.width { columns += 1 }
  }

  while rows * area.height < image.height { rows += 1 }
  bytes = columns * rows * if image.format is :argb8888 { 4 } else { 2 }
  while drain * monitor.mode.total_width * 1000 < bytes * monitor.mode.pixel_clock { drain += 1 }
  while blocks * hardware.block_bytes < drain * (hardware.pause + 1) { blocks += 1 }
  Use { blocks: blocks + 1, bandwidth: drain }
}

// `off` lists the monitors whose backgrounds aren't read.
fn Problem.usage(self, parts: [Part], off: [Int]) -> List<Use> {
  var all = [0, 1, 2].map(id => if off.has(id) { Use {} } else { @backgrounds[id] })
  for part in parts {
    all[part.monitor].blocks += part.use.blocks
    all[part.monitor].bandwidth += part.use.bandwidth
  }

  all
}

fn Problem.has_room(self, usage: [Use]) -> Bool {
  usage.sum(use => use.blocks) <= @hardware.blocks
    and usage.sum(use => use.bandwidth) <= @hardware.budget
}

// `turns` says when each monitor changes over.
fn Problem.can_assign(self, parts: [Part], turns: [Int], taken: [Int]) -> Bool {
  part = parts.first() else return true
  for id, overlay in @hardware.overlays {
    is_held =
      [0, 1, 2].any(other => turns[other] > turns[part.monitor] and @before[other].overlays.has(id))
    if @owners is some(owners) and owners[id] != part.monitor { continue }
    if is_held or taken.has(id) or not is_able(overlay, @wanted.layers[part.layer]) { continue }
    if @can_assign(parts[1..], turns, taken + [id]) { return true }
  }

  false
}

fn Problem.fits(self, parts: [Part], off: [Int]) -> Bool {
  if parts.size > @hardware.overlays.size { return false }
  after = @usage(parts, off)
  [[0, 1, 2], [0, 2, 1], [1, 0, 2], [1, 2, 0], [2, 0, 1], [2, 1, 0]].any(turns => {
    [0, 1, 2].all(now => @has_room([0, 1, 2].map(id => if turns[id] <= now {
      after[id]
    } else {
      @before[id]
    }))) and @can_assign(parts, turns, [])
  })
}

// Parts are tried in the order of this key.
fn Problem.rank(self, part: Part) -> (Bool, Int, Int, Int) {
  motion = @wanted.layers[part.layer].motion
  worth = if motion is :moving(rate) { part.columns.size() * part.rows.size() * rate } else { 0 }
  (motion is not :cursor, -worth, -part.layer, part.monitor)
}

fn Problem.is_ranked(self, part: Part) -> Bool {
  layer = @wanted.layers[part.layer]
  layer.motion is not (:still | :moving(0))
    and @hardware.overlays.any(overlay => is_able(overlay, layer))
}

fn Part.covers(self, lower: Part) -> Bool {
  @monitor == lower.monitor
    and @layer > lower.layer
    and @columns.meets(lower.columns)
    and @rows.meets(lower.rows)
}

fn Problem.is_solid(self, part: Part) -> Bool { @wanted.layers[part.layer].is_solid }

fn Problem.is_hidden(self, part: Part) -> Bool {
  @parts.any(
    upper => upper.covers(part)
      and @is_solid(upper)
      and upper.columns.has_all(part.columns)
      and upper.rows.has_all(part.rows)
  )
}

fn Problem.is_solid_fill(self, part: Part) -> Bool {
  mode = @wanted.monitors[part.monitor]?.mode else panic("a part's monitor is on")
  @is_solid(part) and part.columns.size() == mode.width and part.rows.size() == mode.height
}

// The monitors that solid ones among these parts fill.
fn Problem.filled(self, parts: [Part]) -> List<Int> {
  parts.filter(part => @is_solid_fill(part)).map(part => part.monitor)
}

// The monitors whose backgrounds are off, if these parts are lifted.
fn Problem.off(self, lifted: [Part]) -> List<Int> {
  @filled(lifted)
    .filter(id => @parts.all(part => part.monitor != id or lifted.has(part) or @is_hidden(part)))
}

fn Problem.candidates(self, tries: Size = 64) -> List<Part> {
  ranked = @parts.filter(part => @is_ranked(part)).sorted_by(part => @rank(part))
  ranked.first_items(tries).filter(part => not @is_hidden(part))
}

// What's lifted if nothing has to be handed over.
fn Problem.goal(self, tries: Size = 64) -> List<Part> {
  Problem { ..self, before: List.filled(3, Use {}) }.lift(@candidates(tries))
}

// Every way in which the monitors could divide the overlays, so that each part has one that it's
// offered.
fn Problem.divisions(self, parts: [Part], is_offered: fn(Part, Int) -> Bool) -> List<Owners> {
  var ways: List<Owners> = [List.filled(@hardware.overlays.size, none)]
  for part in parts {
    var longer = Set<Owners>()
    for way in ways {
      for id, overlay in @hardware.overlays {
        if way[id] is not none or not is_able(overlay, @wanted.layers[part.layer]) { continue }
        if not is_offered(part, id) { continue }
        var next = copy way
        next[id] = part.monitor
        longer.add(next)
      }
    }

    ways = longer.keys()
  }

  ways
}

// A plan lifts the goal if a changeover leads there. If not, it divides the overlays in some way
// that suits the goal, and lifts as much of the goal as it can with those. Cursors go first, and
// may also have the overlays that their monitors hold.
fn Problem.expect_solved_by(self, plan: Plan, lifted: [Part]) {
  goal = @goal()
  if @fits(goal, @off(goal)) {
    expect lifted == goal
    return
  }

  var used: Owners = List.filled(@hardware.overlays.size, none)
  for part in lifted {
    used[plan.overlay_of(part.monitor, part.layer) else panic("it's lifted")] = part.monitor
  }

  expect lifted.all(part => goal.has(part)) and @leads_to(goal, used, lifted)

  candidates = @candidates().filter(part => goal.has(part))
  cursors = @with_needed([], goal.filter(part => @is_cursor(part)))
  expect @divisions(goal, (_, _) => true).any(kept => {
    if not @divisions(lifted, (part, id) => @is_offered(kept, part, id)).has(used) { return false }
    strict = Problem { ..self, owners: kept }
    if strict.fits(cursors, []) {
      lifted.all(
        part => plan.overlay_of(part.monitor, part.layer) is some(id) and kept[id] == part.monitor
      ) and strict.lift(candidates, from: cursors) == lifted
    } else {
      not @wrongs_cursor(goal, kept, lifted) and not @wastes_overlay(goal, kept, used, lifted)
    }
  })
}

fn Problem.is_cursor(self, part: Part) -> Bool { @wanted.layers[part.layer].motion is :cursor }
fn Problem.holds(self, part: Part, id: Int) -> Bool { @before[part.monitor].overlays.has(id) }

fn Problem.is_offered(self, kept: Owners, part: Part, id: Int) -> Bool {
  kept[id] == part.monitor or @is_cursor(part) and @holds(part, id)
}

// Whether a cursor is left out, although a plan that leads to the goal could have it on an overlay
// that its monitor holds. That plan may leave out any layer but another such cursor.
fn Problem.wrongs_cursor(self, goal: [Part], kept: Owners, lifted: [Part]) -> Bool {
  owed = goal.filter(
    part => @is_cursor(part) and not @divisions([part], (_, id) => @holds(part, id)).is_empty()
  )
  for cursor in owed.filter(part => not lifted.has(part)) {
    for parts in subsets(goal) {
      if owed.any(part => (part == cursor or lifted.has(part)) and not parts.has(part)) { continue }
      if parts != @with_needed([], parts) { continue }
      ways = @divisions(parts, (part, id) => if part == cursor {
        @holds(part, id)
      } else {
        @is_offered(kept, part, id)
      })

      if ways.any(way => @fits_on(way, parts) and @leads_to(goal, way, parts)) { return true }
    }
  }

  false
}

// Whether a layer is left out that could just as well have an unused overlay that's kept for it. If
// a background can be off, a layer may not have fitted yet at its turn.
fn Problem.wastes_overlay(self, goal: [Part], kept: Owners, used: Owners, lifted: [Part]) -> Bool {
  if not @off(goal).is_empty() { return false }
  for part in @candidates().filter(part => goal.has(part) and not lifted.has(part)) {
    parts = @with_needed(lifted, [part])
    for id, owner in kept {
      if parts.size > lifted.size + 1 or owner != part.monitor or used[id] is not none { continue }
      var way = copy used
      way[id] = owner
      if is_able(@hardware.overlays[id], @wanted.layers[part.layer])
          and @fits_on(way, parts)
          and @leads_to(goal, way, parts) {
        return true
      }
    }
  }

  false
}

fn subsets(parts: [Part]) -> List<List<Part>> {
  last = parts.last() else return [[]]
  without = subsets(parts[..parts.size - 1])
  without + without.map(subset => subset + [last])
}

fn Problem.fits_on(self, owners: Owners, parts: [Part]) -> Bool {
  Problem { ..self, owners }.fits(parts, @off(parts))
}

// Whether a changeover leads to the goal, once these parts are showing on these overlays.
fn Problem.leads_to(self, goal: [Part], owners: Owners, parts: [Part]) -> Bool {
  var before = @usage(parts, @off(parts))
  for id, owner in owners {
    if owner is some(monitor) { before[monitor].overlays.push(id) }
  }

  Problem { ..self, before, owners: none }.fits(goal, @off(goal))
}

fn Problem.lift(
  self,
  candidates: [Part],
  counts_savings: Bool = true,
  from: [Part] = [],
) -> List<Part> {
  var lifted = copy from
  for candidate in candidates {
    lifted = @trials(lifted, candidate).first_where(trial => {
      @fits(trial, if counts_savings { @off(trial) } else { [] })
    }) else continue
  }

  lifted
}

// What would be lifted by each try at a part, in the order of the tries.
fn Problem.trials(self, lifted: [Part], tried: Part) -> List<List<Part>> {
  alone = @with_needed(lifted, [tried])
  if not @is_solid_fill(tried) { return [alone] }
  [alone, @with_needed(alone, @parts.filter(part => part.covers(tried) and not @is_hidden(part)))]
}

fn Problem.with_needed(self, lifted: [Part], tried: [Part]) -> List<Part> {
  needed = tried.flat_map(part => @needed_for(part))
  @parts.filter(part => lifted.has(part) or needed.has(part))
}

// The parts that need overlays if one is to be lifted. The parts are listed from the bottom up.
fn Problem.needed_for(self, tried: Part) -> List<Part> {
  var needed: List<Part> = [tried]
  if @hardware.can_show_beneath and @is_solid(tried) { return needed }
  for part in @parts {
    if needed.any(lower => part.covers(lower)) { needed.push(part) }
  }

  needed
}

fn Problem.above(self, lifted: [Part]) -> List<Part> {
  var above = List<Part>()
  for part in reverse lifted {
    if @parts.all(upper => not upper.covers(part) or above.has(upper)) { above.insert(0, part) }
  }

  above
}

fn usage_of(plan: Plan) -> List<Use> {
  [0, 1, 2].map(id => Use {
    blocks: plan.streams(id).sum(stream => stream.share.count_ones()),
    bandwidth: plan.streams(id).sum(stream => Int(stream.drain)),
    overlays: plan.streams(id).map(stream => Int(stream.plane)),
  })
}

fn has_part(parts: [Part], monitor: Int, layer: Int) -> Bool {
  parts.any(part => part.monitor == monitor and part.layer == layer)
}

// A driver and its chip, and what the plain planner needs to know of the last commit.
type Bench {
  hardware: Chip,
  driver: Driver,
  simulator: Simulator,
  before: List<Use> = List.filled(3, Use {}),
}

fn Bench.new(hardware: Chip) -> Bench {
  Bench { hardware, driver: Driver(hardware), simulator: Simulator(hardware) }
}

// Shows an arrangement, unless both planners refuse it, and returns the parts that were lifted.
fn Bench.show(edit self, wanted: Arrangement) -> List<Part> {
  problem = Problem(@hardware, wanted, @before)
  bare = problem.backgrounds
  is_hurried = wanted.monitors.any(slot => {
    mode = slot?.mode else return false
    blank_pixels = (mode.total_height - mode.height) * mode.total_width
    blank_pixels * 1000 / mode.pixel_clock < 2 * @hardware.pause + 2
  })

  plan = @driver.check(wanted) catch refusal {
    expect is_hurried or not problem.has_room(bare)
    expect (refusal is :over_budget(_)) == (bare.sum(use => use.bandwidth) > @hardware.budget)
    return []
  }

  expect not is_hurried and problem.has_room(bare)
  lifted = problem.parts.filter(part => plan.overlay_of(part.monitor, part.layer) is not none)
  problem.expect_solved_by(plan, lifted)
  above = problem.above(lifted)
  off = problem.off(lifted)
  hidden = problem.parts.filter(part => problem.is_hidden(part))
  for id in 0..3 {
    expect plan.reads_background(id) == (wanted.monitors[id] is not none and not off.has(id))
    for at in 0..wanted.layers.size {
      expect (plan.overlay_of(id, at) is not none) == has_part(lifted, id, at)
      expect (plan.side_of(id, at) is not none) == has_part(lifted, id, at)
      expect (plan.side_of(id, at) == :above) == has_part(above, id, at)
      expect wanted.is_hidden(id, at) == has_part(hidden, id, at)
    }
  }

  @before = usage_of(plan)
  expect @before.map(use => Use { ..use, overlays: [] }) == problem.usage(lifted, off)

  with Registers = edit @simulator { @driver.commit(plan) }
  while not [0, 1, 2].all(id => @driver.is_showing(id)) {
    @simulator.run(50)
    with Registers = edit @simulator { @driver.advance() }
  }

  expect @simulator.fault is none
  for part in lifted { @expect_corners(problem, lifted, above, part) }
  lifted
}

// At each corner of a part, the chip blends the layers beneath, the background unless it's off,
// and the layers above.
fn Bench.expect_corners(self, problem: Problem, lifted: [Part], above: [Part], part: Part) {
  wanted = problem.wanted
  monitor = wanted.monitors[part.monitor] else panic("a part's monitor is on")
  background: List<u32> = if problem.off(lifted).has(part.monitor) {
    []
  } else {
    [monitor.background]
  }

  for x in [part.columns.first, part.columns.last] {
    for y in [part.rows.first, part.rows.last] {
      here = lifted.filter(
        other => other.monitor == part.monitor and other.columns.has(x) and other.rows.has(y)
      )
      under = addresses(wanted, here.filter(other => not above.has(other)))
      over = addresses(wanted, here.filter(other => above.has(other)))
      expect @simulator.images_at(part.monitor, x - monitor.x, y - monitor.y)
        == under + background + over
    }
  }
}

fn addresses(wanted: Arrangement, parts: [Part]) -> List<u32> {
  parts.map(part => wanted.layers[part.layer].image.address)
}

// Returns the number of layers that were lifted.
fn compare(seed: u64) -> Int {
  var rng = random.new(seed), bench = Bench(any_chip(edit rng))
  var wanted = Arrangement { monitors: [none, none, none] }, total = 0
  for _ in 0..12 {
    wanted = any_successor(edit rng, wanted)
    total += bench.show(wanted).size
  }

  total
}

test "the driver lifts and refuses what the plain planner does" (seed: u64) { _ = compare(seed) }

test "the comparisons lift many layers" {
  var total = 0
  for seed in 0..50 { total += compare(u64(seed)) }
  expect total > 500
}

test "the driver agrees with the plain planner where monitors compete for overlays" (seed: u64) {
  var rng = random.new(seed), bench = Bench(any_fussy_chip(edit rng))
  for _ in 0..6 { _ = bench.show(any_contest(edit rng)) }
}

test "the driver agrees with the plain planner on real modes and crowded desktops" (seed: u64) {
  set_time_limit(120s)
  var rng = random.new(seed), bench = Bench(any_real_chip(edit rng))
  for _ in 0..3 { _ = bench.show(any_real_desktop(edit rng)) }
}

test "the driver agrees with the plain planner where games fill monitors" (seed: u64) {
  var rng = random.new(seed), bench = Bench(any_chip(edit rng))
  var wanted = Arrangement { monitors: [none, none, none] }
  for _ in 0..12 {
    wanted = any_successor(edit rng, wanted)
    _ = bench.show(with_games(edit rng, wanted))
  }
}

test "the driver agrees with the plain planner where games fill real monitors" (seed: u64) {
  set_time_limit(120s)
  var rng = random.new(seed), bench = Bench(any_real_chip(edit rng))
  for _ in 0..3 {
    wanted = any_real_desktop(edit rng)
    _ = bench.show(with_games(edit rng, wanted))
  }
}

test "the saving often decides which layers are lifted, and a filled monitor often has none" {
  var rng = random.new(1), decided = 0, unsaved = 0
  for _ in 0..1000 {
    wanted = any_successor(edit rng, Arrangement { monitors: [none, none, none] })
    problem = Problem(any_chip(edit rng), with_games(edit rng, wanted), List.filled(3, Use {}))
    lifted = problem.goal()
    decided += Int(lifted != problem.lift(problem.candidates(), counts_savings: false))
    unsaved += Int(problem.filled(lifted) != problem.off(lifted))
  }

  expect decided > 100 and unsaved > 100
}

test "the driver agrees with the plain planner where little fits without a saving" (seed: u64) {
  var rng = random.new(seed), bench = Bench(any_tight_chip(edit rng))
  for _ in 0..12 { _ = bench.show(any_squeeze(edit rng)) }
}

// Returns how many of the plans avoided a trade.
fn shuffle_windows(seed: u64) -> Int {
  var rng = random.new(seed), bench = Bench(any_tight_chip(edit rng))
  var wanted = any_squeeze(edit rng), trades = 0
  for _ in 0..40 {
    wanted = any_shuffle(edit rng, wanted)
    goal = Problem(bench.hardware, wanted, bench.before).goal()
    trades += Int(bench.show(wanted) != goal)
  }

  trades
}

test "the driver keeps the cursor where windows move between tight monitors" (seed: u64) {
  _ = shuffle_windows(seed)
}

// These include the rare ones in which the cursor needs an overlay that isn't kept for it.
test "such moves often call for a trade" {
  set_time_limit(120s)
  var trades = 0
  for seed in 0..400 { trades += shuffle_windows(u64(seed)) }
  expect trades > 200
}

test "the driver keeps the cursors where monitors compete for overlays" (seed: u64) {
  var rng = random.new(seed), bench = Bench(any_fussy_chip(edit rng))
  for _ in 0..12 {
    wanted = any_contest(edit rng)
    _ = bench.show(with_cursors(edit rng, wanted))
  }
}

test "on tight chips, a still window is often lifted for a game's sake" {
  var rng = random.new(1), helped = 0
  for _ in 0..1000 {
    problem = Problem(any_tight_chip(edit rng), any_squeeze(edit rng), List.filled(3, Use {}))
    lifted = problem.goal()
    moving = problem.candidates().filter(part => lifted.has(part))
    helped += Int(lifted != problem.with_needed([], moving))
  }

  expect helped > 30
}

test "real desktops lift many layers, and the limit on tries often decides which" {
  set_time_limit(120s)
  var rng = random.new(1), total = 0, limited = 0
  for _ in 0..60 {
    problem = Problem(any_real_chip(edit rng), any_real_desktop(edit rng), List.filled(3, Use {}))
    lifted = problem.goal()
    total += lifted.size
    limited += Int(lifted != problem.goal(tries: problem.parts.size))
  }

  expect total > 100 and limited >= 10
}

test "the 64th layer in rank is tried, and the 65th isn't" {
  // The window above the videos is too large for any overlay.
  blocked = each(63, 64)
  layers = List.filled(blocked, video(0, 0)) + [window(-4000, 0, 5000, 5000), video(2000, 0, 200)]
  var bench = Bench(sample_chip)
  expect bench.show(desk(layers)).map(part => part.layer) == if blocked == 63 { [64] } else { [] }
}

test "hidden layers count among the 64" {
  hidden = each(63, 64)
  layers = List.filled(hidden, video(0, 0)) + [solid(window(0, 0)), video(2000, 0, 200)]
  var bench = Bench(sample_chip)
  expect bench.show(desk(layers)).map(part => part.layer) == if hidden == 63 { [64] } else { [] }
}
