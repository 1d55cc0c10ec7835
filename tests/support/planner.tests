// A slow planner that's written from the rules alone, and shares no logic with the driver. It goes
// column by column and row by row, and tries every order and every way of handing out overlays.

import ../../planes { Area, Arrangement, Chip, Image, Layer, Monitor, Overlay, Plan }

pub data Use { blocks: Int = 0, bandwidth: Int = 0, overlays: List<Int> = [] }

// The first and the last of some columns or rows of the desktop.
pub data Span { first: Int, last: Int }

// What one monitor shows of a layer, and what that would take on an overlay.
pub data Part { monitor: Int, layer: Int, columns: Span, rows: Span, use: Use }

pub data Problem {
  hardware: Chip,
  wanted: Arrangement,
  before: List<Use>,
  backgrounds: List<Use>,
  parts: List<Part>,
  owners: Owners? = none,
}

// The only monitor that may use each overlay, if any may.
type Owners = List<Int?>

// `before` is what each monitor has from the last commit, which for a new driver is nothing.
pub fn Problem.new(
  hardware: Chip,
  wanted: Arrangement,
  before: List<Use> = List.filled(3, Use {}),
) -> Problem {
  var backgrounds = List.filled(3, Use {}), parts = List<Part>()
  for id, slot in wanted.monitors {
    monitor = slot else continue
    (width, height) = (monitor.mode.width, monitor.mode.height)
    screen = Area { x: monitor.x, y: monitor.y, width, height }
    backgrounds[id] = use_of(hardware, monitor, Image { address: 0, width, height }, screen)
    for at, layer in wanted.layers {
      columns = span_on(monitor.x, width, layer.area.x, layer.area.width) else continue
      rows = span_on(monitor.y, height, layer.area.y, layer.area.height) else continue
      parts.push(Part {
        monitor: id,
        layer: at,
        columns,
        rows,
        use: use_of(hardware, monitor, layer.image, layer.area),
      })
    }
  }

  Problem { hardware, wanted, before, backgrounds, parts }
}

fn span_on(edge: Int, size: Int, start: Int, length: Int) -> Span? {
  var span: Span? = none
  for at in start..start + length {
    if 0 <= at - edge < size { span = Span { first: span?.first else at, last: at } }
  }

  span
}

fn Span.size(self) -> Int { @last + 1 - @first }
pub fn Span.has(self, at: Int) -> Bool { @first <= at <= @last }
fn Span.has_all(self, other: Span) -> Bool { @has(other.first) and @has(other.last) }
fn Span.meets(self, other: Span) -> Bool { @has(other.first) or other.has(@first) }

fn is_able(overlay: Overlay, layer: Layer) -> Bool {
  scales = [(layer.image.width, layer.area.width), (layer.image.height, layer.area.height)]
  layer.image.width <= overlay.max_width
    and layer.image.height <= overlay.max_height
    and (overlay.reads_yuv or layer.image.format is not :yuyv)
    and scales.all(
      ((from, to)) => F64(overlay.min_scale) <= F64(100 * to) / F64(from) <= F64(overlay.max_scale)
    )
}

fn use_of(hardware: Chip, monitor: Monitor, image: Image, area: Area) -> Use {
  // A column of the image is read if any of it falls on the monitor.
  var columns = 0, rows = 0, drain = 0, blocks = 0
  for column in 0..image.width {
    left = (area.x - monitor.x) * image.width + column * area.width
    if left + area.width > 0 and left < monitor.mode.width * image.width { columns += 1 }
  }

  while rows * area.height < image.height { rows += 1 }
  bytes = columns * rows * if image.format is :argb8888 { 4 } else { 2 }
  while drain * monitor.mode.total_width * 1000 < bytes * monitor.mode.pixel_clock { drain += 1 }
  while blocks * hardware.block_bytes < drain * (hardware.pause + 1) { blocks += 1 }
  Use { blocks: blocks + 1, bandwidth: drain }
}

// `off` lists the monitors whose backgrounds aren't read.
pub fn Problem.usage(self, parts: [Part], off: [Int]) -> List<Use> {
  var all = [0, 1, 2].map(id => if off.has(id) { Use {} } else { @backgrounds[id] })
  for part in parts {
    all[part.monitor].blocks += part.use.blocks
    all[part.monitor].bandwidth += part.use.bandwidth
  }

  all
}

pub fn Problem.has_room(self, usage: [Use]) -> Bool {
  usage.sum(use => use.blocks) <= @hardware.blocks
    and usage.sum(use => use.bandwidth) <= @hardware.budget
}

// `turns` says when each monitor changes over.
fn Problem.can_assign(self, parts: [Part], turns: [Int], taken: [Int]) -> Bool {
  part = parts.first() else return true
  for id, overlay in @hardware.overlays {
    is_held =
      [0, 1, 2].any(other => turns[other] > turns[part.monitor] and @before[other].overlays.has(id))
    if @owners is some(owners) and owners[id] != part.monitor { continue }
    if is_held or taken.has(id) or not is_able(overlay, @wanted.layers[part.layer]) { continue }
    if @can_assign(parts[1..], turns, taken + [id]) { return true }
  }

  false
}

fn Problem.fits(self, parts: [Part], off: [Int]) -> Bool {
  if parts.size > @hardware.overlays.size { return false }
  after = @usage(parts, off)
  [[0, 1, 2], [0, 2, 1], [1, 0, 2], [1, 2, 0], [2, 0, 1], [2, 1, 0]].any(turns => {
    [0, 1, 2].all(now => @has_room([0, 1, 2].map(id => if turns[id] <= now {
      after[id]
    } else {
      @before[id]
    }))) and @can_assign(parts, turns, [])
  })
}

// Parts are tried in the order of this key.
fn Problem.rank(self, part: Part) -> (Bool, Int, Int, Int) {
  motion = @wanted.layers[part.layer].motion
  worth = if motion is :moving(rate) { part.columns.size() * part.rows.size() * rate } else { 0 }
  (motion is not :cursor, -worth, -part.layer, part.monitor)
}

fn Problem.is_ranked(self, part: Part) -> Bool {
  layer = @wanted.layers[part.layer]
  layer.motion is not (:still | :moving(0))
    and @hardware.overlays.any(overlay => is_able(overlay, layer))
}

fn Part.covers(self, lower: Part) -> Bool {
  @monitor == lower.monitor
    and @layer > lower.layer
    and @columns.meets(lower.columns)
    and @rows.meets(lower.rows)
}

fn Problem.is_solid(self, part: Part) -> Bool { @wanted.layers[part.layer].is_solid }

pub fn Problem.is_hidden(self, part: Part) -> Bool {
  @parts.any(
    upper => upper.covers(part)
      and @is_solid(upper)
      and upper.columns.has_all(part.columns)
      and upper.rows.has_all(part.rows)
  )
}

fn Problem.is_solid_fill(self, part: Part) -> Bool {
  mode = @wanted.monitors[part.monitor]?.mode else panic("a part's monitor is on")
  @is_solid(part) and part.columns.size() == mode.width and part.rows.size() == mode.height
}

// The monitors that solid ones among these parts fill.
pub fn Problem.filled(self, parts: [Part]) -> List<Int> {
  parts.filter(part => @is_solid_fill(part)).map(part => part.monitor)
}

// The monitors whose backgrounds are off, if these parts are lifted.
pub fn Problem.off(self, lifted: [Part]) -> List<Int> {
  @filled(lifted)
    .filter(id => @parts.all(part => part.monitor != id or lifted.has(part) or @is_hidden(part)))
}

pub fn Problem.candidates(self, tries: Size = 64) -> List<Part> {
  ranked = @parts.filter(part => @is_ranked(part)).sorted_by(part => @rank(part))
  ranked.first_items(tries).filter(part => not @is_hidden(part))
}

// What's lifted if nothing has to be handed over.
pub fn Problem.goal(self, tries: Size = 64) -> List<Part> {
  Problem { ..self, before: List.filled(3, Use {}) }.lift(@candidates(tries))
}

// Every way in which the monitors could divide the overlays, so that each part has one that it's
// offered.
fn Problem.divisions(self, parts: [Part], is_offered: fn(Part, Int) -> Bool) -> List<Owners> {
  var ways: List<Owners> = [List.filled(@hardware.overlays.size, none)]
  for part in parts {
    var longer = Set<Owners>()
    for way in ways {
      for id, overlay in @hardware.overlays {
        if way[id] is not none or not is_able(overlay, @wanted.layers[part.layer]) { continue }
        if not is_offered(part, id) { continue }
        var next = copy way
        next[id] = part.monitor
        longer.add(next)
      }
    }

    ways = longer.keys()
  }

  ways
}

// A plan lifts the goal if a changeover leads there. If not, it divides the overlays in some way
// that suits the goal, and lifts as much of the goal as it can with those. Cursors go first, and
// may also have the overlays that their monitors hold.
pub fn Problem.expect_solved_by(self, plan: Plan, lifted: [Part]) {
  goal = @goal()
  if @fits(goal, @off(goal)) {
    expect lifted == goal
    return
  }

  var used: Owners = List.filled(@hardware.overlays.size, none)
  for part in lifted {
    used[plan.overlay_of(part.monitor, part.layer) else panic("it's lifted")] = part.monitor
  }

  expect lifted.all(part => goal.has(part)) and @leads_to(goal, used, lifted)

  candidates = @candidates().filter(part => goal.has(part))
  cursors = @with_needed([], goal.filter(part => @is_cursor(part)))
  expect @divisions(goal, (_, _) => true).any(kept => {
    if not @divisions(lifted, (part, id) => @is_offered(kept, part, id)).has(used) { return false }
    strict = Problem { ..self, owners: kept }
    if strict.fits(cursors, []) {
      lifted.all(
        part => plan.overlay_of(part.monitor, part.layer) is some(id) and kept[id] == part.monitor
      ) and strict.lift(candidates, from: cursors) == lifted
    } else {
      not @wrongs_cursor(goal, kept, lifted) and not @wastes_overlay(goal, kept, used, lifted)
    }
  })
}

fn Problem.is_cursor(self, part: Part) -> Bool { @wanted.layers[part.layer].motion is :cursor }
fn Problem.holds(self, part: Part, id: Int) -> Bool { @before[part.monitor].overlays.has(id) }

fn Problem.is_offered(self, kept: Owners, part: Part, id: Int) -> Bool {
  kept[id] == part.monitor or @is_cursor(part) and @holds(part, id)
}

// Whether a cursor is left out, although a plan that leads to the goal could have it on an overlay
// that its monitor holds. That plan may leave out any layer but another such cursor.
fn Problem.wrongs_cursor(self, goal: [Part], kept: Owners, lifted: [Part]) -> Bool {
  owed = goal.filter(
    part => @is_cursor(part) and not @divisions([part], (_, id) => @holds(part, id)).is_empty()
  )
  for cursor in owed.filter(part => not lifted.has(part)) {
    for parts in subsets(goal) {
      if owed.any(part => (part == cursor or lifted.has(part)) and not parts.has(part)) { continue }
      if parts != @with_needed([], parts) { continue }
      ways = @divisions(parts, (part, id) => if part == cursor {
        @holds(part, id)
      } else {
        @is_offered(kept, part, id)
      })

      if ways.any(way => @fits_on(way, parts) and @leads_to(goal, way, parts)) { return true }
    }
  }

  false
}

// Whether a layer is left out that could just as well have an unused overlay that's kept for it. If
// a background can be off, a layer may not have fitted yet at its turn.
fn Problem.wastes_overlay(self, goal: [Part], kept: Owners, used: Owners, lifted: [Part]) -> Bool {
  if not @off(goal).is_empty() { return false }
  for part in @candidates().filter(part => goal.has(part) and not lifted.has(part)) {
    parts = @with_needed(lifted, [part])
    for id, owner in kept {
      if parts.size > lifted.size + 1 or owner != part.monitor or used[id] is not none { continue }
      var way = copy used
      way[id] = owner
      if is_able(@hardware.overlays[id], @wanted.layers[part.layer])
          and @fits_on(way, parts)
          and @leads_to(goal, way, parts) {
        return true
      }
    }
  }

  false
}

fn subsets(parts: [Part]) -> List<List<Part>> {
  last = parts.last() else return [[]]
  without = subsets(parts[..parts.size - 1])
  without + without.map(subset => subset + [last])
}

fn Problem.fits_on(self, owners: Owners, parts: [Part]) -> Bool {
  Problem { ..self, owners }.fits(parts, @off(parts))
}

// Whether a changeover leads to the goal, once these parts are showing on these overlays.
fn Problem.leads_to(self, goal: [Part], owners: Owners, parts: [Part]) -> Bool {
  var before = @usage(parts, @off(parts))
  for id, owner in owners {
    if owner is some(monitor) { before[monitor].overlays.push(id) }
  }

  Problem { ..self, before, owners: none }.fits(goal, @off(goal))
}

pub fn Problem.lift(
  self,
  candidates: [Part],
  counts_savings: Bool = true,
  from: [Part] = [],
) -> List<Part> {
  var lifted = copy from
  for candidate in candidates {
    lifted = @trials(lifted, candidate).first_where(trial => {
      @fits(trial, if counts_savings { @off(trial) } else { [] })
    }) else continue
  }

  lifted
}

// What would be lifted by each try at a part, in the order of the tries.
fn Problem.trials(self, lifted: [Part], tried: Part) -> List<List<Part>> {
  alone = @with_needed(lifted, [tried])
  if not @is_solid_fill(tried) { return [alone] }
  [alone, @with_needed(alone, @parts.filter(part => part.covers(tried) and not @is_hidden(part)))]
}

pub fn Problem.with_needed(self, lifted: [Part], tried: [Part]) -> List<Part> {
  needed = tried.flat_map(part => @needed_for(part))
  @parts.filter(part => lifted.has(part) or needed.has(part))
}

// The parts that need overlays if one is to be lifted. The parts are listed from the bottom up.
fn Problem.needed_for(self, tried: Part) -> List<Part> {
  var needed: List<Part> = [tried]
  if @hardware.can_show_beneath and @is_solid(tried) { return needed }
  for part in @parts {
    if needed.any(lower => part.covers(lower)) { needed.push(part) }
  }

  needed
}

pub fn Problem.above(self, lifted: [Part]) -> List<Part> {
  var above = List<Part>()
  for part in reverse lifted {
    if @parts.all(upper => not upper.covers(part) or above.has(upper)) { above.insert(0, part) }
  }

  above
}
