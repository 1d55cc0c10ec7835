// Compares the driver with the plain planner. Outside a trade, they have to lift the same layers.
// In a trade the driver has a choice of overlays to keep, so its plan has to match one such choice.
// If the cursors don't fit on those, it only has to wrong no cursor and waste no overlay.

import random
import ../planes { Arrangement }
import ./support/bench { Bench }
import ./support/planner { Problem }
import ./support/worlds {
  any_chip, any_contest, any_fussy_chip, any_real_chip, any_real_desktop, any_shuffle, any_squeeze,
  any_successor, any_tight_chip, with_cursors, with_games,
}

// Returns the number of layers that were lifted.
fn compare(seed: u64) -> Int {
  var rng = random.new(seed), bench = Bench(any_chip(edit rng))
  var wanted = Arrangement { monitors: [none, none, none] }, total = 0
  for _ in 0..12 {
    wanted = any_successor(edit rng, wanted)
    total += bench.show(wanted).size
  }

  total
}

test "the driver lifts and refuses what the plain planner does" (seed: u64) { _ = compare(seed) }

test "the comparisons lift many layers" {
  var total = 0
  for seed in 0..50 { total += compare(u64(seed)) }
  expect total > 500
}

test "the driver agrees with the plain planner where monitors compete for overlays" (seed: u64) {
  var rng = random.new(seed), bench = Bench(any_fussy_chip(edit rng))
  for _ in 0..6 { _ = bench.show(any_contest(edit rng)) }
}

test "the driver agrees with the plain planner on real modes and crowded desktops" (seed: u64) {
  set_time_limit(120s)
  var rng = random.new(seed), bench = Bench(any_real_chip(edit rng))
  for _ in 0..3 { _ = bench.show(any_real_desktop(edit rng)) }
}

test "the driver agrees with the plain planner where games fill monitors" (seed: u64) {
  var rng = random.new(seed), bench = Bench(any_chip(edit rng))
  var wanted = Arrangement { monitors: [none, none, none] }
  for _ in 0..12 {
    wanted = any_successor(edit rng, wanted)
    _ = bench.show(with_games(edit rng, wanted))
  }
}

test "the driver agrees with the plain planner where games fill real monitors" (seed: u64) {
  set_time_limit(120s)
  var rng = random.new(seed), bench = Bench(any_real_chip(edit rng))
  for _ in 0..3 {
    wanted = any_real_desktop(edit rng)
    _ = bench.show(with_games(edit rng, wanted))
  }
}

test "the saving often decides which layers are lifted, and a filled monitor often has none" {
  var rng = random.new(1), decided = 0, unsaved = 0
  for _ in 0..1000 {
    wanted = any_successor(edit rng, Arrangement { monitors: [none, none, none] })
    problem = Problem(any_chip(edit rng), with_games(edit rng, wanted))
    lifted = problem.goal()
    decided += Int(lifted != problem.lift(problem.candidates(), counts_savings: false))
    unsaved += Int(problem.filled(lifted) != problem.off(lifted))
  }

  expect decided > 100 and unsaved > 100
}

test "the driver agrees with the plain planner where little fits without a saving" (seed: u64) {
  var rng = random.new(seed), bench = Bench(any_tight_chip(edit rng))
  for _ in 0..12 { _ = bench.show(any_squeeze(edit rng)) }
}

// Returns how many of the plans avoided a trade.
fn shuffle_windows(seed: u64) -> Int {
  var rng = random.new(seed)
  hardware = any_tight_chip(edit rng)
  var bench = Bench(hardware), wanted = any_squeeze(edit rng), trades = 0
  for _ in 0..40 {
    wanted = any_shuffle(edit rng, wanted)
    goal = Problem(hardware, wanted).goal()
    trades += Int(bench.show(wanted) != goal)
  }

  trades
}

test "the driver keeps the cursor where windows move between tight monitors" (seed: u64) {
  _ = shuffle_windows(seed)
}

// These include the rare ones in which the cursor needs an overlay that isn't kept for it.
test "such moves often call for a trade" {
  set_time_limit(120s)
  var trades = 0
  for seed in 0..400 { trades += shuffle_windows(u64(seed)) }
  expect trades > 200
}

test "the driver keeps the cursors where monitors compete for overlays" (seed: u64) {
  var rng = random.new(seed), bench = Bench(any_fussy_chip(edit rng))
  for _ in 0..12 {
    wanted = any_contest(edit rng)
    _ = bench.show(with_cursors(edit rng, wanted))
  }
}

test "on tight chips, a still window is often lifted for a game's sake" {
  var rng = random.new(1), helped = 0
  for _ in 0..1000 {
    problem = Problem(any_tight_chip(edit rng), any_squeeze(edit rng))
    lifted = problem.goal()
    moving = problem.candidates().filter(part => lifted.has(part))
    helped += Int(lifted != problem.with_needed([], moving))
  }

  expect helped > 30
}

test "real desktops lift many layers, and the limit on tries often decides which" {
  set_time_limit(120s)
  var rng = random.new(1), total = 0, limited = 0
  for _ in 0..60 {
    problem = Problem(any_real_chip(edit rng), any_real_desktop(edit rng))
    lifted = problem.goal()
    total += lifted.size
    limited += Int(lifted != problem.goal(tries: problem.parts.size))
  }

  expect total > 100 and limited >= 10
}
