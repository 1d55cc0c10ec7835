// Compares the driver with the plain planner. Outside a trade, they have to lift the same layers.
// In a trade the driver has a choice of overlays to keep, so its plan has to match one such choice.
// If the cursors don't fit on those, it only has to wrong no cursor and waste no overlay.

import ./support/bench { Bench }
import ./support/planner { Problem }
import ./support/worlds { Script, World, any_script, any_shuffled_script }

// Returns the number of layers that were lifted.
fn compare(script: Script) -> Int {
  (hardware, arrangements) = script
  var bench = Bench(hardware), lifted = 0
  for wanted in arrangements { lifted += bench.show(wanted).size }
  lifted
}

test "the driver lifts and refuses what the plain planner does" (seed: u64) {
  _ = compare(any_script(:tiny, seed, 12))
}

test "the driver agrees with the plain planner where monitors compete for overlays" (seed: u64) {
  _ = compare(any_script(:fussy, seed, 6))
}

test "the driver agrees with the plain planner on real modes and crowded desktops" (seed: u64) {
  set_time_limit(120s)
  _ = compare(any_script(:real, seed, 3))
}

test "the driver agrees with the plain planner where games fill monitors" (seed: u64) {
  _ = compare(any_script(:games, seed, 12))
}

test "the driver agrees with the plain planner where games fill real monitors" (seed: u64) {
  set_time_limit(120s)
  _ = compare(any_script(:real_games, seed, 3))
}

test "the driver agrees with the plain planner where little fits without a saving" (seed: u64) {
  _ = compare(any_script(:tight, seed, 12))
}

test "the driver keeps the cursors where monitors compete for overlays" (seed: u64) {
  _ = compare(any_script(:cursors, seed, 12))
}

test "the driver keeps the cursor where windows move between tight monitors" (seed: u64) {
  _ = compare(any_shuffled_script(seed))
}

test "the driver keeps a cursor that only fits in a trade once a background is off" {
  _ = compare(any_shuffled_script(1362))
}

// These include the rare ones in which the cursor needs an overlay that isn't kept for it.
test "such moves often call for a trade" {
  set_time_limit(120s)
  var trades = 0
  for seed in 0..400 {
    (hardware, script) = any_shuffled_script(u64(seed))
    var bench = Bench(hardware)
    for wanted in script {
      trades += Int(bench.show(wanted) != Problem(hardware, wanted).goal())
    }
  }

  expect trades > 200
}

test "the comparisons lift many layers" {
  var total = 0
  for seed in 0..50 { total += compare(any_script(:tiny, u64(seed), 12)) }
  expect total > 500
}

// The first arrangement of each of `count` scripts, on a new driver.
fn first_problems(world: World, count: Size) -> List<Problem> {
  List.filled_by(count, seed => {
    (hardware, script) = any_script(world, u64(seed), 1)
    Problem(hardware, script[0])
  })
}

test "the saving often decides which layers are lifted, and a filled monitor often has none" {
  var decided = 0, unsaved = 0
  for problem in first_problems(:games, 1000) {
    lifted = problem.goal()
    decided += Int(lifted != problem.lift(problem.candidates(), counts_savings: false))
    unsaved += Int(problem.filled(lifted) != problem.off(lifted))
  }

  expect decided > 100 and unsaved > 100
}

test "on tight chips, a still window is often lifted for a game's sake" {
  var helped = 0
  for problem in first_problems(:tight, 1000) {
    lifted = problem.goal()
    moving = problem.candidates().filter(part => lifted.has(part))
    helped += Int(lifted != problem.with_needed([], moving))
  }

  expect helped > 30
}

test "real desktops lift many layers, and the limit on tries often decides which" {
  set_time_limit(120s)
  var total = 0, limited = 0
  for problem in first_problems(:real, 60) {
    lifted = problem.goal()
    total += lifted.size
    limited += Int(lifted != problem.goal(tries: problem.parts.size))
  }

  expect total > 100 and limited >= 10
}
