import ./helpers {
  at_rate, cursor, desk, desk_4k, film, full_film, game, mixed_desk, scaled, solid, stretched_film,
  video, window,
}
import ./registers { MonitorRegister, PlaneRegister }
import ./samples { sample_chip, ultra_hd_60 }
import ./simulator { Simulator }

type Rig { driver: Driver, simulator: Simulator }

fn Rig.commit(edit self, next: Plan) {
  with Registers = edit @simulator { @driver.commit(next) }
}

fn Rig.show(edit self, wanted: Arrangement) { @commit(@driver.check(wanted)) }

fn Rig.run(edit self, milliseconds: Size) {
  for _ in 0..milliseconds {
    @simulator.run(1000)
    with Registers = edit @simulator { @driver.advance() }
  }

  expect @simulator.fault is none
}

fn Rig.showing(self) -> List<Bool> { [0, 1, 2].map(monitor => @driver.is_showing(monitor)) }

fn started(wanted: Arrangement, hardware: Chip = sample_chip) -> Rig {
  var rig = Rig { driver: Driver(hardware), simulator: Simulator(hardware) }
  rig.show(wanted)
  rig.run(1)
  expect rig.showing() == [true, true, true]
  rig
}

test "three 4K monitors play a video through the longest pauses" {
  var rig = started(desk([window(0, 0), video(50, 50, 1600), cursor(99, 99)], ultra_hd_60))
  rig.run(35)
  expect rig.simulator.images_at(0, 100, 100) == [1000, 2, 1]
}

test "moving the cursor writes its position and one update, and standing still writes nothing" {
  var rig = started(desk([video(2000, 0), cursor(0, 0)]))
  earlier = rig.simulator.writes
  moved = desk([video(2000, 0), cursor(5, 5)])
  rig.show(moved)
  expect rig.showing() == [false, true, true]
  rig.run(17)
  rig.show(moved)
  expect rig.simulator.writes == earlier + 2 and rig.showing() == [true, true, true]
}

test "moving the cursor leaves the other layers alone, whichever overlays the monitor had before" {
  var rig = started(desk([video(0, 0)]))
  game = window(0, 0, 400, 400, :moving(60))
  rig.show(desk([game, cursor(0, 0)]))
  rig.run(17)
  earlier = rig.simulator.writes
  rig.show(desk([game, cursor(5, 5)]))
  expect rig.simulator.writes == earlier + 2
}

test "an arrangement that's over the budget is refused without touching a register" {
  var rig = started(desk([]))
  earlier = rig.simulator.writes
  too_fast = Mode { ..ultra_hd_60, pixel_clock: 2 * ultra_hd_60.pixel_clock }
  expect rig.show(desk([], too_fast)) fails :over_budget(12_288)
  expect rig.simulator.writes == earlier
}

test "an overlay only moves to another monitor once the first has let go of it" {
  var rig = started(desk([video(2000, 0, 1000)]))
  rig.show(desk([video(0, 0, 1000)]))
  expect rig.show(desk([])) fails :busy
  rig.run(17)
  expect rig.showing() == [false, true, true]
  expect rig.simulator.images_at(0, 0, 0) == [1000] and rig.simulator.images_at(1, 80, 0) == [1001]
  rig.run(17)
  expect rig.simulator.images_at(0, 0, 0) == [1000, 2]
}

// The clip needs overlay 3, which the film can only give up for the game's. The game could use the
// idle one, but then its monitor and the film's would have to trade.
test "a video that's left out to avoid a trade gets its overlay at the next check" {
  film = video(4000, 0)
  var rig = started(desk([film, video(2000, 0)]))
  clip = scaled(window(3000, 0, 50, 50, :moving(30), address: 3), 300, 300)
  wanted = desk([film, window(2000, 0, 400, 400, :moving(60)), clip])
  for _ in 0..2 {
    rig.show(wanted)
    rig.run(3 * 17)
    expect rig.simulator.images_at(1, 80, 0) == [1001, 6]
    expect rig.simulator.images_at(2, 160, 0) == [1002, 2]
  }

  expect rig.simulator.images_at(1, 1080, 0) == [1001, 3]
}

test "a fast monitor doesn't wait for a slow one, even if that has two changes to catch up on" {
  var rig = started(mixed_desk(2, [video(0, 0), cursor(4000, 0)]))
  for step in 1..=2 {
    rig.show(mixed_desk(2, [video(step, 0), cursor(4000 + step, 0)]))
    rig.run(7)
    expect rig.showing() == [false, true, true]
  }

  // Only a third change to the slow one has to wait.
  expect rig.show(mixed_desk(2, [video(3, 0), cursor(4003, 0)])) fails :busy
  earlier = rig.simulator.writes
  rig.show(mixed_desk(2, [video(2, 0), cursor(4003, 0)]))
  expect rig.simulator.writes == earlier + 2
  rig.run(2 * 17)
  expect rig.showing() == [true, true, true]
}

test "a fast monitor changes at each of its frames, if a slow one is only changed once it's showing" {
  var rig = started(mixed_desk(2, [video(0, 0), cursor(4000, 0)])), slow_step = 0
  for step in 1..=24 {
    if rig.driver.is_showing(0) { slow_step += 1 }
    rig.show(mixed_desk(2, [video(slow_step, 0), cursor(4000 + step, 0)]))
    rig.run(7)
    expect rig.driver.is_showing(2)
  }

  // The slow monitor changes at each of its own frames too, and has ten in that time.
  expect slow_step == 10
}

// The second monitor can't free its bandwidth until the first gives it an overlay. If the third
// took the spare bandwidth while the first was still latching, all would wait for good.
test "a monitor doesn't take the bandwidth that an earlier one is counting on" {
  large = window(2000, 0, 1000, 1000, :moving(60))
  var rig = started(desk([video(0, 0, 1000), large]), Chip { ..sample_chip, budget: 1935 })
  rig.show(desk([video(1, 0, 1000), large]))
  rig.show(desk([
    window(0, 0, 400, 400, :moving(60)),
    video(2000, 0, 1000),
    window(4000, 0, 256, 256, :moving(60)),
  ]))
  rig.run(4 * 17)
  expect rig.showing() == [true, true, true]
  expect rig.simulator.images_at(1, 80, 0) == [1001, 2]
    and rig.simulator.images_at(2, 160, 0) == [1002, 6]
}

test "a plan is refused after a commit that it didn't know of, or on another chip" {
  var rig = started(desk([]))
  outdated = rig.driver.check(desk([cursor(0, 0)]))
  rig.show(desk([cursor(2000, 0)]))
  expect rig.commit(outdated) fails :stale

  var other = Driver(Chip { ..sample_chip, pause: 21 })
  expect other.commit(Driver(sample_chip).check(desk([]))) fails :stale
}

test "the largest monitors and layers work at the far corner of the desktop" {
  side = 16_384
  far = (1 << 31) - 1
  overlays = List.filled(8, Overlay { max_width: side, max_height: side, min_scale: 0 })
  hardware = Chip { ..sample_chip, overlays, block_bytes: 1 << 20, budget: u32.max_value() }
  mode = Mode {
    width: side,
    height: side,
    total_width: side,
    total_height: side + 50,
    pixel_clock: 16_777_215,
  }

  layers = List.filled_by(8, at => {
    corner = if at == 0 { far - side + 1 } else { far }
    window(corner, corner, side, side, :moving(65_535), address: u32(at))
  })

  var rig = started(
    Arrangement { monitors: [none, none, Monitor { mode, background: 9, x: far, y: far }], layers },
    hardware,
  )
  rig.run(17)
  expect rig.simulator.images_at(2, 0, 0) == [9, 0, 1, 2, 3, 4, 5, 6, 7]
  expect rig.simulator.images_at(2, side - 1, side - 1) == [9, 1, 2, 3, 4, 5, 6, 7]
}

test "any arrangement on any chip is either refused or shown without a fault" (
  hardware: Chip,
  wanted: Arrangement,
) {
  var rig = Rig { driver: Driver(hardware), simulator: Simulator(hardware) }
  plan = rig.driver.check(wanted) catch _ { return }
  rig.commit(plan)
  rig.run(1)
  expect rig.showing() == [true, true, true]
}

test "a monitor that's switched off leaves its blocks and bandwidth to the others" {
  var rig = started(desk([]), Chip { ..sample_chip, blocks: 12, budget: 2048 })
  rig.show(Arrangement { monitors: [Monitor { mode: ultra_hd_60, background: 7 }, none, none] })
  rig.run(2 * 17)
  expect rig.showing() == [true, true, true]
  expect [0, 1, 2].map(monitor => rig.simulator.images_at(monitor, 0, 0)) == [[7], [], []]
}

fn three_windows() -> List<Layer> {
  [window(0, 0, 400, 300), window(600, 300, 400, 300), window(1200, 700, 400, 300)]
}

fn under_windows(layer: Layer) -> Arrangement {
  desk([layer] + three_windows() + [cursor(700, 400)])
}

fn sides(wanted: Arrangement, monitor: MonitorId = 0, hardware: Chip = sample_chip) -> List<Side?> {
  made = Driver(hardware).check(wanted)
  List.filled_by(wanted.layers.size, layer => made.side_of(monitor, layer))
}

test "a solid film plays beneath the windows that cover it" {
  wanted = under_windows(film())
  expect sides(wanted) == [:beneath, none, none, none, :above]

  var rig = started(wanted)
  expect rig.driver.check(wanted).streams(0).map(stream => stream.drain) == [519, 173, 18]
  expect rig.simulator.images_at(0, 700, 400) == [5, 1000, 1]

  earlier = rig.simulator.writes
  rig.show(under_windows(film(address: 7)))
  expect rig.simulator.writes == earlier + 2
}

test "a covered film stays in the background unless it's solid and the chip can show it beneath" {
  only_cursor: List<Side?> = [none, none, none, none, :above]
  expect sides(under_windows(Layer { ..film(), is_solid: false })) == only_cursor

  Chip { overlays, blocks, block_bytes, budget, pause, recovery, .. } = sample_chip
  by_default = Chip { overlays, blocks, block_bytes, budget, pause, recovery }
  expect sides(under_windows(film()), hardware: by_default) == only_cursor
}

test "a film changes sides at its monitor's next frame, and the others aren't written to" {
  bare = desk([film(), cursor(700, 400)])
  covered = desk([film(), window(600, 300, 400, 300), cursor(700, 400)])
  expect sides(bare) == [:above, :above] and sides(covered) == [:beneath, none, :above]

  var rig = started(bare)
  earlier = rig.simulator.writes
  rig.show(covered)
  expect rig.simulator.writes == earlier + 2 and rig.showing() == [false, true, true]
  rig.run(15)
  expect rig.simulator.images_at(0, 700, 400) == [1000, 5, 1]
  rig.run(1)
  expect rig.simulator.images_at(0, 700, 400) == [5, 1000, 1]
  expect rig.simulator.writes == earlier + 2 and rig.showing() == [true, true, true]
}

test "a film goes beneath if one that covers it does" {
  wanted = desk([film(), film(500, 300, address: 7), window(1500, 700, 400, 300)])
  expect sides(wanted) == [:beneath, :beneath, none]
  expect started(wanted).simulator.images_at(0, 600, 400) == [5, 7, 1000]
}

test "a layer that isn't solid needs overlays for what covers a film that covers it" {
  lowest = [window(50, 50, 200, 200, :moving(10)), film()]
  expect sides(desk(lowest + [window(1200, 700, 400, 300)])) == [:above, :above, :above]
  expect sides(desk(lowest + three_windows())) == [none, :beneath, none, none, none]
}

test "a film is hidden by one solid window that covers all of it, and by nothing less" {
  hidden = desk([film(), solid(window(100, 100, 1280, 720))])
  expect hidden.is_hidden(0, 0) and sides(hidden) == [none, none]

  covers: List<List<Layer>> = [
    [solid(window(100, 100, 1279, 720))],
    [window(100, 100, 1280, 720)],
    [solid(window(100, 100, 640, 720)), solid(window(740, 100, 640, 720))],
  ]
  for cover in covers {
    wanted = desk([film()] + cover)
    expect not wanted.is_hidden(0, 0)
    expect sides(wanted)[0] == :beneath and sides(wanted)[1..].all(side => side is none)
  }
}

test "a film may be hidden on one monitor and above on the next" {
  wanted = desk([film(1280, 100), solid(window(0, 0, 1920, 1080))])
  expect [0, 1, 2].map(id => wanted.is_hidden(id, 0)) == [true, false, false]
  expect [0, 1, 2].map(id => sides(wanted, id)) == [[none, none], [:above, none], [none, none]]
}

test "an overlay beneath counts toward the budget" {
  film = at_rate(game(), 30)
  var wanted = desk([film, window(0, 1800, 3840, 120), window(0, 2040, 3840, 120)], ultra_hd_60)
  expect [0, 1, 2].all(id => sides(wanted, id) == [none, none, none])

  wanted.layers[0].image.format = :yuyv
  expect sides(wanted) == [:beneath, none, none]
  var rig = started(wanted)
  made = rig.driver.check(wanted)
  expect total_drain(made) == 7168
  rig.run(35)
}

// The monitors would have to trade as in the earlier test, and the clip now covers part of the
// game.
test "a solid layer goes beneath while the one that covers it is left out to avoid a trade" {
  film = video(4000, 0)
  var rig = started(desk([film, video(2000, 0)]))
  clip = scaled(window(2300, 0, 50, 50, :moving(30), address: 3), 300, 300)
  wanted = desk([film, solid(window(2000, 0, 400, 400, :moving(60))), clip])
  rig.show(wanted)
  rig.run(3 * 17)
  expect rig.simulator.images_at(1, 400, 0) == [6, 1001]
  rig.show(wanted)
  rig.run(3 * 17)
  expect rig.simulator.images_at(1, 400, 0) == [1001, 6, 3]
}

fn backgrounds_read(wanted: Arrangement, hardware: Chip = sample_chip) -> List<Bool> {
  made = Driver(hardware).check(wanted)
  [0, 1, 2].map(id => made.reads_background(id))
}

fn total_drain(made: Plan) -> Int {
  [0, 1, 2].sum(id => made.streams(id).sum(stream => Int(stream.drain)))
}

test "a stretched film that fills its monitor is its only stream" {
  wanted = desk_4k([at_rate(stretched_film(), 30)])
  made = Driver(sample_chip).check(wanted)
  expect made.streams(0).map(stream => (stream.drain, stream.share.count_ones())) == [(512, 4)]
  expect started(wanted).simulator.images_at(0, 3839, 2159) == [5]
}

test "a game that overhangs only switches off the background of the monitor that it fills" {
  wanted = desk([game(960, 0, 3840, 1080)])
  expect [0, 1, 2].map(id => sides(wanted, id)) == [[:above], [:above], [none]]
  expect backgrounds_read(wanted) == [true, false, true]
}

test "games that only fill a monitor together leave its background on" {
  wanted = desk([game(0, 0, 960, 1080), game(960, 0, 960, 1080)])
  expect sides(wanted) == [:above, :above] and backgrounds_read(wanted) == [true, true, true]
}

test "a background stays on while a window over the film is drawn in it" {
  wanted = desk_4k([full_film(), window(600, 300, 400, 300)])
  expect sides(wanted) == [:beneath, none] and backgrounds_read(wanted) == [true, true, true]
  expect started(wanted).simulator.images_at(0, 700, 400) == [5, 1000]
}

test "a hidden window over the film doesn't keep the background on, unless a column of it shows" {
  x = each(100, 99)
  wanted = desk_4k([full_film(), window(x, 100, 400, 300), film(address: 7)])
  expect sides(wanted) == [:beneath, none, :above]
  expect backgrounds_read(wanted) == [x == 99, true, true]
  expect started(wanted).simulator.images_at(0, 100, 100)
    == if x == 99 { [5, 1000, 7] } else { [5, 7] }
}

test "a refusal still counts a background that would be off" {
  var rig = started(desk_4k([full_film()])), wanted = desk_4k([full_film()])
  earlier = rig.simulator.writes
  at_120 = Mode { ..ultra_hd_60, pixel_clock: 2 * ultra_hd_60.pixel_clock }
  wanted.monitors[0] = Monitor { mode: at_120, background: 1000 }
  expect rig.show(wanted) fails :over_budget(8192)
  expect rig.simulator.writes == earlier
}

fn game_and_cursor(layer: Layer = game()) -> Arrangement { desk_4k([layer, cursor(700, 400)]) }

test "a full-screen game is lifted, as it fits without its monitor's background" {
  hardware = Chip { ..sample_chip, can_show_beneath: each(true, false) }
  wanted = game_and_cursor()
  expect sides(wanted, 0, hardware) == [:above, :above]
  expect backgrounds_read(wanted, hardware) == [false, true, true]

  var rig = started(wanted, hardware)
  made = rig.driver.check(wanted)
  expect made.streams(0).map(stream => stream.drain) == [2048, 35] and total_drain(made) == 6179
  rig.run(35)
  expect rig.simulator.images_at(0, 700, 400) == [3, 1] and rig.simulator.images_at(0, 0, 0) == [3]
}

test "a game stays in the background if it isn't solid, misses a row or is still" {
  layer = each(Layer { ..game(), is_solid: false }, game(0, 1), Layer { ..game(), motion: :still })
  wanted = game_and_cursor(layer)
  expect sides(wanted) == [none, :above] and backgrounds_read(wanted) == [true, true, true]
}

test "a background comes on and goes off at its monitor's next frame, and the others aren't written to" {
  var rig = started(game_and_cursor())
  windowed = rig.driver.check(game_and_cursor(game(0, 0, 1920, 1080)))
  expect total_drain(windowed) == 7203
  rig.commit(windowed)
  expect rig.showing() == [false, true, true]
  rig.run(15)
  expect rig.simulator.images_at(0, 0, 0) == [3]
  rig.run(1)
  expect rig.simulator.images_at(0, 0, 0) == [1000, 3] and rig.showing() == [true, true, true]

  rig.show(game_and_cursor())
  expect rig.showing() == [false, true, true]
  rig.run(16)
  expect rig.simulator.images_at(0, 0, 0) == [1000, 3]
  rig.run(1)
  expect rig.simulator.images_at(0, 0, 0) == [3] and rig.showing() == [true, true, true]
  rig.run(17)
}

test "what a background saves goes to the layers that are tried later, and not to earlier ones" {
  (rate, side, drain) = each<(u16, Side?, Int)>((24, :above, 7168), (60, none, 5120))
  other = window(3840, 0, 3840, 2000, :moving(rate))
  wanted = desk_4k([full_film(), other])
  expect sides(wanted, 0) == [:above, none] and sides(wanted, 1) == [none, side]
  expect backgrounds_read(wanted) == [false, true, true]
  expect total_drain(Driver(sample_chip).check(wanted)) == drain
}

test "the blocks that a background saves count too" {
  hardware = Chip { ..sample_chip, blocks: 36 }
  expect sides(desk_4k([game()]), 0, hardware) == [:above]
}

test "a game keeps its saving if what covers it is lifted later" {
  wanted = desk_4k([game(), video(100, 100), cursor(700, 400)])
  expect sides(wanted) == [:above, :above, :above]
  expect backgrounds_read(wanted) == [false, true, true]
}

test "a still window over a game isn't lost, whether or not the chip can show overlays beneath" {
  hardware = Chip { ..sample_chip, can_show_beneath: each(true, false) }
  wanted = desk_4k([game(), window(600, 300, 400, 300), cursor(700, 400)])
  expect sides(wanted, 0, hardware) == [:above, :above, :above]
  expect backgrounds_read(wanted, hardware) == [false, true, true]
  expect started(wanted, hardware).simulator.images_at(0, 700, 400) == [3, 6, 1]
}

test "a game that can't be lifted doesn't cost another its saving" {
  wanted = desk_4k([game(), window(600, 300, 400, 300), game(3840), video(4000, 100)])
  expect sides(wanted, 0).all(side => side is none)
  expect sides(wanted, 1) == [none, none, :above, :above]
  expect backgrounds_read(wanted) == [true, false, true]
}

// Each game only fits together with the video that's over it.
test "of two games that can't both have their savings, the higher-ranked does" {
  hardware = Chip { ..sample_chip, overlays: List.filled(2, sample_chip.overlays[3]) }
  slower = at_rate(game(3840), 50)
  wanted = desk_4k([game(), video(100, 100), slower, video(4000, 100, 200)])
  expect backgrounds_read(wanted, hardware) == [false, true, true]
}

// The other layer is tried while the video still has to be drawn.
test "a background saves nothing until the last layer over its film is lifted" {
  hardware = Chip { ..sample_chip, overlays: List.filled(2, sample_chip.overlays[3]) }
  other = window(3840, 0, 3840, 2000, :moving(24))
  wanted = desk_4k([full_film(), video(100, 100), other])
  expect sides(wanted, 0, hardware) == [:above, :above, none]
  expect backgrounds_read(wanted, hardware) == [false, true, true]
}

test "a background waits to come on until another monitor has given back its bandwidth" {
  other = window(3840, 0, 3840, 2000, :moving(24))
  var rig = started(desk_4k([full_film(), other]))
  rig.show(desk_4k([]))
  rig.run(17)
  expect rig.showing() == [false, true, true] and rig.simulator.images_at(0, 0, 0) == [5]
  rig.run(17)
  expect rig.showing() == [true, true, true] and rig.simulator.images_at(0, 0, 0) == [1000]
}

// The layers that have an overlay on any monitor.
fn lifted_by(made: Plan, wanted: Arrangement) -> List<Int> {
  var lifted = List<Int>()
  for at in 0..wanted.layers.size {
    if [0, 1, 2].any(id => made.overlay_of(id, at) is not none) { lifted.push(at) }
  }

  lifted
}

test "a change in a film's rate doesn't rewrite the next monitor" {
  var wanted = desk_4k([
    stretched_film(),
    window(4040, 700, 200, 100, :moving(24)),
    window(3840, 0, 3840, 2000, :moving(60)),
    cursor(700, 400),
  ])

  var rig = started(wanted)
  expect lifted_by(rig.driver.check(wanted), wanted) == [0, 1, 2, 3]
  earlier = rig.simulator.writes
  wanted.layers[0].motion = :moving(60)
  rig.show(wanted)
  expect rig.simulator.writes == earlier
}

// The layers that a new driver lifts, the monitors whose backgrounds are off, and the total drain.
fn outcome(wanted: Arrangement, hardware: Chip = sample_chip) -> (List<Int>, List<Int>, Int) {
  made = Driver(hardware).check(wanted)
  (
    lifted_by(made, wanted),
    [0, 1, 2].filter(id => not made.reads_background(id)),
    total_drain(made),
  )
}

test "a film that fits doesn't lose its overlay to a video that gets none" {
  motion = each<Motion>(:moving(60), :still)
  wanted = desk_4k([
    stretched_film(),
    window(100, 700, 200, 100, :moving(60)),
    solid(window(3840, 0, 2560, 2000, :moving(60))),
    window(7680, 0, 1920, 1080, motion, :yuyv),
    cursor(700, 400),
  ])

  expect outcome(wanted) == ([0, 1, 2, 4], [0], 6116)
}

fn notice(y: Int) -> Layer { window(3400, y, 400, 100) }

test "a still notice is lifted for a game's sake, if the game doesn't fit otherwise" {
  wanted = desk_4k([game(), notice(40), cursor(700, 400)])
  expect outcome(wanted) == ([0, 1, 2], [0], 6393) and sides(wanted) == [:above, :above, :above]
}

test "nothing is lifted for a game's sake unless all that's over it fits" {
  wanted = desk_4k([game(), notice(40), notice(160), notice(280), cursor(700, 400)])
  expect outcome(wanted) == ([4], [], 6179)
}

test "a still notice isn't lifted if the game fits beneath it" {
  wanted = desk([game(0, 0, 1920, 1080), window(1500, 40, 400, 100), cursor(700, 400)])
  expect outcome(wanted) == ([0, 2], [], 2094) and sides(wanted) == [:beneath, none, :above]
}

test "a counter over a game is lifted at the game's rank, ahead of a busier video" {
  wanted = desk_4k([
    game(),
    window(100, 100, 200, 100, :moving(1)),
    window(3840, 0, 640, 360, :moving(30), :yuyv),
    window(7680, 0, 640, 360, :moving(30), :yuyv),
    cursor(700, 400),
  ])

  expect outcome(wanted) == ([0, 1, 3, 4], [0], 6457)
}

test "of two games that each need what's over them, the higher-ranked is lifted" {
  wanted = desk_4k([
    at_rate(game(), 30),
    window(0, 1900, 2560, 200, :moving(30)),
    game(3840),
    window(4000, 100, 800, 600),
  ])

  expect outcome(wanted) == ([1, 2, 3], [1], 7937)
}

test "a film and a cursor that only fit together are both lifted" {
  tight = Chip { ..sample_chip, budget: 6150 }
  expect outcome(game_and_cursor(full_film()), tight) == ([0, 1], [0], 5155)
}

test "a window over a film fits, as lifting it switches the background off" {
  wanted = desk_4k([full_film(), window(0, 0, 3840, 2000, :moving(24))])
  expect outcome(wanted) == ([0, 1], [0], 7168)
}

test "a window opens at a fast monitor's next frame, while a slow one is letting go of a video" {
  (opened, overlay) = each(
    (window(2000, 100, 800, 600, :moving(144)), 1),
    (window(2000, 100, 1280, 720, :moving(144), :yuyv), 3),
  )
  var rig =
    started(mixed_desk(1, [window(100, 100, 1280, 720, :moving(24), :yuyv), cursor(2500, 900)]))
  rig.show(mixed_desk(1, [cursor(2500, 900)]))
  rig.run(1)
  expect rig.showing() == [false, true, true]

  made = rig.driver.check(mixed_desk(1, [opened, cursor(2500, 900)]))
  earlier = rig.simulator.writes
  rig.commit(made)
  expect rig.simulator.writes > earlier and made.overlay_of(1, 0) == overlay
  rig.run(7)
  expect rig.showing() == [false, true, true] and rig.simulator.images_at(1, 80, 100) == [1001, 6]
  rig.run(1)
  expect rig.show(mixed_desk(1, [opened, cursor(2510, 900)])) succeeds
}

// The window's new monitor needs overlay 1 from the cursor's, which would need overlay 0 in return.
test "a plan that avoids a trade keeps the cursor, and the next lifts everything" {
  (film, small) = (full_film(), window(7680, 0, 640, 360, :moving(30), :yuyv))
  var rig =
    started(desk_4k([film, window(3840, 0, 3840, 2000, :moving(24)), small, cursor(700, 400)]))
  wanted = desk_4k([film, window(0, 0, 3840, 2000, :moving(24)), small, cursor(4540, 400)])
  first = rig.driver.check(wanted)
  expect lifted_by(first, wanted) == [0, 2, 3]
  rig.commit(first)
  rig.run(3 * 17)
  expect rig.showing() == [true, true, true]

  second = rig.driver.check(wanted)
  expect lifted_by(second, wanted) == [0, 1, 2, 3] and total_drain(second) == 7374
  rig.commit(second)
  rig.run(3 * 17)
  expect rig.showing() == [true, true, true]
}

// The cursor's monitor only holds overlay 3. If the cursor had it, the film couldn't switch until
// that monitor had, which needs the bandwidth that the film saves.
test "a plan that avoids a trade leaves out a cursor that would keep the next from lifting everything" {
  large = window(3840, 0, 3840, 2000, :moving(1))
  var stretched = stretched_film()
  stretched.area.x = 7680
  var rig = started(desk_4k([
    stretched,
    window(8000, 100, 400, 300, :moving(144)),
    large,
    cursor(8400, 400),
  ]))
  wanted = desk_4k([full_film(), large, cursor(4540, 400)])
  steps: List<List<Int>> = [[0], [0, 1, 2]]
  for lifted in steps {
    made = rig.driver.check(wanted)
    expect lifted_by(made, wanted) == lifted
    rig.commit(made)
    rig.run(3 * 17)
    expect rig.showing() == [true, true, true]
  }
}

test "of several reasons to refuse, the budget comes first, then the queue, and then the blanking" {
  var wanted = desk([])
  for id in [1, 2] {
    if edit wanted.monitors[id] is some(monitor) { monitor.mode.total_height = 1082 }
  }

  expect Driver(Chip { ..sample_chip, budget: 1556, blocks: 11 }).check(wanted) fails :over_budget(
    1557
  )
  expect Driver(Chip { ..sample_chip, budget: 1557, blocks: 11 })
    .check(wanted) fails :queue_too_small(12)
  expect Driver(Chip { ..sample_chip, budget: 1557, blocks: 12 })
    .check(wanted) fails :blanking_too_short(1)
}

test "on monitors that mirror each other, a tie goes to the first" {
  var wanted = desk([window(100, 100, 1280, 720, :moving(30), :yuyv), cursor(700, 400)])
  for edit slot in wanted.monitors {
    if edit slot is some(monitor) { monitor.x = 0 }
  }

  made = Driver(sample_chip).check(wanted)
  expect [0, 1, 2].map(id => made.overlay_of(id, 1)) == [0, 1, 2]
  expect [0, 1, 2].map(id => made.overlay_of(id, 0)) == [3, none, none]
  expect total_drain(made) == 1784
}

test "a hidden window over a game gets no overlay, and holds the game beneath" {
  wanted = desk_4k([game(), window(3450, 60, 200, 50), solid(notice(40)), cursor(700, 400)])
  expect wanted.is_hidden(0, 1) and sides(wanted) == [:beneath, none, :above, :above]
  expect outcome(wanted) == ([0, 2, 3], [0], 6393)
}

test "a cursor that moves over the edge also gets a new drain and threshold" {
  var rig = started(desk([cursor(0, 400)]))
  expect rig.driver.check(desk([cursor(0, 400)])).streams(0)[1].drain == 18
  earlier = Registers.write.calls.size
  rig.show(desk([cursor(-32, 400)]))
  expect Registers.write.calls[earlier..].map(call => (call.args.address, call.args.value)) == [
    (PlaneRegister.position.of(0), 400 * 0x1_0000 + 0xffe0),
    (PlaneRegister.drain.of(0), 9),
    (PlaneRegister.threshold.of(0), 189),
    (MonitorRegister.update.of(0), 1),
  ]
}

test "a plan isn't stale after a commit that leaves what each monitor holds as it was" {
  var rig = started(desk([cursor(700, 400)]))
  plans = [rig.driver.check(desk([cursor(710, 400)])), rig.driver.check(desk([cursor(720, 400)]))]
  for made in plans {
    earlier = rig.simulator.writes
    expect rig.commit(made) succeeds
    rig.run(17)
    expect rig.simulator.writes == earlier + 2 and rig.showing() == [true, true, true]
  }
}

test "a commit only overtakes one that's waiting if it can be written at once" {
  var rig = started(desk([video(2000, 0, 1000)]))
  expect rig.driver.check(desk([video(2000, 0, 1000)])).overlay_of(1, 0) == 3
  expect rig.monitors_written_for(desk([video(0, 0, 1000)])) == [1]

  earlier = rig.simulator.writes
  expect rig.show(desk([video(4000, 0, 1000)])) fails :busy
  expect rig.simulator.writes == earlier

  expect rig.monitors_written_for(desk([video(0, 0, 1000), cursor(4000, 400)])) == [2]
  rig.run(2 * 17)
  expect rig.showing() == [true, true, true]
  expect rig.simulator.images_at(0, 0, 0) == [1000, 2]
  expect rig.simulator.images_at(1, 80, 0) == [1001]
  expect rig.simulator.images_at(2, 160, 400) == [1002, 1]
}

// Shows an arrangement, and lists the monitors that were told to update by the commit itself.
fn Rig.monitors_written_for(edit self, wanted: Arrangement) -> List<Int> {
  earlier = Registers.write.calls.size
  @show(wanted)
  addresses = Registers.write.calls[earlier..].map(call => call.args.address)
  [0, 1, 2].filter(id => addresses.has(MonitorRegister.update.of(id)))
}
