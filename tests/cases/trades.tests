// What's lifted when two monitors would each need what the other holds.

import ../../helpers {
  cursor, desk, desk_4k, full_film, scaled, solid, stretched_film, video, window,
}
import ../support/outcomes { lifted_by, total_drain }
import ../support/rig { started }

// The clip needs overlay 3, which the film can only give up for the game's. The game could use the
// idle one, but then its monitor and the film's would have to trade.
test "a video that's left out to avoid a trade gets its overlay at the next check" {
  film = video(4000, 0)
  var rig = started(desk([film, video(2000, 0)]))
  clip = scaled(window(3000, 0, 50, 50, :moving(30), address: 3), 300, 300)
  wanted = desk([film, window(2000, 0, 400, 400, :moving(60)), clip])
  for _ in 0..2 {
    rig.show(wanted)
    rig.run(3 * 17)
    expect rig.simulator.images_at(1, 80, 0) == [1001, 6]
    expect rig.simulator.images_at(2, 160, 0) == [1002, 2]
  }

  expect rig.simulator.images_at(1, 1080, 0) == [1001, 3]
}

// The monitors would have to trade as in the test above, and the clip now covers part of the
// game.
test "a solid layer goes beneath while the one that covers it is left out to avoid a trade" {
  film = video(4000, 0)
  var rig = started(desk([film, video(2000, 0)]))
  clip = scaled(window(2300, 0, 50, 50, :moving(30), address: 3), 300, 300)
  wanted = desk([film, solid(window(2000, 0, 400, 400, :moving(60))), clip])
  rig.show(wanted)
  rig.run(3 * 17)
  expect rig.simulator.images_at(1, 400, 0) == [6, 1001]
  rig.show(wanted)
  rig.run(3 * 17)
  expect rig.simulator.images_at(1, 400, 0) == [1001, 6, 3]
}

// The window's new monitor needs overlay 1 from the cursor's, which would need overlay 0 in return.
test "a plan that avoids a trade keeps the cursor, and the next lifts everything" {
  (film, small) = (full_film(), window(7680, 0, 640, 360, :moving(30), :yuyv))
  var rig =
    started(desk_4k([film, window(3840, 0, 3840, 2000, :moving(24)), small, cursor(700, 400)]))
  wanted = desk_4k([film, window(0, 0, 3840, 2000, :moving(24)), small, cursor(4540, 400)])
  first = rig.driver.check(wanted)
  expect lifted_by(first, wanted) == [0, 2, 3]
  rig.commit(first)
  rig.run(3 * 17)
  expect rig.showing() == [true, true, true]

  second = rig.driver.check(wanted)
  expect lifted_by(second, wanted) == [0, 1, 2, 3] and total_drain(second) == 7374
  rig.commit(second)
  rig.run(3 * 17)
  expect rig.showing() == [true, true, true]
}

// The cursor's monitor only holds overlay 3. If the cursor had it, the film couldn't switch until
// that monitor had, which needs the bandwidth that the film saves.
test "a plan that avoids a trade leaves out a cursor that would keep the next from lifting everything" {
  large = window(3840, 0, 3840, 2000, :moving(1))
  var stretched = stretched_film()
  stretched.area.x = 7680
  var rig = started(desk_4k([
    stretched,
    window(8000, 100, 400, 300, :moving(144)),
    large,
    cursor(8400, 400),
  ]))
  wanted = desk_4k([full_film(), large, cursor(4540, 400)])
  steps: List<List<Int>> = [[0], [0, 1, 2]]
  for lifted in steps {
    made = rig.driver.check(wanted)
    expect lifted_by(made, wanted) == lifted
    rig.commit(made)
    rig.run(3 * 17)
    expect rig.showing() == [true, true, true]
  }
}
