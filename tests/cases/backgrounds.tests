// When a monitor's background is off.

import ../../helpers { at_rate, desk, desk_4k, film, full_film, game, stretched_film, window }
import ../../planes { Driver }
import ../../samples { sample_chip }
import ../support/outcomes { backgrounds_read, sides }
import ../support/rig { started }

test "a stretched film that fills its monitor is its only stream" {
  wanted = desk_4k([at_rate(stretched_film(), 30)])
  made = Driver(sample_chip).check(wanted)
  expect made.streams(0).map(stream => (stream.drain, stream.share.count_ones())) == [(512, 4)]
  expect started(wanted).simulator.images_at(0, 3839, 2159) == [5]
}

test "a game that overhangs only switches off the background of the monitor that it fills" {
  wanted = desk([game(960, 0, 3840, 1080)])
  expect [0, 1, 2].map(id => sides(wanted, id)) == [[:above], [:above], [none]]
  expect backgrounds_read(wanted) == [true, false, true]
}

test "games that only fill a monitor together leave its background on" {
  wanted = desk([game(0, 0, 960, 1080), game(960, 0, 960, 1080)])
  expect sides(wanted) == [:above, :above] and backgrounds_read(wanted) == [true, true, true]
}

test "a background stays on while a window over the film is drawn in it" {
  wanted = desk_4k([full_film(), window(600, 300, 400, 300)])
  expect sides(wanted) == [:beneath, none] and backgrounds_read(wanted) == [true, true, true]
  expect started(wanted).simulator.images_at(0, 700, 400) == [5, 1000]
}

test "a hidden window over the film doesn't keep the background on, unless a column of it shows" {
  x = each(100, 99)
  wanted = desk_4k([full_film(), window(x, 100, 400, 300), film(address: 7)])
  expect sides(wanted) == [:beneath, none, :above]
  expect backgrounds_read(wanted) == [x == 99, true, true]
  expect started(wanted).simulator.images_at(0, 100, 100)
    == if x == 99 { [5, 1000, 7] } else { [5, 7] }
}
