import ../helpers { cursor, desk, solid, video, window }
import ../model/arrangement { Layer }
import ../samples { sample_chip }
import ./changeover { Need }
import ./setup { Footprint }

// Lists the monitor, the layer and the overlay of each pick, on a chip that starts idle.
fn lifted(layers: List<Layer>, hardware: Chip = sample_chip) -> List<(Int, Int, Int)> {
  background = Need { blocks: 4, bandwidth: 519 }
  selection =
    select(hardware, [Footprint {}; 3], desk(layers), [background; 3], changeover.nothing_lingers)
  var found = List<(Int, Int, Int)>()
  for at, pick in selection.picks() {
    found.push((pick.monitor, pick.layer, selection.changeover.overlays[at]))
  }

  found
}

test "a cursor and a video get overlays, and the window beneath them doesn't" {
  expect lifted([window(0, 0), video(50, 50), cursor(99, 99)]) == [(0, 2, 0), (0, 1, 2)]
}

test "a window that covers a video is lifted with it, and so is one that covers that window" {
  layers = [video(0, 0), window(399, 0), window(0, 400), window(798, 0)]
  expect lifted(layers) == [(0, 0, 3), (0, 1, 2), (0, 3, 1)]
}

test "a video stays in the background if what covers it can't be lifted" {
  expect lifted([video(0, 0), window(100, 100, 5000, 5000), video(2000, 0, 200)]) == [(1, 2, 2)]
  expect lifted([video(0, 0)] + List.filled(4, window(0, 0, 10, 10))).is_empty()
}

test "a window only holds a video back on the monitor where they overlap" {
  expect lifted([video(1720, 0), window(1920, 0, 5000, 5000)]) == [(0, 0, 2)]
}

test "a layer gives up the overlay that scales to one that needs it" {
  scaler_first = Chip { ..sample_chip, overlays: sample_chip.overlays.reversed()[..3] }
  layers = [video(0, 0, 100), window(2000, 0, 400, 400, :moving(60)), video(4000, 0)]
  expect lifted(layers, scaler_first) == [(1, 1, 2), (2, 2, 1), (0, 0, 0)]
}

test "a video is left out when it's one block or one byte too much" {
  layers = [video(0, 0), cursor(2000, 0)]
  both = [(1, 1, 0), (0, 0, 2)]
  expect lifted(layers, Chip { ..sample_chip, blocks: 16, budget: 1602 }) == both
  expect lifted(layers, Chip { ..sample_chip, blocks: 15 }) == [(1, 1, 0)]
  expect lifted(layers, Chip { ..sample_chip, budget: 1601 }) == [(1, 1, 0)]
}

test "a hidden layer isn't tried, but may be lifted for another's sake" {
  hidden = [video(300, 0), solid(window(300, 0))]
  expect lifted(hidden).is_empty()
  expect lifted([window(0, 0, 400, 400, :moving(1))] + hidden) == [(0, 0, 3), (0, 1, 2), (0, 2, 1)]
}

test "loans start with the lowest overlay, and have no more overlays than there are borrowers" {
  var loans = List<u8>()
  while next_loan(loans.last() else 0, [0b1010, 0, 0b1000_0000, 0, 0, 0, 0, 0]) is some(loan) {
    loans.push(loan)
  }

  expect loans == [0b10, 0b1000, 0b1010, 0b1000_0000, 0b1000_0010, 0b1000_1000]
  expect next_loan(0, [0; 8]) is none
}
