import ../helpers { cursor, desk, video, window }
import ../model/arrangement { Layer }
import ../samples { sample_chip }

fn ranking(layers: List<Layer>) -> List<(MonitorId, Size)> {
  Shortlist(sample_chip, desk(layers)).best_first().map(each => (each.monitor, each.layer))
}

test "a cursor comes first, then the busiest layer, and the upper one wins a tie" {
  layers = [cursor(0, 0), video(0, 0), window(0, 0, 300, 300, :moving(60)), video(2000, 0)]
  expect ranking(layers) == [(0, 0), (0, 2), (1, 3), (0, 1)]
}

test "a layer that spans two monitors is ranked on each by its part there" {
  expect ranking([video(1820, 0), video(0, 0, 300)]) == [(1, 0), (0, 1), (0, 0)]
}

test "layers that are still, out of sight or beyond every overlay aren't ranked" {
  layers = [window(0, 0), window(0, 0, 9, 9, :moving(0)), cursor(0, 1080), video(0, 0, 99)]
  expect ranking(layers).is_empty()
}

test "the 64 busiest are kept, wherever they are in the stack" {
  sides = List.filled_by(200, at => 1 + at * 37 % 200)
  layers = sides.map(side => window(0, 0, side, side, :moving(60)))
  expect ranking(layers).map(((_, at)) => layers[at].area.width) == List.filled_by(64, i => 200 - i)
}
