import ../helpers { desk, solid, window }

const square = Area { x: 0, y: 0, width: 10, height: 10 }

test "areas that only touch don't overlap" {
  (x, y) = each((10, 0), (-10, 0), (0, 10), (0, -10))
  expect square.intersection(Area { ..square, x, y }) is none
}

test "areas may share a single pixel" {
  corner = square.intersection(Area { ..square, x: -9, y: 9 })
  expect corner == Area { x: 0, y: 9, width: 1, height: 1 }
}

test "a layer is hidden by a solid one of its own size, but not if a row or a column shows" {
  (x, y) = (each(99..=101), each(99..=101))
  expect desk([window(100, 100), solid(window(x, y))]).is_hidden(0, 0) == (x == 100 and y == 100)
}

test "a layer isn't hidden by itself, by a lower one, or by one that isn't marked solid" {
  wanted = desk([solid(window(0, 0)), solid(window(0, 0, 10, 10)), window(0, 0)])
  expect not wanted.is_hidden(0, each(0..3))
}

test "a layer is only hidden where it has a part" {
  var wanted = desk([window(-200, 0), solid(window(0, 0, 5000, 5000))])
  expect [0, 1, 2].map(monitor => wanted.is_hidden(monitor, 0)) == [true, false, false]
  expect not wanted.is_hidden(0, 2)
  wanted.monitors[0] = none
  expect not wanted.is_hidden(0, 0)
}
