const square = Area { x: 0, y: 0, width: 10, height: 10 }

test "areas that only touch don't overlap" {
  (x, y) = each((10, 0), (-10, 0), (0, 10), (0, -10))
  expect square.intersection(Area { ..square, x, y }) is none
}

test "areas may share a single pixel" {
  corner = square.intersection(Area { ..square, x: -9, y: 9 })
  expect corner == Area { x: 0, y: 9, width: 1, height: 1 }
}
