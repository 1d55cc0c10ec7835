// When README.md's rule calls for a background to be redrawn.

import ../../helpers { cursor, desk, film, solid, window }
import ../../planes { Driver, Layer }
import ../../samples { sample_chip }
import ../support/scenes { Scene }

// The first monitor of a desk, on a new driver.
fn scene_of(take layers: List<Layer>) -> Scene {
  wanted = desk(layers)
  Scene { plan: Driver(sample_chip).check(wanted), wanted, id: 0 }
}

test "raising a film that's beneath over a window calls for a redraw, and its next image doesn't" {
  editor = solid(window(50, 50, 400, 300, address: 3))
  caption = window(300, 700, 880, 60, address: 4)
  before = scene_of([film(address: 1), editor, caption])
  after = scene_of([editor, film(address: 1), caption])
  expect before.plan.side_of(0, 0) == :beneath and after.plan.side_of(0, 1) == :beneath
  expect before.background_at(200, 200) == [editor]
  expect after.background_at(200, 200) == []
  expect after.needs_redraw(before)
  expect not scene_of([editor, film(address: 5), caption]).needs_redraw(after)
}

test "moving a solid cursor off an icon calls for a redraw, and moving it further doesn't" {
  icon = window(710, 410, 32, 32)
  over = scene_of([icon, solid(cursor(700, 400))])
  off = scene_of([icon, solid(cursor(800, 400))])
  further = scene_of([icon, solid(cursor(810, 400))])
  expect over.places() == [(none, true), (:above, false)]
  expect off.places() == [(none, false), (:above, false)]
  expect off.needs_redraw(over) and not further.needs_redraw(off)
}
