import random
import ../driver/queue { Demand }
import ../driver/setup { Setup }
import ../driver/writer { Writer }
import ../registers { Registers, register_count }
import ../samples { sample_chip }

// Latches one overlay above a background, and gives it the driver's rate.
fn latched(mode: Mode, image: Image, area: Area) -> Scanout {
  screen = Area { x: 0, y: 0, width: mode.width, height: mode.height }
  visible = area.intersection(screen) else panic("the overlay is on the monitor")
  demand = Demand { drain: queue.drain_rate(mode, image, area, visible), threshold: 0, blocks: 0 }
  var setup = Setup(mode), writer = Writer(), registers = [u32(0); register_count]
  setup.add(background_plane(0), image, screen, demand, 0)
  setup.add(0, image, area, demand, 0)
  writer.load(0, setup)
  for call in Registers.write.calls { registers[call.args.address] = call.args.value }
  decode(sample_chip, registers, 0) else panic("the registers make sense")
}

// The proof that no queue runs dry assumes this, and a queue's spare block would hide a small slip.
test "a monitor takes nothing while it's blank, and then never more than the drain rate" (
  seed: u64,
) {
  var rng = random.new(seed)
  (width, height) = (rng.between(1, 40), rng.between(1, 20))
  mode = Mode {
    width,
    height,
    total_width: width + rng.below(3),
    total_height: height + rng.below(5),
    pixel_clock: rng.between(500, 60_000),
  }

  format = Format.all[rng.below(3)]
  image = Image { address: 0, width: rng.between(1, 40), height: rng.between(1, 40), format }
  var area = Area { x: 0, y: 0, width: rng.between(1, 40), height: rng.between(1, 40) }
  (area.x, area.y) =
    (rng.between(1 - area.width, width - 1), rng.between(1 - area.height, height - 1))

  var scanout = latched(mode, image, area)
  while scanout.beam < scanout.frame_length() {
    earlier = scanout.planes[1].used
    _ = scanout.tick(false)
    is_blank = scanout.beam <= (mode.total_height - height) * mode.total_width * 1000
    expect scanout.planes[1].used - earlier <= if is_blank { 0 } else { scanout.planes[1].drain }
  }
}

test "a monitor reads each pixel of an image once in a frame, however it's scaled" {
  mode = Mode { width: 30, height: 20, total_width: 32, total_height: 24, pixel_clock: 7000 }
  area = Area { x: 3, y: 2, width: each(4, 9, 25), height: each(3, 7, 18) }
  var scanout = latched(mode, Image { address: 0, width: 9, height: 7 }, area)
  while scanout.beam < scanout.frame_length() { _ = scanout.tick(false) }
  expect scanout.planes[1].used == 9 * 7 * 4
}
