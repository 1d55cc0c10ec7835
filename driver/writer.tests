import ../hardware/scanout
import ../model/arrangement { Area, Extent, Image, Mode }
import ../samples { full_hd_60, sample_chip }
import ./queue { Demand }

fn video_at(x: Int, is_beneath: Bool = false, reads_background: Bool = true) -> Setup {
  screen = Area { x: 0, y: 0, width: 1920, height: 1080 }
  background = Image { address: 0xa000, width: 1920, height: 1080 }
  video = Image { address: 0xb000, width: 16, height: 32, format: :yuyv }
  demand = Demand { drain: 5, threshold: 7, blocks: 2 }
  var setup = Setup(full_hd_60)
  if reads_background { setup.add(9, background, screen, demand, 0x3 << 29) }
  setup.add(2, video, Area { x, y: 3, width: 64, height: 48 }, demand, 0x3 << 31, is_beneath)
  setup
}

fn writes() -> List<(Address, u32)> {
  Registers.write.calls.map(call => (call.args.address, call.args.value))
}

test "a setup is written to its planes and its monitor, and the update comes last" {
  var writer = Writer()
  writer.load(1, video_at(-2))
  expect writes() == [
    (208, 0xa000),
    (210, 0x0438_0780),
    (212, 0x0438_0780),
    (213, 5),
    (214, 7),
    (215, 0x6000_0000),
    (96, 0xb000),
    (97, 2),
    (98, 0x0020_0010),
    (99, 0x0003_fffe),
    (100, 0x0030_0040),
    (101, 5),
    (102, 7),
    (103, 0x8000_0000),
    (104, 1),
    (19, 3),
    (16, 148_500),
    (17, 0x0438_0780),
    (18, 0x0465_0898),
    (20, 1),
  ]
}

test "only what changes is written again" {
  var writer = Writer()
  writer.load(1, video_at(-2))
  earlier = writes().size
  writer.load(1, video_at(5))
  expect writes()[earlier..] == [(99, 0x0003_0005), (20, 1)]
}

test "a change of side is one register and the update" {
  var writer = Writer()
  writer.load(1, video_at(0))
  earlier = writes().size
  writer.load(1, video_at(0, is_beneath: true))
  writer.load(1, video_at(0))
  expect writes()[earlier..] == [(105, 1), (20, 1), (105, 0), (20, 1)]
}

test "switching a background off or on is one register and the update" {
  var writer = Writer()
  writer.load(1, video_at(0))
  earlier = writes().size
  writer.load(1, video_at(0, reads_background: false))
  writer.load(1, video_at(0))
  expect writes()[earlier..] == [(21, 1), (20, 1), (21, 0), (20, 1)]
}

// A layer that's on a monitor starts less than its own size before the monitor's corner.
type Offset = Int where -16_384 < it < 16_384

// Loads one overlay, with or without a background, and expects the simulated chip to read it back.
fn read_back(mode: Mode, image: Image, area: Area, demand: Demand, pool: u64) {
  screen = Area { x: 0, y: 0, width: mode.width, height: mode.height }
  var setup = Setup(mode), writer = Writer(), registers = [u32(0); register_count]
  background = Image { ..image, address: ~image.address }
  if each(true, false) { setup.add(10, background, screen, demand, pool) }
  setup.add(3, image, area, demand, pool, is_beneath: each(false, true))
  writer.load(2, setup)
  for (address, value) in writes() { registers[address] = value }

  latched = scanout.decode(sample_chip, registers, 2) else panic("the registers make no sense")
  expect latched.mode == mode
  expect latched.planes.map(found => Stream {
    plane: found.id,
    image: found.image,
    area: found.area,
    drain: found.drain,
    threshold: found.fifo.threshold,
    share: found.share,
    is_beneath: found.is_beneath,
  }) == setup.streams()
}

test "the chip reads back the largest values, and a layer that's nearly all off a corner" {
  side = 16_384
  mode = Mode {
    width: side,
    height: side,
    total_width: 65_535,
    total_height: 65_535,
    pixel_clock: 16_777_215,
  }

  image = Image { address: 0xffff_ffff, width: side, height: side, format: :rgb565 }
  area = Area {
    x: each(1 - side, side - 1),
    y: each(1 - side, side - 1),
    width: side,
    height: side,
  }

  read_back(
    mode,
    image,
    area,
    Demand { drain: 0x7fff_ffff, threshold: 0xffff_ffff, blocks: 32 },
    u64.max_value(),
  )
}

test "the chip reads back any setup" (
  mode: Mode,
  image: Image,
  x: Offset,
  y: Offset,
  size: (Extent, Extent),
  drain: u32,
  threshold: u32,
  pool: u64,
) {
  // The layer is moved as little as it takes to have a pixel on the monitor.
  (width, height) = size
  area = Area {
    x: x.clamp(1 - width, mode.width - 1),
    y: y.clamp(1 - height, mode.height - 1),
    width,
    height,
  }

  read_back(
    mode,
    image,
    area,
    Demand { drain: drain / 2, threshold, blocks: pool.count_ones() / 2 },
    pool,
  )
}
