import ../model/arrangement { Area, Image }
import ../samples { full_hd_60 }
import ./queue { Demand }

fn video_at(x: Int) -> Setup {
  screen = Area { x: 0, y: 0, width: 1920, height: 1080 }
  background = Image { address: 0xa000, width: 1920, height: 1080 }
  video = Image { address: 0xb000, width: 16, height: 32, format: :yuyv }
  demand = Demand { drain: 5, threshold: 7, blocks: 2 }
  var setup = Setup(full_hd_60)
  setup.add(9, background, screen, demand, 0xf << 29)
  setup.add(2, video, Area { x, y: 3, width: 64, height: 48 }, demand, 0xf << 29)
  setup
}

fn writes() -> List<(Address, u32)> {
  Registers.write.calls.map(call => (call.args.address, call.args.value))
}

test "a setup is written to its planes and its monitor, and the update comes last" {
  var writer = Writer()
  writer.load(1, video_at(-2))
  expect writes() == [
    (208, 0xa000),
    (210, 0x0438_0780),
    (212, 0x0438_0780),
    (213, 5),
    (214, 7),
    (215, 0x6000_0000),
    (96, 0xb000),
    (97, 2),
    (98, 0x0020_0010),
    (99, 0x0003_fffe),
    (100, 0x0030_0040),
    (101, 5),
    (102, 7),
    (103, 0x8000_0000),
    (104, 1),
    (19, 3),
    (16, 148_500),
    (17, 0x0438_0780),
    (18, 0x0465_0898),
    (20, 1),
  ]
}

test "only what changes is written again" {
  var writer = Writer()
  writer.load(1, video_at(-2))
  earlier = writes().size
  writer.load(1, video_at(5))
  expect writes()[earlier..] == [(99, 0x0003_0005), (20, 1)]
}
