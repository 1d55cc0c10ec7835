import ../samples { sample_chip }

const small = Chip { ..sample_chip, blocks: 12, budget: 300 }

// Each monitor has a third of the memory and the budget, and the first two have an overlay each.
const thirds: Footprints = [
  Footprint { blocks: 0x00f, planes: 0b01, bandwidth: 100 },
  Footprint { blocks: 0x0f0, planes: 0b10, bandwidth: 100 },
  Footprint { blocks: 0xf00, planes: 0b00, bandwidth: 100 },
]

fn needs_of(blocks: [Int; 3], bandwidth: [Int; 3] = [100; 3]) -> Needs {
  var needs = [Need {}; 3]
  for at, edit need in needs { need = Need { blocks: blocks[at], bandwidth: bandwidth[at] } }
  needs
}

test "a monitor that grows goes after the one that shrinks" {
  needs = needs_of([6, 4, 2])
  expect find(small, thirds, needs, [])?.order == [1, 2, 0]
  expect divide_blocks(small, thirds, needs, [1, 2, 0], nothing_lingers) == [0xc0f, 0x0f0, 0x300]
  expect find(small, thirds, needs_of([4, 4, 4], [101, 99, 100]), [])?.order == [1, 0, 2]
}

test "idle blocks are used before another monitor's" {
  roomy = Chip { ..small, blocks: 13 }
  expect divide_blocks(roomy, thirds, needs_of([2, 5, 5]), [0, 1, 2], nothing_lingers)
    == [0x003, 0x10f0, 0xf04]
}

test "there's no order if each of two monitors needs what the other has" {
  expect find(small, thirds, needs_of([5, 3, 4], [99, 101, 100]), []) is none
  trade = [Request { monitor: 0, able: 0b10 }, Request { monitor: 1, able: 0b01 }]
  expect find(small, thirds, needs_of([4, 4, 4]), trade) is none
}

test "a layer prefers its monitor's overlay, then an idle one, and waits for another's last" {
  (able, overlay) = each((u8(0b111), 1), (u8(0b101), 2), (u8(0b001), 0))
  found =
    find(small, thirds, needs_of([4, 4, 4]), [Request { monitor: 1, able }]) else panic("none")
  expect found.overlays[0] == overlay
}

test "a monitor that takes an overlay goes after the one that had it" {
  requests = [Request { monitor: 0, able: 0b10 }]
  expect find(small, thirds, needs_of([4, 4, 4]), requests)?.order == [1, 0, 2]
}

test "what lingers is only handed out after what's idle" {
  var held = thirds
  held[2] = held[2].either(Footprint { blocks: 0x1000, planes: 0b100 })
  lingering = Lingering(thirds, held)
  expect lingering == Lingering { overlays: 0b100, blocks: 0x1000 }

  (able, overlay) = each((u8(0b1100), 3), (u8(0b0101), 2))
  requests = [Request { monitor: 1, able }]
  expect hand_out_overlays(thirds, requests, [0, 1, 2], lingering).map(all => all[0]) == overlay

  roomy = Chip { ..small, blocks: 14 }
  expect divide_blocks(roomy, thirds, needs_of([2, 5, 5]), [0, 1, 2], lingering)
    == [0x003, 0x20f0, 0x1f00]
}
