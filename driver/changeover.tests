import ../samples { sample_chip }

const small = Chip { ..sample_chip, blocks: 12, budget: 300 }

// Each monitor has a third of the memory and the budget, and the first two have an overlay each.
const thirds: Footprints = [
  Footprint { blocks: 0x00f, planes: 0b01, bandwidth: 100 },
  Footprint { blocks: 0x0f0, planes: 0b10, bandwidth: 100 },
  Footprint { blocks: 0xf00, planes: 0b00, bandwidth: 100 },
]

fn needs_of(blocks: [Int; 3], bandwidth: [Int; 3] = [100; 3]) -> Needs {
  var needs = [Need {}; 3]
  for at, edit need in needs { need = Need { blocks: blocks[at], bandwidth: bandwidth[at] } }
  needs
}

test "a monitor that grows goes after the one that shrinks" {
  needs = needs_of([6, 4, 2])
  expect find(small, thirds, needs, [])?.order == [1, 2, 0]
  expect divide_blocks(small, thirds, needs, [1, 2, 0]) == [0xc0f, 0x0f0, 0x300]
  expect find(small, thirds, needs_of([4, 4, 4], [101, 99, 100]), [])?.order == [1, 0, 2]
}

test "idle blocks are used before another monitor's" {
  roomy = Chip { ..small, blocks: 13 }
  expect divide_blocks(roomy, thirds, needs_of([2, 5, 5]), [0, 1, 2]) == [0x003, 0x10f0, 0xf04]
}

test "there's no order if each of two monitors needs what the other has" {
  expect find(small, thirds, needs_of([5, 3, 4], [99, 101, 100]), []) is none
  trade = [Request { monitor: 0, able: 0b10 }, Request { monitor: 1, able: 0b01 }]
  expect find(small, thirds, needs_of([4, 4, 4]), trade) is none
}

test "a layer prefers its monitor's overlay, then an idle one, and waits for another's last" {
  (able, overlay) = each((u8(0b111), 1), (u8(0b101), 2), (u8(0b001), 0))
  found =
    find(small, thirds, needs_of([4, 4, 4]), [Request { monitor: 1, able }]) else panic("none")
  expect found.overlays[0] == overlay
}

test "a monitor that takes an overlay goes after the one that had it" {
  requests = [Request { monitor: 0, able: 0b10 }]
  expect find(small, thirds, needs_of([4, 4, 4]), requests)?.order == [1, 0, 2]
}
