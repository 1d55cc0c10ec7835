import ../samples { full_hd_60, sample_chip }

test lowest_bits {
  0b1011_0100, 0            => 0
  0b1011_0100, 3            => 0b0011_0100
  0b1011_0100, 9            => 0b1011_0100
  0xffff_ffff_ffff_ffff, 64 => 0xffff_ffff_ffff_ffff
}

test "streams divide a scattered pool between them" {
  var setup = Setup(full_hd_60)
  setup.add(8, unused.image, unused.area, Demand { drain: 500, threshold: 9, blocks: 3 }, 0xcd)
  setup.add(2, unused.image, unused.area, Demand { drain: 30, threshold: 9, blocks: 2 }, 0xcd)
  expect setup.streams().map(stream => stream.share) == [0x0d, 0xc0]
  expect setup.footprint == Footprint { blocks: 0xcd, planes: 0x104, bandwidth: 530 }
}

fn fits_beside(blocks: u64, planes: u16, bandwidth: u32) -> Bool {
  first = Footprint { blocks: 0b0011, planes: 0b001, bandwidth: 3000 }
  second = Footprint { blocks: 0b0100, planes: 0b010, bandwidth: 4000 }
  chip = Chip { ..sample_chip, blocks: 5 }
  can_coexist(chip, [first, second, Footprint { blocks, planes, bandwidth }])
}

test fits_beside {
  0b01_1000, 0b100, 1000 => true
  0b01_1000, 0b100, 1001 => false
  0b01_1000, 0b110, 1000 => false
  0b01_1010, 0b100, 1000 => false
  0b11_1000, 0b100, 1000 => false
}
