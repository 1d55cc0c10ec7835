// Hall's theorem: a matching exists unless some group of layers has too few overlays between them.
fn has_matching(choices: [u8]) -> Bool {
  for group in 0..1 << choices.size {
    var reach: u8 = 0
    for layer, mask in choices {
      if (group >> layer) & 1 == 1 { reach |= mask }
    }

    if reach.count_ones() < group.count_ones() { return false }
  }

  true
}

fn check(narrow: Choices, wide: Choices, count: Size) {
  var matching = Matching()
  expect matching.extend(narrow, count) == has_matching(narrow[..count])
  is_complete = matching.extend(wide, count)
  expect is_complete == has_matching(wide[..count])
  if not is_complete { return }
  for layer, overlay in matching.overlays[..count] {
    expect (wide[layer] >> overlay) & 1 == 1 and not matching.overlays[..layer].has(overlay)
  }
}

test "the last layer can move all seven others along" {
  chain: Choices = [0x03, 0x06, 0x0c, 0x18, 0x30, 0x60, 0xc0, 0x01]
  var matching = Matching()
  expect matching.extend(chain, 8) and matching.overlays == [1, 2, 3, 4, 5, 6, 7, 0]
}

test "every way that four layers can want four overlays" {
  for bits in 0..1 << 16 {
    var wide: Choices = [0; 8], narrow: Choices = [0; 8]
    for layer in 0..4 {
      wide[layer] = u8((bits >> (4 * layer)) & 0xf)
      narrow[layer] = wide[layer] & 0b1010
    }

    check(narrow, wide, 4)
  }
}

test "eight layers are matched whenever they can be" (wide: Choices, first: u8) {
  var narrow = wide
  for edit mask in narrow { mask &= first }
  check(narrow, wide, 8)
}
