// Hands out the overlays, once the monitors have an order.

part of changeover

// Some overlays for each monitor, with a bit for each.
pub type Allotment = [u8; monitor_count]
pub const any_overlay: Allotment = [0xff; monitor_count]

// A layer's request for an overlay. `able` has a bit for each that can show it, and `offered` for
// each that its monitor may be given for its sake. `layer` is its position in the stack.
pub data Request { monitor: MonitorId, able: u8, offered: u8 = 0xff, layer: Size = 0 }

// To keep one monitor from waiting for another, a layer first tries its own monitor's overlays,
// then the idle ones, then those that an earlier commit gave up but that may still be in use, and
// only then those of the monitors that go before it.
fn match_overlays(
  before: Footprints,
  requests: [Request],
  order: Order,
  in_use: u8,
) -> [OverlayId; max_overlays]? {
  require requests.size <= max_overlays
  claim if is_order(order) and have_own_planes(before) and result is some(overlays) {
    answers(overlays, before, requests, order)
  }

  claim if requests.size == 0 { result is not none }

  [first, second, third] = order
  (held, idle) = overlays_of(before)
  var released = [u8(0); monitor_count]
  released[second] = held[first]
  released[third] = held[first] | held[second]

  spec allowed = [
    held[0] | idle | released[0],
    held[1] | idle | released[1],
    held[2] | idle | released[2],
  ]
  prove every monitor in 0..monitor_count {
    every overlay in 0..max_overlays {
      if is_order(order) and have_own_planes(before) and has(allowed[monitor], overlay) {
        is_free_for(monitor, overlay, before, order)
      }
    }
  }

  offers = [held, [idle & ~in_use; monitor_count], [idle; monitor_count], released]
  pair(requests, allot(requests, offers))
}

// The overlays that each monitor would get if the monitors could trade. This decides which layers
// are lifted, so it ignores what's still in use, which can change between two checks.
pub fn allot_with_trades(before: Footprints, requests: [Request]) -> Allotment {
  require requests.size <= max_overlays

  (held, idle) = overlays_of(before)
  allot(requests, [held, [idle; monitor_count], [idle; monitor_count], any_overlay])
}

// Those that each monitor holds, and those that are idle. They're the low eight planes.
pub fn overlays_of(footprints: Footprints) -> (Allotment, u8) {
  [a, b, c] = footprints
  held = [u8.wrap(a.planes), u8.wrap(b.planes), u8.wrap(c.planes)]
  (held, ~(held[0] | held[1] | held[2]))
}

// Gives each monitor enough overlays for its requests, if the offers have them. It only turns to an
// offer when the earlier ones fall short.
fn allot(requests: [Request], offers: [Allotment; 4]) -> Allotment {
  spec offered = [
    offers[0][0] | offers[1][0] | offers[2][0] | offers[3][0],
    offers[0][1] | offers[1][1] | offers[2][1] | offers[3][1],
    offers[0][2] | offers[1][2] | offers[2][2] | offers[3][2],
  ]

  require requests.size <= max_overlays
  claim every id in 0..monitor_count { result[id] & ~offered[id] == 0 }

  var matching = Matching(), choices: Choices = [0; max_overlays]
  for offer in offers {
    for at, request in requests {
      invariant every i, each in requests { choices[i] & ~offered[each.monitor] == 0 }

      choices[at] |= request.able & request.offered & offer[request.monitor]
    }

    if matching.extend(choices, requests.size) { break }
  }

  var allotment: Allotment = [0; monitor_count]
  for at, request in requests {
    invariant every id in 0..monitor_count { allotment[id] & ~offered[id] == 0 }

    allotment[request.monitor] |= choices[at] & (1 << matching.overlays[at])
  }

  allotment
}

// Pairs each monitor's layers with its overlays from the top down, with no regard to the layers'
// ranks or to where the overlays came from. So the next check pairs them the same way, and the
// monitor isn't written to again.
fn pair(requests: [Request], allotment: Allotment) -> [OverlayId; max_overlays]? {
  require requests.size <= max_overlays
  claim if requests.size == 0 { result is not none }
  claim if result is some(overlays) {
    every at, request in requests {
      has(request.able & allotment[request.monitor], overlays[at])
        and every earlier in 0..at { overlays[earlier] != overlays[at] }
    }
  }

  var depths = [0; max_overlays]
  for at, request in requests {
    depths[at] = requests.count(other => other.layer > request.layer)
  }

  var matching = Matching(), choices: Choices = [0; max_overlays]
  for depth in 0..requests.size {
    invariant every i, each in requests { choices[i] & ~(each.able & allotment[each.monitor]) == 0 }

    for at, request in requests {
      if depths[at] == depth { choices[at] |= request.able & allotment[request.monitor] }
    }

    if matching.extend(choices, requests.size) { return matching.overlays }
  }

  if requests.is_empty() { matching.overlays } else { none }
}
