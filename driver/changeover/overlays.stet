// Hands out the overlays, once the monitors have an order.

part of changeover

// A set of overlays for each monitor, with a bit for each overlay.
pub type OverlaySets = [u8; monitor_count]
pub const any_overlay: OverlaySets = [0xff; monitor_count]
const no_overlays: OverlaySets = [0; monitor_count]

// A layer's request for an overlay. `layer` is its position in the stack, and the masks have a bit
// for each overlay.
pub data Request {
  monitor: MonitorId,
  able: u8,         // Those that can show the layer.
  kept: u8 = 0xff,  // Those that are kept for its monitor, which is all of them except in a trade.
  loan: u8 = 0,     // Those that it may borrow as well.
  layer: Size = 0,
}

// The overlays that are considered for the layer.
fn Request.offer(self) -> u8 { @able & (@kept | @loan) }

// To keep one monitor from waiting for another, a layer first tries its own monitor's overlays,
// then the idle ones, then those that linger, and only then those of the monitors that go before
// it.
pub fn hand_out_overlays(
  before: Footprints,
  requests: [Request],
  order: Order,
  lingering: Lingering,
) -> [OverlayId; max_overlays]? {
  require requests.size <= max_overlays
  claim if is_order(order) and have_own_planes(before) and result is some(overlays) {
    answers(overlays, before, requests, order)
  }

  claim if requests.size == 0 { result is not none }

  [first, second, third] = order
  (held, unassigned) = overlays_of(before)
  var released = no_overlays
  released[second] = held[first]
  released[third] = held[first] | held[second]

  spec free = [
    held[0] | unassigned | released[0],
    held[1] | unassigned | released[1],
    held[2] | unassigned | released[2],
  ]
  prove every monitor in 0..monitor_count {
    every overlay in 0..max_overlays {
      if is_order(order) and have_own_planes(before) and has(free[monitor], overlay) {
        is_free_for(monitor, overlay, before, order)
      }
    }
  }

  (idle, lingers) = (unassigned & ~lingering.overlays, unassigned & lingering.overlays)
  sources = [held, [idle; monitor_count], [lingers; monitor_count], released]
  pair(requests, divide_overlays(requests, sources))
}

// The overlays that a trade keeps for each monitor, which are those that it would get if the
// monitors could trade. This decides which layers are lifted, so it ignores what lingers, which can
// change between two checks.
pub fn kept_in_trade(before: Footprints, requests: [Request]) -> OverlaySets {
  require requests.size <= max_overlays

  (held, unassigned) = overlays_of(before)
  divide_overlays(requests, [held, [unassigned; monitor_count], any_overlay])
}

// Those that each monitor holds, and those that are unassigned.
fn overlays_of(footprints: Footprints) -> (OverlaySets, u8) {
  [a, b, c] = footprints
  held = [a.overlays(), b.overlays(), c.overlays()]
  (held, ~(held[0] | held[1] | held[2]))
}

// Gives each monitor enough overlays for its requests, if the sources have them. It only turns to a
// source when the earlier ones fall short.
fn divide_overlays(requests: [Request], sources: [OverlaySets]) -> OverlaySets {
  require requests.size <= max_overlays
  claim every id in 0..monitor_count { is_drawn_from(result[id], sources, id) }

  var matching = Matching(), choices: Choices = [0; max_overlays]
  for source in sources {
    if source == no_overlays { continue }
    for at, request in requests {
      invariant every i, each in requests { is_drawn_from(choices[i], sources, each.monitor) }

      choices[at] |= request.offer() & source[request.monitor]
    }

    if matching.extend(choices, requests.size) { break }
  }

  var divided = no_overlays
  for at, request in requests {
    divided[request.monitor] |= choices[at] & (1 << matching.overlays[at])
  }

  divided
}

// Pairs each monitor's layers with its overlays from the top down, with no regard to the layers'
// ranks or to where the overlays came from. So the next check pairs them the same way, and the
// monitor isn't written to again.
fn pair(requests: [Request], divided: OverlaySets) -> [OverlayId; max_overlays]? {
  require requests.size <= max_overlays
  claim if requests.size == 0 { result is not none }
  claim if result is some(overlays) {
    every at, request in requests {
      has(request.able & divided[request.monitor], overlays[at])
        and every earlier in 0..at { overlays[earlier] != overlays[at] }
    }
  }

  var depths = [0; max_overlays]
  for at, request in requests {
    depths[at] = requests.count(other => other.layer > request.layer)
  }

  var matching = Matching(), choices: Choices = [0; max_overlays]
  for depth in 0..requests.size {
    invariant every i, each in requests { choices[i] & ~(each.able & divided[each.monitor]) == 0 }

    for at, request in requests {
      if depths[at] == depth { choices[at] |= request.able & divided[request.monitor] }
    }

    if matching.extend(choices, requests.size) { return matching.overlays }
  }

  if requests.is_empty() { matching.overlays } else { none }
}
