// Ranks the layers by how much redrawing an overlay would save.

import ../model/arrangement { Area, Arrangement, Motion, MonitorId }
import ../model/chip { Chip }

// Trying a candidate can take a look at every layer above it. Trying only this many keeps the time
// linear in the number of layers, so that a crowded desktop is still tested within a frame.
const capacity = 64

// The part of a layer that's on one monitor.
pub data Candidate { monitor: MonitorId, layer: Size, worth: Int }

pub type Shortlist { slots: [Candidate; capacity], count: Size = 0 } where count <= capacity

// A tie goes to the upper layer, and then to the first monitor.
pub fn Shortlist.new(chip: Chip, wanted: Arrangement) -> Shortlist {
  claim never panics
  claim every candidate in result.best_first() { candidate.is_visible(wanted) }

  var list = Shortlist { slots: [Candidate { monitor: 0, layer: 0, worth: 0 }; capacity] }
  for at, layer in reverse wanted.layers {
    if layer.motion is :still { continue }
    for id, slot in wanted.monitors {
      monitor = slot else continue
      visible = layer.area.intersection(monitor.area()) else continue
      candidate = Candidate { monitor: id, layer: at, worth: worth(layer.motion, visible) }

      // Slots that aren't in use are worth 0.
      if candidate.worth > list.slots[capacity - 1].worth and chip.overlays_for(layer) != 0 {
        list.insert(candidate)
      }
    }
  }

  list
}

pub fn Shortlist.best_first(self) -> [Candidate] { @slots[..@count] }

// The pixels that would be redrawn each second. A cursor is small, but its lag is felt the most.
table worth(motion: Motion, visible: Area) -> Int {
  :still        | _ => 0
  :moving(rate) | _ => visible.width * visible.height * rate
  :cursor       | _ => Int.max_value()
}

fn Shortlist.insert(edit self, candidate: Candidate) {
  at = @best_first().partition_point(other => other.worth >= candidate.worth)
  @count = min(@count + 1, capacity)
  @slots.copy_items(at, at + 1, @count - 1 - at)
  @slots[at] = candidate
}

pub spec fn Candidate.is_visible(self, wanted: Arrangement) -> Bool {
  layer = wanted.layers.get(@layer) else return false
  wanted.monitors[@monitor] is some(monitor) and layer.area.overlaps(monitor.area())
}
