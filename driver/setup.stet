// All that the chip is told about one monitor, and what that takes from the resources they share.

part proofs/setup

import ../model/arrangement { Area, Image, Mode, MonitorId, monitor_count }
import ../model/chip { Chip, OverlayId, max_overlays }
import ./queue { Demand }

// The overlays come first, and then there's one plane for each monitor's background.
pub const plane_count = max_overlays + monitor_count
pub type PlaneId = Int where 0 <= it < plane_count

pub fn background_plane(monitor: MonitorId) -> PlaneId { max_overlays + monitor }

// A plane at work. `area` is measured from the monitor's corner, and `share` has a bit for each
// block.
pub data Stream {
  plane: PlaneId,
  image: Image,
  area: Area,
  drain: u32,
  threshold: u32,
  share: u64,
  is_beneath: Bool = false,  // It's an overlay that's blended beneath the background.
}

// `blocks` and `planes` have a bit for each one that's in use.
pub data Footprint { blocks: u64 = 0, planes: u16 = 0, bandwidth: u32 = 0 }

const max_streams = 1 + max_overlays

const unused = Stream {
  plane: 0,
  image: Image { address: 0, width: 1, height: 1 },
  area: Area { x: 0, y: 0, width: 1, height: 1 },
  drain: 0,
  threshold: 0,
  share: 0,
}

pub type Setup {
  pub readonly mode: Mode?,
  pub readonly footprint: Footprint = Footprint {},
  slots: [Stream; max_streams] = [unused; max_streams],
  count: Size = 0,
} where count <= max_streams
  // No two of a monitor's streams have the same block or plane.
  claim every i in 0..@count {
    every j in 0..i {
      @slots[i].share & @slots[j].share == 0 and @slots[i].plane != @slots[j].plane
    }
  }

  // The footprint leaves nothing out.
  claim every i in 0..@count {
    @slots[i].share & ~@footprint.blocks == 0
      and @footprint.planes & plane_bit(@slots[i].plane) != 0
  }

  claim @footprint.bandwidth == @slots[..@count].sum(stream => Int(stream.drain))

  // It has no block but those of its streams.
  claim @footprint.blocks.count_ones() == @slots[..@count].sum(stream => stream.share.count_ones())

  // They fit in the register that lists them.
  claim @overlays().size <= max_overlays

pub Setup is Equal

// With no mode, the monitor is off.
pub fn Setup.new(mode: Mode?) -> Setup {
  claim result.footprint == Footprint {}

  Setup { mode }
}

// The background if it's read, and then the overlays of both sides from the bottom to the top.
pub fn Setup.streams(self) -> [Stream] { @slots[..@count] }

pub fn Setup.reads_background(self) -> Bool { @count > 0 and @slots[0].plane >= max_overlays }
pub fn Setup.overlays(self) -> [Stream] { @slots[Int(@reads_background())..@count] }

// Puts a stream on top of its side, and gives it the lowest blocks in `pool` that no other has.
pub fn Setup.add(
  edit self,
  plane: PlaneId,
  image: Image,
  area: Area,
  demand: Demand,
  pool: u64,
  is_beneath: Bool = false,
) {
  require @overlays().size < max_overlays, @footprint.planes & plane_bit(plane) == 0
  require demand.blocks >= 0, (pool & ~@footprint.blocks).count_ones() >= demand.blocks
  claim @footprint.planes == old @footprint.planes | plane_bit(plane)
  claim @footprint.bandwidth == old @footprint.bandwidth + demand.drain
  claim @footprint.blocks & ~(old @footprint.blocks | pool) == 0
  claim @footprint.blocks.count_ones() == old @footprint.blocks.count_ones() + demand.blocks
  claim @mode == old @mode and @streams().size == (old self).streams().size + 1
  claim if plane < max_overlays { @overlays().size == (old self).overlays().size + 1 }
  claim every level, stream in (old self).streams() { @streams()[level] == stream }
  claim @streams().last() is some(top)
    and (top.plane, top.image, top.area, top.is_beneath) == (plane, image, area, is_beneath)
    and top.share.count_ones() == demand.blocks
    and top.threshold == demand.threshold
    and top.drain == demand.drain

  share = lowest_bits(pool & ~@footprint.blocks, demand.blocks)
  proof counts_add(@footprint.blocks, share, 0)
  prove every i in 0..@count { @slots[i].share & share == 0 and @slots[i].plane != plane }
  prove every i in 0..@count {
    @slots[i].share & ~(@footprint.blocks | share) == 0
      and (@footprint.planes | plane_bit(plane)) & plane_bit(@slots[i].plane) != 0
  } by {
    stays_inside(@slots[i], @footprint, share, plane)
  }

  drain = u32(demand.drain)
  threshold = u32(demand.threshold)
  @slots[@count] = Stream { plane, image, area, drain, threshold, share, is_beneath }
  @count += 1
  @footprint = Footprint {
    blocks: @footprint.blocks | share,
    planes: @footprint.planes | plane_bit(plane),
    bandwidth: @footprint.bandwidth + drain,
  }
}

pub fn plane_bit(plane: PlaneId) -> u16 { 1 << plane }

// The lowest `count` of a mask's bits, or all of them if it has fewer.
pub fn lowest_bits(mask: u64, count: Size) -> u64 {
  claim result & ~mask == 0
  claim result.count_ones() == min(count, mask.count_ones())

  var rest = mask
  for taken in 0..min(count, mask.count_ones()) {
    invariant rest & ~mask == 0 and rest.count_ones() == mask.count_ones() - taken

    rest &= rest - 1
  }

  mask ^ rest
}

// Has a bit for each block of the queue memory.
pub fn all_blocks(chip: Chip) -> u64 {
  claim every block in 0..64 { ((result >> block) & 1 == 1) == (block < chip.blocks) }
  claim result.count_ones() == chip.blocks

  if chip.blocks == 64 { u64.max_value() } else { (1 << chip.blocks) - 1 }
}

// Its overlays, with a bit for each. They're the low eight planes.
pub fn Footprint.overlays(self) -> u8 { u8.wrap(@planes) }

// What a monitor needs set aside while it could be showing either of two setups.
pub fn Footprint.either(self, other: Footprint) -> Footprint {
  Footprint {
    blocks: @blocks | other.blocks,
    planes: @planes | other.planes,
    bandwidth: max(@bandwidth, other.bandwidth),
  }
}

// Whether the three monitors can have these at the same time.
pub fn can_coexist(chip: Chip, footprints: [Footprint; monitor_count]) -> Bool {
  claim result == is_safe(chip, footprints)

  [a, b, c] = footprints
  (a.blocks & b.blocks) | (a.blocks & c.blocks) | (b.blocks & c.blocks) == 0
    and (a.planes & b.planes) | (a.planes & c.planes) | (b.planes & c.planes) == 0
    and (a.blocks | b.blocks | c.blocks) & ~all_blocks(chip) == 0
    and Int(a.bandwidth) + b.bandwidth + c.bandwidth <= chip.budget
}

// The monitor has time to fill its queues, and each stream has what its own image and area call
// for.
pub spec fn Setup.is_provided_for(self, chip: Chip) -> Bool {
  mode = @mode else return @count == 0
  queue.blanking(mode) >= 2 * chip.pause + 2
    and every stream in @streams() { stream.is_provided_for(chip, mode) }
}

pub spec fn Stream.is_provided_for(self, chip: Chip, mode: Mode) -> Bool {
  @area.overlaps(Area { x: 0, y: 0, width: mode.width, height: mode.height })
    and @drain == queue.rate_on(mode, @image, @area.x, @area.width, @area.height)
    and @threshold == @drain * (chip.pause + 1)
    and @share.count_ones() == queue.blocks_for(chip, @drain)
}

// It has no plane but overlays and the monitor's own background.
pub spec fn Footprint.is_for(self, monitor: MonitorId) -> Bool {
  @planes & ~(0xff | plane_bit(background_plane(monitor))) == 0
}

// It has at least the blocks that a single stream with all of its bandwidth would need.
pub spec fn Footprint.has_reserve(self, chip: Chip) -> Bool {
  @bandwidth == 0 or @blocks.count_ones() >= queue.blocks_for(chip, @bandwidth)
}

pub spec fn Footprint.covers(self, other: Footprint) -> Bool {
  other.blocks & ~@blocks == 0 and other.planes & ~@planes == 0 and other.bandwidth <= @bandwidth
}

// No block or plane has two users, no block is past the memory's end, and the budget is kept.
pub spec fn is_safe(chip: Chip, users: [Footprint]) -> Bool {
  users.sum(user => Int(user.bandwidth)) <= chip.budget and every i, user in users {
    (chip.blocks == 64 or user.blocks >> chip.blocks == 0) and every other in users[..i] {
      user.blocks & other.blocks == 0 and user.planes & other.planes == 0
    }
  }
}

pub spec fn are_apart(a: u64, b: u64, c: u64) -> Bool { a & b == 0 and a & c == 0 and b & c == 0 }
