// Lemmas about footprints.

part of setup

pub proof fn less_still_fits(
  chip: Chip,
  footprints: [Footprint; monitor_count],
  monitor: MonitorId,
  less: Footprint,
) {
  require can_coexist(chip, footprints), footprints[monitor].covers(less)
  claim is_safe(chip, footprints.with_item_at(monitor, less)) by { cases monitor }
}

pub proof fn counts_add(a: u64, b: u64, c: u64) {
  require are_apart(a, b, c)
  claim (a | b | c).count_ones() == a.count_ones() + b.count_ones() + c.count_ones()
}

pub proof fn is_safe_in_any_order(
  chip: Chip,
  users: [Footprint; monitor_count],
  a: MonitorId,
  b: MonitorId,
  c: MonitorId,
) {
  require a != b, a != c, b != c
  claim is_safe(chip, users) == can_coexist(chip, [users[a], users[b], users[c]])
}

pub proof fn either_fits(chip: Chip, was: Footprint, next: Footprint, b: Footprint, c: Footprint) {
  require can_coexist(chip, [was, b, c]), can_coexist(chip, [next, b, c])
  claim can_coexist(chip, [was.either(next), b, c])
}

pub proof fn all_less_still_fit(
  chip: Chip,
  users: [Footprint; monitor_count],
  less: [Footprint; monitor_count],
) {
  require can_coexist(chip, users),
    users[0].covers(less[0]),
    users[1].covers(less[1]),
    users[2].covers(less[2])
  claim can_coexist(chip, less)
}

// A monitor that lacks an overlay has a slot for its stream, and what it lacks of its pool is free.
pub proof fn has_room_for(used: Footprint, overlay: OverlayId, pool: u64) {
  require used.planes & plane_bit(overlay) == 0, used.blocks & ~pool == 0
  claim u8.wrap(used.planes).count_ones() < max_overlays
  claim u8.wrap(used.planes | plane_bit(overlay)).count_ones()
    == u8.wrap(used.planes).count_ones() + 1
  claim (pool & ~used.blocks).count_ones() == pool.count_ones() - used.blocks.count_ones()
}

// A footprint that grows still has the streams that it had.
proof fn stays_inside(stream: Stream, footprint: Footprint, share: u64, plane: PlaneId) {
  require stream.share & ~footprint.blocks == 0, footprint.planes & plane_bit(stream.plane) != 0
  claim stream.share & ~(footprint.blocks | share) == 0 by bits
  claim (footprint.planes | plane_bit(plane)) & plane_bit(stream.plane) != 0 by bits
}
