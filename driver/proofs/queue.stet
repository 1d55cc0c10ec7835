// Lemmas about rates and shares.

part of queue

pub proof fn more_drain_needs_more_blocks(chip: Chip, less: Int, more: Int) {
  claim if less <= more { blocks_for(chip, less) <= blocks_for(chip, more) }
}

pub proof fn two_streams_need_more_than_one(chip: Chip, a: Int, b: Int) {
  claim blocks_for(chip, a + b) <= blocks_for(chip, a) + blocks_for(chip, b)
}

pub proof fn threshold_fits(chip: Chip, demand: Demand) {
  require demand.suits(chip)
  claim if demand.blocks <= 64 { 0 <= demand.threshold <= u32.max_value() }
}

// Spells out the steps of `drain_rate`, whose proof is otherwise too long for an importer to find.
proof fn rate_follows(
  mode: Mode,
  image: Image,
  area: Area,
  hidden: Int,
  shown: Int,
  columns: Int,
  line_bytes: Int,
) {
  require columns == columns_of(image, area.width, hidden, shown)
  require line_bytes == bytes_of(image, columns, area.height)
  claim rate_of_part(mode, image, area.width, area.height, hidden, shown)
    == rate_of(mode, line_bytes)
}

// The rate is enough for any columns in the part that's shown, and as many rows as a line may take.
pub proof fn rate_covers(
  mode: Mode,
  image: Image,
  area: Area,
  hidden: Int,
  shown: Int,
  first: Int,
  last: Int,
  rows: Int,
) {
  require hidden >= 0, first <= last, 0 <= rows <= image.height.ceil_div(area.height)
  require hidden * image.width < (first + 1) * area.width,
    last * area.width < (hidden + shown) * image.width

  spec bytes = (last + 1 - first) * rows * image.format.bytes_per_pixel
  claim bytes * mode.pixel_clock
    <= rate_of_part(mode, image, area.width, area.height, hidden, shown) * mode.total_width * 1000

  columns = columns_of(image, area.width, hidden, shown)
  prove (last + 1 - first) * rows <= columns * image.height.ceil_div(area.height)
  prove bytes * mode.pixel_clock <= bytes_of(image, columns, area.height) * mode.pixel_clock
}
