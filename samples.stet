// A chip and some modes to start from.

pub module

import ./planes { Chip, Mode, Overlay }

// It has four overlays and 256 KiB of queue. Its budget covers three 4K monitors and one 4K video.
pub const sample_chip: Chip = Chip {
  overlays: [
    Overlay { max_width: 256, max_height: 256 },
    Overlay { max_width: 4096, max_height: 4096 },
    Overlay { max_width: 2048, max_height: 2048, max_scale: 400, reads_yuv: true },
    Overlay { max_width: 4096, max_height: 4096, min_scale: 50, max_scale: 800, reads_yuv: true },
  ],
  blocks: 64,
  block_bytes: 4096,
  budget: 8000,
  pause: 20,
  recovery: 80,
  can_show_beneath: true,
}

pub const full_hd_60: Mode = Mode {
  width: 1920,
  height: 1080,
  total_width: 2200,
  total_height: 1125,
  pixel_clock: 148_500,
}

pub const quad_hd_144: Mode = Mode {
  width: 2560,
  height: 1440,
  total_width: 2640,
  total_height: 1543,
  pixel_clock: 586_586,
}

pub const ultra_hd_60: Mode = Mode {
  width: 3840,
  height: 2160,
  total_width: 4000,
  total_height: 2222,
  pixel_clock: 533_250,
}
