import ./model/arrangement { Area, Arrangement, Image, Layer, Mode, Monitor, Motion }
import ./samples { full_hd_60 }

// Three monitors side by side.
pub fn desk(take layers: List<Layer>, mode: Mode = full_hd_60) -> Arrangement {
  left = Monitor { mode, background: 1000 }
  middle = Monitor { mode, background: 1001, x: mode.width }
  right = Monitor { mode, background: 1002, x: 2 * mode.width }
  Arrangement { monitors: [left, middle, right], layers }
}

// A square that's shown at its own size.
pub fn window(x: Int, y: Int, side: Int = 400, motion: Motion = :still) -> Layer {
  image = Image { address: 1, width: side, height: side }
  Layer { image, area: Area { x, y, width: side, height: side }, motion }
}

pub fn cursor(x: Int, y: Int) -> Layer { window(x, y, 64, :cursor) }

// A square whose image has 200 pixels a side.
pub fn video(x: Int, y: Int, side: Int = 400) -> Layer {
  image = Image { address: 2, width: 200, height: 200, format: :yuyv }
  Layer { ..window(x, y, side, :moving(30)), image }
}

pub fn solid(layer: Layer) -> Layer { Layer { ..layer, is_solid: true } }
