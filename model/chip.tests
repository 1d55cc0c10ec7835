import ../samples { sample_chip }
import ./arrangement { Area, Format, Image }

fn able(format: Format, from: (Extent, Extent), to: (Extent, Extent)) -> u8 {
  image = Image { address: 0, width: from.0, height: from.1, format }
  sample_chip.overlays_for(Layer { image, area: Area { x: 0, y: 0, width: to.0, height: to.1 } })
}

test able {
  :argb8888, (256, 256), (256, 256)   => 0b1111
  :argb8888, (256, 257), (256, 257)   => 0b1110
  :rgb565, (2049, 100), (2049, 100)   => 0b1010
  :argb8888, (4097, 100), (4097, 100) => 0
  :yuyv, (100, 100), (100, 100)       => 0b1100
  :argb8888, (100, 100), (400, 101)   => 0b1100
  :argb8888, (100, 100), (100, 401)   => 0b1000
  :argb8888, (100, 100), (50, 800)    => 0b1000
  :argb8888, (100, 100), (49, 100)    => 0
  :argb8888, (100, 100), (100, 801)   => 0
}
