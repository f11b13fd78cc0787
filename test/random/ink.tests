// What the random checks need to compare the package's ink with a list of pixels.

import stackedmarks { Rect, Screen }
import ./plain { Pixel }

pub fn bounds_of(ink: [Pixel]) -> Rect? {
  (xs, ys) = (ink.map(pixel => pixel.x), ink.map(pixel => pixel.y))
  Rect {
    left: try xs.min(),
    top: try ys.min(),
    right: (try xs.max()) + 1,
    bottom: (try ys.max()) + 1,
  }
}

pub fn moved(pixels: [Pixel], x: Int, y: Int) -> List<Pixel> {
  pixels.map(pixel => Pixel { x: pixel.x + x, y: pixel.y + y })
}

// Makes some of a buffer's pixels show ink, or else background, one bit at a time.
pub fn paint(screen: Screen, edit buffer: [u8], pixels: [Pixel], as_ink: Bool = true) {
  is_one = as_ink == (screen.ink == :ones)
  for pixel in pixels {
    edit byte = buffer[pixel.y * screen.stride + pixel.x / 8]
    bit = u8(128) >> (pixel.x % 8)
    byte = if is_one { byte | bit } else { byte & ~bit }
  }
}
