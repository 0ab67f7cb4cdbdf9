// A sheet to draw made-up forms on. Positions are in points, which here are hundredths of an inch.
import ../bitmap { Bitmap, Side }

// Pixels to a point. 3 is 300 dots per inch.
pub type Scale = Int where 1 <= it <= 6

pub data Paper { width: Int, height: Int, scale: Scale }

pub fn a4(scale: Scale) -> Paper { Paper { width: 827, height: 1169, scale } }

pub type Canvas {
  scale: Scale,
  pub readonly width: Side,
  pub readonly height: Side,
  pixels: List<Bool>,
} where pixels.size == width * height

pub fn Canvas.new(paper: Paper) -> Canvas {
  (width, height) = (paper.width * paper.scale, paper.height * paper.scale)
  Canvas { scale: paper.scale, width, height, pixels: List.filled(width * height, false) }
}

pub fn Canvas.is_ink(self, x: Int, y: Int) -> Bool {
  0 <= x < @width and 0 <= y < @height and @pixels[y * @width + x]
}

pub fn Canvas.picture(self) -> Bitmap { Bitmap.by_pixels(@width, @height, (x, y) => @is_ink(x, y)) }

// Ink that runs off the sheet is lost.
fn Canvas.set(edit self, x: Int, y: Int) {
  if 0 <= x < @width and 0 <= y < @height { @pixels[y * @width + x] = true }
}

pub fn Canvas.fill(edit self, left: Int, top: Int, width: Int, height: Int) {
  for y in top * @scale..(top + height) * @scale {
    for x in left * @scale..(left + width) * @scale { @set(x, y) }
  }
}

// Draws a line around the outside of a rectangle.
pub fn Canvas.frame(edit self, left: Int, top: Int, width: Int, height: Int) {
  for y in [top - 1, top + height] { @fill(left - 1, y, width + 2, 1) }
  for x in [left - 1, left + width] { @fill(x, top, 1, height) }
}

pub fn Canvas.dot(edit self, x: F64, y: F64, radius: F64) {
  scale = F64(@scale)
  (center_x, center_y, reach) = (x * scale, y * scale, radius * scale)
  for row in floor(center_y - reach)..=floor(center_y + reach) {
    for column in floor(center_x - reach)..=floor(center_x + reach) {
      (dx, dy) = (F64(column) + 0.5 - center_x, F64(row) + 0.5 - center_y)
      if dx * dx + dy * dy <= reach * reach { @set(column, row) }
    }
  }
}

// A position that's off every sheet stays off it.
pub fn floor(position: F64) -> Int { position.floor().to_int_clamped(-1, bitmap.max_side) }

// Each dot of the font is `size` points wide.
pub fn Canvas.print(edit self, text: Str, left: Int, top: Int, size: Int) {
  each_dot(text, (x, y) => @fill(left + x * size, top + y * size, size, size))
}

pub const letter_width = 6

// Visits the dots of a line of capitals and digits, which is 7 dots high.
pub fn each_dot(text: Str, visit: fn(Int, Int)) {
  for at, letter in text.bytes {
    index = letter.to_digit(36) else continue
    for x, dots in font[index].be_bytes()[3..] {
      for y in 0..7 {
        if (dots >> y) & 1 == 1 { visit(at * letter_width + x, y) }
      }
    }
  }
}

// 0 to 9 and A to Z. Each has a byte for each of its 5 columns, whose lowest bit is the top dot.
const font: List<u64> = [
  0x3e5149453e, 0x00427f4000, 0x4261514946, 0x2141454b31, 0x1814127f10, 0x2745454539,
  0x3c4a494930, 0x0171090503, 0x3649494936, 0x064949291e, 0x7e1111117e, 0x7f49494936,
  0x3e41414122, 0x7f4141221c, 0x7f49494941, 0x7f09090901, 0x3e4149497a, 0x7f0808087f,
  0x00417f4100, 0x2040413f01, 0x7f08142241, 0x7f40404040, 0x7f020c027f, 0x7f0408107f,
  0x3e4141413e, 0x7f09090906, 0x3e4151215e, 0x7f09192946, 0x4649494931, 0x01017f0101,
  0x3f4040403f, 0x1f2040201f, 0x3f4038403f, 0x6314081463, 0x0708700807, 0x6151494543,
]
