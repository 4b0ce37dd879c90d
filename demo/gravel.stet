// Paints a swatch of gravel, extends it into a picture that tiles, and saves both as BMP files in
// the current folder. Its one argument is the picture's side in pixels, which is 512 by default.
import io
import quilt { Grid, Options }
import random

pub data Color { red: u8, green: u8, blue: u8 }

fn squared_gap(a: u8, b: u8) -> Int { (Int(a) - Int(b)) * (Int(a) - Int(b)) }

pub fn difference(a: Color, b: Color) -> u32 {
  u32(squared_gap(a.red, b.red) + squared_gap(a.green, b.green) + squared_gap(a.blue, b.blue))
}

pub fn paint_gravel(side: Size, edit rng: random.Rng) -> Grid<Color> {
  var picture = Grid<Color>.filled(side, side, Color { red: 40, green: 36, blue: 32 })
  for _ in 0..side * side / 30 { paint_pebble(edit picture, edit rng) }
  picture
}

// Paints an oval that's lit from the top left.
fn paint_pebble(edit picture: Grid<Color>, edit rng: random.Rng) {
  (center_x, center_y) = (rng.below(picture.width), rng.below(picture.height))
  (radius_x, radius_y) = (rng.between(4, 8), rng.between(4, 7))
  (gray, warmth) = (120.0 + 90.0 * rng.float(), 0.22 * rng.float())
  for y in center_y - radius_y..=center_y + radius_y {
    for x in center_x - radius_x..=center_x + radius_x {
      (across, down) = (F64(x - center_x) / F64(radius_x), F64(y - center_y) / F64(radius_y))
      depth = 1.0 - across * across - down * down
      if depth <= 0.0 or not picture.has(x, y) { continue }
      light = gray * (0.4 + 0.6 * depth.sqrt() - 0.2 * (across + down)) + 12.0 * rng.float()
      picture.set(x, y, Color {
        red: channel(light * (1.0 + warmth / 2.0)),
        green: channel(light),
        blue: channel(light * (1.0 - warmth)),
      })
    }
  }
}

fn channel(light: F64) -> u8 { u8(light.to_int_clamped(0, 255)) }

// The format is uncompressed, with 32 bits a pixel and the bottom row first.
fn bmp(picture: Grid<Color>) -> List<u8> {
  var bytes = copy "BM".bytes
  for field in [54 + 4 * picture.cells.size, 0, 54, 40, picture.width, picture.height] {
    bytes.put_le32(u32(field))
  }

  bytes.put_le16(1)
  bytes.put_le16(32)
  bytes.grow_by(24, 0)
  for y in reverse 0..picture.height {
    for color in picture.row(y) { bytes.extend([color.blue, color.green, color.red, 255]) }
  }

  bytes
}

// The spacing keeps a pebble from showing again right beside itself.
const options = Options { patch_size: 32, wrap: :both, spacing: 48 }

// A BMP file records its size in 32 bits.
type Side = Int where 1 <= it < 1 << 15

fn main() -> u8 {
  number = if Env.args().first() is some(argument) { argument.to_int() } else { some(512) }
  side = Side.of(number else 0) else {
    Log.line("the side has to be a number from 1 to 32767")
    return 2
  }

  var rng = random.new(1)
  sample = paint_gravel(128, edit rng)
  made = quilt.extend(sample, side, side, options, edit rng, difference)
  io.save("swatch.bmp", bmp(sample))
  io.save("gravel.bmp", bmp(made.grid))
  Console.print("Saved swatch.bmp, and gravel.bmp with {made.patches.size} patches.")
  0
}
