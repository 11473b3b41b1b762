// The picture of the heat in the right half of the slab, as pixels.
import ../rules/slab { Node, Slab, base_row, side_column }

const pixels_per_cell = 12
pub const width = side_column * pixels_per_cell
pub const height = base_row * pixels_per_cell

const degrees_between_isotherms = 5.0

pub data Color { red: F64, green: F64, blue: F64 }

// The scale has a color for every ten degrees from 0 °C. The legend in scene.css has the same ones.
const scale: List<Color> = [
  0x27348b, 0x2f6db5, 0x5fb0cf, 0xb9e0d8, 0xfbe79a, 0xf9a64a, 0xe2522e, 0xa3122f, 0x5c0a33,
].map(code => Color { red: F64(code >> 16), green: F64((code >> 8) & 255), blue: F64(code & 255) })

pub fn color_of(degrees: F64) -> Color {
  position = (degrees / 10.0).clamp(0.0, F64(scale.size - 1))
  below = position.to_int_clamped(0, scale.size - 2)
  (low, high, share) = (scale[below], scale[below + 1], position - F64(below))
  Color {
    red: low.red + (high.red - low.red) * share,
    green: low.green + (high.green - low.green) * share,
    blue: low.blue + (high.blue - low.blue) * share,
  }
}

// Four bytes for each pixel, row by row, as a canvas wants them.
pub fn pixels(slab: Slab) -> List<u8> {
  columns = List.filled_by(side_column + 1, column => {
    smoothed(List.filled_by(base_row + 1, row => slab.degrees_at(Node { column, row })))
  })

  var bytes = List.filled(width * height * 4, u8(255))
  var line = smoothed(columns.map(column => column[0]))
  for y in 0..height {
    below = smoothed(columns.map(column => column[y + 1]))
    for x in 0..width {
      color = color_of(line[x])
      light = isotherm_shade(line[x], line[x + 1] - line[x], below[x] - line[x])
      at = (y * width + x) * 4
      bytes[at] = to_byte(color.red * light)
      bytes[at + 1] = to_byte(color.green * light)
      bytes[at + 2] = to_byte(color.blue * light)
    }

    line = below
  }

  bytes
}

fn to_byte(value: F64) -> u8 { u8(value.to_int_clamped(0, 255)) }

// A pixel is darker the closer an isotherm passes, which draws a thin line without jagged edges.
fn isotherm_shade(degrees: F64, across: F64, down: F64) -> F64 {
  nearest = (degrees / degrees_between_isotherms + 0.5).floor() * degrees_between_isotherms
  pixels_away = (degrees - nearest).abs() / ((across * across + down * down).sqrt() + 0.001)
  1.0 - 0.22 * max(1.0 - pixels_away, 0.0)
}

// A value for each pixel along a line of nodes, on a Catmull-Rom curve through them.
fn smoothed(nodes: [F64]) -> List<F64> {
  last = nodes.size - 1
  var values = List.filled(last * pixels_per_cell + 1, nodes[last])
  for cell in 0..last {
    (a, b) = (nodes[(cell - 1).abs()], nodes[cell])
    (c, d) = (nodes[cell + 1], nodes[min(cell + 2, last)])
    for pixel in 0..pixels_per_cell {
      t = F64(pixel) / F64(pixels_per_cell)
      bend = 2.0 * a - 5.0 * b + 4.0 * c - d + t * (3.0 * (b - c) + d - a)
      values[cell * pixels_per_cell + pixel] = b + 0.5 * t * (c - a + t * bend)
    }
  }

  values
}
