import ../rules/fixtures { fresh_pour }

expect color_of(-20.0) == scale[0] and color_of(50.0) == scale[5] and color_of(95.0) == scale[8]

test "the pixel at each node has the color of that node's temperature" {
  slab = fresh_pour().model.slab
  bytes = pixels(slab)
  for row in 0..base_row {
    for column in 0..side_column {
      color = color_of(slab.degrees_at(Node { column, row }))
      at = (row * width + column) * pixels_per_cell * 4

      // An isotherm may darken the pixel, but it keeps the hue.
      light = F64(bytes[at]) / color.red
      expect 0.75 < light <= 1.0
      expect F64(bytes[at + 1]).is_near(color.green * light, 3.0)
      expect F64(bytes[at + 2]).is_near(color.blue * light, 3.0)
    }
  }
}
