fn is_enclosed(outlines: [List<Vector>], x: F64, y: F64) -> Bool {
  var crossings = 0
  for outline in outlines {
    for at, start in outline {
      end = outline[(at + 1) % outline.size]
      if (start.y > y) == (end.y > y) { continue }
      if start.x + (end.x - start.x) * (y - start.y) / (end.y - start.y) > x { crossings += 1 }
    }
  }

  crossings % 2 == 1
}

type Height = Int where 0 <= it <= 3

test "the outlines enclose just the values above the level" (heights: [Height; 20]) {
  field = Field { columns: 5, rows: 4, values: heights.map(height => F64(height)) }
  outlines = field.outlines(1.5)
  for at, height in heights {
    expect is_enclosed(outlines, F64(at % 5), F64(at / 5)) == (height >= 2)
  }
}

test "an outline passes between two values in proportion" {
  outlines = Field { columns: 2, rows: 1, values: [0.0, 4.0] }.outlines(1.0)
  expect outlines.size == 1 and outlines[0].has(Vector { x: 0.25, y: 0.0 })
}

test "simplifying keeps corners, and drops small wobbles" {
  points =
    [(0.0, 0.0), (1.0, 0.1), (2.0, 0.0), (2.0, 1.0), (2.0, 2.0)].map(((x, y)) => Vector { x, y })
  expect simplified(points, 0.2) == [points[0], points[2], points[4]]
  expect simplified(points, 0.05) == [points[0], points[1], points[2], points[4]]
}
