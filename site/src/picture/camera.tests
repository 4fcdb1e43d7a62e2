expect project(Point { x: 2.0, y: 8.0 }) == Point { x: 936.0, y: 354.0 }

test "a pointer finds the same water in a whole picture and in a small, cropped one" {
  place = Point { x: 2.0, y: 8.0 }
  expect water_under(Point { x: 936.0, y: 354.0 }, Point { x: width, y: height }) == place
  expect water_under(Point { x: 243.0, y: 177.0 }, Point { x: 390.0, y: 390.0 }) == place
}
