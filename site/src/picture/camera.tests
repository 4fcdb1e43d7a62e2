import ../aim { Aim, full_radius }
import ../space { far_shallows }

expect project(Point { x: 2.0, y: 8.0 }) == Point { x: 936.0, y: 354.0 }

test "a pointer finds the same water in a whole picture and in a small, cropped one" {
  place = Point { x: 2.0, y: 8.0 }
  expect water_under(Point { x: 936.0, y: 354.0 }, Point { x: width, y: height }) == place
  expect water_under(Point { x: 243.0, y: 177.0 }, Point { x: 390.0, y: 390.0 }) == place
}

test "the sand looks three tenths as deep as it is, and a thing in the air looks as high as it is" {
  place = Point { x: 2.0, y: 8.0 }
  expect project(place, altitude: -2.0).y.is_near(382.8, 0.001)
  expect project(place, altitude: 2.0) == Point { x: 936.0, y: 258.0 }
}

test "the shallows lie beyond the longest throw, and short of the shore that's drawn" {
  expect Aim { strength: 100 }.distance() + full_radius < far_shallows

  // The longest bass is drawn with its nose 0.57 m from its middle.
  edge = Point { y: far_shallows }
  expect project(edge, altitude: -0.2).y - 0.57 * pixels_per_meter(edge) > shoreline
}
