import math { pi }
import extra/dual

const east = Point { x: 1.0, y: 0.0 }
const north = Point { x: 0.0, y: 1.0 }

expect east * 3.0 - north * 4.0 == Point { x: 3.0, y: -4.0 }
expect east.turned_left() == north

test "a length neither overflows nor underflows" {
  scale = each(1e-300, 1.0, 1e300)
  vector = Point { x: 3.0, y: -4.0 } * scale
  expect (vector.length() / scale).is_near(5.0, 1e-14)
  expect (vector.unit() - Point { x: 0.6, y: -0.8 }).length() < 1e-15
}

test "an angle is positive counterclockwise" {
  expect east.angle_to(east) == 0.0
  expect east.angle_to(east + north).is_near(pi / 4.0, 1e-15)
  expect north.angle_to(east).is_near(-pi / 2.0, 1e-15)
  expect east.angle_to(-east).abs().is_near(pi, 1e-15)
}

test "a vector of dual numbers carries derivatives" {
  slope = dual.derivative(x => Vector { x, y: x + 1.0 }.length(), 3.0)
  expect slope.is_near(7.0 / 5.0, 1e-15)
}
