// Refines a grasp on an outline of a million control points, all of them corners.

import grasp { Gripper, Outline, Point, Stall }

const teeth = 999_998

// It's a strip with a straight back, and a saw's teeth along the other edge.
fn saw() -> List<Point> {
  var points: List<Point> = [Point { x: 0.0, y: 0.0 }, Point { x: F64(teeth - 1), y: 0.0 }]
  for i in reverse 0..teeth { points.push(Point { x: F64(i), y: 30.0 + 0.1 * F64(i % 2) }) }
  points
}

fn main() -> u8 {
  points = saw()
  outline = Outline(points, tolerance: 0.0, corners: List.filled_by(points.size, i => i))
  first = outline.nearest(Point { x: 1000.0, y: -1.0 })
  second = outline.nearest(Point { x: 500_000.0, y: 31.0 })
  gripper = Gripper { friction: 0.3, min_opening: 10.0, max_opening: 50.0, clearance: 0.4 }
  found = grasp.refine(outline, first, second, gripper)
  Console.print("{outline.corners.size} corners, opening {found.opening}, x {found.second.point.x}")

  // No tooth is long enough for this clearance, so every way round the corners is tried.
  var is_cramped = false
  _ = grasp.refine(outline, first, second, Gripper {
    ..gripper,
    clearance: 0.6,
  }) catch Stall(stall) {
    Console.print("{stall}")
    is_cramped = stall.limit == :clearance
  }

  // The strip's two ends are its only parallel sides.
  left = outline.nearest(Point { x: -1.0, y: 2.0 })
  right = outline.nearest(Point { x: F64(teeth), y: 25.0 })
  wide = Gripper { ..gripper, max_opening: F64(teeth) }
  square = grasp.refine(outline, left, right, wide, squared: true)
  Console.print("squared at y {square.first.point.y} and {square.second.point.y}")

  is_right = outline.corners.size == 1_000_000
    and found.second.position.segment == second.segment
    and 30.0 <= found.opening <= 31.5
    and is_cramped
    and square.is_squared
    and square.first.point.y.is_near(15.0, 1e-9)
    and square.second.point.y.is_near(15.0, 1e-9)
  if is_right { 0 } else { 1 }
}
