// Refines a grasp on an outline of a million control points, which is the size that README.md
// gives.

import grasp { Gripper, Outline, Point }
import math { tau }

const count = 1_000_000

fn main() -> u8 {
  outline = Outline(List.filled_by(count, i => {
    angle = tau * F64(i) / F64(count)
    Point { x: 30.0 * angle.cos(), y: 20.0 * angle.sin() }
  }))

  first = outline.nearest(Point { x: 12.0, y: 18.0 })
  second = outline.nearest(Point { x: 5.0, y: -22.0 })
  found = grasp.refine(outline, first, second, Gripper {
    friction: 0.001,
    min_opening: 10.0,
    max_opening: 50.0,
  })

  Console.print(
    "{outline.segment_count()} segments, opening {found.opening}, normal y {found.first.normal.y}"
  )

  // With so little friction, the only grasp that fits is across the ellipse's narrow way.
  is_right = outline.segment_count() == count
    and found.opening.is_near(40.0, 0.001)
    and found.first.normal.y < -0.999
  if is_right { 0 } else { 1 }
}
