// Tests that a grasp is on the part's surface, even where the outline crosses itself.

import ./grasp { Gripper, refine }
import ./outline { Outline }
import ./shapes { notched, point }

const pads = Gripper { friction: 0.3, min_opening: 0.0, max_opening: 100.0 }

test "the walls of a slot aren't a grasp where the curve bulges across it" {
  // The curve's two walls pass through each other, so that their normals meet.
  outline = Outline(if each(false, true) { notched(2.0).reversed() } else { notched(2.0) })
  (left, right) = (outline.nearest(point(19.0, 35.0)), outline.nearest(point(21.0, 35.0)))
  expect refine(outline, left, right, pads) fails _
}

test "a loop that winds the other way isn't gripped from inside" {
  outline = Outline([
    point(0.0, 1.0),
    point(-9.0, 9.0),
    point(-18.0, 0.0),
    point(-9.0, -9.0),
    point(0.0, -1.0),
    point(4.0, 3.0),
    point(7.0, 0.0),
    point(4.0, -3.0),
  ])

  // The first contact is on the small loop's near side, and its normal points out of that loop.
  (near, far) = (outline.nearest(point(2.0, 1.5)), outline.nearest(point(-9.0, 9.0)))
  expect refine(outline, near, far, Gripper { ..pads, friction: 1.5 }) fails _
}
