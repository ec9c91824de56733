// Tests that no jaw is shut in where an outline touches itself, at a point or along a cut.

import random
import ./grasp { Grasp, Gripper, OnLoop, Point, refine }
import ./helpers { pads, segments_of }
import ./polygon_model { expect_holds_on, snug_gripper }
import ./shapes { displaced, is_inside, on, plate, point, sharp, windowed }

// Says whether another side of a polygon runs back along this one.
fn is_cut(points: [Point], segment: Int) -> Bool {
  end = points[(segment + 1) % points.size]
  List
    .filled_by(points.size, i => i)
    .any(i => points[i] == end and points[(i + 1) % points.size] == points[segment])
}

fn expect_out_of_cuts(points: [Point], grasp: Grasp) {
  expect not is_cut(points, grasp.first.position.segment)
  expect not is_cut(points, grasp.second.position.segment)
}

test "starts on the ends of a plate with a window get a grasp, with no jaw in its cut" {
  points = if each(false, true) { windowed.reversed() } else { copy windowed[..] }
  (usual, outline) = (sharp(windowed), sharp(points))
  first = usual.contact(on(each(3, 11), F64(each(1..=9)) / 10.0))
  second = usual.contact(on(1, F64(each(1..=9)) / 10.0))
  grasp = refine(outline, outline.nearest(first.point), outline.nearest(second.point), pads)
  expect_out_of_cuts(points, grasp)
}

test "starts that hold are moved if one is in a window's cut, and otherwise stay" {
  expect_out_of_cuts(windowed, refine(sharp(windowed), on(4, 0.5), on(2, 0.875), pads))

  grasp = refine(sharp(windowed), on(0, 0.5), on(2, 0.5), pads)
  expect grasp.first.position == on(0, 0.5) and grasp.second.position == on(2, 0.5)
  expect grasp.opening == 30.0
}

test "if contacts hold only with a jaw in a cut, that's reported as a loop" {
  gripper = Gripper { ..pads, min_opening: 14.0, max_opening: 16.0, friction: 0.1 }
  expect refine(sharp(windowed), on(4, 0.5), on(2, 0.875), gripper) fails OnLoop { .. }
}

// Its tooth touches the top of its base, a quarter of the way along segment 7.
const clasp = [
  point(0.0, 0.0),
  point(80.0, 0.0),
  point(80.0, 30.0),
  point(40.0, 30.0),
  point(52.5, 20.0),
  point(60.0, 25.0),
  point(70.0, 25.0),
  point(70.0, 20.0),
  point(0.0, 20.0),
]

// Polygons that touch themselves but don't cross: at a point of a side, at a corner, or along a cut
// that may slant or bend. Each is listed either way round.
fn some_touching_polygon(edit rng: random.Rng) -> List<Point> {
  (mouth, bend) = (point(0.0, 1.0 + 28.0 * rng.float()), point(10.0, 1.0 + 28.0 * rng.float()))
  window = windowed[5..=10]
  points: List<Point> = match rng.below(4) {
    0 => copy clasp[..]
    1 => clasp[..4] + [point(0.0, 20.0)] + clasp[5..]
    2 => plate[..] + [mouth] + window + [mouth]
    else => plate[..] + [mouth, bend] + window + [bend, mouth]
  }

  if rng.below(2) == 0 { points.reversed() } else { points }
}

test "a grasp with room to spare is found on a polygon that touches itself, with no jaw shut in" (
  seed: u32,
) {
  var rng = random.new(seed)
  drawn = some_touching_polygon(edit rng)
  points = if rng.below(2) == 0 { displaced(drawn, 1.0, edit rng) } else { drawn }
  var solved = 0
  while solved < 3 {
    a = on(rng.below(points.size), [0.25, 0.75, rng.float()][rng.below(3)])
    b = on(rng.below(points.size), rng.float())
    if is_cut(points, a.segment) or is_cut(points, b.segment) { continue }

    gripper = snug_gripper(points, a, b, edit rng) else continue
    own = refine(sharp(points), a, b, gripper)
    expect segments_of(own) == (a.segment, b.segment)

    first = on(a.segment + rng.between(-1, 1), rng.float())
    second = on(b.segment + rng.between(-1, 1), rng.float())
    for grasp in [own, refine(sharp(points), first, second, gripper)] {
      expect_holds_on(points, grasp, gripper)
      expect_out_of_cuts(points, grasp)
      for jaw in [grasp.first, grasp.second] {
        expect not is_inside(points, jaw.point - jaw.normal * 1e-8)
      }
    }

    solved += 1
  }
}

test "a jaw isn't let into the very mouth of a cut that slants" {
  mouth = point(0.0, each(1.0, 29.0))
  points: List<Point> = plate[..] + [mouth] + windowed[5..=10] + [mouth]
  outline = sharp(points)
  for power in 1..=15 {
    tip = F64(0.1).powi(power)
    for position in [on(4, tip), on(4, 1.0 - tip), on(10, tip), on(10, 1.0 - tip)] {
      contact = outline.contact(position)
      if outline.is_clear(contact, 0.0) { expect not outline.is_on_surface(contact) }
    }
  }
}
