// Tests that contacts slide along curved sides, and on round their corners.

import random
import ./grasp { Gripper, OnLoop, Outline, Placement, Point, Stall, refine }
import ./helpers { pads }
import ./shapes { angle_bracket, blob, ellipse, on, point, polygon }

// It has eight segments to a side, so none of them counts as straight.
fn dotted_bracket() -> Outline {
  Outline(polygon(angle_bracket, 8), corners: [0, 8, 16, 24, 32, 40])
}

// Its curve runs from (30, 0) to (-30, 0), and segment 24 is the straight way back.
fn half_oval() -> Outline { Outline(ellipse(30.0, 20.0, 48)[..25], corners: [0, 24]) }

fn partly_sharp(points: [Point], edit rng: random.Rng) -> Outline {
  Outline(points, corners: List.filled_by(rng.between(1, 5), _ => rng.below(points.size)))
}

test "a contact that has run up against a corner doesn't hold the other one back" {
  // Only the bracket's short end is 70 from its back, and the first start is too high to face it.
  gripper = Gripper { friction: 0.12, min_opening: 68.0, max_opening: 72.0 }
  grasp = refine(dotted_bracket(), on(43, 0.5), on(each(15, 16), 0.5), gripper)
  expect grasp.first.point.x == 0.0 and grasp.second.point.x == 70.0
}

test "contacts slide on past several slight corners" {
  disc = Outline(ellipse(20.0, 20.0, 48), corners: List.filled_by(16, i => 3 * i))
  grasp = refine(disc, on(1, 0.0), on(10, 0.0), Gripper { ..pads, friction: 0.05, clearance: 1.0 })

  // The chords are 39.91 apart, and the cone allows a slant that is 0.05 shorter.
  expect grasp.opening > 39.86
}

test "starts that hold on the corners of curved sides are moved off them" {
  lens = Outline(ellipse(30.0, 20.0, 48), corners: [12, 36])
  (first, second) = (each(on(11, 1.0), on(12, 0.0)), each(on(35, 1.0), on(36, 0.0)))
  clearance = each(0.0, 1e-300, 2.0)
  grasp = refine(lens, first, second, Gripper { ..pads, clearance })
  for contact in [grasp.first, grasp.second] {
    room = (contact.point - lens.points[if contact.point.y > 0.0 { 12 } else { 36 }]).length()
    expect max(clearance, 1e-6) <= room < 5.0
  }
}

const cam = [
  point(37.0, 8.0),
  point(12.0, 16.0),
  point(-10.0, 24.0),
  point(-19.0, 15.0),
  point(-26.0, -11.0),
  point(-8.0, -16.0),
  point(3.0, -20.0),
  point(34.0, -19.0),
]

test "steps that end on a corner don't stall at a clearance of 0" {
  expect refine(Outline(cam, corners: [3, 4, 5, 6, 7]), on(6, 0.3), on(5, 0.6), pads) succeeds
}

// Room to spare is a tenth of a degree in the cone, and a thousandth of the opening in the stroke.
const spare_angle = F64(0.1).to_radians()

fn has_room_to_spare(placement: Placement, gripper: Gripper) -> Bool {
  placement.margin >= spare_angle
    and gripper.min_opening <= placement.opening * 0.999
    and placement.opening * 1.001 <= gripper.max_opening
}

test "with no clearance, a stall's nearest miss never has room to spare" (seed: u32) {
  var rng = random.new(seed)

  // On about one of these cams in 15, the steps end right on a corner.
  worn = cam.map(p => p + point(rng.float() - 0.5, rng.float() - 0.5) * 2.0)
  outline = if rng.below(4) == 0 {
    partly_sharp(blob(seed), edit rng)
  } else {
    Outline(worn, corners: [3, 4, 5, 6, 7])
  }

  gripper = Gripper { ..pads, friction: 0.2 + 0.2 * rng.float() }
  (first, second) = (on(rng.between(5, 7), rng.float()), on(rng.between(4, 6), rng.float()))
  _ = refine(outline, first, second, gripper) catch e {
    if e is Stall(stall) { expect not has_room_to_spare(stall.nearest, gripper) }
  }
}

test "with no clearance, starts on corners that have room to spare never stall" (seed: u32) {
  var rng = random.new(seed)

  // On the thin parts, a thousandth of a segment is far more than the room to spare.
  thinness = [1.0, 1e-2, 1e-5][rng.below(3)]
  outline = partly_sharp(blob(seed).map(p => point(p.x, p.y * thinness)), edit rng)
  for corner in outline.corners {
    a = outline.contact([on(corner, 0.0), on(corner - 1, 1.0)][rng.below(2)])
    b = outline.contact(on(rng.below(99), [0.0, 1.0, rng.float()][rng.below(3)]))
    known = Gripper { ..pads, friction: 0.0 }.place(a, b)
    if not (known.margin > -1.56 and known.opening > 1e-6) { continue }

    snug = Gripper {
      friction: (spare_angle - known.margin).tan(),
      min_opening: known.opening * 0.999,
      max_opening: known.opening * 1.001,
    }

    // A thin part's curve may cross itself.
    found = refine(outline, a.position, b.position, snug) catch OnLoop(_) { continue }
    expect outline.room_at(found.first) > 0.0 and outline.room_at(found.second) > 0.0
  }
}

test "a grasp that is known to exist is found from nearby, even from round a corner" {
  var rng = random.new(1), tried = 0
  for seed in u32(0)..50 {
    for outline in [
      partly_sharp(blob(seed), edit rng),
      partly_sharp(ellipse(30.0, 20.0, 48), edit rng),
      dotted_bracket(),
      half_oval(),
    ] {
      for _ in 0..40 {
        a = outline.contact(on(rng.below(1000), rng.float()))
        b = outline.contact(on(rng.below(1000), rng.float()))
        known = Gripper { ..pads, friction: 0.0 }.place(a, b)
        if known.margin < -0.4 { continue }

        // This gripper only just accepts those contacts.
        gripper = Gripper {
          friction: (0.02 - known.margin).tan(),
          min_opening: known.opening * 0.97,
          max_opening: known.opening * 1.03,
          clearance: min(outline.room_at(a), outline.room_at(b)) * 0.9 * F64(rng.below(2)),
        }

        first = outline.slide(a, 0.02 * (rng.float() - 0.5)).position
        second = outline.slide(b, 0.02 * (rng.float() - 0.5)).position
        _ = refine(outline, first, second, gripper)
        tried += 1
      }
    }
  }

  expect tried > 500
}

test "contacts don't crawl from the tip of a spike that is a corner" {
  // This call took 6 s in an optimized build, when only each step had to make progress.
  // A crawl shows as running past the 30 s that every test gets.
  spike = [
    point(17.0, 950966.6902570623),
    point(5.350075307336442, 1.0),
    point(-5.283185307179586, 423143.9891042884),
  ]

  slick = Gripper { friction: 0.0, min_opening: 0.18, max_opening: 6.5, clearance: 0.01 }
  expect refine(Outline(spike, 0.0, [0]), on(1, 1e-9), on(0, 0.0), slick) fails Stall { .. }
}
