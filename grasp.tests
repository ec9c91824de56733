import random
import ./helpers { expect_sound_answer, pads, stall_of }
import ./shapes {
  Cell, blob, channel, ellipse, notched, on, plate, point, polygon, scattered, sharp,
}

// It's 60 long and 40 wide.
fn oval() -> Outline { Outline(ellipse(30.0, 20.0, 48)) }

// Each long side has a slope of 0.25.
fn long_taper() -> Outline {
  corners = [point(0.0, -10.0), point(400.0, -110.0), point(400.0, 110.0), point(0.0, 10.0)]
  Outline(polygon(corners, 40))
}

test "rough contacts on an oval slide to its narrow way" {
  grasp = refine(oval(), on(7, 0.0), on(39, 0.0), Gripper { ..pads, friction: 0.001 })
  expect (grasp.first.point - point(0.0, 20.0)).length() < 0.1
  expect (grasp.second.point - point(0.0, -20.0)).length() < 0.1
  expect (grasp.first.normal - point(0.0, -1.0)).length() < 0.01
  expect grasp.opening.is_near(40.0, 0.001) and 0.0 <= grasp.margin <= 0.001
}

test "contacts that already hold stay put, with their segments wrapped" {
  grasp = refine(oval(), on(12 + 48, 0.0), on(-12, 0.0), pads)
  expect grasp.first.position == on(12, 0.0) and grasp.second.position == on(36, 0.0)
  expect grasp.margin.is_near(pads.friction.atan(), 1e-12)
}

test "a contact slides across the seam, in either direction" {
  disc = Outline(ellipse(20.0, 20.0, 48))
  slippery = Gripper { ..pads, friction: 0.01 }
  expect refine(disc, on(1, 0.0), on(15, 0.0), slippery).first.position.segment is 43 | 44
  expect refine(disc, on(47, 0.0), on(33, 0.0), slippery).first.position.segment is 3 | 4
}

test "a part that is too wide or too narrow is limited by the stroke" {
  (min_opening, max_opening) = each((0.0, 0.001), (10.0, 35.0), (65.0, 80.0), (1e300, 1e301))
  gripper = Gripper { ..pads, min_opening, max_opening }
  stall = stall_of(oval(), on(7, 0.0), on(39, 0.0), gripper)
  expect stall.limit == :stroke and stall.nearest.margin >= 0.0
}

test "a stall at the stroke says how wide the jaws would have to open" {
  stall =
    stall_of(oval(), on(7, 0.0), on(39, 0.0), Gripper { ..pads, friction: 0.01, max_opening: 35.0 })

  // The cone lets both contacts sit 0.45 to one side of the center, where the oval is 39.9955 wide.
  expect stall.nearest.opening.is_near(39.9955, 1e-4)
  expect "{stall}" == "stalled at an opening of {stall.nearest.opening}, outside the stroke"
}

test "a taper holds only if half its angle is within the friction angle" {
  gripper = Gripper { friction: 0.251, min_opening: 0.0, max_opening: 500.0 }
  expect refine(long_taper(), on(18, 0.0), on(97, 0.0), gripper).margin < 0.001

  stall = stall_of(long_taper(), on(18, 0.0), on(97, 0.0), Gripper { ..gripper, friction: 0.249 })
  expect stall.limit == :friction_cone
  expect stall.nearest.margin.is_near(F64(0.249).atan() - F64(0.25).atan(), 1e-5)
  expect "{stall}" == "stalled 0.05 degrees outside the friction cone"
}

test "a bad gripper or a single starting point is refused" {
  expect refine(oval(), on(7, 0.0), on(39, 0.0), Gripper {
    ..pads,
    friction: -0.3,
  }) fails :bad_friction

  expect refine(oval(), on(7, 0.0), on(39, 0.0), Gripper {
    ..pads,
    max_opening: 9.0,
  }) fails :bad_stroke

  expect refine(oval(), on(7, 0.0), on(7 + 48, 0.0), pads) fails SameStart {}
}

fn refusal_of(first: Position, second: Position, gripper: Gripper) -> Text {
  _ = refine(sharp(plate), first, second, gripper) catch e { return "{e}" }
  panic("a grasp was found")
}

test "a refused call says why" {
  broken = Gripper { friction: -1.0, min_opening: 9.0, max_opening: 3.0, clearance: -1.0 }
  expect refusal_of(on(0, 0.25), on(2, 0.75), broken)
    == "the friction coefficient must be finite and at least 0"
  expect refusal_of(on(0, 0.25), on(2, 0.75), Gripper { ..broken, friction: 0.3 })
    == "the stroke needs a finite min_opening, from 0 up to max_opening"
  expect refusal_of(on(0, 0.25), on(4, 0.25), pads)
    == "the two starting contacts are at the same point"
}

test "the end of a segment and the start of the next are one starting point" {
  // Rounding puts these two 1.7e-16 apart.
  outline = Outline([point(0.1, 0.7), point(4.3, 0.2), point(0.3, 3.1)])
  expect refine(outline, on(1, 1.0), on(2, 0.0), pads) fails SameStart {}
}

test "the two positions at every joint are one starting point, in any unit and place" (seed: u32) {
  scale = each(1e-290, 1.0, 1e290)
  shift = point(each(0.0, 1e9), 0.0)
  outline = Outline(blob(seed).map(p => (p + shift) * scale))
  fraction = each(1.0, 1.0 - F64.epsilon() / 2.0)
  for segment in 0..outline.segment_count() {
    end = on(segment, fraction)
    expect refine(outline, end, on(segment + 1, 0.0), pads) fails SameStart {}
    expect refine(outline, on(segment + 1, 0.0), end, pads) fails SameStart {}
  }
}

test "starting contacts that are only just apart are accepted" {
  scale = each(1e-290, 1.0, 1e290)
  outline = Outline(oval().points.map(p => p * scale))

  // They're 1e-13 of the part's size apart. No opening is exactly 10, so the steps stall.
  beside = on(7, 1e-12)
  expect refine(outline, on(7, 0.0), beside, Gripper { ..pads, max_opening: 10.0 }) fails Stall {
    ..,
  }
}

type Percent = Int where 0 <= it <= 100

// Works out a contact's tilt from nearby points of the curve alone, without its normal.
fn measured_tilt(outline: Outline, contact: Contact, other: Contact) -> F64 {
  tangent = outline.slide(contact, 1e-8).point - outline.slide(contact, -1e-8).point
  (other.point - contact.point).unit().dot(tangent.turned_left().unit()).clamp(-1.0, 1.0).acos()
}

test "any answer for a lumpy part is true of its curve" (
  seed: u32,
  first: Int,
  second: Int,
  friction: Percent,
  least: Percent,
  travel: Percent,
) {
  outline = Outline(blob(seed))
  gripper = Gripper {
    friction: F64(friction) / 100.0,
    min_opening: F64(least) / 2.0,
    max_opening: F64(least + travel) / 2.0,
  }

  grasp = refine(outline, on(first, 0.0), on(second, 0.5), gripper) catch Stall(stall) {
    Placement { first: a, second: b, opening, .. } = stall.nearest
    worst = max(measured_tilt(outline, a, b), measured_tilt(outline, b, a))
    match stall.limit {
      :friction_cone => expect worst > gripper.friction.atan() - 1e-5
      :stroke => expect worst < gripper.friction.atan() + 1e-5 and not gripper.fits(opening)
      :clearance => panic("there are no corners")
    }

    return
  }

  worst = max(
    measured_tilt(outline, grasp.first, grasp.second),
    measured_tilt(outline, grasp.second, grasp.first),
  )
  expect grasp.margin >= 0.0 and grasp.margin.is_near(gripper.friction.atan() - worst, 1e-5)
  expect gripper.min_opening
    <= (grasp.first.point - grasp.second.point).length()
    <= gripper.max_opening
}

test "a grasp that is known to exist is found from nearby" {
  var rng = random.new(1), tried = 0
  for seed in 0..200 {
    outline = Outline(blob(u32(seed)))
    for _ in 0..40 {
      a = outline.contact(on(rng.below(1000), rng.float()))
      b = outline.contact(on(rng.below(1000), rng.float()))
      worst = max(measured_tilt(outline, a, b), measured_tilt(outline, b, a))
      if worst > 0.4 { continue }

      // This gripper only just holds those contacts.
      opening = (a.point - b.point).length()
      gripper = Gripper {
        friction: (worst + 0.02).tan(),
        min_opening: opening * 0.97,
        max_opening: opening * 1.03,
      }

      first = outline.slide(a, 0.02 * (rng.float() - 0.5)).position
      second = outline.slide(b, 0.02 * (rng.float() - 0.5)).position
      _ = refine(outline, first, second, gripper)
      tried += 1
    }
  }

  expect tried > 500
}

test "four in five rough starts on a lumpy part reach a narrow cone" {
  var rng = random.new(2), found = 0
  for seed in 0..300 {
    outline = Outline(blob(u32(seed)))
    first = on(rng.below(1000), rng.float())
    second = outline.slide(outline.contact(first), 0.4 + 0.2 * rng.float()).position
    _ = refine(outline, first, second, Gripper {
      friction: 0.02,
      min_opening: 0.0,
      max_opening: 99.0,
    }) catch Stall(_) {
      continue
    }

    found += 1
  }

  expect found >= 240
}

test "contacts travel along a taper that barely holds, to a narrow stroke" {
  (min_opening, max_opening) = each((60.0, 60.001), (180.0, 180.001))
  grasp = refine(long_taper(), on(18, 0.0), on(97, 0.0), Gripper {
    friction: 0.251,
    min_opening,
    max_opening,
  })

  expect min_opening <= grasp.opening <= max_opening
}

test "the grasp doesn't depend on the part's unit, place or direction" {
  usual = refine(oval(), on(2, 0.0), on(31, 0.0), Gripper { ..pads, max_opening: 41.0 })

  scale = each(1e-290, 0.001, 1e290)
  shift = point(each(0.0, 1e5), -70.0)
  mirror = each(1.0, -1.0)
  outline = Outline(oval().points.map(p => (point(p.x * mirror, p.y) + shift) * scale))
  grasp = refine(outline, on(2, 0.0), on(31, 0.0), Gripper {
    ..pads,
    min_opening: 10.0 * scale,
    max_opening: 41.0 * scale,
  })

  expect (grasp.opening / scale).is_near(usual.opening, 1e-6)
  expect grasp.margin.is_near(usual.margin, 1e-6)
}

test "any floats get a refusal, or an answer with finite numbers" (
  points: [Point],
  first: Position,
  second: Position,
  friction: F64,
  a: F64,
  b: F64,
) {
  outline = Outline(points, tolerance: 0.0) catch _ { return }
  expect_sound_answer(outline, first, second, Gripper {
    friction: friction.abs(),
    min_opening: min(a.abs(), b.abs()),
    max_opening: max(a.abs(), b.abs()),
  })
}

test "notched and thin parts with very unevenly spaced points get finite answers" (
  seed: u32,
  first: Position,
  second: Position,
  least: Percent,
) {
  gripper = Gripper { ..pads, min_opening: F64(least) / 2.0 }
  for corners in [notched(0.5), channel(0.5)] {
    expect_sound_answer(Outline(scattered(corners, seed), tolerance: 0.0), first, second, gripper)
  }
}

// On a still smaller grid, most outlines touch or cross themselves.
type CrowdedCell = Cell where it <= 4

test "outlines that cross, touch and repeat themselves get a refusal or a finite answer" (
  cells: [(CrowdedCell, CrowdedCell)],
  first: Int,
  second: Int,
  least: CrowdedCell,
  friction: Percent,
) {
  gripper = Gripper {
    friction: F64(friction) / 100.0,
    min_opening: F64(least),
    max_opening: F64(least + 1),
  }

  points = cells.map(((x, y)) => point(F64(x), F64(y)))
  outline = Outline(points, tolerance: 0.0) catch _ { return }
  expect_sound_answer(outline, on(first, 0.0), on(second, 0.0), gripper)
}

test "a contact on a very sharp bend doesn't hold the other one back" {
  // When the contacts only stepped together, each of these calls took a million steps or more.
  // A crawl shows as running past the 30 s that every test gets.
  (seed, first, second, min_opening, stalls) = each(
    (26, on(7, 1e-9), on(1, 0.0), 6.0, true),
    (299, on(7, 0.6037409403555377), on(0, 0.2690558181213585), 29.0, false),
  )

  outline = Outline(scattered(channel(0.5), u32(seed)), tolerance: 0.0)
  gripper = Gripper { ..pads, min_opening }
  if stalls {
    expect refine(outline, first, second, gripper) fails Stall { .. }
  } else {
    expect refine(outline, first, second, gripper) succeeds
  }
}

test "contacts that start exactly opposite still slide to a stroke that is near" {
  bar = polygon([point(0.0, 0.0), point(60.0, 0.0), point(60.0, 9.8), point(0.0, 9.8)], 12)

  // The opening has no slope at these starts, though the least slide of one contact gives it one.
  (points, first, second, gripper) = each(
    (ellipse(30.0, 20.0, 48), 0, 24, Gripper { ..pads, friction: 0.5 }),
    (ellipse(20.0, 20.0, 48), 0, 24, Gripper { ..pads, max_opening: 39.0 }),
    (bar, 6, 30, pads),
  )

  outline = Outline(points)
  expect refine(outline, on(first, 0.01), on(second, 0.0), gripper) succeeds
  expect refine(outline, on(first, 0.0), on(second, 0.0), gripper) succeeds
}

test "a grasp that is known to exist is found from a line of symmetry beside it" {
  var rng = random.new(3)
  for _ in 0..100 {
    (quarter, width) = (2 * rng.between(3, 8), 10.0 + 20.0 * rng.float())
    bar = polygon(
      [point(0.0, 0.0), point(60.0, 0.0), point(60.0, width), point(0.0, width)],
      quarter,
    )
    for (points, first) in [
      (ellipse(30.0, width, 4 * quarter), quarter * rng.below(4)),
      (ellipse(width, width, 4 * quarter), rng.below(1000)),
      (bar, quarter * rng.below(4) + quarter / 2),
    ] {
      outline = Outline(points)
      second = on(first + 2 * quarter, 0.0)
      a = outline.slide(outline.contact(on(first, 0.0)), 0.01 + 0.005 * rng.float())
      b = outline.contact(second)

      // This gripper holds those contacts, but its stroke stops short of the starting ones.
      opening = (a.point - b.point).length()
      slack = ((outline.contact(on(first, 0.0)).point - b.point).length() - opening).abs() / 2.0
      gripper = Gripper {
        friction: (max(measured_tilt(outline, a, b), measured_tilt(outline, b, a)) + 0.02).tan(),
        min_opening: opening - slack,
        max_opening: opening + slack,
      }

      expect refine(outline, on(first, 0.0), second, gripper) succeeds
    }
  }
}

test "contacts don't crawl along a spike that is millions of times longer than it is wide" {
  spike = Outline(
    [
      point(0.0, 47.02350258553323),
      point(1e9, 1.0),
      point(0.9295595262845766, 0.0001),
      point(0.008123642821854182, 0.0),
    ],
    tolerance: 0.0,
  )

  slick = Gripper { friction: 2e-12, min_opening: 0.075, max_opening: 1.5 }
  expect refine(spike, on(3, 0.0), on(0, 0.0), slick) fails Stall { .. }

  two_spikes = Outline(
    [
      point(-1e9, 64.0),
      point(0.0, 33.0),
      point(30.0, -0.08344287464828914),
      point(512.0, 32.0),
      point(0.0, -1e9),
      point(0.5147391774432861, 0.0),
      point(-1e-12, 0.0),
    ],
    tolerance: 0.0,
  )

  second = on(2, 0.585835219839563)
  gripper = Gripper { friction: 1e-6, min_opening: 0.13553923873862506, max_opening: 35.0 }
  expect refine(two_spikes, on(6, 0.0), second, gripper) succeeds
}

test "an outline with no corners gets the answers that it got before there were any" {
  var rng = random.new(1), found = 0, total = 0.0
  for seed in u32(0)..200 {
    (first, second) = (on(rng.below(20), 0.0), on(rng.below(20), 0.5))
    gripper = Gripper { friction: 0.2, min_opening: 25.0, max_opening: 25.0 + 20.0 * rng.float() }
    grasp = refine(Outline(blob(seed)), first, second, gripper) catch Stall(stall) {
      total += stall.nearest.opening
      continue
    }

    found += 1
    total += grasp.opening
  }

  expect (found, total.to_fixed(4)) == (59, "6184.7837")
}
