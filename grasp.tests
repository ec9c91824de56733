import ./shapes { ellipse, point, polygon }

const pads = Gripper { friction: 0.3, min_opening: 10.0, max_opening: 50.0 }

// It's 60 long and 40 wide.
fn oval() -> Outline {
  Outline(ellipse(30.0, 20.0, 48)) catch _ { panic("it's an outline") }
}

fn at(segment: Int) -> Position { Position { segment } }

fn stall_of(outline: Outline, first: Position, second: Position, gripper: Gripper) -> Stall {
  _ = refine(outline, first, second, gripper) catch Stall(stall) { return stall }
  panic("a grasp was found")
}

test "rough contacts on an oval slide to its narrow way" {
  grasp = refine(oval(), at(7), at(39), Gripper { ..pads, friction: 0.001 })
  expect (grasp.first.point - point(0.0, 20.0)).length() < 0.1
  expect (grasp.second.point - point(0.0, -20.0)).length() < 0.1
  expect (grasp.first.normal - point(0.0, -1.0)).length() < 0.01
  expect grasp.opening.is_near(40.0, 0.001) and 0.0 <= grasp.margin <= 0.001
}

test "contacts that already hold stay put, with their segments wrapped" {
  grasp = refine(oval(), at(12 + 48), at(-12), pads)
  expect grasp.first.position == at(12) and grasp.second.position == at(36)
  expect grasp.margin.is_near(pads.friction.atan(), 1e-12)
}

test "a contact slides across the seam, in either direction" {
  disc = Outline(ellipse(20.0, 20.0, 48))
  slippery = Gripper { ..pads, friction: 0.01 }
  expect refine(disc, at(1), at(15), slippery).first.position.segment is 43 | 44
  expect refine(disc, at(47), at(33), slippery).first.position.segment is 3 | 4
}

test "a part that is too wide or too narrow is limited by the stroke" {
  (min_opening, max_opening) = each((0.0, 0.001), (10.0, 35.0), (65.0, 80.0), (1e300, 1e301))
  gripper = Gripper { ..pads, min_opening, max_opening }
  stall = stall_of(oval(), at(7), at(39), gripper)
  expect stall.limit == :stroke and stall.nearest.margin >= 0.0
}

test "a stall at the stroke says how wide the jaws would have to open" {
  stall = stall_of(oval(), at(7), at(39), Gripper { ..pads, friction: 0.01, max_opening: 35.0 })

  // The cone lets both contacts sit 0.45 to one side of the center, where the oval is 39.9955 wide.
  expect stall.nearest.opening.is_near(39.9955, 1e-4)
  expect "{stall}" == "stalled at an opening of {stall.nearest.opening}, outside the stroke"
}

test "a wedge holds only if half its angle is within the friction angle" {
  // Each long side has a slope of 0.25.
  wedge = Outline(
    polygon([point(0.0, -10.0), point(400.0, -110.0), point(400.0, 110.0), point(0.0, 10.0)], 40)
  )
  gripper = Gripper { friction: 0.251, min_opening: 0.0, max_opening: 500.0 }
  expect refine(wedge, at(18), at(97), gripper).margin < 0.001

  stall = stall_of(wedge, at(18), at(97), Gripper { ..gripper, friction: 0.249 })
  expect stall.limit == :friction_cone
  expect stall.nearest.margin.is_near(F64(0.249).atan() - F64(0.25).atan(), 1e-5)
  expect "{stall}" == "stalled 0.05 degrees outside the friction cone"
}

test "a bad gripper or a single starting point is refused" {
  expect refine(oval(), at(7), at(39), Gripper { ..pads, friction: -0.3 }) fails :bad_friction
  expect refine(oval(), at(7), at(39), Gripper { ..pads, max_opening: 9.0 }) fails :bad_stroke
  expect refine(oval(), at(7), at(7 + 48), pads) fails SameStart {}
}
