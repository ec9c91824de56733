import ./helpers { placement_of }
import ./shapes { blob, ellipse, on, point, polygon }

fn descended(outline: Outline, gripper: Gripper, start: Placement) -> Placement {
  var effort = Effort(outline)
  descend(outline, gripper, start, 0.5, edit effort)
}

test "contacts on a disc slide until they face each other" {
  outline = Outline(ellipse(10.0, 10.0, 36))
  gripper = Gripper { friction: each(1e-6, 0.3), min_opening: 0.0, max_opening: 25.0 }
  start = placement_of(outline, on(0, 0.0), on(each(1, 9, 30), 0.0), gripper)
  expect not gripper.meets_cone_and_stroke(start)
  expect gripper.meets_cone_and_stroke(descended(outline, gripper, start))
}

test "contacts travel together along a thin taper to where it fits" {
  outline =
    Outline(polygon([point(0.0, -0.5), point(400.0, -1.5), point(400.0, 1.5), point(0.0, 0.5)], 40))
  (min_opening, max_opening) = each((1.3, 1.4), (2.6, 2.7))
  gripper = Gripper { friction: 0.1, min_opening, max_opening }
  expect gripper.meets_cone_and_stroke(
    descended(outline, gripper, placement_of(outline, on(20, 0.0), on(100, 0.0), gripper))
  )
}

test "contacts travel most of the way along a needle without crawling" {
  // When the steps bounced across the cone, each of these runs took about half a second.
  // A crawl shows as running past the 30 s that every test gets.
  outline = Outline(ellipse(1000.0, 1.0, 4))
  gripper = Gripper { friction: 0.3, min_opening: 1.0, max_opening: 1.1 }
  for i in 1..=100 {
    fraction = F64(i) / 500.0
    start = placement_of(outline, on(1, fraction), on(2, 1.0 - fraction), gripper)

    expect gripper.meets_cone_and_stroke(descended(outline, gripper, start))
  }
}

test "the height falls at each step that makes progress, so it never cuts the steps short" (
  seed: u32,
  first: u8,
) {
  outline = Outline(blob(seed))
  gripper = Gripper { friction: 0.01, min_opening: 30.0, max_opening: 31.0 }
  start = placement_of(outline, on(first, 0.0), on(Int(first) + 3, 0.0), gripper)
  aim = Aim(gripper, 0.5)
  var descent = Descent { aim, placement: start, objective: Objective(outline, start, aim) }
  var effort = Effort(outline)
  while descent.stepped(outline, gripper, edit effort) is some(next) {
    if gripper.meets_cone_and_stroke(next.placement) or next.has_stalled_since(descent) { break }

    expect next.height() < descent.height()
    descent = next
  }
}

test "the limit on tries at a step leaves out no finite damping" {
  var damping = least_damping
  for _ in 0..most_tries { damping *= 4.0 }
  expect not damping.is_finite()
}

test "contacts on one straight edge have no slope to follow" {
  outline = Outline(polygon([point(0.0, 0.0), point(9.0, 0.0), point(0.0, 9.0)], 9))
  gripper = Gripper { friction: 0.3, min_opening: 0.0, max_opening: 25.0 }
  start = placement_of(outline, on(3, 0.0), on(6, 0.0), gripper)
  expect descended(outline, gripper, start) == start
}

test "the steps along a spike end soon, however thin it is" {
  length = F64(10.0).powi(each(3..=12))
  gripper = Gripper { friction: each(0.0, 1e-9, 1e-5), min_opening: 0.0, max_opening: length }

  (width, foot) = (each(1.0, 47.0), each(0.01, 1.0))
  outline = Outline(
    [point(0.0, width), point(length, 1.0), point(foot, 0.0), point(0.0, 0.0)],
    tolerance: 0.0,
  )
  start = placement_of(outline, on(0, 0.0), on(each(2, 3), 0.0), gripper)
  aim = Aim(gripper, 0.5)
  var descent = Descent { aim, placement: start, objective: Objective(outline, start, aim) }
  var steps = 0
  var effort = Effort(outline)
  while descent.stepped(outline, gripper, edit effort) is some(next) {
    if gripper.meets_cone_and_stroke(next.placement) or next.has_stalled_since(descent) { break }

    steps += 1
    expect steps < 200
    descent = next
  }
}
