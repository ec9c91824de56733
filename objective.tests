import ./helpers { pads, placement_of }
import ./shapes { blob, ellipse, on }

// Most placements on a lumpy part miss its stroke, and many miss its clearance.
const fussy_pads = Gripper { ..pads, min_opening: 30.0, max_opening: 34.0, clearance: 12.0 }

fn cost_after(outline: Outline, start: Placement, step: Pair) -> F64 {
  moved = fussy_pads.place(
    outline.slide(start.first, step.first),
    outline.slide(start.second, step.second),
  )
  Objective(outline, moved, Aim(fussy_pads, 0.5)).cost
}

test "the aim lies inside the gripper's limits" {
  (min_opening, max_opening) = each((30.0, 34.0), (30.0, 30.001), (1.0, 1e9))
  aim = Aim(Gripper { ..fussy_pads, min_opening, max_opening }, 0.5)
  expect 0.0 < aim.max_tilt < fussy_pads.friction_angle()
  expect min_opening < aim.min_opening < aim.max_opening < max_opening
  expect aim.min_opening < min_opening * 1.1 and aim.max_opening > max_opening / 1.1
  expect fussy_pads.clearance < aim.clearance < fussy_pads.clearance * 1.1
}

test "contacts that meet the aim cost nothing, and get no step" {
  outline = Outline(ellipse(16.0, 16.0, 24))
  start = placement_of(outline, on(0, 0.3), on(12, 0.6), fussy_pads)
  objective = Objective(outline, start, Aim(fussy_pads, 0.5))
  expect objective.cost == 0.0 and objective.step(0.01) is none
}

test "the gradient matches finite differences" (seed: u32, first: u8, second: u8) {
  outline = if each(false, true) {
    Outline(blob(seed), corners: [0, 1, 4])
  } else {
    Outline(blob(seed))
  }

  start = placement_of(outline, on(first, 0.3), on(second, 0.6), fussy_pads)
  gradient = Objective(outline, start, Aim(fussy_pads, 0.5)).gradient
  for way in [Pair { first: 1.0, second: 0.0 }, Pair { first: 0.0, second: 1.0 }] {
    change = cost_after(outline, start, way * 1e-8) - cost_after(outline, start, way * -1e-8)
    expect gradient.dot(way).is_near(change / 2e-8, 1e-4 * (1.0 + gradient.largest()))
  }
}

test "a step leads downhill" (seed: u32, first: u8, second: u8) {
  outline = Outline(blob(seed))
  start = placement_of(outline, on(first, 0.3), on(second, 0.6), fussy_pads)
  objective = Objective(outline, start, Aim(fussy_pads, 0.5))
  if objective.cost == 0.0 { return }

  step = objective.step(each(1e-3, 1.0)) else panic("the cost has a slope")
  expect cost_after(outline, start, step * (1e-8 / step.largest())) < objective.cost
}
