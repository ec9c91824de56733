// Checks that a call on an outline with corners and up to 20 points takes under a quarter of a
// second.

import grasp { Gripper, Outline, Point, Position }
import random

const time_limit = 250ms

data Call {
  points: List<Point>,
  corners: List<Int>,
  first: Position,
  second: Position,
  gripper: Gripper,
}

fn blades() -> List<Call> {
  [
    Call {
      points: points_at([(26.0, 5.0), (63.0, 7.0), (31.0, -2.0), (-1.0, 0.0)]),
      corners: [1, 2],
      first: Position { segment: 3, fraction: 0.9 },
      second: Position { segment: 0, fraction: 0.7 },
      gripper: Gripper { friction: 0.1, min_opening: 57.0, max_opening: 97.0 },
    },
    Call {
      points: points_at([(14.0, 8.244472), (64.0, 8.244472), (24.0, 0.0), (-1.0, 0.0)]),
      corners: [1, 2],
      first: Position { segment: 3, fraction: 0.68 },
      second: Position { segment: 3, fraction: 0.69 },
      gripper: Gripper { friction: 0.02, min_opening: 23.5083, max_opening: 33.0879 },
    },
  ]
}

fn points_at(places: [(F64, F64)]) -> List<Point> { places.map(((x, y)) => Point { x, y }) }

fn some_position(edit rng: random.Rng) -> Position {
  Position { segment: rng.below(1000), fraction: rng.float() }
}

// Returns a call on a part like another's, from any starts.
fn some_call_like(call: Call, edit rng: random.Rng) -> Call {
  Call {
    ..call,
    points: call.points.map(p => p + Point { x: rng.float() - 0.5, y: rng.float() - 0.5 }),
    first: some_position(edit rng),
    second: some_position(edit rng),
  }
}

// Returns a call on any scatter of points, some of which may be the tips of very long spikes.
fn some_call(edit rng: random.Rng) -> Call {
  stretch = F64(10.0).pow(4.0 * rng.float())
  points = List.filled_by(rng.between(3, 20), _ => {
    Point {
      x: 60.0 * rng.float() * if rng.below(5) == 0 { stretch } else { 1.0 },
      y: 60.0 * rng.float(),
    }
  })

  min_opening = 60.0 * rng.float() * F64(rng.below(2))
  Call {
    points,
    corners: List.filled_by(rng.between(1, 6), _ => rng.below(points.size)),
    first: some_position(edit rng),
    second: some_position(edit rng),
    gripper: Gripper {
      friction: 0.3 * rng.float().powi(4),
      min_opening,
      max_opening: min_opening + 40.0 * rng.float(),
      clearance: 3.0 * rng.float() * F64(rng.below(2)),
    },
  }
}

fn time_of(call: Call) -> Duration {
  outline = Outline(call.points, corners: call.corners)
  began = Clock.monotonic()
  _ = grasp.refine(outline, call.first, call.second, call.gripper) catch _ {}
  Clock.monotonic() - began
}

fn main() -> u8 {
  var rng = random.new(1), calls = blades(), slow = 0
  for _ in 0..200 {
    for blade in blades() { calls.push(some_call_like(blade, edit rng)) }
    for _ in 0..4 { calls.push(some_call(edit rng)) }
  }

  for i, call in calls {
    // A busy machine can hold up any one run, so a slow call gets a second.
    if time_of(call) < time_limit { continue }

    time = time_of(call)
    if time >= time_limit {
      Console.print("call {i} took {time}")
      slow += 1
    }
  }

  Console.print("{slow} of {calls.size} calls were slow")
  if slow == 0 { 0 } else { 1 }
}
