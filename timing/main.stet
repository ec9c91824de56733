// Checks that a call on an outline with corners and up to 20 points takes under a quarter of a
// second.

import grasp { Gripper, Outline, Point, Position }

const time_limit = 250ms

data Call {
  points: List<Point>,
  corners: List<Int>,
  first: Position,
  second: Position,
  gripper: Gripper,
}

fn blades() -> List<Call> {
  [
    Call {
      points: points_at([(26.0, 5.0), (63.0, 7.0), (31.0, -2.0), (-1.0, 0.0)]),
      corners: [1, 2],
      first: Position { segment: 3, fraction: 0.9 },
      second: Position { segment: 0, fraction: 0.7 },
      gripper: Gripper { friction: 0.1, min_opening: 57.0, max_opening: 97.0 },
    },
    Call {
      points: points_at([(14.0, 8.244472), (64.0, 8.244472), (24.0, 0.0), (-1.0, 0.0)]),
      corners: [1, 2],
      first: Position { segment: 3, fraction: 0.68 },
      second: Position { segment: 3, fraction: 0.69 },
      gripper: Gripper { friction: 0.02, min_opening: 23.5083, max_opening: 33.0879 },
    },
  ]
}

fn points_at(places: [(F64, F64)]) -> List<Point> { places.map(((x, y)) => Point { x, y }) }

fn time_of(call: Call) -> Duration {
  outline = Outline(call.points, corners: call.corners)
  began = Clock.monotonic()
  _ = grasp.refine(outline, call.first, call.second, call.gripper) catch _ {}
  Clock.monotonic() - began
}

fn main() -> u8 {
  calls = blades()
  var slow = 0
  for i, call in calls {
    // A busy machine can hold up any one run, so a slow call gets a second.
    if time_of(call) < time_limit { continue }

    time = time_of(call)
    if time >= time_limit {
      Console.print("call {i} took {time}")
      slow += 1
    }
  }

  Console.print("{slow} of {calls.size} calls were slow")
  if slow == 0 { 0 } else { 1 }
}
