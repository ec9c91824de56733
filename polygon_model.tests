// A model of a polygon, worked out from its points alone. It must never call the outline's code,
// since that's what it checks.

import math { pi }
import random
import ./grasp { Contact, Grasp, Gripper, Point, Position }
import ./shapes { is_inside }

// A side of a polygon.
pub data Edge { start: Point, chord: Point }

pub fn edge_under(points: [Point], position: Position) -> Edge {
  start = points[position.segment]
  Edge { start, chord: points[(position.segment + 1) % points.size] - start }
}

pub fn Edge.point_at(self, fraction: F64) -> Point { @start + @chord * fraction }

// Returns the fraction that is level with a point, which may be past either end.
pub fn Edge.fraction_level_with(self, place: Point) -> F64 {
  (place - @start).dot(@chord.unit()) / @chord.length()
}

// Returns the distance to the nearer end.
pub fn Edge.room_at(self, fraction: F64) -> F64 { @chord.length() * min(fraction, 1.0 - fraction) }

// Returns the fraction at which a ray meets this edge, if it does.
pub fn Edge.hit(self, from: Point, direction: Point) -> F64? {
  fraction = (from - @start).cross(direction) / @chord.cross(direction)
  is_ahead = (@point_at(fraction) - from).dot(direction) > 0.0
  if 0.0 <= fraction <= 1.0 and is_ahead { fraction } else { none }
}

pub fn modeled_point(points: [Point], position: Position) -> Point {
  edge_under(points, position).point_at(position.fraction)
}

// The normal is found by a probe, so the polygon must be well over 1e-6 thick.
pub fn modeled_contact(points: [Point], position: Position) -> Contact {
  edge = edge_under(points, position)
  left = edge.chord.unit().turned_left()
  Contact {
    position,
    point: edge.point_at(position.fraction),
    normal: if is_inside(points, edge.point_at(0.5) + left * 1e-6) { left } else { -left },
  }
}

// Returns the least distance from either position to a corner of its side.
pub fn modeled_room(points: [Point], first: Position, second: Position) -> F64 {
  min(
    edge_under(points, first).room_at(first.fraction),
    edge_under(points, second).room_at(second.fraction),
  )
}

pub fn worst_tilt(a: Contact, b: Contact) -> F64 {
  way = (b.point - a.point).unit()
  max(a.normal.angle_to(way).abs(), b.normal.angle_to(-way).abs())
}

pub fn expect_holds_on(points: [Point], grasp: Grasp, gripper: Gripper) {
  (first, second) = (grasp.first.position, grasp.second.position)
  (a, b) = (modeled_contact(points, first), modeled_contact(points, second))
  expect worst_tilt(a, b) <= gripper.friction.atan() + 1e-9
  expect gripper.min_opening <= (b.point - a.point).length() <= gripper.max_opening

  room = modeled_room(points, first, second)
  expect room > 0.0 and room >= gripper.clearance - 1e-12
}

// Returns a gripper that has just room to spare at two places, if any does. Sometimes a limit is
// left wide open.
pub fn snug_gripper(
  points: [Point],
  first: Position,
  second: Position,
  edit rng: random.Rng,
) -> Gripper? {
  (a, b) = (modeled_contact(points, first), modeled_contact(points, second))
  opening = (b.point - a.point).length()
  cone = worst_tilt(a, b) + F64(0.1).to_radians()
  clearance = modeled_room(points, first, second) - opening / 1000.0
  if not (cone < pi / 2.0 and clearance >= 0.0) { return none }

  Gripper {
    friction: if rng.below(4) == 0 { cone.tan() * 1e3 } else { cone.tan() },
    min_opening: if rng.below(4) == 0 { 0.0 } else { opening * 0.999 },
    max_opening: if rng.below(4) == 0 { F64.infinity() } else { opening * 1.001 },
    clearance: if rng.below(4) == 0 { 0.0 } else { clearance },
  }
}
