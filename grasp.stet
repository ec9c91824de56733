// Refines a two-jaw grasp on a flat part, by sliding the contacts along its outline.

pub module

import ./plane

pub type Point = plane.Point
