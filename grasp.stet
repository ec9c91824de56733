// Refines a two-jaw grasp on a flat part, by sliding the contacts along its outline.

pub module

import ./gripper
import ./outline
import ./plane

pub type Point = plane.Point
pub type Outline = outline.Outline
pub type OutlineError = outline.OutlineError
pub type Position = outline.Position
pub type Contact = outline.Contact
pub type Gripper = gripper.Gripper
pub type GripperError = gripper.GripperError
pub type Placement = gripper.Placement
