// Points and directions in the plane.

import extra/dual { Elementary }

// T is a dual number where a formula's derivatives are wanted too.
pub data Vector<T: Float> { x: T, y: T }
pub Vector is vector

pub type Point = Vector<F64>

pub fn Vector.dot(self, other: Vector<T>) -> T { @x * other.x + @y * other.y }

// This is positive if `other` points to the left of this vector.
pub fn Vector.cross(self, other: Vector<T>) -> T { @x * other.y - @y * other.x }

pub fn Vector.length<T: Elementary>(self) -> T { @x.hypot(@y) }

// Returns the vector of length 1 that points the same way. The zero vector gives NaNs.
pub fn Vector.unit<T: Elementary>(self) -> Vector<T> { self / @length() }

// Returns the angle from this vector to `other`, from -pi to pi. Counterclockwise is positive.
pub fn Vector.angle_to<T: Elementary>(self, other: Vector<T>) -> T {
  @cross(other).atan2(@dot(other))
}

// Returns the angle through which a ray from this point turns, as it follows a straight line.
pub fn Vector.angle_along<T: Elementary>(self, start: Vector<T>, end: Vector<T>) -> T {
  (start - self).unit().angle_to((end - self).unit())
}

// Returns this vector after a quarter turn counterclockwise.
pub fn Vector.turned_left(self) -> Vector<T> { Vector { x: -@y, y: @x } }

pub fn Vector.is_finite(self) -> Bool { @x.real().is_finite() and @y.real().is_finite() }
