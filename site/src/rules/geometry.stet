// Places, steps and lines on the lawn, in centimeters.

// A place or a step, with x pointing right and y pointing down, toward the porch.
pub data Vector { x: F64 = 0.0, y: F64 = 0.0 }
pub Vector is vector

pub fn at(x: F64, y: F64) -> Vector { Vector { x, y } }

// The step of that length at an angle, which is in radians clockwise from the right.
pub fn polar(length: F64, angle: F64) -> Vector { at(angle.cos(), angle.sin()) * length }

pub fn Vector.dot(self, other: Vector) -> F64 { @x * other.x + @y * other.y }
pub fn Vector.length(self) -> F64 { @dot(self).sqrt() }
pub fn Vector.angle(self) -> F64 { @y.atan2(@x) }
pub fn Vector.distance_to(self, other: Vector) -> F64 { (other - self).length() }

// A quarter turn clockwise, as seen on the screen.
pub fn Vector.turned_right(self) -> Vector { at(-@y, @x) }

// The same direction at another length. A vector of zero has no direction, and stays zero.
pub fn Vector.with_length(self, length: F64) -> Vector {
  if @length() == 0.0 { self } else { self * (length / @length()) }
}

pub fn Vector.limited_to(self, length: F64) -> Vector {
  if @length() <= length { self } else { @with_length(length) }
}

// A straight line between two places, which may be the same place.
pub data Line { from: Vector, to: Vector }

pub fn Line.nearest_to(self, place: Vector) -> Vector {
  along = @to - @from
  progress = (place - @from).dot(along)
  if progress <= 0.0 { return @from }
  if progress >= along.dot(along) { return @to }
  @from + along * (progress / along.dot(along))
}

pub fn Line.distance_to(self, place: Vector) -> F64 { @nearest_to(place).distance_to(place) }

// Two lines that don't cross are at their closest at an end of one of them.
pub fn Line.gap_to(self, other: Line) -> F64 {
  if @separates(other) and other.separates(self) { return 0.0 }
  from_their_ends = min(@distance_to(other.from), @distance_to(other.to))
  min(from_their_ends, min(other.distance_to(@from), other.distance_to(@to)))
}

// Whether the other line's ends are on opposite sides of this one.
fn Line.separates(self, other: Line) -> Bool {
  across = (@to - @from).turned_right()
  across.dot(other.from - @from) * across.dot(other.to - @from) < 0.0
}
