// A position or a direction on the map, with x to the east and y to the north.
pub data Vector { x: F64, y: F64 }

pub fn Vector.plus(self, other: Vector) -> Vector { Vector { x: @x + other.x, y: @y + other.y } }
pub fn Vector.minus(self, other: Vector) -> Vector { Vector { x: @x - other.x, y: @y - other.y } }
pub fn Vector.times(self, factor: F64) -> Vector { Vector { x: @x * factor, y: @y * factor } }
pub fn Vector.dot(self, other: Vector) -> F64 { @x * other.x + @y * other.y }
pub fn Vector.length(self) -> F64 { @dot(self).sqrt() }

// A quarter turn counterclockwise.
pub fn Vector.left(self) -> Vector { Vector { x: -@y, y: @x } }

// Turns counterclockwise by a small angle in radians, with no sine or cosine to work out. The
// length is kept for any angle.
pub fn Vector.turned(self, angle: F64) -> Vector {
  tangent = angle * 0.5
  scale = 1.0 / (1.0 + tangent * tangent)
  @times((1.0 - tangent * tangent) * scale).plus(@left().times(angle * scale))
}

// Turns counterclockwise by any angle in radians.
pub fn Vector.rotated(self, angle: F64) -> Vector {
  @times(angle.cos()).plus(@left().times(angle.sin()))
}

// The radians by which another direction is counterclockwise from this one, from -π to π.
pub fn Vector.angle_to(self, other: Vector) -> F64 { @left().dot(other).atan2(@dot(other)) }

// The heading of swell that comes from a compass direction, in degrees clockwise from north.
pub fn heading_from(direction: F64) -> Vector {
  Vector { x: -direction.to_radians().sin(), y: -direction.to_radians().cos() }
}

// The compass direction that swell with this heading comes from, from 0 up to but not
// including 360.
pub fn Vector.compass_origin(self) -> F64 { (@x.atan2(@y).to_degrees() + 180.0).floor_mod(360.0) }

// The number that's this share of the way from one to another. Rounding can't carry it past the
// end.
pub fn partway(from: F64, to: F64, share: F64) -> F64 {
  claim is_between(result, from, to)

  value = from + (to - from) * share
  if from <= value <= to or to <= value <= from { value } else { to }
}

pub spec fn is_between(value: F64, from: F64, to: F64) -> Bool {
  from <= value <= to or to <= value <= from or identical(value, to)
}
