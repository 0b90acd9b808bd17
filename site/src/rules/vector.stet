// A point in the picture, measured from the finger's pivot, with y pointing down.
pub data Vector { x: F64 = 0.0, y: F64 = 0.0 }
pub Vector is vector

// Angles are in radians, clockwise from straight up.
pub fn polar(angle: F64, length: F64) -> Vector {
  Vector { x: angle.sin() * length, y: -angle.cos() * length }
}

pub fn Vector.length(self) -> F64 { (@x * @x + @y * @y).sqrt() }
pub fn Vector.angle(self) -> F64 { @x.atan2(-@y) }
pub fn Vector.dot(self, other: Vector) -> F64 { @x * other.x + @y * other.y }
