// Angles, which are whole tenths of a degree, and directions on the sphere.
import json { Json }
import sql { Row }
import vectors { Vec3, vec3 }

// Clockwise from north.
pub type Declination = Int where 0 <= it < 3600

// Downward from the horizontal.
pub type Inclination = Int where -900 <= it <= 900

// A fit's maximum angular deviation, or a site's limit on that.
pub type Deviation = Int where 0 <= it <= 900

// How far apart two directions are.
pub type Angle = Int where 0 <= it <= 1800

pub data Direction is Json, Row { declination: Declination, inclination: Inclination }

// x is north, y is east and z is down.
pub type Vector = Vec3<F64>

pub fn normalize_declination(tenths: Int) -> Declination {
  claim never panics
  claim (tenths - result) % 3600 == 0  // It's the same bearing.

  tenths.floor_mod(3600)
}

// Rounds to the nearest tenth of a degree. Returns none if that's outside `low..=high`.
pub fn to_tenths(radians: F64, low: Int, high: Int) -> Int? {
  require low <= high

  (radians.to_degrees() * 10.0).round().to_int(low, high)
}

fn to_radians(tenths: Int) -> F64 { (F64(tenths) / 10.0).to_radians() }

pub fn Direction.unit_vector(self) -> Vector {
  (bearing, dip) = (to_radians(@declination), to_radians(@inclination))
  vec3(dip.cos() * bearing.cos(), dip.cos() * bearing.sin(), dip.sin())
}

pub fn Direction.of(vector: Vector) -> Direction {
  inclination = to_tenths(vector.z.atan2(vector.x.hypot(vector.y)), -900, 900)
    else panic("a finite vector dips by at most a right angle")

  // A vertical direction has no bearing, so what's left of one is only rounding error.
  if inclination.abs() == 900 { return Direction { declination: 0, inclination } }

  bearing = to_tenths(vector.y.atan2(vector.x), -1800, 1800)
    else panic("a finite vector is within half a turn of north")
  Direction { declination: normalize_declination(bearing), inclination }
}

pub fn Direction.angle_to(self, other: Direction) -> Angle {
  // An arc cosine would fail where rounding error takes the dot product past 1.
  (a, b) = (@unit_vector(), other.unit_vector())
  to_tenths(a.cross(b).length().atan2(a.dot(b)), 0, 1800)
    else panic("two directions are at most half a turn apart")
}
