expect normalize_declination(3600) == 0
expect normalize_declination(-1) == 3599
expect normalize_declination(7325) == 125

test "a direction comes back from its vector" (direction: Direction) {
  declination = if direction.inclination.abs() == 900 { 0 } else { direction.declination }
  expect Direction.of(direction.unit_vector()) == Direction { ..direction, declination }
}

test "the axes are north, east and down" {
  expect Direction.of(vec3(2.0, 0.0, 0.0)) == Direction { declination: 0, inclination: 0 }
  expect Direction.of(vec3(0.0, 1.0, 1.0)) == Direction { declination: 900, inclination: 450 }
  expect Direction.of(vec3(0.0, -1.0, -1.0)) == Direction { declination: 2700, inclination: -450 }
}

test "a bearing that rounds up to a full turn is north" {
  expect Direction.of(vec3(1.0, -0.0001, 0.0)).declination == 0
}
