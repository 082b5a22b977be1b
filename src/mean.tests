import random

type Pair = (Declination, Inclination)

fn mean_of(lines: [Pair], poles: [Pair] = []) -> Mean {
  var fits = List<Fit>()
  for at, (declination, inclination) in lines + poles {
    kind: Kind = if at < lines.size { :line } else { :plane }
    direction = Direction { declination, inclination }
    fits.push(Fit { id: at, student_id: "ann", specimen_id: at, kind, direction, deviation: 10 })
  }

  of(fits, 50).mean.value
}

fn Mean.numbers(self) -> (Int?, Int?, F64?, Int?) {
  (@declination, @inclination, @precision, @cone)
}

// The next three answers come from a separate program that follows the paper's own steps, and so
// moves one point at a time.
test "lines alone give Fisher's mean, even across north" {
  mean = mean_of([(3550, 450), (50, 500), (120, 420), (3580, 380)])
  expect mean.numbers() == (24, 439, 117.3, 85)
}

test "lines and planes are combined" {
  mean = mean_of([(3500, 450), (100, 520)], [(950, 30), (2000, 400), (3000, -250)])
  expect mean.numbers() == (3598, 486, 144.1, 73)
  expect (mean.lines, mean.planes) == (2, 3)
}

test "one line and two planes are enough for a cone" {
  expect mean_of([(1850, -400)], [(900, 50), (2300, 400)]).numbers() == (1808, -391, 248.3, 130)
}

test "fewer than three fits have a mean but no cone" {
  expect mean_of([(123, -456)]).numbers() == (123, -456, none, none)

  // Each vector is 10 degrees from the mean, so k is 1 / (2 - 2 cos 10), or half that with a plane.
  expect mean_of([(3500, 0), (100, 0)]).numbers() == (0, 0, 32.9, none)
  expect mean_of([(0, 200)], [(0, 900)]).numbers() == (0, 100, 16.5, none)
}

test "planes alone have no mean" {
  expect mean_of([]).status == :no_lines
  mean = mean_of([], [(950, 30), (2000, 400), (3000, -250)])
  expect mean.status == :no_lines and mean.numbers() == (none, none, none, none)
}

test "fits that agree exactly have a cone of zero, and no finite precision" {
  expect mean_of([(300, 600), (300, 600)], [(1200, 0)]).numbers() == (300, 600, none, 0)
}

test "a cone is at most the whole sphere" {
  expect mean_of([(0, 0), (1200, 0), (2400, 100)]).cone == 1800
}

test "no direction is made up when the fits don't give one" {
  expect mean_of([(300, 450), (2100, -450)], [(0, 0)]).status == :undetermined
  expect mean_of([(300, 450)], [(300, 450)]).status == :undetermined
}

test "a plane whose pole is the line joins in once another plane has moved the mean" {
  expect mean_of([(0, 0)], [(0, 0), (0, 600)]).status == :found
}

test "many planes don't pull the mean to the far side from the lines" {
  var poles = List<Pair>()
  for _ in 0..5 { poles.extend([(1200, 0), (100, 0), (800, 800)]) }
  declination = mean_of([(0, 0)], poles).declination else panic("there's a line")
  expect declination < 900 or declination > 2700
}

test "points that are still moving aren't reported" {
  pole = Direction { declination: 0, inclination: 600 }.unit_vector()
  other = Direction { declination: 700, inclination: 100 }.unit_vector()
  expect settle(Vector { x: 1.0, y: 0.0, z: 0.0 }, [pole, other], rounds: 2) fails :too_slow
}

test "each plane's point is on its circle, and no other there is nearer the mean" (
  lines: List<Direction>,
  planes: List<Direction>,
) {
  line_sum = sum(lines.map(line => line.unit_vector()))
  poles = planes.map(plane => plane.unit_vector())
  points = settle(line_sum, poles) catch _ { return }
  mean = (line_sum + sum(points)).normalize() else panic("a mean")
  expect mean.dot(line_sum) > -1e-6
  for at, pole in poles {
    point = points[at]
    expect point.dot(pole).abs() < 1e-6 and point.length().is_near(1.0, 1e-9)
    for degrees in 1..360 by 7 {
      turn = F64(degrees).to_radians()
      other = point.scale(turn.cos()) + pole.cross(point).scale(turn.sin())
      expect other.dot(mean) <= point.dot(mean) + 1e-9
    }
  }
}

test "any fits give a precision that's a real number" (lines: List<Pair>, poles: List<Pair>) {
  if mean_of(lines, poles).precision is some(k) { expect k.is_finite() and k > 0.0 }
}

test "lines alone have a mean, unless they cancel out" (lines: List<Pair>) {
  vectors =
    lines.map(((declination, inclination)) => Direction { declination, inclination }.unit_vector())
  if sum(vectors).length() > 1e-6 { expect mean_of(lines).status == :found }
}

// A measurement of `truth`, with an error that's close to Fisher's for a precision of 100.
fn measure(edit rng: random.Rng, truth: Vector) -> Vector {
  (truth + noise(edit rng).scale(0.1)).normalize() else panic("the error is small")
}

fn noise(edit rng: random.Rng) -> Vector {
  Vector { x: rng.normal(), y: rng.normal(), z: rng.normal() }
}

fn pair_of(vector: Vector) -> Pair {
  Direction { declination, inclination } = Direction.of(vector)
  (declination, inclination)
}

// This takes no formula from the paper, so it would notice one that was misread in both programs.
// With planes, the paper's cone is narrower than a true 95% one, as README.md warns.
test "k measures the scatter, and a cone of lines holds the true direction at 95 sites in 100" {
  (line_count, plane_count, percent) = each((3, 0, 95), (8, 0, 95), (4, 4, 90), (1, 12, 81))
  var rng = random.new(1953), hits = 0, variance = 0.0
  for _ in 0..2000 {
    truth = noise(edit rng).normalize() else panic("noise has a direction")
    lines = List.filled_by(line_count, _ => pair_of(measure(edit rng, truth)))
    poles =
      List.filled_by(plane_count, _ => pair_of(measure(edit rng, truth).cross(noise(edit rng))))
    (some(declination), some(inclination), some(k), some(cone)) =
      mean_of(lines, poles).numbers() else panic("these fits have a mean and a cone")

    nearness = Direction { declination, inclination }.unit_vector().dot(truth)
    if nearness >= (F64(cone) / 10.0).to_radians().cos() { hits += 1 }
    variance += 1.0 / k / 2000.0
  }

  expect (1.0 / variance - 100.0).abs() < 3.0
  expect (hits - 20 * percent).abs() <= 30
}
