// The mean of lines and great circles, by McFadden and McElhinny (1988), "The combined analysis of
// remagnetization circles and direct observations in palaeomagnetism".
import format
import json { Json }
import ./angles { Declination, Deviation, Direction, Inclination, Vector }
import ./selection { Fit, Kind }

pub type Status =
  | found
  | no_lines
  | undetermined  // The lines cancel out, or their mean is a plane's pole.
  | unsettled     // The planes' points were still moving after `max_rounds`.

pub Status is Json

// The half-angle of the 95% confidence cone, in tenths of a degree.
pub type Cone = Int where 0 <= it <= 1800

pub data Mean {
  status: Status,
  lines: Size,
  planes: Size,
  declination: Declination? = none,
  inclination: Inclination? = none,
  precision: F64? = none,  // Fisher's k
  cone: Cone? = none,
}

pub Mean is Json { writes_null = true }

pub fn Mean.direction(self) -> Direction? {
  Direction { declination: try @declination, inclination: try @inclination }
}

// A mean of students' fits, with the ids of those that entered it.
pub data Listed is Json { mean: format.Flat<Mean>, fit_ids: List<Int> }

const max_rounds = 100_000

// The mean has stopped once a round moves it by less than this many radians.
const stillness = 1e-10

// A vector that's shorter than this is only rounding error, and points nowhere.
const negligible = 1e-9

// `submitted` may have any fits of one site, including those that were replaced.
pub fn of(submitted: [Fit], limit: Deviation) -> Listed {
  spec entered = selection.select(submitted, limit)
  spec mean = result.mean.value

  // The ids are sorted, so that their order says nothing about the fits that were left out.
  claim result.fit_ids == entered.map(fit => fit.id).sorted()

  claim mean.lines == entered.count(fit => fit.kind == :line)
  claim mean.planes == entered.count(fit => fit.kind == :plane)
  claim (mean.status == :no_lines) == not entered.any(fit => fit.kind == :line)
  claim (mean.declination is not none) == (mean.status == :found)
  claim (mean.inclination is not none) == (mean.status == :found)

  // Nobody is shown a confidence that rests on too little.
  claim (mean.cone is not none)
    == (mean.status == :found and entered.size >= 3 and entered.any(fit => fit.kind == :line))

  // The status and the numbers come from the fits that entered, and from no others.
  spec line_vectors =
    entered.filter(fit => fit.kind == :line).map(fit => fit.direction.unit_vector())
  spec pole_vectors =
    entered.filter(fit => fit.kind == :plane).map(fit => fit.direction.unit_vector())
  claim if mean.lines >= 1 { mean.reports(line_vectors, pole_vectors) }
  claim if mean.status != :found { mean.precision is none }

  fits = selection.select(submitted, limit)
  directions = fits.map(fit => (fit.kind, fit.direction))
  prove identical(vectors_of(directions, :line), line_vectors)
  prove identical(vectors_of(directions, :plane), pole_vectors)
  Listed { mean: format.Flat(of_directions(directions)), fit_ids: fits.map(fit => fit.id).sorted() }
}

// The mean of all of these, which may be students' fits or a reference's.
pub fn of_directions(fits: [(Kind, Direction)]) -> Mean {
  combine(vectors_of(fits, :line), vectors_of(fits, :plane))
}

fn vectors_of(fits: [(Kind, Direction)], wanted: Kind) -> List<Vector> {
  fits.filter(((kind, _)) => kind == wanted).map(((_, direction)) => direction.unit_vector())
}

// Takes the unit vectors of the lines, and of the planes' poles.
fn combine(lines: [Vector], poles: [Vector]) -> Mean {
  claim result.lines == lines.size and result.planes == poles.size
  claim (result.status == :no_lines) == lines.is_empty()
  claim (result.cone is not none) == (result.status == :found and lines.size + poles.size >= 3)
  claim (result.declination is not none) == (result.status == :found)
  claim (result.inclination is not none) == (result.status == :found)
  claim if lines.size >= 1 { result.reports(lines, poles) }
  claim if result.status != :found { result.precision is none }

  counted = Mean { status: :no_lines, lines: lines.size, planes: poles.size }
  if lines.is_empty() { return counted }

  points = settle(sum(lines), poles) catch e {
    return Mean {
      ..counted,
      status: match e {
        :no_direction => :undetermined
        :too_slow => :unsettled
      },
    }
  }

  all = lines + points
  direction = Direction.of(sum(all))
  scatter = Scatter.of(all, planes: poles.size)
  Mean {
    ..counted,
    status: :found,
    declination: direction.declination,
    inclination: direction.inclination,
    precision: scatter.precision().map(k => k.round_to(1)),
    cone: if all.size >= 3 { scatter.cone() } else { none },
  }
}

// Whether this has the status and the numbers that these lines and planes' poles give.
spec fn Mean.reports(self, lines: [Vector], poles: [Vector]) -> Bool {
  points = settle(sum(lines), poles) catch e {
    return @status == if e is :too_slow { :unsettled } else { :undetermined }
  }

  direction = Direction.of(sum(lines + points))
  scatter = Scatter.of(lines + points, planes: poles.size)
  @status == :found
    and @declination == some(direction.declination)
    and @inclination == some(direction.inclination)
    and identical(@precision, scatter.precision().map(k => k.round_to(1)))
    and (@cone is none or @cone == some(scatter.cone()))
}

fn sum(vectors: [Vector]) -> Vector {
  var total = Vector.zero()
  for vector in vectors { total += vector }
  total
}

fn unit(vector: Vector) -> Vector? {
  // Only rounding error is taken to point nowhere.
  claim if 1e-9 <= vector.length() <= 1e9 { result is not none }

  if vector.length() < negligible { none } else { vector.normalize() }
}

// Returns none if `target` is the pole, since the whole circle is then equally near.
fn nearest_on_circle(pole: Vector, target: Vector) -> Vector? {
  unit(target - pole.scale(target.dot(pole)))
}

fn points_nearest(poles: [Vector], mean: Vector) -> List<Vector> {
  // A plane with no nearest point sits this round out, since the others may yet move the mean.
  poles.filter_map(pole => nearest_on_circle(pole, mean))
}

// The mean of the lines and of the planes' points that are nearest to `mean`.
fn pull(line_sum: Vector, poles: [Vector], mean: Vector) -> Vector? {
  unit(line_sum + sum(points_nearest(poles, mean)))
}

// The evolving mean after some rounds, or none if the vectors have canceled out.
spec fn evolved(line_sum: Vector, poles: [Vector], rounds: Int) -> Vector? {
  if rounds <= 0 { return unit(line_sum) }
  next = try pull(line_sum, poles, try evolved(line_sum, poles, rounds - 1))
  if next.dot(line_sum) < 0.0 { -next } else { next }
}

spec fn is_still(line_sum: Vector, poles: [Vector], mean: Vector) -> Bool {
  pull(line_sum, poles, mean) is some(next) and (next - mean).length() < stillness
}

spec fn is_dead_end(line_sum: Vector, poles: [Vector], mean: Vector) -> Bool {
  pull(line_sum, poles, mean) is none
    or (is_still(line_sum, poles, mean) and points_nearest(poles, mean).size < poles.size)
}

type NoMean = no_direction | too_slow

// Returns the point that each plane contributes. All the points move at once, so the order of the
// fits matters only through rounding, which can move a mean by a tenth of a degree.
fn settle(line_sum: Vector, poles: [Vector], rounds: Int = max_rounds) -> List<Vector> {
  // Each plane has a point, which is its nearest to the evolving mean once that has stopped.
  claim if succeeds {
    result.size == poles.size and any round in 0..rounds {
      evolved(line_sum, poles, round) is some(mean)
        and is_still(line_sum, poles, mean)
        and identical(result, points_nearest(poles, mean))
    }
  }

  // There's no direction only if the vectors cancel out, or the mean stops on a plane's pole.
  claim if fails :no_direction {
    unit(line_sum) is none or any round in 0..rounds {
      evolved(line_sum, poles, round) is some(mean) and is_dead_end(line_sum, poles, mean)
    }
  }

  // It gives up only if the mean moved in every round.
  claim if fails :too_slow {
    every round in 0..rounds {
      evolved(line_sum, poles, round) is some(mean) and not is_still(line_sum, poles, mean)
    }
  }

  var mean = unit(line_sum) else fail NoMean.no_direction
  for round in 0..rounds {
    invariant identical(evolved(line_sum, poles, round), some(mean))

    next = pull(line_sum, poles, mean) else fail NoMean.no_direction
    if (next - mean).length() < stillness {
      points = points_nearest(poles, mean)
      if points.size < poles.size { fail NoMean.no_direction }
      return points
    }

    // Circles cross on both sides of the sphere, and the lines say which side is meant.
    mean = if next.dot(line_sum) < 0.0 { -next } else { next }
  }

  fail NoMean.too_slow
}

data Scatter {
  weight: F64,  // A line counts for one and a plane for a half, since its point is free to slide.
  resultant: F64,  // The length of the sum of the unit vectors.
  shortfall: F64,  // How far that is from their count.
}

fn Scatter.of(vectors: [Vector], planes: Size) -> Scatter {
  total = sum(vectors)
  mean = total.normalize() else panic("a settled mean has a direction")

  // Subtracting the resultant from the count would lose every digit for a tight cluster.
  var shortfall = 0.0
  for vector in vectors { shortfall += (vector - mean).length_squared() / 2.0 }
  Scatter { weight: F64(vectors.size) - F64(planes) / 2.0, resultant: total.length(), shortfall }
}

// Returns none if there's no scatter to measure, as with one fit, or fits that agree exactly.
fn Scatter.precision(self) -> F64? {
  if @shortfall < negligible * negligible { none } else { (@weight - 1.0) / @shortfall }
}

fn Scatter.cone(self) -> Cone {
  // With k = (weight - 1) / shortfall, this is the paper's 1 - cos(alpha95).
  drop = @shortfall / @resultant * (20.0.pow(1.0 / (@weight - 1.0)) - 1.0)
  if drop >= 2.0 { return 1800 }  // The cone takes in the whole sphere.
  angles.to_tenths((1.0 - drop).acos(), 0, 1800) else panic("an arc cosine is at most half a turn")
}
