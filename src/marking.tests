import ./angles { Direction }

data Shape { kind: Kind, direction: Direction }

fn line(declination: Int, inclination: Int) -> Shape {
  Shape { kind: :line, direction: Direction { declination, inclination } }
}

fn plane(declination: Int, inclination: Int) -> Shape {
  Shape { ..line(declination, inclination), kind: :plane }
}

fn Shape.opposite(self) -> Shape {
  Direction { declination, inclination } = @direction
  Shape { ..line((declination + 1800) % 3600, -inclination), kind: @kind }
}

fn Shape.fit(self, id: Int, specimen_id: Int, deviation: Deviation = 10) -> Fit {
  Fit { id, student_id: "ann", specimen_id, kind: @kind, direction: @direction, deviation }
}

fn reference_with(reference_fits: [Shape], tolerance: Tolerance) -> Reference {
  fits = List.filled_by(reference_fits.size, at => {
    Shape { kind, direction } = reference_fits[at]
    ReferenceFit { specimen_id: at, specimen: "core {at}", kind, direction }
  })

  Reference { tolerance, fits }
}

// The site's limit is 50.
fn judge(
  shape: Shape,
  reference_fit: Shape,
  tolerance: Tolerance = 50,
  deviation: Deviation = 10,
) -> (Int, Verdict) {
  [only] = marks([shape.fit(1, 0, deviation)], 50, reference_with([reference_fit], tolerance))
    else panic("the reference has one fit")
  (only.angle else panic("there's a fit"), only.verdict)
}

test "lines match or are reversed up to the tolerance, and no further" {
  expect judge(line(3580, 0), line(30, 0)) == (50, :matched)
  expect judge(line(3579, 0), line(30, 0)) == (51, :off)
  expect judge(line(1749, 0), line(0, 0)) == (1749, :off)
  expect judge(line(1750, 0), line(0, 0)) == (1750, :reversed)
  expect judge(line(900, 0), line(0, 0), tolerance: 900) == (900, :matched)
  expect judge(line(901, 0), line(0, 0), tolerance: 900) == (901, :reversed)
}

test "a verdict goes by the rounded angle" {
  // These are 50.4 and 50.6 apart.
  expect judge(line(6, 50), line(0, 0)) == (50, :matched)
  expect judge(line(8, 50), line(0, 0)) == (51, :off)
  expect judge(line(1234, 900), line(0, 900), tolerance: 0) == (0, :matched)
}

test "planes go by the nearer pole, and a line by how far it is from the circle" {
  expect judge(plane(2800, 30), plane(1000, 0)) == (30, :matched)
  expect judge(plane(1900, 0), plane(1000, 0)) == (900, :off)
  expect judge(line(1234, 0), plane(0, 900)) == (0, :other_kind)
  expect judge(line(1234, -200), plane(0, 900)) == (200, :other_kind)
  expect judge(plane(100, 500), line(100, 500)) == (900, :other_kind)
}

test "a fit that's over the limit gets no other verdict, but keeps its angle" {
  expect judge(line(0, 0), line(0, 0), deviation: 50) == (0, :matched)
  expect judge(line(0, 0), line(0, 0), deviation: 51) == (0, :over_limit)
  expect judge(plane(0, 0), line(0, 0), deviation: 51) == (900, :over_limit)
}

test "the reference's own fit matches, and its opposite is the same plane or a reversed line" (
  reference_fit: Shape,
) {
  expect judge(reference_fit, reference_fit, tolerance: 0) == (0, :matched)
  expect judge(reference_fit.opposite(), reference_fit, tolerance: 0)
    == if reference_fit.kind == :plane { (0, :matched) } else { (1800, :reversed) }
}

test "it doesn't matter which fit is the reference's, or which pole a plane is given by" (
  a: Shape,
  b: Shape,
  tolerance: Tolerance,
) {
  expect judge(a, b, tolerance) == judge(b, a, tolerance)
  if a.kind == :plane {
    expect judge(a.opposite(), b, tolerance) == judge(a, b, tolerance)
  }
}

fn grade_of(submitted: [Fit], reference_fits: [Shape]) -> Grade {
  reference = reference_with(reference_fits, 50)
  grade(submitted, 50, reference, reference.mean())
}

test "each specimen of the reference is marked by its latest fit, in whatever order they come" {
  (north, east) = (line(0, 0), line(900, 0))
  var submitted: List<Fit> = [east.fit(1, 0), north.fit(2, 0), north.fit(3, 2), north.fit(4, 2, 51)]
  submitted.push(east.fit(5, 9))  // This has no mark, but is in the student's mean.
  if each(false, true) { submitted.reverse() }

  graded = grade_of(submitted, [north, north, north])
  expect graded.marks.map(mark => (mark.fit_id, mark.verdict))
    == [(2, :matched), (none, :missing), (4, :over_limit)]
  expect (graded.matches, graded.out_of, graded.mean_angle) == (1, 3, 450)
}

test "there's an angle between the means only if both have a direction" {
  north = line(0, 0)
  expect grade_of([north.opposite().fit(1, 0)], [north]).mean_angle == 1800
  expect grade_of([], [north]).mean_angle is none
  expect grade_of([north.fit(1, 0)], [plane(900, 0)]).mean_angle is none
  expect grade_of([north.fit(1, 0)], [north, north.opposite()]).mean_angle is none
}
