fn fit(id: Int, student_id: Str, specimen_id: Int, deviation: Deviation = 10) -> Fit {
  direction = Direction { declination: 0, inclination: 0 }
  Fit { id, student_id, specimen_id, kind: :line, direction, deviation }
}

fn selected_ids(fits: [Fit]) -> List<Int> { select(fits, 50).map(used => used.id).sorted() }

test "a revision replaces a fit, in whatever order they come" {
  expect selected_ids([]).is_empty()
  expect selected_ids([fit(1, "ann", 7), fit(2, "ann", 8), fit(3, "ann", 7)]) == [2, 3]
  expect selected_ids([fit(3, "ann", 7), fit(2, "ann", 8), fit(1, "ann", 7)]) == [2, 3]
}

test "a fit at the limit enters, and one over it doesn't" {
  expect selected_ids([fit(1, "ann", 7, 50), fit(2, "ann", 8, 51)]) == [1]
}

test "a revision that's over the limit doesn't bring back the fit that it replaced" {
  expect selected_ids([fit(1, "ann", 7), fit(2, "ann", 7, 51)]).is_empty()
}

test "of two students' fits the newest enters, but a poor one doesn't push out a good one" {
  expect selected_ids([fit(1, "ann", 7), fit(2, "bo", 7)]) == [2]
  expect selected_ids([fit(1, "ann", 7), fit(2, "bo", 7, 51)]) == [1]
}
