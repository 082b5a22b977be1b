import tasks

// Returns how many whole seconds the read took, with its wait, or none if it was refused.
fn timed_read(member_id: Str, length: Duration) -> Int? {
  start = Clock.monotonic()
  read(member_id, () => { _ = tasks.sleep(length) }) catch error.Error { status: 429, .. } {
    return none
  }

  (Clock.monotonic() - start).seconds()
}

test "a member's reads wait for one another for up to 20 seconds, and never for a classmate's" {
  readers: [Str] = ["ann", "ann", "ann", "bo"]
  seconds = tasks.map_index(readers.size, at => timed_read(readers[at], 15s))
  expect seconds == [15, 30, none, 15]
}
