// Searches by when a fit was submitted, among fits on both sides of two midnights.
import keys
import server/scenarios { TestClient }
import ./helpers { add_site, enroll, execute, ids_in, log_in, search, table_in, with_server }

with scenarios
with Keys, keys.KeyChecks = helpers.test_keys()

// These are when the fits 1 to 4 were submitted.
const times: [Str] = [
  "2027-01-06T23:59:59.999999Z",
  "2027-01-07T00:00:00.000000Z",
  "2027-01-07T23:59:59.999999Z",
  "2027-01-08T00:00:00.000000Z",
]

// Returns the instructor.
fn set_up_fits() -> TestClient {
  prof = log_in("prof")
  _ = (enroll(prof, "ann"), add_site(prof, "Flow 1"))
  for at, text in times {
    execute("""
      insert into fit (student_id, site_id, specimen_id, revision, kind, declination, inclination,
        deviation, submitted_at)
      select id, 1, 1, {at + 1}, 'line', 100, 500, 10, {text}::text::timestamptz
      from st_member where name = 'ann'
      """)
  }

  prof
}

// Returns the ids that a search finds, and checks that the table of fits has the same.
fn found(prof: TestClient, filter: Str) -> List<Int> {
  ids = ids_in(search(prof, filter))
  rows = table_in(prof.get("/fits.csv?filter={filter.percent_encode()}"))[1..]
  expect rows.filter_map(row => row.cut('|').0.to_int()) == ids
  ids
}

test "a date in a filter is that whole day in UTC, and a full time is a moment" {
  with_server(() => {
    prof = set_up_fits()
    expect found(prof, "submitted_at = 2027-01-07") == [2, 3]
    expect found(prof, "submitted_at != 2027-01-07") == [1, 4]
    expect found(prof, "submitted_at < 2027-01-07") == [1]
    expect found(prof, "submitted_at <= 2027-01-07") == [1, 2, 3]
    expect found(prof, "submitted_at > 2027-01-07") == [4]
    expect found(prof, "submitted_at >= 2027-01-07") == [2, 3, 4]
    expect found(prof, "2027-01-07 >= submitted_at") == [1, 2, 3]
    expect found(prof, "not (submitted_at <= 2027-01-07)") == [4]
    expect found(prof, "submitted_at in (2027-01-06, 2027-01-08T00:00:00Z)") == [1, 4]
    expect found(prof, "submitted_at <= 2027-01-07T00:00:00Z") == [1, 2]
    expect found(prof, "submitted_at <= 2027-01-07T23:59:59-08:00") == [1, 2, 3, 4]
    expect found(prof, "submitted_at <= 9999-12-31") == [1, 2, 3, 4]
  })
}
