// Searches by when a fit was submitted, among fits on both sides of two midnights.
import keys
import server/scenarios { TestClient }
import ./helpers { add_site, enroll, ids_in, insert_fits, log_in, search, table_in, with_server }

with scenarios
with Keys, keys.KeyChecks = helpers.test_keys()

// These are when the fits 1 to 4 were submitted.
const times: [Str] = [
  "2027-01-06T23:59:59.999999Z",
  "2027-01-07T00:00:00.000000Z",
  "2027-01-07T23:59:59.999999Z",
  "2027-01-08T00:00:00.000000Z",
]

// Returns the instructor.
fn set_up_fits() -> TestClient {
  prof = log_in("prof")
  _ = (enroll(prof, "ann"), add_site(prof, "Flow 1"))
  for at, text in times {
    insert_fits("ann", "a", revisions: [at + 1], submitted_at: text)
  }

  prof
}

// Returns the ids that a search finds, and checks that the table of fits has the same.
fn found(prof: TestClient, filter: Str) -> List<Int> {
  ids = ids_in(search(prof, filter))
  rows = table_in(prof.get("/fits.csv?filter={filter.percent_encode()}"))[1..]
  expect rows.filter_map(row => row.cut('|').0.to_int()) == ids
  ids
}

test "a date in a filter is that whole day in UTC, and a full time is a moment" {
  with_server(() => {
    prof = set_up_fits()
    expect found(prof, "submitted_at = 2027-01-07") == [2, 3]
    expect found(prof, "submitted_at != 2027-01-07") == [1, 4]
    expect found(prof, "submitted_at < 2027-01-07") == [1]
    expect found(prof, "submitted_at <= 2027-01-07") == [1, 2, 3]
    expect found(prof, "submitted_at > 2027-01-07") == [4]
    expect found(prof, "submitted_at >= 2027-01-07") == [2, 3, 4]
    expect found(prof, "2027-01-07 >= submitted_at") == [1, 2, 3]
    expect found(prof, "not (submitted_at <= 2027-01-07)") == [4]
    expect found(prof, "submitted_at in (2027-01-06, 2027-01-08T00:00:00Z)") == [1, 4]
    expect found(prof, "submitted_at <= 2027-01-07T00:00:00Z") == [1, 2]
    expect found(prof, "submitted_at <= 2027-01-07T23:59:59-08:00") == [1, 2, 3, 4]
    expect found(prof, "submitted_at <= 9999-12-31") == [1, 2, 3, 4]
  })
}

// One of `times`, or just its date.
data Written { at: TimeIndex, is_date: Bool }
type TimeIndex = Int where 0 <= it <= 3

fn Written.text(self) -> Str {
  if @is_date { times[@at][..10] } else { times[@at] }
}

// Compares a fit's time with this, by as much of it as is written. These texts sort as times do.
fn Written.order_of(self, submitted: Str) -> Order {
  (written, part) = (@text(), submitted[..@text().size])
  if part < written { :before } else if part == written { :same } else { :after }
}

type Order = before | same | after

// `swapped` says the same with its sides the other way round.
table Sign | text: Str | swapped: Str | passes: [Order] {
  equal    | "="       | "="          | [:same]
  unequal  | "!="      | "!="         | [:before, :after]
  less     | "<"       | ">"          | [:before]
  at_most  | "<="      | ">="         | [:before, :same]
  greater  | ">"       | "<"          | [:after]
  at_least | ">="      | "<="         | [:same, :after]
}

type Condition =
  | compare(Sign, Written)
  | compare_swapped(Sign, Written)
  | among(Written, List<Written>)
  | negated(Condition)
  | both(Condition, Condition)
  | either(Condition, Condition)

fn Condition.text(self) -> Text {
  match self {
    :compare(sign, written) => "submitted_at {sign.text} {written.text()}"
    :compare_swapped(sign, written) => "{written.text()} {sign.swapped} submitted_at"
    :among(first, rest) => "submitted_at in ({([first] + rest).map(one => one.text()).join(", ")})"
    :negated(inner) => "not ({inner.text()})"
    :both(left, right) => "({left.text()}) and ({right.text()})"
    :either(left, right) => "({left.text()}) or ({right.text()})"
  }
}

fn Condition.holds_of(self, submitted: Str) -> Bool {
  match self {
    :compare(sign, written) | :compare_swapped(sign, written) =>
      sign.passes.has(written.order_of(submitted))
    :among(first, rest) => ([first] + rest).any(one => one.order_of(submitted) == :same)
    :negated(inner) => not inner.holds_of(submitted)
    :both(left, right) => left.holds_of(submitted) and right.holds_of(submitted)
    :either(left, right) => left.holds_of(submitted) or right.holds_of(submitted)
  }
}

test "wherever a date is in a filter, a fit is compared by its day" (conditions: [Condition; 8]) {
  set_time_limit(120s)
  with_server(() => {
    prof = set_up_fits()
    for condition in conditions {
      expect found(prof, condition.text())
        == [1, 2, 3, 4].filter(id => condition.holds_of(times[id - 1]))
    }
  })
}

test "a date is a whole day beside a time that's written out, too" {
  with_server(() => {
    prof = set_up_fits()
    (date, evening) = ("2027-01-07", "2027-01-08T01:00:00+02:00")
    for filter in ["{date} = {evening}", "{date} in ({evening})", "{evening} in ({date})"] {
      expect found(prof, filter) == [1, 2, 3, 4]
    }
  })
}

test "a date counts as one term of a filter, and a fit's day isn't a field" {
  with_server(() => {
    prof = set_up_fits()
    longest = List.filled(500, "submitted_at = 2027-01-07").join(" or ")
    expect found(prof, longest) == [2, 3] and search(prof, "{longest} or id = 1").status() == 400
    mixed = "submitted_at in (2027-01-06, 2027-01-08T00:00:00Z)"
    expect found(prof, List.filled(166, mixed).join(" or ")) == [1, 4]

    for bad in ["submitted_on = 2027-01-07", "id = 2027-01-07", "submitted_at in (2027-01-07, 1)"] {
      expect search(prof, bad).status() == 400
    }

    expect search(prof, "", "submitted_on").status() == 400
  })
}
