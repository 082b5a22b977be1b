import json
import keys
import tasks
import server/scenarios { Reply, TestClient, kill, start }
import ./angles { Direction }
import ./helpers {
  Course, ReferenceFit, add_site, enroll, id_of, ids_in, insert_fits, line, lock_and_release,
  lock_site, log_in, marks_in_search, plane, put_reference, search, send_fit, table_in, test_keys,
  with_server,
}
import ./references { Tolerance }
import ./selection { Kind }

with scenarios
with Keys, keys.KeyChecks = test_keys()

// Submits the fits 1 to 5, and returns the instructor and Bo.
fn set_up_class() -> (TestClient, TestClient) {
  prof = log_in("prof")
  (ann, bo) = (enroll(prof, "ann"), enroll(prof, "bo"))
  (flow, dike) = (add_site(prof, "Flow 1"), add_site(prof, "Dike"))
  _ = send_fit(ann, flow, "a", 100, 400, deviation: 30)
  _ = send_fit(ann, flow, "a", 200, 400, deviation: 50)
  _ = send_fit(bo, flow, "a", 300, 400, deviation: 51, kind: "plane")
  _ = send_fit(bo, flow, "b", 400, 400, deviation: 10)
  _ = send_fit(ann, dike, "a", 500, 400, deviation: 20)
  (prof, bo)
}

test "an instructor filters, sorts and pages the class's submissions" {
  with_server(() => {
    (prof, _) = set_up_class()
    expect ids_in(prof.get("/fits")) == [1, 2, 3, 4, 5]
    expect ids_in(search(prof, `student = "ann" and site starts_with "Flow"`)) == [1, 2]
    expect ids_in(search(prof, `kind = "plane" or declination > 400`)) == [3, 5]
    expect ids_in(search(prof, "not is_latest")) == [1]
    expect ids_in(search(prof, "is_over_limit")) == [3]
    expect ids_in(search(prof, "submitted_at > 2027-01-01T00:00:00Z", "-deviation"))
      == [3, 2, 1, 5, 4]

    // Ties go by id, in the same direction.
    first = prof.get("/fits?sort=-student&limit=3")
    expect ids_in(first) == [4, 3, 5]
    expect ids_in(prof.get("/fits?sort=-student&after={first.text_at("next")}")) == [2, 1]
  })
}

test "a student's search finds only their own fits" {
  with_server(() => {
    (_, bo) = set_up_class()
    expect ids_in(bo.get("/fits")) == [3, 4]
    expect ids_in(search(bo, `student = "ann" or id = 1`)).is_empty()
  })
}

test "a search and a mean take the same fit as the latest, however revisions are numbered" {
  with_server(() => {
    (_, bo) = set_up_class()
    insert_fits("bo", "b", revisions: [3, 2])
    expect ids_in(search(bo, "is_latest and not is_over_limit")) == [7]
    expect bo.get("/sites/1/means/{id_of("bo")}").json_at("fit_ids") == "[7]"
  })
}

test "a bad search is refused, and a value isn't run as SQL" {
  with_server(() => {
    (prof, _) = set_up_class()
    for filter in ["grade = 1", `deviation = "low"`, "deviation >"] {
      expect search(prof, filter).status() == 400
    }

    expect search(prof, "", "grade").status() == 400
    expect ids_in(search(prof, `student = "' or true --"`)).is_empty()
  })
}

fn marks_in_table(reply: Reply) -> List<Text> {
  table_in(reply)[1..].map(row => {
    [id, .., angle, verdict] = row.split('|').list() else panic("a row has 16 cells")
    "{id}|{angle}|{verdict}"
  })
}

fn marks_in_pages(client: TestClient, sort: Str, size: Int) -> List<Text> {
  var marks = List<Text>(), after = ""
  loop {
    page = client.get("/fits?sort={sort}&limit={size}&after={after}")
    marks.append(marks_in_search(page))
    if not page.contains(`"next"`) { return marks }
    after = page.text_at("next")
  }
}

// Submits the fits 1 to 9.
fn course_with_fits() -> Course {
  Course { prof, ann, bob } = Course.new()
  _ = send_fit(ann, 1, "a", 100, 700)
  _ = send_fit(ann, 1, "a", 100, 550)
  _ = send_fit(ann, 1, "b", 1790, -470)
  _ = send_fit(ann, 1, "c", 2800, 30, kind: "plane")
  _ = send_fit(ann, 1, "e", 100, 500)
  _ = send_fit(bob, 1, "a", 100, -380, kind: "plane")
  _ = send_fit(bob, 1, "b", 30, 520, deviation: 51)
  _ = send_fit(bob, 1, "d", 50, 501)
  _ = send_fit(ann, 2, "a", 100, 500)
  Course { prof, ann, bob }
}

fn Course.set_reference(self, tolerance: Int) {
  fits = [line("a", 100, 500), line("b", 3590, 520), plane("c", 1000, 0), line("d", 50, 450)]
  expect put_reference(@prof, 1, tolerance, fits).status() == 200
}

fn Course.finds(self, filter: Str) -> List<Int> { ids_in(search(@prof, filter)) }

fn Course.check_order(self, sort: Str, ids: [Int]) {
  reply = search(@prof, "", sort)
  expect ids_in(reply) == ids
  for size in [1, 2] {
    expect marks_in_pages(@prof, sort, size) == marks_in_search(reply)
  }

  expect marks_in_table(@prof.get("/fits.csv?sort={sort}")) == marks_in_search(reply)
}

fn Course.show_marks(self) {
  unmarked = List.filled_by(9, at => "{at + 1}||")
  expect marks_in_search(@prof.get("/fits")) == unmarked
  expect marks_in_table(@prof.get("/fits.csv")) == unmarked
  expect table_in(@prof.get("/fits.csv"))[0].ends_with("|submitted_at|angle|verdict")

  @set_reference(50)
  expect marks_in_search(@prof.get("/fits")) == [
    "1|200|off", "2|50|match", "3|1750|reversed", "4|30|match", "5||", "6|20|other_kind",
    "7|25|over_limit", "8|51|off", "9||",
  ]
  expect marks_in_table(@prof.get("/fits.csv")) == marks_in_search(@prof.get("/fits"))
}

fn Course.filter_and_sort(self) {
  expect @finds(`verdict = "reversed"`) == [3]
  expect @finds("is_latest and angle > 50") == [3, 8]
  expect @finds(`verdict in ("off", "other_kind")`) == [1, 6, 8]
  expect @finds("angle < 30") == [6, 7]
  expect @finds("angle = null") == [5, 9]
  expect @finds(`verdict = "missing"`).is_empty()
  expect search(@prof, `angle > "x"`).status() == 400

  @check_order("angle", [6, 7, 4, 2, 8, 1, 3, 5, 9])
  @check_order("-angle", [3, 1, 8, 2, 4, 7, 6, 9, 5])
  @check_order("verdict", [2, 4, 1, 8, 6, 7, 3, 5, 9])
}

fn Course.relax(self) {
  _ = @prof.put("/sites/1/limit", `{"max_deviation":51}`)
  expect @finds(`verdict = "match"`) == [2, 4, 7]
  @set_reference(51)
  expect @finds(`verdict = "match"`) == [2, 4, 7, 8]
  expect table_in(@prof.get("/marks.csv")).filter(row => row.ends_with("|match")) == [
    "Flow 1|ann|a|2|50|match",
    "Flow 1|ann|c|4|30|match",
    "Flow 1|bob|b|7|25|match",
    "Flow 1|bob|d|8|51|match",
  ]
}

// These are the owner's worked cases, each of which goes on from the one before.
test "fits are found and sorted by their angles and verdicts" {
  with_server(() => {
    course = course_with_fits()
    course.show_marks()
    course.filter_and_sort()
    course.relax()

    lock_and_release(course.prof, 1)
    kill()
    start([])
    expect ids_in(search(course.ann, `verdict = "match"`)) == [2, 4]
    expect marks_in_search(search(course.ann, "", "-angle"))
      == ["3|1750|reversed", "1|200|off", "2|50|match", "4|30|match", "9||", "5||"]
  })
}

test "nulls come last under any key, and only a test for them or a negation finds them" {
  with_server(() => {
    course = course_with_fits()
    course.set_reference(50)
    course.check_order("-verdict", [3, 7, 6, 8, 1, 4, 2, 9, 5])
    course.check_order("verdict,-angle", [2, 4, 1, 8, 6, 7, 3, 9, 5])
    course.check_order("-verdict,angle", [3, 7, 6, 8, 1, 4, 2, 5, 9])
    course.check_order("student,-angle", [3, 1, 2, 4, 9, 5, 8, 7, 6])
    course.check_order("-angle,site", [3, 1, 8, 2, 4, 7, 6, 5, 9])

    for filter in ["angle <= 1800", "angle >= 0", `verdict > ""`, "verdict != null"] {
      expect course.finds(filter) == [1, 2, 3, 4, 6, 7, 8]
    }

    expect course.finds("verdict = null") == [5, 9]
    expect course.finds(`verdict != "match"`) == [1, 3, 5, 6, 7, 8, 9]
    expect course.finds("not angle < 200") == [1, 3, 5, 9]
  })
}

fn probe_marks(student: TestClient) -> List<Text> {
  filters = ["", "angle = null", "angle > 50", "angle <= 50", `verdict = "match"`]
  sorts = ["angle", "-angle", "verdict", "-verdict"]
  filters.map(filter => search(student, filter).body)
    + sorts.map(sort => student.get("/fits?sort={sort}&limit=2").body)
}

test "a student's search has angles and verdicts only at the sites that are released" {
  with_server(() => {
    course = course_with_fits()
    before = probe_marks(course.ann)
    course.set_reference(50)
    _ = put_reference(course.prof, 2, 50, [line("a", 100, 400)])
    expect probe_marks(course.ann) == before
    for site in [1, 2] { _ = lock_site(course.prof, site) }
    expect probe_marks(course.ann) == before

    lock_and_release(course.prof, 2)
    expect marks_in_pages(course.ann, "-angle", 2)
      == ["9|100|off", "5||", "4||", "3||", "2||", "1||"]
    expect ids_in(search(course.bob, "angle != null")).is_empty()
  })
}

// A specimen's fit from a student, and the reference's.
data Pair {
  kinds: (Kind, Kind),
  fit: Direction,
  reference_fit: Direction,
  is_over_limit: Bool = false,
}

type Pairs = List<Pair> where 1 <= it.size <= 200

fn check_against_marks(pairs: [Pair], tolerance: Tolerance) {
  with_server(() => {
    prof = log_in("prof")
    (ann, names) = (enroll(prof, "ann"), List.filled_by(pairs.size, at => "core {at}"))
    site = json.object().put("name", "Flow 1").put("max_deviation", 50).put("specimens", names)
    _ = prof.post("/sites", site.finish())
    var reference_fits = List<ReferenceFit>()
    for at, pair in pairs {
      Pair { kinds, fit, reference_fit, is_over_limit } = pair
      deviation = if is_over_limit { 51 } else { 50 }
      _ = send_fit(ann, 1, names[at], fit.declination, fit.inclination, deviation, kinds.0.name)
      reference_fits.push(ReferenceFit {
        ..line(names[at], reference_fit.declination, reference_fit.inclination),
        kind: kinds.1.name,
      })
    }

    _ = put_reference(prof, 1, tolerance, reference_fits)
    marks = table_in(prof.get("/marks.csv"))[1..].map(row => row.split('|').list()[3..].join("|"))
    expect marks.size == pairs.size and marks_in_pages(prof, "id", 100) == marks
  })
}

test "a latest fit has its mark's angle and verdict" (pairs: Pairs, tolerance: Tolerance) {
  set_time_limit(120s)
  check_against_marks(pairs, tolerance)
}

// Each of `shapes` has two inclinations, and how far apart their declinations are.
fn in_every_kind(shapes: [(Int, Int, Int)]) -> List<Pair> {
  var pairs = List<Pair>()
  for (inclination, other, turn) in shapes {
    fit = Direction { declination: 3599, inclination }
    reference_fit = Direction { declination: (3599 + turn) % 3600, inclination: other }
    for kind in Kind.all {
      pairs.extend(Kind.all.map(other_kind => Pair {
        kinds: (kind, other_kind),
        fit,
        reference_fit,
      }))
    }
  }

  pairs
}

test "a search and a mark agree at the edges of each verdict" {
  level = [0, 1, 50, 51, 899, 900, 901, 1749, 1750, 1799, 1800].map(turn => (0, 0, turn))
  check_against_marks(in_every_kind(level + [(900, 900, 1234), (900, -900, 7)]), each(0, 50, 900))
}

test "a search and a mark agree on directions that are the same or opposite" {
  // For some of these, rounding error takes the cosine past 1 or -1.
  pairs = List.filled_by(100, dip => in_every_kind([(dip, dip, 0), (dip, -dip, 1800)]))
  check_against_marks(pairs.join([]).filter(pair => pair.kinds == (:line, :line)), 0)
}

// A search and a mark use different formulas. Going through every pair of directions found none
// that is exactly between two tenths, and found these to be the nearest, along with their mirror
// images. Even they are 7e-14 from it in the cosine, and 4e-10 of a tenth in the angle.
test "a search and a mark round alike where an angle is nearest to half a tenth" {
  nearest: List<(Int, Int, Int)> = [
    (600, 600, 1),
    (617, 71, 1429),
    (433, 271, 535),
    (361, 296, 1110),
    (899, 666, 1199),
    (600, 600, 3),
    (578, 1, 1273),
  ]
  mirrored = nearest.flat_map(((a, b, turn)) => {
    [(a, b, turn), (-b, -a, 3600 - turn), (a, -b, 1800 - turn), (b, -a, 1800 + turn)]
  })

  check_against_marks(in_every_kind(mirrored), 0)
}

test "a search that races a new reference goes wholly by the old one or the new one" {
  with_server(() => {
    course = course_with_fits()
    course.set_reference(50)
    before = course.prof.get("/fits?sort=-angle")
    fits = [line("a", 100, 510), line("e", 0, 0)]
    (_, meanwhile) = simulate(
      only: [],
      () => tasks.all(
        () => put_reference(course.prof, 1, 200, fits, drop: ["b", "c", "d"]),
        () => course.prof.get("/fits?sort=-angle"),
      ),
    )

    after = course.prof.get("/fits?sort=-angle")
    expect after.body != before.body and [before.body, after.body].has(meanwhile.body)
  })
}
