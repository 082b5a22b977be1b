// Runs a class on the server and on a plain model of it. After each action, the search, the routes
// for means and marks, and the downloads all have to agree with the model, and so with one another.
import json
import keys
import random
import server/scenarios { Reply, TestClient }
import ./angles { Deviation, Direction }
import ./helpers {
  ReferenceFit, add_site, cells_in, enroll, id_of, ids_in, lock_site, log_in, marks_in_grade,
  marks_in_search, refusal_in, release_site, search, send_fit, table_in, totals_in_grade,
}
import ./mean
import ./references { Tolerance }
import ./selection { Fit, Kind }

with scenarios
with Keys, keys.KeyChecks = helpers.test_keys()

// There are few of each, so that actions often meet.
type Student = ann | bo
type Site = dike | flow
type Specimen = a | b | c
type Near50 = Int where 49 <= it <= 52

data Work { student: Student, site: Site, specimen: Specimen, kind: Kind, deviation: Near50 }

// The kind of fit that a reference has for each specimen, if any, and whether `drop` names it.
data WantedReference { kinds: [Kind?; 3], drops: [Bool; 3], tolerance: Tolerance }

type Action =
  | submit(Work)
  | set_limit(Site, Near50)
  | lock(Site)
  | set_reference(Site, WantedReference)
  | release(Site)

type Actions = List<Action> where it.size <= 12

data SavedWork { id: Int, work: Work, direction: Direction, is_replaced: Bool = false }

data SiteState {
  id: Int,
  limit: Deviation = 50,
  is_locked: Bool = false,
  is_released: Bool = false,
  reference: List<ReferenceFit> = [],
  tolerance: Tolerance = 0,
}

type Class {
  prof: TestClient,
  students: List<TestClient>,
  student_ids: List<Text>,
  sites: List<SiteState>,
  saved: List<SavedWork> = [],
}

fn Class.new() -> Class {
  prof = log_in("prof")
  students = Student.all.map(student => enroll(prof, student.name))
  sites = Site.all.map(site => SiteState { id: add_site(prof, site.name) })
  Class { prof, students, student_ids: Student.all.map(student => id_of(student.name)), sites }
}

fn Class.act(edit self, action: Action) {
  match action {
    :submit(work) => @submit(work)
    :set_limit(at, limit) => {
      edit site = @sites[Int(at)]
      body = json.object().put("max_deviation", limit).finish()
      expect @prof.put("/sites/{site.id}/limit", body).status()
        == if site.is_locked { 409 } else { 200 }
      if not site.is_locked { site.limit = limit }
    }
    :lock(at) => {
      edit site = @sites[Int(at)]
      expect lock_site(@prof, site.id).status() == 200
      site.is_locked = true
    }
    :set_reference(at, wanted) => @set_reference(at, wanted)
    :release(at) => {
      edit site = @sites[Int(at)]
      site.is_released = site.is_locked and not site.reference.is_empty()
      expect release_site(@prof, site.id).status() == if site.is_released { 200 } else { 409 }
    }
  }
}

fn Class.set_reference(edit self, at: Site, wanted: WantedReference) {
  // Students' fits all point down, so some of them are the reverse of the last two of these.
  fits = Specimen.all.filter_map(specimen => {
    kind = try wanted.kinds[Int(specimen)]
    (declination, inclination) = (@saved.size * 311 % 3600, 500 - 600 * Int(specimen))
    ReferenceFit { specimen: specimen.name, kind: kind.name, declination, inclination }
  })

  edit site = @sites[Int(at)]
  drop: List<Text> = Specimen.all.filter(one => wanted.drops[Int(one)]).map(one => one.name)
  named = drop + fits.map(fit => fit.specimen)
  is_whole = site.reference.all(fit => named.has(fit.specimen))
  reply = helpers.put_reference(@prof, site.id, wanted.tolerance, fits.reversed(), drop)
  expect reply.status() == if fits.is_empty() { 400 } else if is_whole { 200 } else { 409 }
  if reply.status() != 200 { return }
  site.reference = fits
  site.tolerance = wanted.tolerance
}

fn Class.submit(edit self, work: Work) {
  // Each fit points its own way, so a mean of the wrong fits has the wrong numbers.
  (declination, inclination) = (@saved.size * 173 % 3600, 300 + @saved.size * 47 % 400)
  (student, site) = (@students[Int(work.student)], @sites[Int(work.site)])
  Work { specimen, deviation, kind, student: _, site: _ } = work
  reply = send_fit(student, site.id, specimen.name, declination, inclination, deviation, kind.name)
  expect reply.status() == if site.is_locked { 409 } else { 201 }
  if site.is_locked { return }

  var revision = 1
  for edit earlier in @saved {
    if Work { ..earlier.work, kind, deviation } == work {
      earlier.is_replaced = true
      revision += 1
    }
  }

  expect reply.int_at("revision") == revision
  direction = Direction { declination, inclination }
  @saved.push(SavedWork { id: reply.int_at("id"), work, direction })
}

fn Class.is_over_limit(self, fit: SavedWork) -> Bool {
  fit.work.deviation > @sites[Int(fit.work.site)].limit
}

fn ids_of(fits: [SavedWork]) -> List<Int> { fits.map(fit => fit.id).sorted() }

// Checks that a mean is of exactly these fits, and returns the cells that its row should end with.
fn check_mean(reply: Reply, expected: [SavedWork]) -> Text {
  ids = json.decode<List<Int>>(reply.json_at("fit_ids"))
  expect ids == ids_of(expected)

  // Only the arithmetic is the server's own. These fits leave it nothing to choose.
  fits = ids.map(id => {
    SavedWork { work, direction, id: _, is_replaced: _ } =
      expected.first_where(fit => fit.id == id) else panic("the ids are the same")
    Fit { id, student_id: "", specimen_id: id, kind: work.kind, direction, deviation: 0 }
  })

  expect reply.body == json.encode(mean.of(fits, 900))

  cells_in(reply, ["status", "lines", "planes", "declination", "inclination", "precision", "cone"])
}

// Returns the rows that the site should have in the table of means.
fn Class.check_means(self, at: Site) -> List<Text> {
  site = @sites[Int(at)]
  usable = @saved.filter(fit => {
    fit.work.site == at and not fit.is_replaced and not @is_over_limit(fit)
  })

  newest = Specimen.all.filter_map(
    specimen => copy usable.last_where(fit => fit.work.specimen == specimen)
  )
  class_path = "/sites/{site.id}/mean"
  class_mean = @prof.get(class_path)
  var rows: List<Text> = ["{at.name}|{site.is_locked}||{check_mean(class_mean, newest)}"]
  for client in @students {
    reply = client.get(class_path)
    expect if site.is_locked { reply.body == class_mean.body } else { reply.status() == 403 }
  }

  for student in Student.all {
    (client, own) = (@students[Int(student)], usable.filter(fit => fit.work.student == student))
    path = "/sites/{site.id}/means/{@student_ids[Int(student)]}"
    reply = client.get(path)
    rows.push("{at.name}|{site.is_locked}|{student.name}|{check_mean(reply, own)}")
    expect @prof.get(path).body == reply.body

    filter = "is_latest and not is_over_limit and site_id = {site.id}"
    expect ids_in(search(client, filter)) == ids_of(own)
    expect ids_in(search(@prof, "{filter} and student = \"{student.name}\"")) == ids_of(own)
  }

  rows
}

fn radians(tenths: Int) -> F64 { (F64(tenths) / 10.0).to_radians() }

// By the spherical law of cosines, where the server uses vectors.
fn cosine(a: Direction, b: Direction) -> F64 {
  (dip, other_dip) = (radians(a.inclination), radians(b.inclination))
  turn = radians(a.declination - b.declination)
  (dip.sin() * other_dip.sin() + dip.cos() * other_dip.cos() * turn.cos()).clamp(-1.0, 1.0)
}

fn tenths(angle: F64) -> Int {
  (angle.to_degrees() * 10.0).round().to_int() else panic("an angle")
}

// Returns the cells for a mark's fit, angle and verdict.
fn Class.mark(self, at: Site, student: Student, reference_fit: ReferenceFit) -> Text {
  fit = @saved.last_where(saved => {
    saved.work.site == at
      and saved.work.student == student
      and saved.work.specimen.name == reference_fit.specimen
  }) else return "||missing"

  "{fit.id}|{@judge(fit, reference_fit)}"
}

// Returns the cells for a fit's angle and verdict.
fn Class.judge(self, fit: SavedWork, reference_fit: ReferenceFit) -> Text {
  direction = Direction {
    declination: reference_fit.declination,
    inclination: reference_fit.inclination,
  }

  nearness = cosine(fit.direction, direction)
  lines = [fit.work.kind.name, reference_fit.kind].count(kind => kind == "line")
  angle = tenths([nearness.abs().acos(), nearness.abs().asin(), nearness.acos()][lines])
  tolerance = @sites[Int(fit.work.site)].tolerance
  verdicts: List<(Str, Bool)> = [
    ("over_limit", @is_over_limit(fit)),
    ("other_kind", lines == 1),
    ("match", angle <= tolerance),
    ("reversed", lines == 2 and angle >= 1800 - tolerance),
  ]
  "{angle}|{verdicts.first_where(verdict => verdict.1)?.0 else "off"}"
}

fn direction_in(mean_json: Str) -> Direction? { json.try_decode<Direction>(mean_json) }

// Checks a student's marks at a site that has a reference, and returns their rows in both tables.
fn Class.check_grade(self, at: Site, student: Student, reference: Reply) -> (List<Text>, Text) {
  (site, student_id) = (@sites[Int(at)], @student_ids[Int(student)])
  reply = @prof.get("/sites/{site.id}/marks/{student_id}")
  own_mean = @prof.get("/sites/{site.id}/means/{student_id}")
  in_mean = json.decode<List<Int>>(own_mean.json_at("fit_ids"))

  marks = site.reference.map(
    reference_fit => "{reference_fit.specimen}|{@mark(at, student, reference_fit)}"
  )
  expect marks_in_grade(reply) == marks
  for index in 0..marks.size {
    expect in_mean.any(id => reply.json_at("marks.{index}.fit_id") == "{id}")
      == (reply.text_at("marks.{index}.verdict") is not ("missing" | "over_limit"))
  }

  mean_angle = match (direction_in(own_mean.body), direction_in(reference.json_at("mean"))) {
    (some(a), some(b)) => "{tenths(cosine(a, b).acos())}"
    else => ""
  }

  totals = "{marks.count(mark => mark.ends_with("|match"))}|{marks.size}|{mean_angle}"
  expect totals_in_grade(reply) == totals
  prefix = "{at.name}|{student.name}"
  (marks.map(mark => "{prefix}|{mark}"), "{prefix}|{totals}")
}

// Once the site is released, a student is sent what an instructor is.
fn Class.check_shown(self, site: SiteState, student: Student) {
  for view in ["reference", "marks/{@student_ids[Int(student)]}"] {
    path = "/sites/{site.id}/{view}"
    (reply, for_prof) = (@students[Int(student)].get(path), @prof.get(path))
    if site.reference.is_empty() { expect refusal_in(for_prof) == "404 no_reference" }
    if site.is_released {
      expect reply.status() == 200 and reply.body == for_prof.body
    } else {
      expect refusal_in(reply) == "403 not_released"
    }
  }
}

fn Class.check_marks(self) {
  var mark_rows = List<Text>(), grade_rows = List<Text>()
  for at in Site.all {
    site = @sites[Int(at)]
    for student in Student.all { @check_shown(site, student) }
    if site.reference.is_empty() { continue }

    reference = @prof.get("/sites/{site.id}/reference")
    expect reference.json_at("fits") == json.encode(site.reference)
    for student in Student.all {
      (marks, grade) = @check_grade(at, student, reference)
      mark_rows.append(marks)
      grade_rows.push(grade)
    }
  }

  expect table_in(@prof.get("/marks.csv"))[1..] == mark_rows
  expect table_in(@prof.get("/grades.csv"))[1..] == grade_rows
}

// Returns the cells for the angle and verdict that a search gives a fit, even if it was replaced.
fn Class.found(self, fit: SavedWork, is_for_student: Bool = false) -> Text {
  site = @sites[Int(fit.work.site)]
  if is_for_student and not site.is_released { return "|" }
  reference_fit =
    site.reference.first_where(one => one.specimen == fit.work.specimen.name) else return "|"
  @judge(fit, reference_fit)
}

fn check_worst_first(client: TestClient, found: [(Int, Text)]) {
  // A null counts as less than any angle, so that it comes last.
  worst_first = found.sorted_by(((id, cells)) => (cells.cut('|').0.to_int() else -1, id)).reversed()
  expect marks_in_search(search(client, "", "-angle"))
    == worst_first.map(((id, cells)) => "{id}|{cells}")
}

fn Class.check_searches(self) {
  check_worst_first(@prof, @saved.map(fit => (fit.id, @found(fit))))
  for student in Student.all {
    own = @saved.filter(fit => fit.work.student == student)
    check_worst_first(
      @students[Int(student)],
      own.map(fit => (fit.id, @found(fit, is_for_student: true))),
    )
  }
}

fn Class.check(self) {
  @check_marks()
  @check_searches()
  expect table_in(@prof.get("/means.csv"))[1..] == Site.all.flat_map(site => @check_means(site))

  rows = table_in(@prof.get("/fits.csv"))[1..]
  expect rows.size == @saved.size
  for at, fit in @saved {
    Work { student, site, specimen, kind, deviation } = fit.work
    expect rows[at].starts_with("{fit.id}|{@student_ids[Int(student)]}|{student.name}|")
    expect rows[at].contains("|{site.name}|{specimen.name}|")
    expect rows[at].ends_with("Z|{@found(fit)}")
    expect rows[at].contains(
      "|{kind.name}|{fit.direction.declination}|{fit.direction.inclination}|{deviation}"
        + "|{not fit.is_replaced}|{@is_over_limit(fit)}|"
    )
  }
}

fn play(actions: [Action]) {
  helpers.with_server(() => {
    var class = Class.new()
    for action in actions {
      class.act(action)
      class.check()
    }
  })
}

test "searches, means, marks and tables agree with a plain list of fits" (actions: Actions) {
  set_time_limit(120s)
  play(actions)
}

// Generated lists are short and soon lock their sites, so they seldom have a full mean to revise.
test "they agree through a long term of revisions" {
  set_time_limit(120s)
  var rng = random.new(1988), actions = List<Action>()
  for step in 0..60 {
    (site, deviation) = (Site.all[rng.below(2)], 49 + rng.below(4))
    (student, specimen) = (Student.all[rng.below(2)], Specimen.all[rng.below(3)])
    kind = Kind.all[rng.below(2)]
    actions.push(:submit(Work { student, site, specimen, kind, deviation }))
    if step % 6 == 5 { actions.push(:set_limit(site, 49 + rng.below(4))) }
    if step == 45 { actions.push(:lock(site)) }
    if step % 7 == 3 {
      var kinds: [Kind?; 3] = [kind, :line, :line]
      kinds[step % 3] = if step % 2 == 0 { none } else { :plane }

      // Each is sent with nothing dropped, and then with the specimen that it may leave out.
      var wanted = WantedReference { kinds, drops: [false; 3], tolerance: 900 - 10 * step }
      actions.push(:set_reference(site, wanted))
      wanted.drops[step % 3] = true
      actions.push(:set_reference(site, wanted))
    }

    if step is 40 | 50 {
      actions.extend(Site.all.map(each_site => Action.release(each_site)))
    }
  }

  play(actions)
}
