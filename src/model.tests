// Runs a class on the server and on a plain model of it. After each action, the search, the means'
// routes and both downloads all have to agree with the model, and so with one another.
import json
import keys
import random
import server/scenarios { Reply, TestClient }
import ./angles { Deviation, Direction }
import ./helpers { add_site, enroll, id_of, ids_in, log_in, search, send_fit, table_in }
import ./mean
import ./selection { Fit, Kind }

with scenarios
with Keys, keys.KeyChecks = helpers.test_keys()

// There are few of each, so that actions often meet.
type Student = ann | bo
type Site = dike | flow
type Specimen = a | b | c
type Near50 = Int where 49 <= it <= 52

data Work { student: Student, site: Site, specimen: Specimen, kind: Kind, deviation: Near50 }
type Action = submit(Work) | set_limit(Site, Near50) | lock(Site)
type Actions = List<Action> where it.size <= 12

data SavedWork { id: Int, work: Work, direction: Direction, is_replaced: Bool = false }
data SiteState { id: Int, limit: Deviation = 50, is_locked: Bool = false }

type Class {
  prof: TestClient,
  students: List<TestClient>,
  student_ids: List<Text>,
  sites: List<SiteState>,
  saved: List<SavedWork> = [],
}

fn Class.new() -> Class {
  prof = log_in("prof")
  students = Student.all.map(student => enroll(prof, student.name))
  sites = Site.all.map(site => SiteState { id: add_site(prof, site.name) })
  Class { prof, students, student_ids: Student.all.map(student => id_of(student.name)), sites }
}

fn Class.act(edit self, action: Action) {
  match action {
    :submit(work) => @submit(work)
    :set_limit(at, limit) => {
      edit site = @sites[Int(at)]
      body = json.object().put("max_deviation", limit).finish()
      expect @prof.put("/sites/{site.id}/limit", body).status()
        == if site.is_locked { 409 } else { 200 }
      if not site.is_locked { site.limit = limit }
    }
    :lock(at) => {
      edit site = @sites[Int(at)]
      expect @prof.post("/sites/{site.id}/lock", "").status() == 200
      site.is_locked = true
    }
  }
}

fn Class.submit(edit self, work: Work) {
  // Each fit points its own way, so a mean of the wrong fits has the wrong numbers.
  (declination, inclination) = (@saved.size * 173 % 3600, 300 + @saved.size * 47 % 400)
  (student, site) = (@students[Int(work.student)], @sites[Int(work.site)])
  Work { specimen, deviation, kind, student: _, site: _ } = work
  reply = send_fit(student, site.id, specimen.name, declination, inclination, deviation, kind.name)
  expect reply.status() == if site.is_locked { 409 } else { 201 }
  if site.is_locked { return }

  var revision = 1
  for edit earlier in @saved {
    if Work { ..earlier.work, kind, deviation } == work {
      earlier.is_replaced = true
      revision += 1
    }
  }

  expect reply.int_at("revision") == revision
  direction = Direction { declination, inclination }
  @saved.push(SavedWork { id: reply.int_at("id"), work, direction })
}

fn Class.is_over_limit(self, fit: SavedWork) -> Bool {
  fit.work.deviation > @sites[Int(fit.work.site)].limit
}

fn ids_of(fits: [SavedWork]) -> List<Int> { fits.map(fit => fit.id).sorted() }

// Checks that a mean is of exactly these fits, and returns the cells that its row should end with.
fn check_mean(reply: Reply, expected: [SavedWork]) -> Text {
  ids = json.decode<List<Int>>(reply.json_at("fit_ids"))
  expect ids == ids_of(expected)

  // Only the arithmetic is the server's own. These fits leave it nothing to choose.
  fits = ids.map(id => {
    SavedWork { work, direction, id: _, is_replaced: _ } =
      expected.first_where(fit => fit.id == id) else panic("the ids are the same")
    Fit { id, student_id: "", specimen_id: id, kind: work.kind, direction, deviation: 0 }
  })

  expect reply.body == json.encode(mean.of(fits, 900))

  numbers = ["lines", "planes", "declination", "inclination", "precision", "cone"].map(
    field => reply.json_at(field).replace("null", "")
  )
  "{reply.text_at("status")}|{numbers.join("|")}"
}

// Returns the rows that the site should have in the table of means.
fn Class.check_means(self, at: Site) -> List<Text> {
  site = @sites[Int(at)]
  usable = @saved.filter(fit => {
    fit.work.site == at and not fit.is_replaced and not @is_over_limit(fit)
  })

  newest = Specimen.all.filter_map(
    specimen => copy usable.last_where(fit => fit.work.specimen == specimen)
  )
  class_path = "/sites/{site.id}/mean"
  class_mean = @prof.get(class_path)
  var rows: List<Text> = ["{at.name}|{site.is_locked}||{check_mean(class_mean, newest)}"]
  for client in @students {
    reply = client.get(class_path)
    expect if site.is_locked { reply.body == class_mean.body } else { reply.status() == 403 }
  }

  for student in Student.all {
    (client, own) = (@students[Int(student)], usable.filter(fit => fit.work.student == student))
    path = "/sites/{site.id}/means/{@student_ids[Int(student)]}"
    reply = client.get(path)
    rows.push("{at.name}|{site.is_locked}|{student.name}|{check_mean(reply, own)}")
    expect @prof.get(path).body == reply.body

    filter = "is_latest and not is_over_limit and site_id = {site.id}"
    expect ids_in(search(client, filter)) == ids_of(own)
    expect ids_in(search(@prof, "{filter} and student = \"{student.name}\"")) == ids_of(own)
  }

  rows
}

fn Class.check(self) {
  expect table_in(@prof.get("/means.csv"))[1..] == Site.all.flat_map(site => @check_means(site))

  rows = table_in(@prof.get("/fits.csv"))[1..]
  expect rows.size == @saved.size
  for at, fit in @saved {
    Work { student, site, specimen, kind, deviation } = fit.work
    expect rows[at].starts_with("{fit.id}|{@student_ids[Int(student)]}|{student.name}|")
    expect rows[at].contains("|{site.name}|{specimen.name}|")
    expect rows[at].contains(
      "|{kind.name}|{fit.direction.declination}|{fit.direction.inclination}|{deviation}"
        + "|{not fit.is_replaced}|{@is_over_limit(fit)}|"
    )
  }
}

fn play(actions: [Action]) {
  helpers.with_server(() => {
    var class = Class.new()
    for action in actions {
      class.act(action)
      class.check()
    }
  })
}

test "searches, means and tables agree with a plain list of fits" (actions: Actions) {
  set_time_limit(120s)
  play(actions)
}

// Generated lists are short and soon lock their sites, so they seldom have a full mean to revise.
test "they agree through a long term of revisions" {
  set_time_limit(120s)
  var rng = random.new(1988), actions = List<Action>()
  for step in 0..60 {
    (site, deviation) = (Site.all[rng.below(2)], 49 + rng.below(4))
    (student, specimen) = (Student.all[rng.below(2)], Specimen.all[rng.below(3)])
    kind = Kind.all[rng.below(2)]
    actions.push(:submit(Work { student, site, specimen, kind, deviation }))
    if step % 6 == 5 { actions.push(:set_limit(site, 49 + rng.below(4))) }
    if step == 45 { actions.push(:lock(site)) }
  }

  play(actions)
}
