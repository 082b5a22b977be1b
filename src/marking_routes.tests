import json
import keys
import server/scenarios { Reply, TestClient, kill, start, wait }
import ./helpers {
  Course, add_site, cells_in, enroll, id_of, line, lock_and_release, lock_site, log_in,
  marks_in_grade, plane, put_reference, refusal_in, release_site, send_fit, table_in, test_keys,
  totals_in_grade, with_server,
}

with scenarios
with Keys, keys.KeyChecks = test_keys()

fn marks_of(reader: TestClient, site: Int, name: Str) -> Reply {
  reader.get("/sites/{site}/marks/{id_of(name)}")
}

fn read_reference_and_anns_marks(reader: TestClient) -> List<Reply> {
  [reader.get("/sites/1/reference"), marks_of(reader, 1, "ann")]
}

fn Course.set_reference(self) -> Reply {
  expect read_reference_and_anns_marks(@prof).all(reply => refusal_in(reply) == "404 no_reference")
  hidden = read_reference_and_anns_marks(@ann)
  expect hidden.all(reply => refusal_in(reply) == "403 not_released")

  fits = [line("d", 50, 450), line("a", 100, 500), line("b", -10, 520), plane("c", 1000, 0)]
  reply = put_reference(@prof, 1, 50, fits)
  expect reply.status() == 200
  expect reply.json_at("fits")
    == json.encode([line("a", 100, 500), line("b", 3590, 520), fits[3], fits[0]])
  expect reply.json_at("mean")
    == `{"status":"found","lines":3,"planes":1,"declination":61,"inclination":491,`
      + `"precision":274.6,"cone":59}`
  expect read_reference_and_anns_marks(@ann).map(again => again.body)
    == hidden.map(first => first.body)
  reply
}

fn Course.refuse_bad_references(self) {
  a = line("a", 100, 500)
  expect put_reference(@prof, 1, 50, []).status() == 400
  expect put_reference(@prof, 1, 50, [a, a]).status() == 400
  expect put_reference(@prof, 1, 50, [line("z", 100, 500)]).status() == 400
  expect put_reference(@prof, 1, 50, [line("a", 100, 901)]).status() == 400
  expect put_reference(@prof, 1, 901, [a]).status() == 400
  expect put_reference(@ann, 1, 50, [a]).status() == 403
}

fn Course.mark_ann(self) -> Reply {
  _ = send_fit(@ann, 1, "a", 100, 550)
  _ = send_fit(@ann, 1, "b", 1790, -470)
  _ = send_fit(@ann, 1, "c", 2800, 30, kind: "plane")
  _ = send_fit(@ann, 1, "d", 50, 501)
  _ = send_fit(@ann, 1, "e", 100, 500)
  reply = marks_of(@prof, 1, "ann")
  expect marks_in_grade(reply)
    == ["a|1|50|match", "b|2|1750|reversed", "c|3|30|match", "d|4|51|off"]
  expect totals_in_grade(reply) == "2|4|66"

  mean = @ann.get("/sites/1/means/{id_of("ann")}")
  expect cells_in(mean, ["fit_ids", "declination", "inclination"]) == "[1,2,3,4,5]|138|537"
  reply
}

fn Course.mark_bob(self) {
  _ = send_fit(@bob, 1, "a", 100, -380, kind: "plane")
  _ = send_fit(@bob, 1, "b", 3590, 520)
  _ = send_fit(@bob, 1, "b", 30, 520, deviation: 51)
  _ = send_fit(@bob, 1, "c", 130, 500)
  reply = marks_of(@prof, 1, "bob")
  expect marks_in_grade(reply)
    == ["a|6|20|other_kind", "b|8|25|over_limit", "c|9|19|other_kind", "d|||missing"]
  expect totals_in_grade(reply) == "0|4|49"

  _ = @prof.put("/sites/1/limit", `{"max_deviation":51}`)
  raised = marks_of(@prof, 1, "bob")
  expect marks_in_grade(raised)[1] == "b|8|25|match" and totals_in_grade(raised) == "1|4|26"
}

fn Course.download_tables(self) {
  grades_header: Text = "site|student|matches|out_of|mean_angle"
  expect table_in(@prof.get("/grades.csv"))
    == [grades_header, "Flow 1|ann|2|4|66", "Flow 1|bob|1|4|26", "Flow 1|cy|0|4|"]

  marks = table_in(@prof.get("/marks.csv"))
  expect marks[0] == "site|student|specimen|fit_id|angle|verdict" and marks.size == 1 + 12
  expect marks[1] == "Flow 1|ann|a|1|50|match" and marks[12] == "Flow 1|cy|d|||missing"

  for (path, header) in [("/grades.csv", grades_header), ("/marks.csv", marks[0])] {
    expect table_in(@prof.get("{path}?site_id=2")) == [header]
    expect @prof.get("{path}?site_id=99").status() == 404
    expect @ann.get(path).status() == 403
  }
}

fn Course.lock(self) {
  expect refusal_in(release_site(@prof, 1)) == "409 site_open"
  for site in [1, 2] { _ = lock_site(@prof, site) }
  expect refusal_in(release_site(@prof, 2)) == "409 no_reference"
  expect read_reference_and_anns_marks(@ann).all(reply => refusal_in(reply) == "403 not_released")
  expect release_site(@ann, 1).status() == 403
}

fn Course.release_and_restart(self) {
  released_at = release_site(@prof, 1).text_at("released_at")
  wait(1m)
  expect release_site(@prof, 1).text_at("released_at") == released_at
  kill()
  start([])
  expect marks_of(@ann, 1, "bob").status() == 404
  expect refusal_in(marks_of(@ann, 2, "ann")) == "403 not_released"
}

// Leaves the last two columns out of the table of fits.
fn without_marks(fits: Reply) -> List<Text> {
  table_in(fits).map(row => row.cut_last('|').0.cut_last('|').0)
}

fn Course.correct_reference(self) {
  (means, fits) = (@prof.get("/means.csv"), @prof.get("/fits.csv"))
  corrected = put_reference(@prof, 1, 29, [plane("c", 1000, 0)], drop: ["a", "b", "d"])
  expect corrected.text_at("mean.status") == "no_lines"
  reply = marks_of(@ann, 1, "ann")
  expect marks_in_grade(reply) == ["c|3|30|off"] and totals_in_grade(reply) == "0|1|"
  expect @prof.get("/means.csv").body == means.body
  expect without_marks(@prof.get("/fits.csv")) == without_marks(fits)
}

// These are the owner's worked cases, each of which goes on from the one before.
test "a site is marked, released and corrected" {
  with_server(() => {
    course = Course.new()
    _ = enroll(course.prof, "cy")
    reference = course.set_reference()
    course.refuse_bad_references()
    expect course.prof.get("/sites/1/reference").body == reference.body

    anns_marks = course.mark_ann()
    course.mark_bob()
    course.download_tables()
    course.lock()
    course.release_and_restart()
    expect read_reference_and_anns_marks(course.ann).map(reply => reply.body)
      == [reference.body, anns_marks.body]
    course.correct_reference()
  })
}

test "another's marks look like nobody's, before a reference, before the release and after it" {
  with_server(() => {
    prof = log_in("prof")
    (ann, bo, site) = (enroll(prof, "ann"), enroll(prof, "bo"), add_site(prof, "Flow 1"))
    _ = send_fit(bo, site, "a", 100, 500)
    stage = each(0..3)
    if stage >= 1 { _ = put_reference(prof, site, 50, [line("a", 100, 500)]) }
    if stage >= 2 { lock_and_release(prof, site) }

    replies = [
      marks_of(ann, site, "bo"),
      marks_of(ann, site, "prof"),
      marks_of(ann, 99, "ann"),
      marks_of(prof, 99, "ann"),
      ann.get("/sites/{site}/marks/nobody"),
      prof.get("/sites/{site}/marks/nobody"),
    ]
    unknown = ann.get("/sites/99")
    for reply in replies { expect reply.status() == 404 and reply.body == unknown.body }
  })
}
