import keys
import tasks
import server/scenarios { Reply, TestClient, wait }
import ./helpers {
  add_site, enroll, id_of, line, lock_site, log_in, plane, put_reference, refusal_in, release_site,
  send_fit, test_keys, with_server,
}

with scenarios
with Keys, keys.KeyChecks = test_keys()

test "a reference is listed in the order of the site's specimens, with the mean that its fits give" {
  with_server(() => {
    prof = log_in("prof")
    ann = enroll(prof, "ann")
    site =
      prof.post("/sites", `{"name":"B","max_deviation":0,"specimens":["c","a","b"]}`).int_at("id")
    path = "/sites/{site}/reference"
    expect refusal_in(prof.get(path)) == "404 no_reference"

    fits = [plane("a", 4500, 50), plane("b", 2300, 400), line("c", -1750, -400)]
    reply = put_reference(prof, site, 900, fits)
    mean = `{"status":"found","lines":1,"planes":2,"declination":1808,"inclination":-391,`
      + `"precision":248.3,"cone":130`
    expect reply.status() == 200 and prof.get(path).body == reply.body
    expect reply.body
      == `{"tolerance":900,"fits":[`
        + `{"specimen":"c","kind":"line","declination":1850,"inclination":-400},`
        + `{"specimen":"a","kind":"plane","declination":900,"inclination":50},`
        + `{"specimen":"b","kind":"plane","declination":2300,"inclination":400}],"mean":`
        + mean
        + "}}"

    for fit in fits {
      _ = send_fit(ann, site, fit.specimen, fit.declination, fit.inclination, 0, fit.kind)
    }

    expect ann.get("/sites/{site}/means/{id_of("ann")}").body == mean + `,"fit_ids":[1,2,3]}`
  })
}

test "a reference is replaced whole, even after the lock, and other sites keep theirs" {
  with_server(() => {
    prof = log_in("prof")
    (flow, dike) = (add_site(prof, "Flow 1"), add_site(prof, "Dike"))
    for_dike = put_reference(prof, dike, 20, [line("a", 0, 0)])
    _ = put_reference(prof, flow, 50, [line("a", 100, 500), line("b", 0, 520)])
    _ = lock_site(prof, flow)

    ta = enroll(prof, "ta", "instructor")
    reply = put_reference(ta, flow, 0, [plane("b", 1000, 0)], drop: ["a"])
    expect reply.int_at("tolerance") == 0 and reply.int_at("fits.size") == 1
    expect reply.text_at("mean.status") == "no_lines"
    expect prof.get("/sites/{flow}/reference").body == reply.body
    expect prof.get("/sites/{dike}/reference").body == for_dike.body
  })
}

test "a bad reference changes nothing" {
  with_server(() => {
    prof = log_in("prof")
    (ann, site) = (enroll(prof, "ann"), add_site(prof, "Flow 1"))
    _ = prof.post("/sites/{add_site(prof, "Dike")}/specimens", `{"specimens":["z"]}`)
    (path, good) = ("/sites/{site}/reference", line("b", 0, 0))
    saved = put_reference(prof, site, 50, [line("a", 100, 500)])

    for name in ["z", "A", "a ", "", "\u{0}"] {
      expect put_reference(prof, site, 9, [good, line(name, 0, 0)]).text_at("code")
        == "unknown_specimen"
    }

    for bad in [plane("b", 0, 0), line("a", 0, 901), line("a", 0, -901)] {
      expect put_reference(prof, site, 9, [good, bad]).status() == 400
    }

    for tolerance in [-1, 901] {
      expect put_reference(prof, site, tolerance, [good]).status() == 400
    }

    expect put_reference(prof, site, 9, []).status() == 400
    fit = `{"specimen":"a","kind":"line","declination":0,"inclination":0,"deviation":10}`
    expect prof.put(path, `{"tolerance":9,"fits":[` + fit + "]}").status() == 400

    expect put_reference(ann, site, 9, [good]).status() == 403
    for reply in [put_reference(prof, 99, 9, [good]), prof.get("/sites/99/reference")] {
      expect reply.status() == 404 and reply.body == prof.get("/sites/99").body
    }

    expect prof.get(path).body == saved.body
  })
}

test "a late retry of a reference doesn't undo its correction" {
  with_server(() => {
    prof = log_in("prof")
    (retrying, site) = (prof.with_header("idempotency-key", "first"), add_site(prof, "Flow 1"))
    first = put_reference(retrying, site, 50, [line("a", 100, 500)])
    corrected = put_reference(prof, site, 20, [line("b", 0, 520)], drop: ["a"])
    expect put_reference(retrying, site, 50, [line("a", 100, 500)]).body == first.body
    expect prof.get("/sites/{site}/reference").body == corrected.body
  })
}

test "references that are set at once are never mixed, for a reader or in the end" {
  with_server(() => {
    prof = log_in("prof")
    (ta, site) = (enroll(prof, "ta", "instructor"), add_site(prof, "Flow 1"))
    first = put_reference(prof, site, 10, [line("a", 10, 0)])
    (second, third, meanwhile) = simulate(
      only: [],
      () => tasks.all(
        () => put_reference(prof, site, 20, [line("a", 20, 0), line("b", 20, 0)], drop: ["c"]),
        () => put_reference(ta, site, 30, [line("c", 30, 0)], drop: ["a", "b"]),
        () => prof.get("/sites/{site}/reference"),
      ),
    )

    expect (second.int_at("fits.size"), third.int_at("fits.size")) == (2, 1)
    expect [first.body, second.body, third.body].has(meanwhile.body)
    expect [second.body, third.body].has(prof.get("/sites/{site}/reference").body)
  })
}

test "only a locked site with a reference is released, and students then read the current one" {
  with_server(() => {
    prof = log_in("prof")
    (ann, flow, dike) = (enroll(prof, "ann"), add_site(prof, "Flow 1"), add_site(prof, "Dike"))
    path = "/sites/{flow}/reference"
    hidden = ann.get(path)
    expect refusal_in(hidden) == "403 not_released"
      and ann.get("/sites/99/reference").status() == 404
    expect refusal_in(release_site(prof, flow)) == "409 site_open"
    _ = lock_site(prof, flow)
    expect refusal_in(release_site(prof, flow)) == "409 no_reference"

    for site in [flow, dike] { _ = put_reference(prof, site, 50, [line("a", 100, 500)]) }
    expect refusal_in(release_site(prof, dike)) == "409 site_open"
    expect release_site(ann, flow).status() == 403
    expect release_site(prof, 99).status() == 404
    expect ann.get(path).body == hidden.body
    expect ann.get("/sites/{flow}").json_at("released_at") == "null"

    released = release_site(prof, flow)
    wait(1m)
    expect release_site(prof, flow).body == released.body
    expect lock_site(prof, flow).body == released.body

    expect ann.get("/sites").text_at("items.0.released_at") == released.text_at("released_at")
    corrected = put_reference(prof, flow, 20, [plane("b", 0, 0)], drop: ["a"])
    expect corrected.status() == 200
    expect ann.get(path).body == corrected.body
    expect ann.get("/sites/{dike}/reference").body == hidden.body
  })
}

test "releases that race one another and the lock all give one time, or find the site open" {
  with_server(() => {
    prof = log_in("prof")
    site = add_site(prof, "Flow 1")
    _ = put_reference(prof, site, 50, [line("a", 100, 500)])
    (lock, first, second) = simulate(
      only: [],
      () => tasks.all(
        () => lock_site(prof, site),
        () => release_site(prof, site),
        () => release_site(prof, site),
      ),
    )

    released_at = prof.get("/sites/{site}").json_at("released_at")
    expect lock.status() == 200
    expect (released_at != "null") == (first.status() == 200 or second.status() == 200)
    for reply in [first, second] {
      if reply.status() == 200 {
        expect reply.json_at("released_at") == released_at
      } else {
        expect refusal_in(reply) == "409 site_open"
      }
    }
  })
}

test "a correction that leaves out a specimen is refused, unless it drops that one by name" {
  with_server(() => {
    prof = log_in("prof")
    (ann, site) = (enroll(prof, "ann"), add_site(prof, "Flow 1"))
    (a, b, c) = (line("a", 100, 500), line("b", 100, 500), line("c", 100, 700))
    for fit in [a, b, c] { _ = send_fit(ann, site, fit.specimen, 100, fit.inclination) }
    saved = put_reference(prof, site, 50, [a, b, line("c", 100, 500)])
    helpers.lock_and_release(prof, site)
    marks_path = "/sites/{site}/marks/{id_of("ann")}"
    marks = ann.get(marks_path)
    expect grade_in(marks) == "2 of 3"

    drops: List<List<Text>> = [[], ["a"], ["a", "a", "B", "b ", "c", "d"]]
    for drop in drops {
      expect refusal_in(put_reference(prof, site, 60, [c], drop)) == "409 specimen_left_out"
    }

    expect refusal_in(put_reference(prof, site, 60, [line("z", 0, 0)])) == "400 unknown_specimen"
    expect refusal_in(put_reference(prof, site, 60, [c, c])) == "400 repeated_specimen"
    expect prof.get("/sites/{site}/reference").body == saved.body
    expect ann.get(marks_path).body == marks.body

    expect put_reference(prof, site, 50, [a, b, c]).status() == 200
    expect grade_in(ann.get(marks_path)) == "3 of 3"
    expect put_reference(prof, site, 50, [c], drop: ["a", "b", "c", "z"]).status() == 200
    expect grade_in(ann.get(marks_path)) == "1 of 1"
    expect put_reference(prof, site, 50, [c], drop: ["", "\u{0}"]).status() == 200
  })
}

fn grade_in(marks: Reply) -> Text { "{marks.int_at("matches")} of {marks.int_at("out_of")}" }

test "of two first references that are sent at once, one is saved and the other refused" {
  with_server(() => {
    prof = log_in("prof")
    (ta, site) = (enroll(prof, "ta", "instructor"), add_site(prof, "Flow 1"))
    (first, second) = simulate(
      only: [],
      () => tasks.all(
        () => put_reference(prof, site, 50, [line("a", 100, 500)]),
        () => put_reference(ta, site, 50, [line("b", 100, 500)]),
      ),
    )

    (saved, refused) = if first.status() == 200 { (first, second) } else { (second, first) }
    expect saved.status() == 200 and refusal_in(refused) == "409 specimen_left_out"
    expect prof.get("/sites/{site}/reference").body == saved.body
  })
}

type Core = a | b | c

// A PUT has a fit for `first` and for each of `others`.
data Put { first: Core, others: Set<Core>, drop: Set<Core> }

fn Put.cores(self) -> Set<Core> { @others.union(Set.of([@first])) }

fn Put.send(self, by: TestClient, site: Int) -> Reply {
  fits = @cores().map(core => line(core.name, 100, 500))
  put_reference(by, site, 50, fits, @drop.map(core => Text(core.name)))
}

test "no specimen leaves a reference unless it's dropped, even in a race" (
  earlier: Put?,
  racing: [Put; 2],
) {
  set_time_limit(120s)
  with_server(() => {
    prof = log_in("prof")
    (senders, site) = ([prof, enroll(prof, "ta", "instructor")], add_site(prof, "Flow 1"))
    var had = Set<Core>(), dropped = Set<Core>(), references = List<Text>()
    if earlier is some(put) {
      references.push(put.send(prof, site).body)
      had = put.cores()
    }

    replies = simulate(only: [], () => tasks.map([0, 1], at => racing[at].send(senders[at], site)))
    for at, reply in replies {
      if reply.status() == 200 {
        references.push(reply.body)
        had.add_all(racing[at].cores())
        dropped.add_all(racing[at].drop)
      } else {
        expect refusal_in(reply) == "409 specimen_left_out"
      }
    }

    reference = prof.get("/sites/{site}/reference")
    expect references.has(reference.body)
    for core in had.difference(dropped) { expect reference.contains(`"specimen":"` + core.name) }
  })
}
