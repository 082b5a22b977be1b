import keys
import tasks
import server/scenarios
import server/test_db
import ./helpers { add_site, enroll, execute, lock_site, log_in, send_fit, test_keys, with_server }

with scenarios
with Keys, keys.KeyChecks = test_keys()

test "a declination is normalized, and other angles have to be in range" {
  with_server(() => {
    prof = log_in("prof")
    (ann, site) = (enroll(prof, "ann"), add_site(prof, "Flow 1"))
    expect send_fit(ann, site, "a", -100, 900).int_at("declination") == 3500
    expect send_fit(ann, site, "a", 3600, -900).int_at("declination") == 0
    expect send_fit(ann, site, "a", Int.min_value(), 0).int_at("declination") == 1792
    expect send_fit(ann, site, "a", 0, 901).status() == 400
    expect send_fit(ann, site, "a", 0, -901).status() == 400
    expect send_fit(ann, site, "a", 0, 0, deviation: -1).status() == 400
    expect send_fit(ann, site, "a", 0, 0, kind: "circle").status() == 400
    expect test_db.rows("select from fit").size == 3
  })
}

test "only students submit, for the site's own specimens, until it's locked" {
  with_server(() => {
    prof = log_in("prof")
    (ann, site, other) = (enroll(prof, "ann"), add_site(prof, "Flow 1"), add_site(prof, "Flow 2"))
    _ = prof.post("/sites/{other}/specimens", `{"specimens":["z"]}`)
    expect send_fit(prof, site, "a", 0, 0).status() == 403
    expect send_fit(ann, 99, "a", 0, 0).status() == 404
    expect send_fit(ann, site, "z", 0, 0).text_at("code") == "unknown_specimen"
    expect send_fit(ann, site, "a", 0, 0).int_at("revision") == 1
    expect send_fit(ann, site, "b", 0, 0).int_at("revision") == 1
    expect send_fit(ann, site, "a", 0, 0, kind: "plane").int_at("revision") == 2

    _ = lock_site(prof, site)
    expect send_fit(ann, site, "a", 0, 0).text_at("code") == "site_locked"
    expect send_fit(ann, other, "a", 0, 0).int_at("revision") == 1
  })
}

test "a saved specimen takes fits, even if a new one couldn't have its name" {
  with_server(() => {
    prof = log_in("prof")
    (ann, site, name) = (enroll(prof, "ann"), add_site(prof, "Flow 1"), "e\u{a0}")
    execute("insert into specimen (site_id, name) values ({site}, {name})")
    expect send_fit(ann, site, name, 0, 0).status() == 201
  })
}

test "revisions that are sent at once are numbered in the order of their ids" {
  with_server(() => {
    prof = log_in("prof")
    (ann, site) = (enroll(prof, "ann"), add_site(prof, "Flow 1"))
    saved = tasks.map_index(3, _ => {
      reply = send_fit(ann, site, "a", 0, 0)
      (reply.int_at("id"), reply.int_at("revision"))
    })

    expect saved.sorted().map(((_, revision)) => revision) == [1, 2, 3]
  })
}

test "a fit that races the lock is saved before the lock is answered, or not at all" {
  with_server(() => {
    prof = log_in("prof")
    (students, site) = ([enroll(prof, "ann"), enroll(prof, "bo")], add_site(prof, "Flow 1"))
    counts = simulate(only: [], () => tasks.map_index(3, at => {
      if at < 2 {
        return if send_fit(students[at], site, "a", 0, 0).status() == 201 { 1 } else { 0 }
      }

      expect lock_site(prof, site).status() == 200
      test_db.rows("select from fit").size
    }))

    expect counts[0] + counts[1] == counts[2]
    expect test_db.rows("select from fit").size == counts[2]
  })
}

test "a retry doesn't undo a later revision, even if a reply was lost" {
  with_server(() => {
    prof = log_in("prof")
    (ann, site) = (enroll(prof, "ann"), add_site(prof, "Flow 1"))
    retrying = ann.with_header("idempotency-key", "first")
    _ = simulate(only: [:lost_reply], () => send_fit(retrying, site, "a", 10, 0))
    expect send_fit(retrying, site, "a", 10, 0).int_at("revision") == 1
    expect send_fit(ann, site, "a", 20, 0).int_at("revision") == 2
    expect send_fit(retrying, site, "a", 10, 0).int_at("revision") == 1
    expect test_db.rows("select from fit").size == 2
  })
}
