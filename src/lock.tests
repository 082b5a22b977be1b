// Races an instructor's writes against a site's lock. fits.tests has a race of fits alone.
import json
import keys
import tasks
import server/scenarios { Reply, TestClient }
import ./helpers {
  add_site, enroll, lock_site, log_in, refusal_in, send_fit, test_keys, with_server,
}

with scenarios
with Keys, keys.KeyChecks = test_keys()

fn set_limit(prof: TestClient, site: Int, limit: Int) -> Reply {
  prof.put("/sites/{site}/limit", json.object().put("max_deviation", limit).finish())
}

fn was_saved(reply: Reply) -> Bool {
  if reply.status() is 200 | 201 { return true }
  expect refusal_in(reply) == "409 site_locked"
  false
}

test "a limit that races the lock is the one that's locked in, or is refused" {
  with_server(() => {
    prof = log_in("prof")
    site = add_site(prof, "Flow 1")
    (change, lock) = simulate(
      only: [],
      () => tasks.all(() => set_limit(prof, site, 70), () => lock_site(prof, site)),
    )

    limit = if was_saved(change) { 70 } else { 50 }
    expect lock.int_at("max_deviation") == limit
    expect prof.get("/sites/{site}").int_at("max_deviation") == limit
  })
}

test "specimens that race the lock are there when it's answered, or are refused" {
  with_server(() => {
    prof = log_in("prof")
    site = add_site(prof, "Flow 1")
    path = "/sites/{site}"
    (added, at_lock) = simulate(
      only: [],
      () => tasks.all(
        () => prof.post("{path}/specimens", `{"specimens":["e"]}`),
        () => lock_and_get(prof, site, path),
      ),
    )

    expect at_lock.int_at("specimens.size") == if was_saved(added) { 5 } else { 4 }
    expect prof.get(path).body == at_lock.body
  })
}

fn lock_and_get(prof: TestClient, site: Int, path: Str) -> Reply {
  expect lock_site(prof, site).status() == 200
  prof.get(path)
}

test "the mean that's read after the lock is final, though a fit and a limit raced it" {
  with_server(() => {
    prof = log_in("prof")
    (ann, site) = (enroll(prof, "ann"), add_site(prof, "Flow 1"))
    _ = send_fit(ann, site, "a", 100, 400, deviation: 60)  // This enters if the limit is raised.
    (fit, change, at_lock) = simulate(
      only: [],
      () => tasks.all(
        () => send_fit(ann, site, "b", 200, 400, kind: "plane"),
        () => set_limit(prof, site, 70),
        () => lock_and_get(prof, site, "/sites/{site}/mean"),
      ),
    )

    expect at_lock.int_at("lines") == if was_saved(change) { 1 } else { 0 }
    expect at_lock.int_at("planes") == if was_saved(fit) { 1 } else { 0 }
    expect prof.get("/sites/{site}/mean").body == at_lock.body
  })
}
