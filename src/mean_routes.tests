import keys
import server/scenarios { Reply }
import ./helpers {
  add_site, enroll, id_of, lock_site, log_in, refusal_in, send_fit, test_keys, with_server,
}

with scenarios
with Keys, keys.KeyChecks = test_keys()

test "a mean follows revisions and the limit" {
  with_server(() => {
    prof = log_in("prof")
    (ann, site, other) = (enroll(prof, "ann"), add_site(prof, "Flow 1"), add_site(prof, "Flow 2"))
    path = "/sites/{site}/means/{id_of("ann")}"
    expect ann.get(path).text_at("status") == "no_lines"

    _ = send_fit(ann, other, "a", 0, 0)
    _ = send_fit(ann, site, "a", 100, 100)
    _ = send_fit(ann, site, "a", 1850, -400)
    _ = send_fit(ann, site, "b", 900, 50, deviation: 50, kind: "plane")
    _ = send_fit(ann, site, "c", 2300, 400, deviation: 51, kind: "plane")
    expect ann.get(path).json_at("fit_ids") == "[3,4]" and ann.get(path).json_at("cone") == "null"

    _ = prof.put("/sites/{site}/limit", `{"max_deviation":51}`)
    expected = `{"status":"found","lines":1,"planes":2,"declination":1808,"inclination":-391,`
      + `"precision":248.3,"cone":130,"fit_ids":[3,4,5]}`
    expect ann.get(path).body == expected and prof.get("/sites/{site}/mean").body == expected

    _ = lock_site(prof, site)
    expect prof.get(path).body == expected and ann.get("/sites/{site}/mean").body == expected
  })
}

test "the class's mean has each specimen once, and a student's has only their own fits" {
  with_server(() => {
    prof = log_in("prof")
    (ann, bo, site) = (enroll(prof, "ann"), enroll(prof, "bo"), add_site(prof, "Flow 1"))
    _ = send_fit(ann, site, "a", 100, 400)
    _ = send_fit(ann, site, "b", 200, 400)
    _ = send_fit(bo, site, "b", 300, 400)
    _ = send_fit(bo, site, "c", 400, 400)
    _ = send_fit(bo, site, "a", 500, 400, deviation: 200)
    _ = lock_site(prof, site)

    anns = "/sites/{site}/means/{id_of("ann")}"
    expect ann.get("/sites/{site}/mean").json_at("fit_ids") == "[1,3,4]"
    expect ann.get(anns).json_at("fit_ids") == "[1,2]"
    expect prof.get(anns).json_at("fit_ids") == "[1,2]"
    expect bo.get(anns).status() == 404
    expect prof.get("/sites/{site}/means/nobody").status() == 404
    expect prof.get("/sites/99/mean").status() == 404
  })
}

test "the class's mean doesn't hint at a classmate's fit that it leaves out" {
  with_server(() => {
    prof = log_in("prof")
    (ann, bo, site) = (enroll(prof, "ann"), enroll(prof, "bo"), add_site(prof, "Flow 1"))
    _ = send_fit(ann, site, "b", 100, 400)
    _ = send_fit(bo, site, "a", 200, 400)
    _ = send_fit(bo, site, "b", 300, 400)
    _ = lock_site(prof, site)

    // Both are means of Bo's two fits.
    expect bo.get("/sites/{site}/mean").body == bo.get("/sites/{site}/means/{id_of("bo")}").body
  })
}

fn direction_in(reply: Reply) -> (Int, Int) {
  expect reply.text_at("status") == "found"
  (reply.int_at("declination"), reply.int_at("inclination"))
}

test "students can't read the class's mean until its site is locked" {
  with_server(() => {
    prof = log_in("prof")
    (ann, bob) = (enroll(prof, "ann"), enroll(prof, "bob"))
    (site, other) = (add_site(prof, "Flow 1"), add_site(prof, "Flow 2"))
    path = "/sites/{site}/mean"

    refusal = bob.get(path)
    _ = send_fit(ann, site, "a", 1850, -400)
    for reply in [refusal, bob.get(path), ann.get(path)] {
      expect refusal_in(reply) == "403 site_open" and reply.body == refusal.body
    }

    expect direction_in(ann.get("/sites/{site}/means/{id_of("ann")}")) == (1850, -400)
    expect bob.get("/sites/99/mean").status() == 404

    // Bob's lines cancel out, which leaves Ann's as the class's mean.
    _ = send_fit(bob, site, "b", 0, 0)
    _ = send_fit(bob, site, "c", 1800, 0)
    expect refusal_in(bob.get(path)) == "403 site_open"
    expect bob.get("/sites/{site}/means/{id_of("bob")}").text_at("status") == "undetermined"
    expected = `{"status":"found","lines":3,"planes":0,"declination":1850,"inclination":-400,`
      + `"precision":1,"cone":1800,"fit_ids":[1,2,3]}`
    expect prof.get(path).body == expected

    _ = lock_site(prof, site)
    for student in [ann, bob] {
      expect student.get(path).body == expected
      expect refusal_in(student.get("/sites/{other}/mean")) == "403 site_open"
    }
  })
}
