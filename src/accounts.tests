import keys
import tasks
import server/scenarios { Reply, TestClient, anonymous, as_user, kill, move_clock, start, wait }
import ./helpers {
  enroll, id_of, invite_again, refusal_in, reset, restart_with, test_keys, try_login, with_server,
}

with scenarios
with Keys, keys.KeyChecks = test_keys()

test "an invitation works once, and only instructors invite" {
  with_server(() => {
    prof = helpers.log_in("prof")
    code = helpers.invite(prof, "ann").text_at("code")
    expect helpers.join("a guess", "ann's password").status() == 403
    expect helpers.join(code, "ann's password").status() == 204
    expect helpers.join(code, "a thief's password").status() == 403
    expect helpers.invite(prof, "ANN").status() == 409

    ann = helpers.log_in("ann")
    expect ann.get("/sites").status() == 200 and anonymous().get("/sites").status() == 401
    expect helpers.invite(ann, "bo").status() == 403 and ann.get("/members").status() == 403
    expect prof.get("/members").text_at("1.role") == "student"
    expect helpers.invite(enroll(prof, "assistant", "instructor"), "bo").status() == 201
  })
}

test "a session outlasts a restart, and ends at logout" {
  with_server(() => {
    prof = helpers.log_in("prof")
    kill()
    start([])
    expect prof.get("/sites").status() == 200
    expect prof.post("/logout", "").status() == 204
    expect prof.get("/sites").status() == 401
  })
}

test "a new password ends the old one and its sessions" {
  with_server(() => {
    ann = enroll(helpers.log_in("prof"), "ann")
    expect ann.put("/password", `{"old_password":"a guess","password":"magnetite 580"}`).status()
      == 403
    changed = ann.put("/password", `{"old_password":"ann's password","password":"magnetite 580"}`)
    expect as_user("ann").with_login(changed).get("/sites").status() == 200
    expect ann.get("/sites").status() == 401
    expect try_login("ann", "ann's password").status() == 401
    expect try_login("ann", "magnetite 580").status() == 200
  })
}

test "an instructor resets a student's password, but not the head's" {
  with_server(() => {
    prof = helpers.log_in("prof")
    (ann, assistant) = (enroll(prof, "ann"), enroll(prof, "assistant", "instructor"))
    id = id_of("ann")
    expect ann.post("/members/{id}/reset", "").status() == 403
    expect assistant.post("/members/{id_of("prof")}/reset", "").status() == 403
    expect prof.post("/members/nobody/reset", "").status() == 404

    code = prof.post("/members/{id}/reset", "").text_at("code")
    expect ann.get("/sites").status() == 401 and try_login("ann", "ann's password").status() == 401
    expect helpers.join(code, "magnetite 580").status() == 204
    expect try_login("ann", "magnetite 580").text_at("id") == id
  })
}

test "the head renews another instructor's expired invitation" {
  with_server(() => {
    invitation = helpers.invite(helpers.log_in("prof"), "assistant", "instructor")
    kill()
    wait(24h * 8)
    start([])
    expect helpers.join(invitation.text_at("code"), "magnetite 580").status() == 403

    renewed = helpers.log_in("prof").post("/members/{invitation.text_at("id")}/reset", "")
    expect helpers.join(renewed.text_at("code"), "magnetite 580").status() == 204
    expect try_login("assistant", "magnetite 580").text_at("role") == "instructor"
  })
}

// `handed_out` is the reply to an invitation or a reset.
fn use_code(handed_out: Reply) -> Reply {
  helpers.join(handed_out.text_at("code"), "{handed_out.text_at("name")}'s password")
}

fn is_canceled(handed_out: Reply) -> Bool {
  passwords: [Str] = ["magnetite 580", "short"]
  passwords.all(password => {
    reply = helpers.join(handed_out.text_at("code"), password)
    refusal_in(reply) == "403 bad_code" and reply.body == helpers.join("a guess", password).body
  })
}

test "resetting an instructor cancels their unused codes for good, and nobody else's" {
  with_server(() => {
    prof = helpers.log_in("prof")
    (ann, site) = (enroll(prof, "ann"), helpers.add_site(prof, "Flow 1"))
    _ = helpers.send_fit(ann, site, "a", 1850, -400)
    ta = enroll(prof, "ta", "instructor")
    (ann_id, ta_id) = (id_of("ann"), id_of("ta"))
    kept = [helpers.invite(ta, "spare"), helpers.invite(ta, "eve"), reset(ta, ann_id)]
    cy = enroll(ta, "cy")
    _ = helpers.invite(ta, "dee")
    for_dee = invite_again(prof, "dee")
    members = prof.get("/members").body

    for_ta = reset(prof, ta_id)
    for code in kept { expect is_canceled(code) }
    expect prof.get("/members").body == members.replace(
      `"name":"ta","role":"instructor","has_joined":true`,
      `"name":"ta","role":"instructor","has_joined":false`,
    )
    expect cy.get("/sites").status() == 200 and use_code(for_dee).status() == 204

    kill()
    start([])
    expect use_code(for_ta).status() == 204
    for code in kept { expect is_canceled(code) }

    ta_again = helpers.log_in("ta")
    for code in [invite_again(ta_again, "eve"), reset(ta_again, ann_id)] {
      expect use_code(code).status() == 204
    }

    expect id_of("ann") == ann_id
    mean = helpers.log_in("ann").get("/sites/{site}/means/{ann_id}")
    expect mean.int_at("declination") == 1850 and mean.int_at("inclination") == -400
  })
}

test "a reset that's refused cancels nothing" {
  with_server(() => {
    prof = helpers.log_in("prof")
    (ta, for_fay) = (enroll(prof, "ta", "instructor"), helpers.invite(prof, "fay"))
    expect refusal_in(reset(ta, id_of("prof"))) == "403 outranked"
    expect use_code(for_fay).status() == 204
  })
}

test "a code that's asked for during its holder's reset is canceled, or never made" {
  with_server(() => {
    prof = helpers.log_in("prof")
    (ta, _) = (enroll(prof, "ta", "instructor"), enroll(prof, "ann"))
    (ta_id, ann_id) = (id_of("ta"), id_of("ann"))
    (for_ta, for_eve, for_ann) = simulate(
      only: [],
      () => tasks.all(
        () => reset(prof, ta_id),
        () => helpers.invite(ta, "eve"),
        () => reset(ta, ann_id),
      ),
    )

    expect for_ta.status() == 200
    for reply in [for_eve, for_ann] { expect reply.status() == 401 or is_canceled(reply) }
  })
}

fn reset_and_list(prof: TestClient, id: Str) -> Reply {
  expect reset(prof, id).status() == 200
  prof.get("/members")
}

test "a code that races its holder's reset is used before that's answered, or not at all" {
  with_server(() => {
    prof = helpers.log_in("prof")
    (for_eve, ta_id) = (helpers.invite(enroll(prof, "ta", "instructor"), "eve"), id_of("ta"))
    (joined, at_reset) = simulate(
      only: [],
      () => tasks.all(() => use_code(for_eve), () => reset_and_list(prof, ta_id)),
    )

    expect at_reset.text_at("2.name") == "eve"
    is_in = at_reset.json_at("2.has_joined") == "true"
    expect joined.status() == if is_in { 204 } else { 403 }
    expect try_login("eve", "eve's password").status() == if is_in { 200 } else { 401 }
  })
}

test "an invitation that's renewed during its old holder's reset works" {
  with_server(() => {
    prof = helpers.log_in("prof")
    (ta, tb) = (enroll(prof, "ta", "instructor"), enroll(prof, "tb", "instructor"))
    (first, ta_id) = (helpers.invite(ta, "dee"), id_of("ta"))
    (for_ta, renewed) =
      simulate(only: [], () => tasks.all(() => reset(prof, ta_id), () => invite_again(tb, "dee")))

    expect for_ta.status() == 200 and is_canceled(first) and use_code(renewed).status() == 204
  })
}

test "a new head can reset the old one, who is then an ordinary instructor for good" {
  with_server(() => {
    prof = helpers.log_in("prof")
    _ = enroll(prof, "ta", "instructor")
    (for_gus, for_hal) = (helpers.invite(prof, "gus"), helpers.invite(prof, "hal", "instructor"))
    spare = helpers.invite(prof, "spare", "instructor")
    restart_with("dean")
    dean = helpers.log_in("dean")
    (prof_id, ta_id, dean_id) = (id_of("prof"), id_of("ta"), id_of("dean"))
    expect prof.get("/means.csv").status() == 200
    expect refusal_in(reset(prof, ta_id)) == "403 outranked"
      and refusal_in(reset(prof, dean_id)) == "403 outranked"
    expect refusal_in(helpers.invite(prof, "ivy", "instructor")) == "403 outranked"
    expect helpers.invite(dean, "ivy", "instructor").status() == 201
    expect use_code(for_hal).status() == 204
    expect try_login("hal", "hal's password").text_at("role") == "instructor"

    for_prof = reset(dean, prof_id)
    expect for_prof.status() == 200 and for_prof.text_at("role") == "instructor"
    expect prof.get("/sites").status() == 401 and is_canceled(for_gus) and is_canceled(spare)

    expect use_code(for_prof).status() == 204
    restart_with("prof")
    expect refusal_in(reset(helpers.log_in("prof"), dean_id)) == "403 outranked"
    expect refusal_in(reset(dean, dean_id)) == "403 outranked"
      and reset(dean, ta_id).status() == 200
  })
}

fn check_handed_over(earlier: Str, head: Str) {
  expect refusal_in(reset(helpers.log_in(earlier), id_of(head))) == "403 outranked"
  expect reset(helpers.log_in(head), id_of(earlier)).status() == 200
}

test "of the heads that an older build left, the last to be added is the head" {
  with_server(() => {
    for name in ["dean", "chair"] { restart_with(name) }
    helpers.execute("update st_member set role = 2")
    restart_with(each("", "prof", "chair"))
    for earlier in ["prof", "dean"] { check_handed_over(earlier, "chair") }
  })
}

test "a new head takes over even if the clock has been put back" {
  with_server(() => {
    move_clock(24h * 365)
    restart_with("dean")
    move_clock(24h * -365)
    for _ in 0..2 { restart_with("chair") }
    check_handed_over("dean", "chair")
  })
}

test "a namesake of someone who hasn't joined is refused, and the first code still works" {
  with_server(() => {
    prof = helpers.log_in("prof")
    first = helpers.invite(prof, "Li Wei")
    expect first.status() == 201
    for name in ["li wei", "Li Wei"] {
      expect refusal_in(helpers.invite(prof, name)) == "409 taken"
    }

    expect use_code(first).status() == 204
  })
}

test "a namesake of someone who has been reset doesn't get their account" {
  with_server(() => {
    prof = helpers.log_in("prof")
    (ann, site) = (enroll(prof, "ann"), helpers.add_site(prof, "Flow 1"))
    for specimen in ["a", "b", "c"] { _ = helpers.send_fit(ann, site, specimen, 100, 500) }
    for_ann = reset(prof, id_of("ann"))
    kill()
    start([])
    for role in ["student", "instructor"] {
      expect refusal_in(helpers.invite(prof, "Ann", role)) == "409 taken"
    }

    expect use_code(for_ann).status() == 204
    expect try_login("ann", "ann's password").text_at("role") == "student"
    expect helpers.ids_in(helpers.log_in("ann").get("/fits")) == [1, 2, 3]
  })
}

test "`again` renews the invitation of a member who has no password, and adds nobody" {
  with_server(() => {
    prof = helpers.log_in("prof")
    (_, first) = (enroll(prof, "bob"), helpers.invite(prof, "cy"))
    second = invite_again(prof, "cy", "instructor")
    expect second.status() == 201 and second.text_at("id") == first.text_at("id")
    expect refusal_in(use_code(first)) == "403 bad_code" and use_code(second).status() == 204
    expect try_login("cy", "cy's password").text_at("role") == "instructor"

    members = prof.get("/members").body
    expect refusal_in(invite_again(prof, "bob")) == "409 taken"
    for name in ["nobody", "", "cy\u{0}"] { expect invite_again(prof, name).status() == 404 }
    expect prof.get("/members").body == members
  })
}

test "of the invitations for one name that are sent at once, just one is accepted" {
  with_server(() => {
    prof = helpers.log_in("prof")
    senders = [prof, enroll(prof, "ta", "instructor")]
    replies = simulate(
      only: [],
      () => tasks.map(List.filled_by(8, at => at), at => helpers.invite(senders[at % 2], "Mo")),
    )

    accepted = replies.filter(reply => reply.status() == 201)
    expect accepted.size == 1 and replies.count(reply => refusal_in(reply) == "409 taken") == 7
    expect use_code(accepted[0]).status() == 204
  })
}

test "with or without `again`, names are the same only if they differ just in case" {
  with_server(() => {
    prof = helpers.log_in("prof")
    for (name, namesake) in [("Zoë", "ZOË"), ("Ωmega", "ωMEGA"), ("ann@uni.edu", "Ann@Uni.edu")] {
      id = helpers.invite(prof, name).text_at("id")
      _ = reset(prof, id)
      expect refusal_in(helpers.invite(prof, namesake)) == "409 taken"
      renewed = invite_again(prof, namesake)
      expect renewed.text_at("id") == id and renewed.text_at("name") == name
    }

    for (name, other) in [("Strauß", "STRAUSS"), ("ipek", "İpek")] {
      expect helpers.invite(prof, name).status() == 201
      expect invite_again(prof, other).status() == 404
      expect helpers.invite(prof, other).status() == 201
    }
  })
}

test "only the head invites anyone as an instructor" {
  with_server(() => {
    prof = helpers.log_in("prof")
    ta = enroll(prof, "ta", "instructor")
    for_di = helpers.invite(ta, "di")
    members = prof.get("/members").body
    for name in ["ta2", "di", "ta", "prof", ""] {
      expect refusal_in(helpers.invite(ta, name, "instructor")) == "403 outranked"
      expect refusal_in(invite_again(ta, name, "instructor")) == "403 outranked"
    }

    expect prof.get("/members").body == members and use_code(for_di).status() == 204
    expect try_login("di", "di's password").text_at("role") == "student"
    expect helpers.invite(prof, "ta2", "instructor").status() == 201
  })
}

test "an assistant's code for a student never opens the account that the head promotes meanwhile" {
  with_server(() => {
    prof = helpers.log_in("prof")
    ta = enroll(prof, "ta", "instructor")
    id = helpers.invite(ta, "di").text_at("id")
    (promoted, renewed, for_reset) = simulate(
      only: [],
      () => tasks.all(
        () => invite_again(prof, "di", "instructor"),
        () => invite_again(ta, "di"),
        () => reset(ta, id),
      ),
    )

    for reply in [renewed, for_reset] {
      expect refusal_in(reply) == "403 outranked" or is_canceled(reply)
    }

    expect use_code(promoted).status() == 204
    expect try_login("di", "di's password").text_at("role") == "instructor"
  })
}
