import keys
import server/scenarios
import ./helpers {
  add_site, enroll, id_of, invite, invite_again, line, lock_site, log_in, put_reference, send_fit,
  table_in, test_keys, with_server,
}

with scenarios
with Keys, keys.KeyChecks = test_keys()

test "the table of means has the class and every student, at every site" {
  with_server(() => {
    prof = log_in("prof")
    (bo, ann) = (enroll(prof, "bo"), enroll(prof, "ann"))
    (flow, dike) = (add_site(prof, "Flow 1"), add_site(prof, "Dike"))
    _ = send_fit(ann, flow, "a", 0, 0)
    _ = send_fit(ann, flow, "a", 1850, -400)
    _ = send_fit(ann, flow, "b", 900, 50, kind: "plane")
    _ = send_fit(ann, flow, "c", 2300, 400, kind: "plane")
    _ = send_fit(ann, flow, "d", 0, 0, deviation: 51)
    _ = send_fit(ann, dike, "a", 3500, 0)
    _ = send_fit(bo, dike, "b", 100, 0)
    _ = lock_site(prof, flow)

    expect table_in(prof.get("/means.csv")) == [
      "site|is_locked|student|status|lines|planes|declination|inclination|precision|cone",
      "Dike|false||found|2|0|0|0|32.9|",
      "Dike|false|ann|found|1|0|3500|0||",
      "Dike|false|bo|found|1|0|100|0||",
      "Flow 1|true||found|1|2|1808|-391|248.3|130",
      "Flow 1|true|ann|found|1|2|1808|-391|248.3|130",
      "Flow 1|true|bo|no_lines|0|0||||",
    ]
    expect table_in(prof.get("/means.csv?site_id={flow}")).size == 4
    expect prof.get("/means.csv?site_id=99").status() == 404
    expect ann.get("/means.csv").status() == 403
  })
}

test "a student who becomes an instructor keeps their row wherever they have fits" {
  with_server(() => {
    prof = log_in("prof")
    (ann, site) = (enroll(prof, "ann"), add_site(prof, "Flow 1"))
    _ = add_site(prof, "Dike")
    _ = send_fit(ann, site, "a", 100, 400)
    _ = lock_site(prof, site)

    _ = prof.post("/members/{id_of("ann")}/reset", "")
    expect invite_again(prof, "ann", "instructor").text_at("role") == "instructor"
    expect table_in(prof.get("/means.csv"))[1..] == [
      "Dike|false||no_lines|0|0||||",
      "Flow 1|true||found|1|0|100|400||",
      "Flow 1|true|ann|found|1|0|100|400||",
    ]
  })
}

test "the tables of marks and grades have the sites and students that the table of means has" {
  with_server(() => {
    prof = log_in("prof")
    (_, ann, _) = (invite(prof, "bo"), enroll(prof, "ann"), enroll(prof, "ta", "instructor"))
    (flow, dike, sill) = (add_site(prof, "Flow 1"), add_site(prof, "=Dike"), add_site(prof, "Sill"))
    for site in [flow, dike] { _ = put_reference(prof, site, 50, [line("a", 0, 0)]) }
    for site in [flow, sill] { _ = send_fit(ann, site, "a", 1790, 0) }
    _ = prof.post("/members/{id_of("ann")}/reset", "")
    _ = invite_again(prof, "ann", "instructor")

    expect table_in(prof.get("/marks.csv"))[1..]
      == ["'=Dike|bo|a|||missing", "Flow 1|ann|a|1|1790|reversed", "Flow 1|bo|a|||missing"]
    expect table_in(prof.get("/grades.csv"))[1..]
      == ["'=Dike|bo|0|1|", "Flow 1|ann|0|1|1790", "Flow 1|bo|0|1|"]
    expect table_in(prof.get("/grades.csv?site_id={dike}"))[1..] == ["'=Dike|bo|0|1|"]
  })
}

test "the table of fits has what a search finds, and no name runs as a formula" {
  with_server(() => {
    prof = log_in("prof")
    (ann, site) = (enroll(prof, "ann"), add_site(prof, "=1+1, \"B\""))
    _ = send_fit(ann, site, "a", 0, 0)
    _ = send_fit(ann, site, "a", -100, -400, deviation: 51)
    expect table_in(prof.get("/fits.csv")).size == 3

    [header, row] = table_in(prof.get("/fits.csv?filter=is_latest")) else panic("one fit is latest")
    expect header
      == "id|student_id|student|site_id|site|specimen|revision|kind|declination|"
        + "inclination|deviation|is_latest|is_over_limit|submitted_at|angle|verdict"
    expect row.contains(`|ann|1|'=1+1, "B"|a|2|line|3500|-400|51|true|true|2027-03-01`)
    expect prof.get("/fits.csv?filter=grade").status() == 400
    expect ann.get("/fits.csv").status() == 403
  })
}
