import keys
import server/scenarios { Reply, anonymous }
import ./helpers { add_site, enroll, ids_in, log_in, send_fit, table_in, with_server }

with scenarios
with Keys, keys.KeyChecks = helpers.test_keys()

fn is_refused_for(reply: Reply, parameter: Str) -> Bool {
  // A reply leaves out a `field` that's empty, as the name in "?=1" is.
  field: Text = if reply.contains(`"field"`) { reply.text_at("field") } else { "" }
  reply.status() == 400 and field == parameter
}

test "a search or a download names a parameter that it doesn't take, and goes by its own" {
  with_server(() => {
    prof = log_in("prof")
    (ann, bob) = (enroll(prof, "ann"), enroll(prof, "bob"))
    (flow, dike) = (add_site(prof, "Flow 1"), add_site(prof, "Dike"))
    for specimen in ["a", "b", "c"] { _ = send_fit(ann, flow, specimen, 100, 500) }
    _ = send_fit(bob, dike, "a", 100, 500)

    expect is_refused_for(prof.get("/fits.csv?site_id=1"), "site_id")
    expect is_refused_for(prof.get("/fits.csv?limit=3"), "limit")
    expect is_refused_for(prof.get("/fits?fliter=is_latest"), "fliter")
    expect is_refused_for(prof.get("/means.csv?site=1"), "site")
    expect is_refused_for(prof.get("/marks.csv?site_id=1&student=ann"), "student")
    expect is_refused_for(prof.get("/grades.csv?filter=is_latest"), "filter")
    expect is_refused_for(ann.get("/fits?site_id=1"), "site_id")
    for name in ["", "SITE_ID", "site_id[]", "\u{0}", "x".repeat(5000)] {
      expect is_refused_for(prof.get("/means.csv?{name.percent_encode()}=1"), name)
    }

    expect prof.get("/means.csv?&site%5Fid=1&").body == prof.get("/means.csv?site_id=1").body
    expect ann.get("/means.csv?site=1").status() == 403
    for path in ["/means.csv?site=1", "/fits?site=1"] {
      expect anonymous().get(path).status() == 401
    }

    query = "filter=site_id+%3D+1&sort=-id"
    expect table_in(prof.get("/fits.csv?{query}"))[1..].map(row => row[..1]) == ["3", "2", "1"]
    first = prof.get("/fits?{query}&limit=2")
    expect ids_in(first) == [3, 2]
    expect ids_in(prof.get("/fits?{query}&limit=2&after={first.text_at("next")}")) == [1]
  })
}

table Route | path: Str     | takes: [Str] {
  search    | "/fits"       | ["filter", "sort", "limit", "after"]
  fits      | "/fits.csv"   | ["filter", "sort"]
  means     | "/means.csv"  | ["site_id"]
  marks     | "/marks.csv"  | ["site_id"]
  grades    | "/grades.csv" | ["site_id"]
}

// Each of these is taken by some route.
table Known | good: Str {
  filter    | "is_latest"
  sort      | "id"
  limit     | "2"
  after     | ""
  site_id   | "1"
}

test "every search and download refuses just the parameters that it doesn't take" (
  known: Set<Known>,
  other: Text?,
  has_bad_values: Bool,
) {
  set_time_limit(120s)
  var sent: List<(Text, Text)> =
    known.map(one => (one.name, if has_bad_values { "%21" } else { one.good }))
  if other is some(name) and Known.from_name(name) is none { sent.push((name, "1")) }
  query = sent.map(((name, value)) => "{name.percent_encode()}={value}").join("&")

  with_server(() => {
    prof = log_in("prof")
    _ = add_site(prof, "Flow 1")
    for route in Route.all {
      reply = prof.get("{route.path}?{query}")
      if sent.first_where(((name, _)) => not route.takes.has(name)) is some((name, _)) {
        expect is_refused_for(reply, name)
      } else {
        expect reply.status() == if has_bad_values and not sent.is_empty() { 400 } else { 200 }
      }
    }
  })
}
