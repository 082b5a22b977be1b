// Takes one small class through sites, fits, means, downloads, a reference and a search, to pin
// details that cross modules, such as which refusal comes first. These are the owner's worked
// cases, each of which goes on from the one before.
import keys
import server/scenarios { Reply, TestClient, kill, start }
import ./helpers {
  add_site, cells_in, enroll, id_of, ids_in, invite, join, line, lock_site, log_in, put_reference,
  refusal_in, rows_in, send_fit, table_in, test_keys, with_server,
}

with scenarios
with Keys, keys.KeyChecks = test_keys()

const flow = 1
const dike = 2
const sill = 3

data Tour { prof: TestClient, ann: TestClient, zed: TestClient }

fn Tour.new() -> Tour {
  prof = log_in("prof")
  for name in ["Flow", "Dike", "Sill"] {
    _ = prof.post("/sites/{add_site(prof, name)}/specimens", `{"specimens":["e"]}`)
  }

  Tour { prof, ann: enroll(prof, "ann"), zed: enroll(prof, "Zed") }
}

fn names_in(page: Reply) -> List<Text> { rows_in(page, ["name"], "items.") }

fn Tour.list_sites(self) {
  first = @ann.get("/sites?limit=2")
  rest = @ann.get("/sites?limit=2&after={first.text_at("next")}")
  expect names_in(first) == ["Flow", "Dike"]
  expect names_in(rest) == ["Sill"] and not rest.contains(`"next"`)
  expect names_in(@ann.get("/sites?colour=red")) == ["Flow", "Dike", "Sill"]
  for path in ["/sites", "/fits"] {
    for query in ["limit=0", "limit=101", "after=junk"] {
      expect @ann.get("{path}?{query}").status() == 400
    }
  }
}

fn Tour.mean_of(self, site: Int, name: Str) -> Text {
  reply = @prof.get("/sites/{site}/means/{id_of(name)}")
  cells_in(reply, ["declination", "inclination", "precision", "cone"])
}

// Submits the fits 1 to 8.
fn Tour.submit_fits(self) {
  for specimen in ["a", "b", "c"] { _ = send_fit(@ann, flow, specimen, 100, 500) }
  for specimen in ["d", "e"] { _ = send_fit(@ann, flow, specimen, 1900, -500) }
  expect @mean_of(flow, "ann") == "100|500|1|1800"

  for at, specimen in ["a", "b", "c"] { _ = send_fit(@zed, dike, specimen, 1200 * at, 800) }
  expect @mean_of(dike, "Zed") == "0|900|43.9|188"
}

fn Tour.download_means(self) {
  means = @prof.get("/means.csv")
  expect means.header("content-disposition").starts_with(`attachment; filename="means.csv"`)
  expect means.body.starts_with("\u{feff}") and means.body.ends_with("\r\n")
  expect means.body.count("\r\n") == 10 and means.body.count("\n") == 10
  expect table_in(means)[1..].map(row => row.split('|').list()[..3].join("|")) == [
    "Dike|false|", "Dike|false|Zed", "Dike|false|ann", "Flow|false|", "Flow|false|Zed",
    "Flow|false|ann", "Sill|false|", "Sill|false|Zed", "Sill|false|ann",
  ]

  expect @prof.get("/means.csv?site_id=").body == means.body
  for query in ["site_id=x", "site_id=1&site_id=2"] {
    reply = @prof.get("/means.csv?{query}")
    expect reply.status() == 400 and reply.text_at("field") == "site_id"
  }
}

fn Tour.refuse_references(self) {
  (a, z) = (line("a", 100, 500), line("z", 100, 500))
  expect refusal_in(put_reference(@prof, flow, 50, [a, a, z])) == "400 repeated_specimen"
  expect refusal_in(put_reference(@prof, flow, 50, [z, a, a])) == "400 unknown_specimen"
  expect put_reference(@prof, 99, 50, [z]).status() == 404
  expect put_reference(@prof, 99, 901, [z]).status() == 400
}

// Submits fit 9.
fn Tour.retry_after_lock(self) {
  retrying = @ann.with_header("idempotency-key", "fit")
  first = send_fit(retrying, sill, "a", 100, 500)
  expect first.int_at("id") == 9
  expect refusal_in(send_fit(retrying, sill, "a", 200, 500)) == "409 key_reused"

  _ = lock_site(@prof, sill)
  again = send_fit(retrying, sill, "a", 100, 500)
  expect again.status() == 201 and again.body == first.body
  expect refusal_in(send_fit(@ann, sill, "z", 100, 500)) == "409 site_locked"
  expect send_fit(@ann, sill, "a", 0, 901).status() == 400
  expect send_fit(@prof, sill, "a", 100, 500).status() == 403
}

fn Tour.check_second_page(self, next: Str) {
  path = "/fits?after={next}"
  expect ids_in(@prof.get("{path}&filter=is_latest&sort=-declination")) == [4, 7, 9, 3, 2, 1, 6]
  expect ids_in(@prof.get("{path}&filter=id+%3E+3&sort=-declination")) == [4, 7, 9, 6]
  expect @prof.get("{path}&filter=is_latest&sort=id").status() == 400
}

// Returns the first page's `next`.
fn Tour.search(self) -> Text {
  first = @prof.get("/fits?filter=is_latest&sort=-declination&limit=2")
  expect ids_in(first) == [8, 5]
  @check_second_page(first.text_at("next"))
  first.text_at("next")
}

fn Tour.downloads(self) -> List<Text> {
  ["fits", "means", "marks", "grades"].map(name => @prof.get("/{name}.csv").body)
}

fn Tour.restart(self, next: Str) {
  (retrying, fits) = (@prof.with_header("idempotency-key", "reference"), [line("a", 100, 500)])
  first = put_reference(retrying, flow, 50, fits)
  _ = put_reference(@prof, flow, 60, fits)
  (code, downloads) = (invite(@prof, "cy").text_at("code"), @downloads())

  kill()
  start([])
  expect @ann.get("/sites").status() == 200 and join(code, "cy's password").status() == 204
  @check_second_page(next)
  expect @downloads() == downloads
  expect first.status() == 200 and put_reference(retrying, flow, 50, fits).body == first.body
  expect @prof.get("/sites/{flow}/reference").int_at("tolerance") == 60
}

test "a class's work is listed, averaged, downloaded and searched, and outlasts a restart" {
  with_server(() => {
    tour = Tour.new()
    tour.list_sites()
    tour.submit_fits()
    tour.download_means()
    tour.refuse_references()
    tour.retry_after_lock()
    tour.restart(tour.search())
  })
}
