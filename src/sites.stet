// The sites that the class has sampled.
import json { Json }
import sql { Row }
import server/db { Page }
import server/http { SignedIn }
import server/owned
import server/row_ids { Id }
import server/verbs { Verbs }
import ./access { Sites }

pub fn add_routes(edit router: http.Router<Text>) { router.read("GET /sites", list_sites) }

pub data Site { id: Id<Sites>, name: Text, max_deviation: Int, locked_at: Moment? }
pub Site is Json { writes_null = true }
pub Site is Row

fn list_sites(_: SignedIn<Text>, paging: owned.Wanted<100>) -> Page<Site> {
  db.page<Site>(access.sites(), "id", paging.page())
}
