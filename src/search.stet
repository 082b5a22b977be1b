// Searches submissions. Instructors search the whole class's, and a student their own.
import filters
import sql { Row }
import server/db { Page }
import server/db_query { column }
import server/http { MaybeStaff }
import server/owned
import server/verbs { Verbs }
import ./access { Submission }
import ./turns

pub fn add_routes(edit router: http.Router<Text>) { router.read("GET /fits", list_fits) }

pub data Search is http.Query { filter: Text = "", sort: Text = "" }

// Fails with 400 if the filter or the sort order is invalid.
pub fn Search.over(self, submissions: sql.Rows<Submission>) -> db_query.Query {
  filter = if @filter.is_blank() { filters.everything() } else { filters.parse(@filter) }
  db_query.build(
    "fits",
    filter,
    filters.parse_sort(@sort).map(with_nulls_last),
    _ => db_query.table(
      submissions,
      fields: [
        column("id", :int),
        column("student_id", :text),
        column("student", :text),
        column("site_id", :int),
        column("site", :text),
        column("specimen", :text),
        column("revision", :int),
        column("kind", :text),
        column("declination", :int),
        column("inclination", :int),
        column("deviation", :int),
        column("is_latest", :bool),
        column("is_over_limit", :bool),
        column("submitted_at", :time),
        column("angle", :int),
        column("verdict", :text),
      ],
      rule: filters.everything(),
    ),
  )
}

// The other fields have no nulls, and an index can only serve their usual order.
fn with_nulls_last(key: filters.Sort) -> filters.Sort {
  filters.Sort { ..key, null_is_smallest: key.descending and key.path is ["angle" | "verdict"] }
}

fn list_fits(
  user: MaybeStaff<Text>,
  search: Search,
  paging: owned.Wanted<100>,
) -> Page<Submission> {
  turns.read(user.caller.id, () => {
    submissions = access.submissions(access.visible_fits(user), access.visible_answers(user))
    search.over(submissions).page<Submission>(paging.page())
  })
}
