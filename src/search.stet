// Searches submissions. Instructors search the whole class's, and a student their own.
import filters { Filter, Operand, Value }
import sql { Row }
import time
import server/db { Page }
import server/db_query { column }
import server/http { Later, MaybeStaff, Request }
import server/owned
import server/verbs { Verbs }
import ./access { Submission }
import ./parameters
import ./turns

pub fn add_routes(edit router: http.Router<Text>) { router.read("GET /fits", list_fits) }

pub data Search is http.Query { filter: Text = "", sort: Text = "" }

// Fails with 400 if the filter or the sort order is invalid.
pub fn Search.over(self, submissions: sql.Rows<Submission>) -> db_query.Query {
  filter = if @filter.is_blank() { filters.everything() } else { filters.parse(@filter) }
  sort = filters.parse_sort(@sort).map(with_nulls_last)

  // The filter is checked as it was written. It then runs as a rule, which can read a hidden field.
  _ = db_query.build("fits", filter, sort, _ => table_of(submissions, filters.everything()))
  db_query.build("fits", filters.everything(), sort, _ => table_of(submissions, by_day(filter)))
}

data Dated is Row { submission: Submission, submitted_on: time.Date }

fn table_of(submissions: sql.Rows<Submission>, take rule: Filter) -> db_query.Table {
  dated: sql.Rows<Dated> = """
    select *, (submitted_at at time zone 'UTC')::date as submitted_on from {submissions} submission
    """
  db_query.table(
    dated,
    fields: [
      column("id", :int),
      column("student_id", :text),
      column("student", :text),
      column("site_id", :int),
      column("site", :text),
      column("specimen", :text),
      column("revision", :int),
      column("kind", :text),
      column("declination", :int),
      column("inclination", :int),
      column("deviation", :int),
      column("is_latest", :bool),
      column("is_over_limit", :bool),
      column("submitted_at", :time),
      column("submitted_on", :date, is_hidden: true),
      column("angle", :int),
      column("verdict", :text),
    ],
    rule: rule,
  )
}

// Wherever a date meets a time, compares it with that time's day. The library would take the date
// for the midnight at its start.
fn by_day(filter: Filter) -> Filter {
  match filter {
    :all_of(parts) => :all_of(parts.map(by_day))
    :any_of(parts) => :any_of(parts.map(by_day))
    :none_of(parts) => :none_of(parts.map(by_day))
    :compare(left, comparison, right) if left is :value(:date(_)) or right is :value(:date(_)) =>
      :compare(day_of(left), comparison, day_of(right))
    :one_of(:value(:date(date)), values) => :one_of(:value(:date(date)), values.map(as_date))
    :one_of(operand, values) if values.any(value => value is :date(_)) => :any_of([
      :one_of(day_of(operand), values.filter(value => value is :date(_))),
      :one_of(operand, values.filter(value => value is not :date(_))),
    ])
    :compare(_, _, _) | :one_of(_, _) | :is_null(_) => filter
    :exists(_, _) => filter  // The table has no relations.
  }
}

fn day_of(operand: Operand) -> Operand {
  match operand {
    :field(name) if name.text == "submitted_at" => :field(filters.Name { text: "submitted_on" })
    :field(_) => operand
    :value(value) => :value(as_date(value))
  }
}

fn as_date(value: Value) -> Value {
  if value is :time(moment) { :date(time.date(moment)) } else { value }
}

// The other fields have no nulls, and an index can only serve their usual order.
fn with_nulls_last(key: filters.Sort) -> filters.Sort {
  filters.Sort { ..key, null_is_smallest: key.descending and key.path is ["angle" | "verdict"] }
}

fn list_fits(
  user: MaybeStaff<Text>,
  request: Request,
  wanted: Later<Search>,
  paging: Later<owned.Wanted<100>>,
) -> Page<Submission> {
  parameters.allow_only(request, ["filter", "sort", "limit", "after"])
  (search, page) = (wanted.read(), paging.read().page())
  turns.read(user.caller.id, () => {
    submissions = access.submissions(access.visible_fits(user), access.visible_answers(user))
    search.over(submissions).page<Submission>(page)
  })
}
