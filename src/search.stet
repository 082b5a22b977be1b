// Searches submissions. Instructors search the whole class's, and a student their own.
import csv { Csv }
import filters { Filter, Operand, Value }
import json { Json }
import sql { Row }
import time
import server/db { Page }
import server/db_query { column }
import server/http { Later, MaybeStaff, Request }
import server/owned
import server/verbs { Verbs }
import ./access { Fits, WithTolerance }
import ./angles { Angle, Declination, Deviation, Inclination }
import ./marking { Verdict }
import ./parameters
import ./selection { Kind }
import ./turns

pub fn add_routes(edit router: http.Router<Text>) { router.read("GET /fits", list_fits) }

// A fit with what a person needs to make sense of it.
pub data Submission is Csv, Row {
  id: Int,
  student_id: Text,
  student: Text,
  site_id: Int,
  site: Text,
  specimen: Text,
  revision: Int,
  kind: Kind,
  declination: Declination,
  inclination: Inclination,
  deviation: Deviation,
  is_latest: Bool,
  is_over_limit: Bool,
  submitted_at: Moment,
  angle: Angle?,
  verdict: Verdict?,
}

pub Submission is Json { writes_null = true }

// `fits` has to have all of a student's revisions, or none. `later` has a row if a fit has been
// replaced, and `mark` has one if a reference has its specimen. They're joins with a `limit 1`, or
// Postgres would compile and run them once for each time that a filter names their results.
//
// `is_latest` and `is_over_limit` have to mean what they do in selection.stet, which model.tests
// checks. `angle` and `verdict` have to be what marking.stet gives, which search.tests checks.
// They're all worked out again here so that the database can filter, sort and page by them.
pub fn submissions(
  fits: sql.Rows<Fits>,
  reference_fits: sql.Rows<WithTolerance>,
) -> sql.Rows<Submission> {
  """
    select fit.id, fit.student_id, member.name as student, fit.site_id, site.name as site,
      specimen.name as specimen, fit.revision, fit.kind, fit.declination, fit.inclination,
      fit.deviation, fit.deviation > site.max_deviation as is_over_limit, fit.submitted_at,
      later.id is null as is_latest, mark.angle, mark.verdict
    from {fits} fit
    join {access.sites()} site on site.id = fit.site_id
    join {access.specimens()} specimen on specimen.id = fit.specimen_id
    join {access.member_names()} member on member.id = fit.student_id
    left join lateral (select other.id from {fits} other where {replaces_fit} limit 1) later on true
    left join lateral (
      select angle, {verdict_by_angle} as verdict
      from (
        select reference_fit.kind, reference_fit.tolerance, {tenths_apart} as apart
        from {reference_fits} reference_fit
        where reference_fit.site_id = fit.site_id and reference_fit.specimen_id = fit.specimen_id
        limit 1
      ) compared
      cross join lateral (select {angle_by_kind} as angle) by_kind
      limit 1
    ) mark on true
    """
}

// A fit is the latest unless its student has submitted another for its specimen since.
const replaces_fit: Sql = """
  other.site_id = fit.site_id and other.student_id = fit.student_id
    and other.specimen_id = fit.specimen_id and other.id > fit.id
  """

// How far a fit's direction is from the reference's. Rounding error can take the cosine past 1.
const tenths_apart: Sql = """
  round(1800 / pi() * acos(greatest(-1, least(1,
    sin(fit.inclination * pi() / 1800) * sin(reference_fit.inclination * pi() / 1800)
      + cos(fit.inclination * pi() / 1800) * cos(reference_fit.inclination * pi() / 1800)
        * cos((fit.declination - reference_fit.declination) * pi() / 1800)))))::integer
  """

// The fit's angle. A circle is 900 from its pole, and a pole and its opposite are the same plane.
const angle_by_kind: Sql = """
  case
    when fit.kind <> compared.kind then abs(compared.apart - 900)
    when fit.kind = 'plane' then least(compared.apart, 1800 - compared.apart)
    else compared.apart
  end
  """

// The fit's verdict, which is the first of these that applies.
const verdict_by_angle: Sql = """
  case
    when fit.deviation > site.max_deviation then 'over_limit'
    when fit.kind <> compared.kind then 'other_kind'
    when angle <= compared.tolerance then 'match'
    when fit.kind = 'line' and angle >= 1800 - compared.tolerance then 'reversed'
    else 'off'
  end
  """

pub data Search is http.Query { filter: Text = "", sort: Text = "" }

// Fails with 400 if the filter or the sort order is invalid.
pub fn Search.over(self, rows: sql.Rows<Submission>) -> db_query.Query {
  filter = if @filter.is_blank() { filters.everything() } else { filters.parse(@filter) }
  sort = filters.parse_sort(@sort).map(with_nulls_last)
  check_as_written(rows, filter, sort)
  query_by_day(rows, filter, sort)
}

// The library checks a search only by building its query, so this builds one and drops it. That
// way a refusal, and the limit on a filter's length, go by what the caller wrote.
fn check_as_written(rows: sql.Rows<Submission>, filter: Filter, sort: [filters.Sort]) {
  _ = db_query.build("fits", filter, sort, _ => table_of(rows, rule: filters.everything()))
}

// `by_day` makes the filter read `submitted_on`, which is hidden from callers. The library lets
// only a table's rule read a hidden field, so the filter is passed as that. A bad rule would get
// 500, so check the filter first.
fn query_by_day(
  rows: sql.Rows<Submission>,
  filter: Filter,
  sort: [filters.Sort],
) -> db_query.Query {
  db_query.build("fits", filters.everything(), sort, _ => table_of(rows, rule: by_day(filter)))
}

data Dated is Row { submission: Submission, submitted_on: time.Date }

// Tells the library which fields there are. It leaves out the rows that don't meet `rule`.
fn table_of(rows: sql.Rows<Submission>, take rule: Filter) -> db_query.Table {
  dated: sql.Rows<Dated> = """
    select *, (submitted_at at time zone 'UTC')::date as submitted_on from {rows} submission
    """
  db_query.table(
    dated,
    fields: [
      column("id", :int),
      column("student_id", :text),
      column("student", :text),
      column("site_id", :int),
      column("site", :text),
      column("specimen", :text),
      column("revision", :int),
      column("kind", :text),
      column("declination", :int),
      column("inclination", :int),
      column("deviation", :int),
      column("is_latest", :bool),
      column("is_over_limit", :bool),
      column("submitted_at", :time),
      column("submitted_on", :date, is_hidden: true),
      column("angle", :int),
      column("verdict", :text),
    ],
    rule: rule,
  )
}

// Wherever a date meets a time, compares it with that time's day. The library would take the date
// for the midnight at its start.
fn by_day(filter: Filter) -> Filter {
  match filter {
    :all_of(parts) => :all_of(parts.map(by_day))
    :any_of(parts) => :any_of(parts.map(by_day))
    :none_of(parts) => :none_of(parts.map(by_day))
    :compare(left, comparison, right) if left is :value(:date(_)) or right is :value(:date(_)) =>
      :compare(day_of(left), comparison, day_of(right))
    :one_of(:value(:date(date)), values) => :one_of(:value(:date(date)), values.map(as_date))
    :one_of(operand, values) if values.any(value => value is :date(_)) => :any_of([
      :one_of(day_of(operand), values.filter(value => value is :date(_))),
      :one_of(operand, values.filter(value => value is not :date(_))),
    ])
    :compare(_, _, _) | :one_of(_, _) | :is_null(_) => filter
    :exists(_, _) => filter  // The table has no relations.
  }
}

fn day_of(operand: Operand) -> Operand {
  match operand {
    :field(name) if name.text == "submitted_at" => :field(filters.Name { text: "submitted_on" })
    :field(_) => operand
    :value(value) => :value(as_date(value))
  }
}

fn as_date(value: Value) -> Value {
  if value is :time(moment) { :date(time.date(moment)) } else { value }
}

// The other fields have no nulls, and an index can only serve their usual order.
fn with_nulls_last(key: filters.Sort) -> filters.Sort {
  filters.Sort { ..key, null_is_smallest: key.descending and key.path is ["angle" | "verdict"] }
}

fn list_fits(
  user: MaybeStaff<Text>,
  request: Request,
  wanted: Later<Search>,
  paging: Later<owned.Wanted<100>>,
) -> Page<Submission> {
  parameters.allow_only(request, ["filter", "sort", "limit", "after"])
  (search, page) = (wanted.read(), paging.read().page())
  turns.read(user.caller.id, () => {
    visible = submissions(access.visible_fits(user), access.visible_reference_fits(user))
    search.over(visible).page<Submission>(page)
  })
}
