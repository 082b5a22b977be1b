// The tables that instructors download for grading.
import csv { Csv }
import server/db
import server/http { Request, Response, Staff }
import server/members_sql
import server/sheets
import server/verbs { Verbs }
import ./access { Role, Submission }
import ./mean { Mean }
import ./search { Search }
import ./selection { Fit }
import ./sites { Site }

pub fn add_routes(edit router: http.Router<Text>) {
  // These may read every fit of the course.
  router.with(http.Options { cpu: 60s, time_limit: 120s }, group => {
    group.read("GET /fits.csv", download_fits)
    group.read("GET /means.csv", download_means)
  })
}

fn write<T: Csv>(edit sheet: csv.Writer, record: T) {
  sheet.write_record(record) catch _ { panic("each field of these records fits in a cell") }
}

fn download_fits(instructor: Staff<Text>, wanted: Search) -> Response {
  query = wanted.over(access.submissions(access.all_fits(instructor)))
  var sheet = csv.Writer.for_people(',')
  sheet.write_header<Submission>()
  db.each_batch(query.select<Submission>(), (batch: List<Submission>) => {
    for submission in batch { write(edit sheet, submission) }
  })

  sheets.download("fits.csv", sheet)
}

data MeanRow is Csv {
  site: Text,
  is_locked: Bool,
  student: Text?,  // This is none for the class's mean.
  status: mean.Status,
  lines: Int,
  planes: Int,
  declination: Int?,
  inclination: Int?,
  precision: F64?,
  cone: Int?,
}

fn MeanRow.of(site: Site, student: Text?, fits: [Fit]) -> MeanRow {
  // A row says what a route would, given the same fits.
  spec reply = mean.of(fits, site.max_deviation).mean.value
  claim (result.status, result.lines, result.planes) == (reply.status, reply.lines, reply.planes)
  claim (result.declination, result.inclination) == (reply.declination, reply.inclination)
  claim identical(result.precision, reply.precision) and result.cone == reply.cone

  Mean { status, lines, planes, declination, inclination, precision, cone } =
    mean.of(fits, site.max_deviation).mean.value
  (name, is_locked) = (site.name, site.locked_at is not none)
  MeanRow {
    site: name,
    is_locked,
    student,
    status,
    lines,
    planes,
    declination,
    inclination,
    precision,
    cone,
  }
}

data WantedSites is http.Query { site_id: Int? = none }

// Every student has a row at every site, so that missing work shows. One who has since been invited
// again as an instructor keeps a row wherever they have fits.
fn download_means(instructor: Staff<Text>, request: Request, wanted: WantedSites) -> Response {
  members = members_sql.list().items.sorted_by(member => member.name[..])
  site_ids: List<Int> = if wanted.site_id is some(id) {
    [id]
  } else {
    db.all<Int>("select id from {access.sites()} order by name")
  }

  var sheet = csv.Writer.for_people(',')
  sheet.write_header<MeanRow>()
  for id in site_ids {
    (site, fits) = db.snapshot(tx => {
      rows = access.all_fits(instructor)
      (
        sites.find(edit tx, id),
        tx.all<Fit>("select * from {rows} where site_id = {id} order by id"),
      )
    })

    rows = request.compute(() => {
      by_student = fits.group_by(fit => fit.student_id)
      students =
        members.filter(member => Role.of_rank(member.role) == :student or by_student.has(member.id))
      [MeanRow.of(site, none, fits)] + students.map(student => {
        MeanRow.of(site, student.name, by_student.get(student.id) else [])
      })
    })

    for row in rows { write(edit sheet, row) }
  }

  sheets.download("means.csv", sheet)
}
