// The tables that instructors download for grading.
import csv { Csv }
import format
import server/db { Tx }
import server/http { Later, Request, Response, Staff }
import server/members { Member }
import server/members_sql
import server/sheets
import server/verbs { Verbs }
import ./access { Role, Submission }
import ./marking { Grade, Mark }
import ./mean { Mean }
import ./parameters
import ./references { Reference }
import ./search { Search }
import ./selection { Fit }
import ./sites { Site }

pub fn add_routes(edit router: http.Router<Text>) {
  // These may read every fit of the course.
  router.with(http.Options { cpu: 60s, time_limit: 120s }, group => {
    group.read("GET /fits.csv", download_fits)
    group.read("GET /means.csv", download_means)
    group.read("GET /marks.csv", download_marks)
    group.read("GET /grades.csv", download_grades)
  })
}

fn write<T: Csv>(edit sheet: csv.Writer, record: T) {
  sheet.write_record(record) catch _ { panic("each field of these records fits in a cell") }
}

fn download_fits(instructor: Staff<Text>, request: Request, wanted: Later<Search>) -> Response {
  parameters.allow_only(request, ["filter", "sort"])
  submissions = access.submissions(access.all_fits(instructor), access.all_answers(instructor))
  query = wanted.read().over(submissions)
  var sheet = csv.Writer.for_people(',')
  sheet.write_header<Submission>()
  db.each_batch(query.select<Submission>(), (batch: List<Submission>) => {
    for submission in batch { write(edit sheet, submission) }
  })

  sheets.download("fits.csv", sheet)
}

data MeanRow is Csv {
  site: Text,
  is_locked: Bool,
  student: Text?,  // This is none for the class's mean.
  status: mean.Status,
  lines: Int,
  planes: Int,
  declination: Int?,
  inclination: Int?,
  precision: F64?,
  cone: Int?,
}

fn MeanRow.of(site: Site, student: Text?, fits: [Fit]) -> MeanRow {
  // A row says what a route would, given the same fits.
  spec reply = mean.of(fits, site.max_deviation).mean.value
  claim (result.status, result.lines, result.planes) == (reply.status, reply.lines, reply.planes)
  claim (result.declination, result.inclination) == (reply.declination, reply.inclination)
  claim identical(result.precision, reply.precision) and result.cone == reply.cone

  Mean { status, lines, planes, declination, inclination, precision, cone } =
    mean.of(fits, site.max_deviation).mean.value
  (name, is_locked) = (site.name, site.locked_at is not none)
  MeanRow {
    site: name,
    is_locked,
    student,
    status,
    lines,
    planes,
    declination,
    inclination,
    precision,
    cone,
  }
}

data WantedSites is http.Query { site_id: Int? = none }

fn site_ids(request: Request, wanted: Later<WantedSites>) -> List<Int> {
  parameters.allow_only(request, ["site_id"])
  if wanted.read().site_id is some(id) { return [id] }
  db.all<Int>("select id from {access.sites()} order by name")
}

fn members_by_name() -> List<Member> {
  members_sql.list().items.sorted_by(member => member.name[..])
}

fn fits_at(edit tx: Tx, instructor: Staff<Text>, site_id: Int) -> List<Fit> {
  tx.all<Fit>("select * from {access.all_fits(instructor)} where site_id = {site_id} order by id")
}

// One student's fits at one site.
data Work { student: Text, fits: List<Fit> }

// Every student has a row at every site, so that missing work shows. One who has since been invited
// again as an instructor keeps a row wherever they have fits.
fn work_by_student(members: [Member], fits: [Fit]) -> List<Work> {
  by_student = fits.group_by(fit => fit.student_id)
  members
    .filter(member => Role.of_rank(member.role) == :student or by_student.has(member.id))
    .map(member => Work { student: member.name, fits: by_student.get(member.id) else [] })
}

fn download_means(
  instructor: Staff<Text>,
  request: Request,
  wanted: Later<WantedSites>,
) -> Response {
  ids = site_ids(request, wanted)
  members = members_by_name()
  var sheet = csv.Writer.for_people(',')
  sheet.write_header<MeanRow>()
  for id in ids {
    (site, fits) = db.snapshot(tx => (sites.find(edit tx, id), fits_at(edit tx, instructor, id)))
    rows = request.compute(() => {
      [MeanRow.of(site, none, fits)]
        + work_by_student(members, fits).map(work => MeanRow.of(site, work.student, work.fits))
    })

    for row in rows { write(edit sheet, row) }
  }

  sheets.download("means.csv", sheet)
}

// Has the rows that `rows_for` makes of each wanted site that has a reference.
fn marked_sheet<T: Csv + Copy + Owned>(
  instructor: Staff<Text>,
  request: Request,
  wanted: Later<WantedSites>,
  rows_for: pure fn(Site, Reference, [Work]) -> List<T>,
) -> csv.Writer {
  ids = site_ids(request, wanted)
  members = members_by_name()
  var sheet = csv.Writer.for_people(',')
  sheet.write_header<T>()
  for id in ids {
    (site, reference, fits) =
      db.snapshot(tx => read_if_marked(edit tx, instructor, id)) else continue
    rows = request.compute(() => rows_for(site, reference, work_by_student(members, fits)))
    for row in rows { write(edit sheet, row) }
  }

  sheet
}

fn read_if_marked(edit tx: Tx, instructor: Staff<Text>, id: Int) -> (Site, Reference, List<Fit>)? {
  site = sites.find(edit tx, id)
  reference = try references.find(edit tx, access.reference_of(instructor, site))
  (site, reference, fits_at(edit tx, instructor, id))
}

data MarkRow is Csv { site: Text, student: Text, mark: format.Flat<Mark> }

fn mark_rows(site: Site, reference: Reference, class: [Work]) -> List<MarkRow> {
  class.flat_map(work => {
    marks = marking.marks(work.fits, site.max_deviation, reference)
    marks.map(mark => MarkRow { site: site.name, student: work.student, mark: format.Flat(mark) })
  })
}

fn download_marks(
  instructor: Staff<Text>,
  request: Request,
  wanted: Later<WantedSites>,
) -> Response {
  sheets.download("marks.csv", marked_sheet(instructor, request, wanted, mark_rows))
}

data GradeRow is Csv { site: Text, student: Text, matches: Int, out_of: Int, mean_angle: Int? }

fn grade_rows(site: Site, reference: Reference, class: [Work]) -> List<GradeRow> {
  reference_mean = reference.mean()
  class.map(work => {
    Grade { matches, out_of, mean_angle, marks: _ } =
      marking.grade(work.fits, site.max_deviation, reference, reference_mean)
    GradeRow { site: site.name, student: work.student, matches, out_of, mean_angle }
  })
}

fn download_grades(
  instructor: Staff<Text>,
  request: Request,
  wanted: Later<WantedSites>,
) -> Response {
  sheets.download("grades.csv", marked_sheet(instructor, request, wanted, grade_rows))
}
