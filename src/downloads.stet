// The tables that instructors download for grading.
import csv { Csv }
import error
import format
import server/db { Tx }
import server/http { Later, Request, Response, Staff }
import server/members { Member }
import server/members_sql
import server/sheets
import server/verbs { Verbs }
import ./access { Role }
import ./fits { fits_at }
import ./marking { Grade, Mark }
import ./mean { Mean }
import ./parameters
import ./references { Reference }
import ./search { Search, Submission }
import ./selection { Fit }
import ./sites { Site }

pub fn add_routes(edit router: http.Router<Text>) {
  // These may read every fit of the course.
  router.with(http.Options { cpu: 60s, time_limit: 120s }, group => {
    group.read("GET /fits.csv", download_fits)
    group.read("GET /means.csv", download_means)
    group.read("GET /marks.csv", download_marks)
    group.read("GET /grades.csv", download_grades)
  })
}

fn write<T: Csv>(edit sheet: csv.Writer, record: T) {
  sheet.write_record(record) catch _ { panic("each field of these records fits in a cell") }
}

fn download_fits(instructor: Staff<Text>, request: Request, wanted: Later<Search>) -> Response {
  parameters.allow_only(request, ["filter", "sort"])
  submissions =
    search.submissions(access.all_fits(instructor), access.all_reference_fits(instructor))
  query = wanted.read().over(submissions)
  var sheet = csv.Writer.for_people(',')
  sheet.write_header<Submission>()
  db.each_batch(query.select<Submission>(), (batch: List<Submission>) => {
    for submission in batch { write(edit sheet, submission) }
  })

  sheets.download("fits.csv", sheet)
}

data WantedSites is http.Query { site_id: Int? = none }

fn WantedSites.ids(self) -> List<Int> {
  if @site_id is some(id) { return [id] }
  db.all<Int>("select id from {access.sites()} order by name")
}

// Makes a table one site at a time, so that only one site's fits are in memory. `read` gets what a
// site's rows are made from, or none to leave the site out. `rows_for` then makes them, without
// holding a connection. It's given the members in the order of their names.
fn download_by_site<Read, T: Csv + Copy + Owned>(
  file_name: Str,
  request: Request,
  wanted: Later<WantedSites>,
  read: fn(edit Tx, Int) -> Read? fails error.Error,
  rows_for: pure fn(Read, [Member]) -> List<T>,
) -> Response {
  parameters.allow_only(request, ["site_id"])
  ids = wanted.read().ids()
  members = members_sql.list().items.sorted_by(member => member.name[..])
  var sheet = csv.Writer.for_people(',')
  sheet.write_header<T>()
  for id in ids {
    found = db.snapshot(tx => read(edit tx, id)) else continue
    for row in request.compute(() => rows_for(found, members)) { write(edit sheet, row) }
  }

  sheets.download(file_name, sheet)
}

// The whole class's fits at one site.
data ClassWork { site: Site, fits: List<Fit> }

fn read_work(edit tx: Tx, instructor: Staff<Text>, id: Int) -> ClassWork {
  site = sites.find(edit tx, id)
  ClassWork { site, fits: fits_at(edit tx, access.all_fits(instructor), id) }
}

// Returns none, and reads no fits, if the site has no reference.
fn read_marked_work(edit tx: Tx, instructor: Staff<Text>, id: Int) -> (ClassWork, Reference)? {
  site = sites.find(edit tx, id)
  reference = try references.find(edit tx, access.reference_of(instructor, site))
  (ClassWork { site, fits: fits_at(edit tx, access.all_fits(instructor), id) }, reference)
}

// One student's fits at one site.
data Work { student: Text, fits: List<Fit> }

// Every student has a row at every site, so that missing work shows. One who has since been invited
// again as an instructor keeps a row wherever they have fits.
fn ClassWork.by_student(self, members: [Member]) -> List<Work> {
  by_id = @fits.group_by(fit => fit.student_id)
  members
    .filter(member => Role.of_rank(member.role) == :student or by_id.has(member.id))
    .map(member => Work { student: member.name, fits: by_id.get(member.id) else [] })
}

data MeanRow is Csv {
  site: Text,
  is_locked: Bool,
  student: Text?,  // This is none for the class's mean.
  status: mean.Status,
  lines: Int,
  planes: Int,
  declination: Int?,
  inclination: Int?,
  precision: F64?,
  cone: Int?,
}

fn MeanRow.of(site: Site, student: Text?, fits: [Fit]) -> MeanRow {
  // A row says what a route would, given the same fits.
  spec reply = mean.of(fits, site.max_deviation).mean.value
  claim (result.status, result.lines, result.planes) == (reply.status, reply.lines, reply.planes)
  claim (result.declination, result.inclination) == (reply.declination, reply.inclination)
  claim identical(result.precision, reply.precision) and result.cone == reply.cone

  Mean { status, lines, planes, declination, inclination, precision, cone } =
    mean.of(fits, site.max_deviation).mean.value
  (name, is_locked) = (site.name, site.locked_at is not none)
  MeanRow {
    site: name,
    is_locked,
    student,
    status,
    lines,
    planes,
    declination,
    inclination,
    precision,
    cone,
  }
}

fn mean_rows(class: ClassWork, members: [Member]) -> List<MeanRow> {
  [MeanRow.of(class.site, none, class.fits)]
    + class.by_student(members).map(work => MeanRow.of(class.site, work.student, work.fits))
}

fn download_means(
  instructor: Staff<Text>,
  request: Request,
  wanted: Later<WantedSites>,
) -> Response {
  download_by_site(
    "means.csv",
    request,
    wanted,
    (tx, id) => some(read_work(edit tx, instructor, id)),
    mean_rows,
  )
}

data MarkRow is Csv { site: Text, student: Text, mark: format.Flat<Mark> }

fn mark_rows(marked: (ClassWork, Reference), members: [Member]) -> List<MarkRow> {
  (class, reference) = marked
  class.by_student(members).flat_map(work => {
    marks = marking.marks(work.fits, class.site.max_deviation, reference)
    marks.map(mark => MarkRow {
      site: class.site.name,
      student: work.student,
      mark: format.Flat(mark),
    })
  })
}

fn download_marks(
  instructor: Staff<Text>,
  request: Request,
  wanted: Later<WantedSites>,
) -> Response {
  download_by_site(
    "marks.csv",
    request,
    wanted,
    (tx, id) => read_marked_work(edit tx, instructor, id),
    mark_rows,
  )
}

data GradeRow is Csv { site: Text, student: Text, matches: Int, out_of: Int, mean_angle: Int? }

fn grade_rows(marked: (ClassWork, Reference), members: [Member]) -> List<GradeRow> {
  (class, reference) = marked
  reference_mean = reference.mean()
  class.by_student(members).map(work => {
    Grade { matches, out_of, mean_angle, marks: _ } =
      marking.grade(work.fits, class.site.max_deviation, reference, reference_mean)
    GradeRow { site: class.site.name, student: work.student, matches, out_of, mean_angle }
  })
}

fn download_grades(
  instructor: Staff<Text>,
  request: Request,
  wanted: Later<WantedSites>,
) -> Response {
  download_by_site(
    "grades.csv",
    request,
    wanted,
    (tx, id) => read_marked_work(edit tx, instructor, id),
    grade_rows,
  )
}
