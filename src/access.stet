// Which rows a caller may reach. A statement can name a table only through one of these functions.
import csv { Csv }
import error
import json { Json }
import sql { Row }
import server/db { Tx }
import server/http { MaybeStaff, SignedIn, Staff }
import server/members
import server/members_sql
import server/row_ids
import server/tables
import server/verbs
import ./angles { Angle, Declination, Deviation, Direction, Inclination }
import ./marking { Verdict }
import ./references { Tolerance }
import ./selection { Fit, Kind }
import ./sites { Site }

// In order of rank, since the library knows a role by its number. Its `Staff` are the instructors.
pub type Role = student | instructor
pub Role is Json

pub fn Role.of_rank(rank: Int) -> Role {
  if rank >= Int(Role.instructor) { :instructor } else { :student }
}

// The library lets a member reset, or invite again, only those of a lower rank. So one instructor,
// the head, has a rank above the rest.
pub const head_rank = Int(Role.instructor) + 1

// The library would let any instructor invite another, whose account would outlast their own reset.
pub fn check_may_invite(instructor: Staff<Text>, role: Role) {
  claim if succeeds { role == :student or instructor.role >= head_rank }

  if role == :instructor and instructor.role < head_rank {
    fail error.forbidden("only the head invites instructors", code: "outranked")
  }
}

// Instructors outrank students, but their fits mustn't enter the class's means.
pub check Student { by: SignedIn<Text> }

pub Student is verbs.Caller<Text> {
  checks = ["student"]
  fn admit(take by: SignedIn<Text>, _given: (), edit _tx: Tx) -> Student {
    if Role.of_rank(by.role) != :student { fail error.forbidden("only students submit fits") }
    Student { by }
  }
}

pub fn member_name(edit tx: Tx, _: Staff<Text>, id: Str) -> Text? {
  tx.one<Text>("select name from {members_sql.member_names()} member where id = {id}")
}

pub type Codes {}
Codes is tables.Shared { name = "code" }

pub fn codes_to_edit(_: Staff<Text>) -> sql.Writable<Codes, sql.Everyone> { Codes.rows() }

// These two are for someone who is joining, and so hasn't signed in.
pub fn code_with(hash: [u8; 32]) -> sql.Rows<Codes> {
  Codes.rows().where("hash = {hash[..]}").read_only()
}

pub fn code_for(member: members.Member) -> sql.Writable<Codes, sql.Everyone> {
  Codes.rows().where("member_id = {member.id}")
}

pub type Sites {}
Sites is tables.Shared { name = "site" }

pub Sites is row_ids.Table {
  Key = Int
  fn column() -> row_ids.Column { Sites.whole().ids_in("id") }
}

pub fn sites() -> sql.Rows<Sites> { Sites.rows().read_only() }

// Holds the site's row, as `sites.find_to_change` does, for a caller who may not edit it.
pub fn hold_site(edit tx: Tx, id: Int) {
  _ = error.found(tx.one<Int>("select id from {Sites.rows()} where id = {id} for no key update"))
}

pub fn sites_to_edit(_: Staff<Text>) -> sql.Writable<Sites, sql.Everyone> { Sites.rows() }

pub type Specimens {}

Specimens is tables.Shared {
  name = "specimen"
  fixed = ["site_id"]
}

pub Specimens is row_ids.Table {
  Key = Int
  fn column() -> row_ids.Column { Specimens.whole().ids_in("id") }
}

pub fn specimens() -> sql.Rows<Specimens> { Specimens.rows().read_only() }

pub fn specimens_to_edit(_: Staff<Text>) -> sql.Writable<Specimens, sql.Everyone> {
  Specimens.rows()
}

pub type References {}

References is tables.Shared {
  name = "reference"
  fixed = ["site_id"]
}

pub type ReferenceFits {}

ReferenceFits is tables.Shared {
  name = "reference_fit"
  fixed = ["site_id"]
}

pub fn references_to_edit(_: Staff<Text>) -> sql.Writable<References, sql.Everyone> {
  References.rows()
}

pub fn reference_fits_to_edit(_: Staff<Text>) -> sql.Writable<ReferenceFits, sql.Everyone> {
  ReferenceFits.rows()
}

// One site's reference.
pub data ReferenceRows { reference: sql.Rows<References>, fits: sql.Rows<ReferenceFits> }

pub fn reference_of(_: Staff<Text>, site: Site) -> ReferenceRows { reference_rows(site) }

// A student gets 403 until the site is released, whether or not it has a reference.
pub fn visible_reference(user: MaybeStaff<Text>, site: Site) -> ReferenceRows {
  if user.staff is none and site.released_at is none {
    fail error.forbidden("this is shown once the site is released", code: "not_released")
  }

  reference_rows(site)
}

fn reference_rows(site: Site) -> ReferenceRows {
  ReferenceRows {
    reference: References.rows().where("site_id = {site.id}").read_only(),
    fits: ReferenceFits.rows().where("site_id = {site.id}").read_only(),
  }
}

// A reference's fit for one specimen, with all that a search needs to judge a student's.
pub data Answer is Row {
  site_id: Int,
  specimen_id: Int,
  kind: Kind,
  direction: Direction,
  tolerance: Tolerance,
}

pub fn all_answers(_: Staff<Text>) -> sql.Rows<Answer> { answers_at(sites()) }

// A few angles would give a reference away, so a student has only those of released sites.
pub fn visible_answers(user: MaybeStaff<Text>) -> sql.Rows<Answer> {
  if user.staff is some(instructor) { return all_answers(instructor) }
  answers_at(sites().where("released_at is not null"))
}

fn answers_at(shown: sql.Rows<Sites>) -> sql.Rows<Answer> {
  """
    select fit.site_id, fit.specimen_id, fit.kind, fit.declination, fit.inclination,
      reference.tolerance
    from {ReferenceFits.rows().read_only()} fit
    join {References.rows().read_only()} reference on reference.site_id = fit.site_id
    join {shown} site on site.id = fit.site_id
    """
}

pub type Fits {}

Fits is tables.OfMember {
  name = "fit"
  member_column = "student_id"
}

// main.stet claims that every caller holds this site open.
pub fn own_fits(student: Student, site_id: Int) -> sql.Writable<Fits> {
  Fits.writable(student.by.owner()).restrict_to("site_id = {site_id}")
}

pub fn all_fits(instructor: Staff<Text>) -> sql.Rows<Fits> {
  Fits.whole().for_staff(instructor).read_only()
}

// Instructors see everyone's fits, and a student only their own.
pub fn visible_fits(user: MaybeStaff<Text>) -> sql.Rows<Fits> {
  if user.staff is some(instructor) { return all_fits(instructor) }
  Fits.readable(user.caller.owner())
}

// Fails with 404 if there's no such member, or the caller may not see their fits.
pub fn student_fits(edit tx: Tx, user: MaybeStaff<Text>, id: Str) -> sql.Rows<Fits> {
  is_visible = if user.staff is some(instructor) {
    member_name(edit tx, instructor, id) is not none
  } else {
    id == user.caller.id
  }

  if not is_visible { fail error.not_found() }
  visible_fits(user).where("student_id = {id}")
}

// Everyone's. A student could copy from their mean, and so gets 403 until the site is locked.
// main.stet claims that only the class's mean calls this.
pub fn class_fits(user: MaybeStaff<Text>, site: Site) -> sql.Rows<Fit> {
  if user.staff is none and site.locked_at is none {
    fail error.forbidden("the class's mean is shown once the site is locked", code: "site_open")
  }

  Fits.whole().any_owner_read<Fit>("site_id = {site.id}")
}

// A fit with what a person needs to make sense of it.
pub data Submission is Csv, Row {
  id: Int,
  student_id: Text,
  student: Text,
  site_id: Int,
  site: Text,
  specimen: Text,
  revision: Int,
  kind: Kind,
  declination: Declination,
  inclination: Inclination,
  deviation: Deviation,
  is_latest: Bool,
  is_over_limit: Bool,
  submitted_at: Moment,
  angle: Angle?,
  verdict: Verdict?,
}

pub Submission is Json { writes_null = true }

// The angle between the directions of `fit` and `answer`. Rounding error can take its cosine
// past 1.
const tenths_apart: Sql = """
  round(1800 / pi() * acos(greatest(-1, least(1,
    sin(fit.inclination * pi() / 1800) * sin(answer.inclination * pi() / 1800)
      + cos(fit.inclination * pi() / 1800) * cos(answer.inclination * pi() / 1800)
        * cos((fit.declination - answer.declination) * pi() / 1800)))))::integer
  """

// `fits` has to have all of a student's revisions, or none. `is_latest` and `is_over_limit` have to
// mean what they do in selection.stet, which model.tests checks. `later` is a join, because
// Postgres would compile and run a subquery once for each time that a filter names `is_latest`.
//
// `angle` and `verdict` have to be what marking.stet gives, which search.tests checks. They're
// worked out here so that the database can filter, sort and page by them. Each `limit 1` keeps
// Postgres from copying that work to every place that names its result.
pub fn submissions(fits: sql.Rows<Fits>, answers: sql.Rows<Answer>) -> sql.Rows<Submission> {
  """
    select fit.id, fit.student_id, member.name as student, fit.site_id, site.name as site,
      specimen.name as specimen, fit.revision, fit.kind, fit.declination, fit.inclination,
      fit.deviation, fit.deviation > site.max_deviation as is_over_limit, fit.submitted_at,
      later.id is null as is_latest, mark.angle, mark.verdict
    from {fits} fit
    join {sites()} site on site.id = fit.site_id
    join {specimens()} specimen on specimen.id = fit.specimen_id
    join {members_sql.member_names()} member on member.id = fit.student_id
    left join lateral (
      select other.id from {fits} other
      where other.site_id = fit.site_id and other.student_id = fit.student_id
        and other.specimen_id = fit.specimen_id and other.id > fit.id
      limit 1
    ) later on true
    left join lateral (
      select angle, case
          when fit.deviation > site.max_deviation then 'over_limit'
          when fit.kind <> compared.kind then 'other_kind'
          when angle <= tolerance then 'match'
          when fit.kind = 'line' and angle >= 1800 - tolerance then 'reversed'
          else 'off'
        end as verdict
      from (
        select answer.kind, answer.tolerance, {tenths_apart} as apart
        from {answers} answer
        where answer.site_id = fit.site_id and answer.specimen_id = fit.specimen_id
        limit 1
      ) compared
      cross join lateral (
        select case
            when fit.kind <> compared.kind then abs(compared.apart - 900)
            when fit.kind = 'plane' then least(compared.apart, 1800 - compared.apart)
            else compared.apart
          end as angle
      ) by_kind
      limit 1
    ) mark on true
    """
}
