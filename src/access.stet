// Which rows a caller may reach. A statement can name a table only through one of these functions.
import error
import json { Json }
import sql { Row }
import server/db { Tx }
import server/http { MaybeStaff, SignedIn, Staff }
import server/members
import server/members_sql
import server/row_ids
import server/tables
import server/verbs
import ./references { ReferenceFitRow, Tolerance }
import ./selection { Fit }
import ./sites { Site }

// In order of rank, since the library knows a role by its number. Its `Staff` are the instructors.
pub type Role = student | instructor
pub Role is Json

pub fn Role.of_rank(rank: Int) -> Role {
  if rank >= Int(Role.instructor) { :instructor } else { :student }
}

// The library lets a member reset, or invite again, only those of a lower rank. So one instructor,
// the head, has a rank above the rest.
pub const head_rank = Int(Role.instructor) + 1

// The library would let any instructor invite another, whose account would outlast their own reset.
pub fn check_may_invite(instructor: Staff<Text>, role: Role) {
  claim if succeeds { role == :student or instructor.role >= head_rank }

  if role == :instructor and instructor.role < head_rank {
    fail error.forbidden("only the head invites instructors", code: "outranked")
  }
}

// Instructors outrank students, but their fits mustn't enter the class's means.
pub check Student { by: SignedIn<Text> }

pub Student is verbs.Caller<Text> {
  checks = ["student"]
  fn admit(take by: SignedIn<Text>, _given: (), edit _tx: Tx) -> Student {
    if Role.of_rank(by.role) != :student { fail error.forbidden("only students submit fits") }
    Student { by }
  }
}

pub fn member_name(edit tx: Tx, _: Staff<Text>, id: Str) -> Text? {
  tx.one<Text>("select name from {members_sql.member_names()} member where id = {id}")
}

// For a join, to name the students of fits that the caller may already see.
pub fn member_names() -> sql.Rows<members_sql.MemberName> { members_sql.member_names() }

pub type Codes {}
Codes is tables.Shared { name = "code" }

pub fn codes_to_edit(_: Staff<Text>) -> sql.Writable<Codes, sql.Everyone> { Codes.rows() }

// These two are for someone who is joining, and so hasn't signed in.
pub fn code_with(hash: [u8; 32]) -> sql.Rows<Codes> {
  Codes.rows().where("hash = {hash[..]}").read_only()
}

pub fn code_for(member: members.Member) -> sql.Writable<Codes, sql.Everyone> {
  Codes.rows().where("member_id = {member.id}")
}

pub type Sites {}
Sites is tables.Shared { name = "site" }

pub Sites is row_ids.Table {
  Key = Int
  fn column() -> row_ids.Column { Sites.whole().ids_in("id") }
}

pub fn sites() -> sql.Rows<Sites> { Sites.rows().read_only() }

// Holds the site's row, as `sites.find_to_change` does, for a caller who may not edit it.
pub fn hold_site(edit tx: Tx, id: Int) {
  _ = error.found(tx.one<Int>("select id from {Sites.rows()} where id = {id} for no key update"))
}

pub fn sites_to_edit(_: Staff<Text>) -> sql.Writable<Sites, sql.Everyone> { Sites.rows() }

pub type Specimens {}

Specimens is tables.Shared {
  name = "specimen"
  fixed = ["site_id"]
}

pub Specimens is row_ids.Table {
  Key = Int
  fn column() -> row_ids.Column { Specimens.whole().ids_in("id") }
}

pub fn specimens() -> sql.Rows<Specimens> { Specimens.rows().read_only() }

pub fn specimens_to_edit(_: Staff<Text>) -> sql.Writable<Specimens, sql.Everyone> {
  Specimens.rows()
}

pub type References {}

References is tables.Shared {
  name = "reference"
  fixed = ["site_id"]
}

pub type ReferenceFits {}

ReferenceFits is tables.Shared {
  name = "reference_fit"
  fixed = ["site_id"]
}

pub fn references_to_edit(_: Staff<Text>) -> sql.Writable<References, sql.Everyone> {
  References.rows()
}

pub fn reference_fits_to_edit(_: Staff<Text>) -> sql.Writable<ReferenceFits, sql.Everyone> {
  ReferenceFits.rows()
}

// One site's reference.
pub data ReferenceRows { reference: sql.Rows<References>, fits: sql.Rows<ReferenceFits> }

pub fn reference_of(_: Staff<Text>, site: Site) -> ReferenceRows { reference_rows(site) }

// A student gets 403 until the site is released, whether or not it has a reference.
pub fn visible_reference(user: MaybeStaff<Text>, site: Site) -> ReferenceRows {
  if user.staff is none and site.released_at is none {
    fail error.forbidden("this is shown once the site is released", code: "not_released")
  }

  reference_rows(site)
}

fn reference_rows(site: Site) -> ReferenceRows {
  ReferenceRows {
    reference: References.rows().where("site_id = {site.id}").read_only(),
    fits: ReferenceFits.rows().where("site_id = {site.id}").read_only(),
  }
}

// A search takes the fits of many references at once, each with its reference's tolerance.
pub data WithTolerance is Row { fit: ReferenceFitRow, tolerance: Tolerance }

pub fn all_reference_fits(_: Staff<Text>) -> sql.Rows<WithTolerance> { reference_fits_at(sites()) }

// A few angles would give a reference away, so a student has only those of released sites.
pub fn visible_reference_fits(user: MaybeStaff<Text>) -> sql.Rows<WithTolerance> {
  if user.staff is some(instructor) { return all_reference_fits(instructor) }
  reference_fits_at(sites().where("released_at is not null"))
}

fn reference_fits_at(shown: sql.Rows<Sites>) -> sql.Rows<WithTolerance> {
  """
    select fit.site_id, fit.specimen_id, fit.kind, fit.declination, fit.inclination,
      reference.tolerance
    from {ReferenceFits.rows().read_only()} fit
    join {References.rows().read_only()} reference on reference.site_id = fit.site_id
    join {shown} site on site.id = fit.site_id
    """
}

pub type Fits {}

Fits is tables.OfMember {
  name = "fit"
  member_column = "student_id"
}

// main.stet claims that every caller holds this site open.
pub fn own_fits(student: Student, site_id: Int) -> sql.Writable<Fits> {
  Fits.writable(student.by.owner()).restrict_to("site_id = {site_id}")
}

pub fn all_fits(instructor: Staff<Text>) -> sql.Rows<Fits> {
  Fits.whole().for_staff(instructor).read_only()
}

// Instructors see everyone's fits, and a student only their own.
pub fn visible_fits(user: MaybeStaff<Text>) -> sql.Rows<Fits> {
  if user.staff is some(instructor) { return all_fits(instructor) }
  Fits.readable(user.caller.owner())
}

// Fails with 404 if there's no such member, or the caller may not see their fits.
pub fn student_fits(edit tx: Tx, user: MaybeStaff<Text>, id: Str) -> sql.Rows<Fits> {
  is_visible = if user.staff is some(instructor) {
    member_name(edit tx, instructor, id) is not none
  } else {
    id == user.caller.id
  }

  if not is_visible { fail error.not_found() }
  visible_fits(user).where("student_id = {id}")
}

// Everyone's. A student could copy from their mean, and so gets 403 until the site is locked.
// main.stet claims that only the class's mean calls this.
pub fn class_fits(user: MaybeStaff<Text>, site: Site) -> sql.Rows<Fit> {
  if user.staff is none and site.locked_at is none {
    fail error.forbidden("the class's mean is shown once the site is locked", code: "site_open")
  }

  Fits.whole().any_owner_read<Fit>("site_id = {site.id}")
}
