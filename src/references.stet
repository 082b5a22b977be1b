// An instructor's own interpretation of a site, which students' fits are marked against. It's kept
// apart from their fits, so it can't enter a mean, be found by a search or take one of their ids.
import error
import json { Json }
import sql { Row }
import server/db { Tx }
import server/http { MaybeStaff, Request, Staff }
import server/row_ids
import server/verbs { Verbs }
import ./access { ReferenceRows }
import ./angles { Direction, Inclination }
import ./mean { Mean }
import ./selection { Kind }
import ./sites { Site, Specimen }
import ./turns

pub fn add_routes(edit router: http.Router<Text>) {
  router.change("POST /sites/:id/release", release)

  // A mean of many planes can be slow to settle.
  router.with(http.Options { cpu: 10s }, group => {
    group.read("GET /sites/:id/reference", show_reference)
  })

  // A reference is sent whole. 200 of the longest names take 260 KB, if each character is escaped,
  // and 240 KB more in `drop`.
  router.with(http.Options { cpu: 10s, max_body: 512 << 10 }, group => {
    group.change_after("PUT /sites/:id/reference", prepare, set_reference)
  })
}

// How far a fit may be from the reference's and still match, in tenths of a degree.
pub type Tolerance = Int where 0 <= it <= 900

// The instructor's fit for one specimen. Only a request, a reply and the table need another shape.
pub data ReferenceFit is Row {
  specimen_id: Int,
  specimen: Text,
  kind: Kind,
  direction: Direction,  // A line's own direction, or a plane's pole.
}

// A ReferenceFit as a request or a reply has it. A request's declination may be any whole number.
data ReferenceFitJson is Json {
  specimen: Text,
  kind: Kind,
  declination: Int,
  inclination: Inclination,
}

// Specimens are never removed, so a repeated request can always be shown their names.
ReferenceFitJson is row_ids.Searchable { skip specimen }

// A ReferenceFit as its table has it, with the site in place of the specimen's name.
pub data ReferenceFitRow is Row { site_id: Int, specimen_id: Int, kind: Kind, direction: Direction }

// The fits are in the order of the site's specimens.
pub data Reference { tolerance: Tolerance, fits: List<ReferenceFit> }

pub fn Reference.mean(self) -> Mean {
  mean.of_directions(@fits.map(fit => (fit.kind, fit.direction)))
}

// `tx` has to be a snapshot or hold the site's row, or this may mix two references.
pub fn find(edit tx: Tx, rows: ReferenceRows) -> Reference? {
  tolerance = try tx.one<Tolerance>("select tolerance from {rows.reference}")
  fits = tx.all<ReferenceFit>("""
    select fit.specimen_id, specimen.name as specimen, fit.kind, fit.declination, fit.inclination
    from {rows.fits} fit join {access.specimens()} specimen on specimen.id = fit.specimen_id
    order by fit.specimen_id
    """)
  Reference { tolerance, fits }
}

pub fn find_or_404(edit tx: Tx, rows: ReferenceRows) -> Reference {
  find(edit tx, rows) else fail error.new(404, "the site has no reference", code: "no_reference")
}

data ReferenceView is Json { tolerance: Tolerance, fits: List<ReferenceFitJson>, mean: Mean }

fn Reference.view(self) -> ReferenceView {
  fits = @fits.map(fit => {
    Direction { declination, inclination } = fit.direction
    ReferenceFitJson { specimen: fit.specimen, kind: fit.kind, declination, inclination }
  })

  ReferenceView { tolerance: @tolerance, fits, mean: @mean() }
}

fn show_reference(user: MaybeStaff<Text>, request: Request, id: Int) -> ReferenceView {
  // A student is only sent the reference of a site that this request has read as released.
  claim if succeeds and user.staff is none {
    last sites.find(_, id) returned site and site.released_at is not none
  }

  turns.read(user.caller.id, () => {
    reference = db.snapshot(tx => {
      site = sites.find(edit tx, id)
      find_or_404(edit tx, access.visible_reference(user, site))
    })

    request.compute(() => reference.view())
  })
}

type NewFits = List<ReferenceFitJson> where not it.is_empty(), "must have at least one fit"
data NewReference is Json { tolerance: Tolerance, fits: NewFits, drop: List<Text> = [] }

data Prepared { site_id: Int, reference: Reference, drop: List<Text>, reply: ReferenceView }

// This runs before the transaction, so that a slow mean holds neither a connection nor the site's
// row. What it checks stays true, since sites and specimens are never renamed or removed.
fn prepare(
  _: Staff<Text>,
  take _key: http.CallKey,
  request: Request,
  id: Int,
  new: NewReference,
) -> Prepared {
  specimens = db.snapshot(tx => {
    site = sites.find(edit tx, id)
    sites.specimens_of(edit tx, site)
  })

  reference = new.checked_against(specimens)
  reply = request.compute(() => reference.view())
  Prepared { site_id: id, reference, drop: new.drop, reply }
}

// Fails with 400 unless each fit is for a different one of these specimens.
fn NewReference.checked_against(self, specimens: [Specimen]) -> Reference {
  ids = Map.of(specimens, specimen => (specimen.name, specimen.id.value))
  var seen = Set<Int>(), fits = List<ReferenceFit>()
  for fit in @fits {
    specimen_id = ids.get(fit.specimen) else fail sites.unknown_specimen()
    if not seen.add(specimen_id) {
      fail error.bad_request("a specimen is listed twice", code: "repeated_specimen")
    }

    declination = angles.normalize_declination(fit.declination)
    direction = Direction { declination, inclination: fit.inclination }
    fits.push(ReferenceFit { specimen_id, specimen: fit.specimen, kind: fit.kind, direction })
  }

  Reference { tolerance: @tolerance, fits: fits.sorted_by(fit => fit.specimen_id) }
}

// This works on a locked site too, since none of its means depends on its reference.
fn set_reference(instructor: Staff<Text>, edit tx: Tx, prepared: Prepared) -> ReferenceView {
  claim never uses mean.combine

  Prepared { site_id, reference, drop, reply } = prepared
  _ = sites.find_to_change(edit tx, instructor, site_id)  // This holds the site's row.
  check_none_left_out(edit tx, instructor, site_id, reference, drop)
  save(edit tx, instructor, site_id, reference)
  reply
}

// Fails with 409 unless each specimen of the site's current reference is in `new` or in `drop`.
// `tx` has to hold the site's row, or another reference could be saved after this has looked.
fn check_none_left_out(
  edit tx: Tx,
  instructor: Staff<Text>,
  site_id: Int,
  new: Reference,
  drop: [Text],
) {
  current = tx.all<Text>("""
    select specimen.name
    from {access.reference_fits_to_edit(instructor)} fit
    join {access.specimens()} specimen on specimen.id = fit.specimen_id
    where fit.site_id = {site_id}
    """)
  named = Set.of(drop + new.fits.map(fit => fit.specimen))
  if not current.all(specimen => named.has(specimen)) {
    fail error.conflict(
      "each specimen of the current reference needs a fit, or has to be named in drop",
      code: "specimen_left_out",
    )
  }
}

fn save(edit tx: Tx, instructor: Staff<Text>, site_id: Int, reference: Reference) {
  tx.execute("""
    insert into {access.references_to_edit(instructor)} (site_id, tolerance)
    values ({site_id}, {reference.tolerance})
    on conflict (site_id) do update set tolerance = excluded.tolerance
    """)

  rows = reference.fits.map(fit => {
    ReferenceFitRow {
      site_id,
      specimen_id: fit.specimen_id,
      kind: fit.kind,
      direction: fit.direction,
    }
  })

  fits = access.reference_fits_to_edit(instructor)
  tx.execute("delete from {fits} where site_id = {site_id}")
  _ = tx.insert_all(fits, rows)
}

// Releasing a site again changes nothing.
fn release(instructor: Staff<Text>, edit tx: Tx, id: Int) -> Site {
  site = sites.find_to_change(edit tx, instructor, id)
  if site.released_at is not none { return site }
  if site.locked_at is none {
    fail error.conflict("the site isn't locked", code: "site_open")
  }

  if find(edit tx, access.reference_of(instructor, site)) is none {
    fail error.conflict("the site has no reference", code: "no_reference")
  }

  error.found(tx.execute_one<Site>("""
    update {access.sites_to_edit(instructor)} set released_at = clock_timestamp()
    where id = {id} returning *
    """))
}
