// Students submit fits. A revision is a new row, so instructors can see how the work went.
import error
import json { Json }
import sql { Row }
import server/db { Tx }
import server/http { Created }
import server/row
import server/verbs { Verbs }
import ./access { Fits, Student }
import ./angles { Deviation, Direction, Inclination }
import ./selection { Fit, Kind }
import ./sites

pub fn add_routes(edit router: http.Router<Text>) { router.change("POST /sites/:id/fits", submit) }

// Reads those of `rows` that are at one site, with every revision, in the order they were saved.
pub fn fits_at(edit tx: Tx, rows: sql.Rows<Fits>, site_id: Int) -> List<Fit> {
  tx.all<Fit>("select * from {rows} where site_id = {site_id} order by id")
}

// For one student at one site, counting revisions.
const max_fits = 2_000

data NewFit is Json {
  specimen: Text,
  kind: Kind,
  declination: Int,
  inclination: Inclination,
  deviation: Deviation,
}

data SavedFit is Json, Row {
  id: Int,
  kind: Kind,
  declination: angles.Declination,
  inclination: Inclination,
  deviation: Deviation,
  revision: Int,
  submitted_at: Moment,
}

data EarlierFits is Row { at_site: Int, for_specimen: Int }

// A fit that's over the site's limit is saved too. It's only left out of the means.
fn submit(student: Student, edit tx: Tx, id: Int, new: NewFit) -> Created<SavedFit> {
  sites.hold_open(edit tx, id)
  specimen_id = tx.one<Int>(
    "select id from {access.specimens()} where site_id = {id} and name = {new.specimen}"
  ) else fail sites.unknown_specimen()

  fits = access.own_fits(student, id)
  earlier = row.required(tx.one<EarlierFits>("""
    select count(*) as at_site, count(*) filter (where specimen_id = {specimen_id}) as for_specimen
    from {fits}
    """))
  if earlier.at_site >= max_fits {
    fail error.conflict("a student has at most {max_fits} fits at a site", code: "too_many_fits")
  }

  declination = angles.normalize_declination(new.declination)
  Created(row.required(tx.execute_one<SavedFit>("""
    insert into {fits} (site_id, specimen_id, revision, kind, declination, inclination, deviation)
    values ({id}, {specimen_id}, {earlier.for_specimen + 1}, {new.kind}, {declination},
      {new.inclination}, {new.deviation})
    returning *
    """)))
}
