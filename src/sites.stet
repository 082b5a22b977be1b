// The sites that the class has sampled. Instructors list each one's specimens, set its limit on a
// fit's deviation, and lock it.
import error
import format
import json { Json }
import sql { Row }
import server/account
import server/db { Page, Tx }
import server/http { Created, SignedIn, Staff }
import server/owned
import server/row_ids { Id }
import server/verbs { Verbs }
import ./access { Sites, Specimens }
import ./angles { Deviation }

pub fn add_routes(edit router: http.Router<Text>) {
  router.read("GET /sites", list_sites)
  router.query("GET /sites/:id", show_site)
  router.change("POST /sites", add_site)
  router.change("POST /sites/:id/specimens", add_specimens)
  router.change("PUT /sites/:id/limit", set_limit)
  router.change("POST /sites/:id/lock", lock)
}

const max_specimens = 200

// For a new site or specimen. Saved names are read as Text, since some may predate this rule.
type Name = Text
  where 1 <= it.char_count() <= 100 and account.is_visible_name(it),
    "must have 1 to 100 characters, with no space at either end and none that's invisible"

pub data Site {
  id: Id<Sites>,
  name: Text,
  max_deviation: Deviation,
  locked_at: Moment?,
  released_at: Moment?,  // From then on, students may read its reference and their own marks.
}

pub Site is Json { writes_null = true }
pub Site is Row

pub data Specimen is Json, Row { id: Id<Specimens>, name: Text }
data SiteView is Json { site: format.Flat<Site>, specimens: List<Specimen> }

pub fn specimens_of(edit tx: Tx, site: Site) -> List<Specimen> {
  tx.all<Specimen>(
    "select id, name from {access.specimens()} where site_id = {site.id} order by id"
  )
}

// For a fit that names none of its site's specimens, whether it's a student's or a reference's.
pub fn unknown_specimen() -> error.Error {
  error.bad_request("the site has no such specimen", code: "unknown_specimen")
}

fn view(edit tx: Tx, take site: Site) -> SiteView {
  specimens = specimens_of(edit tx, site)
  SiteView { site: format.Flat(site), specimens }
}

pub fn find(edit tx: Tx, id: Int) -> Site { error.found(tx.find<Site>(access.sites(), id)) }

fn Site.check_open(self) {
  if @locked_at is not none {
    fail error.conflict("the site is locked", code: "site_locked")
  }
}

// Fails unless the site is open. Other writes to it then wait for this transaction, so fits are
// saved in the order of their ids, and none is saved after an instructor's lock has been answered.
pub fn hold_open(edit tx: Tx, id: Int) {
  // The site is read after the wait for its row, when it can no longer change.
  claim before find(_, found_id) { access.hold_site(_, found_id) returned _ }
  claim if succeeds { last find(_, id) returned site and site.locked_at is none }

  access.hold_site(edit tx, id)
  find(edit tx, id).check_open()
}

// Holds the site's row until the transaction ends, so that other writes to the site wait.
pub fn find_to_change(edit tx: Tx, instructor: Staff<Text>, id: Int) -> Site {
  error.found(tx.find_for_update<Site>(access.sites_to_edit(instructor), id))
}

fn list_sites(_: SignedIn<Text>, paging: owned.Wanted<100>) -> Page<Site> {
  db.page<Site>(access.sites(), "id", paging.page())
}

fn show_site(_: SignedIn<Text>, edit tx: Tx, id: Int) -> SiteView {
  site = find(edit tx, id)
  view(edit tx, site)
}

data NewSite is Json { name: Name, max_deviation: Deviation, specimens: List<Name> = [] }

fn add_site(instructor: Staff<Text>, edit tx: Tx, new: NewSite) -> Created<SiteView> {
  site = tx.execute_one<Site>("""
    insert into {access.sites_to_edit(instructor)} (name, max_deviation)
    values ({new.name}, {new.max_deviation}) on conflict (name) do nothing returning *
    """)
    else fail error.conflict("a site has that name", code: "name_taken")
  insert_specimens(edit tx, instructor, site, new.specimens)
  Created(view(edit tx, site))
}

data NewSpecimens is Json { specimens: List<Name> }

fn add_specimens(
  instructor: Staff<Text>,
  edit tx: Tx,
  id: Int,
  new: NewSpecimens,
) -> Created<SiteView> {
  site = find_to_change(edit tx, instructor, id)
  site.check_open()
  insert_specimens(edit tx, instructor, site, new.specimens)
  Created(view(edit tx, site))
}

data SpecimenRow is Row { site_id: Id<Sites>, name: Text }

fn insert_specimens(edit tx: Tx, instructor: Staff<Text>, site: Site, new: [Name]) {
  specimens = access.specimens_to_edit(instructor)
  var names = Set.of(tx.all<Text>("select name from {specimens} where site_id = {site.id}"))
  for name in new {
    if not names.add(name) {
      fail error.conflict("a specimen is listed twice", code: "name_taken")
    }
  }

  if names.size > max_specimens {
    fail error.conflict("a site has at most {max_specimens} specimens", code: "too_many_specimens")
  }

  _ = tx.insert_all(specimens, new.map(name => SpecimenRow { site_id: site.id, name }))
}

data NewLimit is Json { max_deviation: Deviation }

fn set_limit(instructor: Staff<Text>, edit tx: Tx, id: Int, new: NewLimit) -> Site {
  site = find_to_change(edit tx, instructor, id)
  site.check_open()
  changed = Site { ..site, max_deviation: new.max_deviation }
  tx.save(access.sites_to_edit(instructor), site, changed)
  changed
}

// Locking a site again changes nothing.
fn lock(instructor: Staff<Text>, edit tx: Tx, id: Int) -> Site {
  site = find_to_change(edit tx, instructor, id)
  if site.locked_at is not none { return site }
  error.found(tx.execute_one<Site>("""
    update {access.sites_to_edit(instructor)} set locked_at = clock_timestamp()
    where id = {id} returning *
    """))
}
