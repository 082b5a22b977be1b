// Which rows a caller may reach. A statement can name a table only through one of these functions.
import json { Json }
import sql
import server/db { Tx }
import server/http { Staff }
import server/members_sql
import server/row_ids
import server/tables

// In order of rank, since the library knows a role by its number. Its `Staff` are the instructors.
pub type Role = student | instructor
pub Role is Json

pub fn Role.of_rank(rank: Int) -> Role {
  if rank >= Int(Role.instructor) { :instructor } else { :student }
}

pub fn member_name(edit tx: Tx, _: Staff<Text>, id: Str) -> Text? {
  tx.one<Text>("select name from {members_sql.member_names()} member where id = {id}")
}

pub type Sites {}
Sites is tables.Shared { name = "site" }

pub Sites is row_ids.Table {
  Key = Int
  fn column() -> row_ids.Column { Sites.whole().ids_in("id") }
}

pub fn sites() -> sql.Rows<Sites> { Sites.rows().read_only() }

pub fn sites_to_edit(_: Staff<Text>) -> sql.Writable<Sites, sql.Everyone> { Sites.rows() }

pub type Specimens {}

Specimens is tables.Shared {
  name = "specimen"
  fixed = ["site_id"]
}

pub Specimens is row_ids.Table {
  Key = Int
  fn column() -> row_ids.Column { Specimens.whole().ids_in("id") }
}

pub fn specimens() -> sql.Rows<Specimens> { Specimens.rows().read_only() }

pub fn specimens_to_edit(_: Staff<Text>) -> sql.Writable<Specimens, sql.Everyone> {
  Specimens.rows()
}
