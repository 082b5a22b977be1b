// A portal where students submit line and great-circle fits, which it combines into site means.
// NOTES.md lists the rules that must always hold.

import cores
import settings
import system
import server/config
import server/db { Db }
import server/http
import server/members
import server/password_reset
import server/session
import server/session_sql
import ./access { Role }
import ./accounts
import ./codes
import ./database
import ./downloads
import ./fits
import ./marking_routes
import ./mean_routes
import ./references
import ./search
import ./sites
import ./turns

// No route can write a fit until its transaction holds the site's row, and has seen the site open.
claim before access.own_fits(_, site_id) inside db.change { sites.hold_open(_, site_id) returned _ }

// Only the class's mean reads a classmate's fits for a student.
claim never uses access.class_fits except [mean_routes.class_mean]

// A search or a mean that's open to students can ask for its fits only in the member's turn.
claim before access.visible_fits(_) inside turns.read { true }
claim before access.class_fits(_, _) inside turns.read { true }

// So can a read of a reference or of marks.
claim before access.visible_reference(_, _) inside turns.read { true }
claim before access.visible_reference_fits(_) inside turns.read { true }

// Only these routes reach a reference, so no mean of students' fits depends on one.
claim never uses access.visible_reference except [
  references.show_reference,
  marking_routes.student_marks,
]

claim never uses access.reference_of except [
  references.release,
  downloads.download_marks,
  downloads.download_grades,
]

claim never uses access.visible_reference_fits except [search.list_fits]

claim never uses access.all_reference_fits except [
  access.visible_reference_fits,
  downloads.download_fits,
]

claim never uses access.references_to_edit except [references.set_reference]
claim never uses access.reference_fits_to_edit except [references.set_reference]

// No route makes a code, accepts one or resets a member without going by who holds each code.
claim never uses password_reset.invite_by_hand except [codes.issue]
claim never uses password_reset.finish except [codes.redeem]
claim never uses members.set_password except [accounts.reset_password]

// A member's code is replaced only by an invitation or a reset, and each has claims of its own.
claim never uses codes.issue except [accounts.invite, accounts.reset_password]

// Only an invitation and the settings give anyone a role.
claim never uses members.set_role except [accounts.invite, accounts.step_down]
claim never uses members.add_admin_from_env_with except [accounts.appoint_head]

// Only a handover at startup can change an account without outranking it.
claim never uses members.allowed_by_app except [accounts.appoint_head]

fn add_routes(edit router: http.Router<Text>) {
  accounts.add_routes(edit router)
  sites.add_routes(edit router)
  fits.add_routes(edit router)
  mean_routes.add_routes(edit router)
  references.add_routes(edit router)
  marking_routes.add_routes(edit router)
  search.add_routes(edit router)
  downloads.add_routes(edit router)
  router.health("/healthz", () => true)
}

fn main() {
  system.private_file_modes()
  host = settings.host("HOST") else "127.0.0.1"
  port = settings.port("PORT") else 8080
  http_config = http.Config { max_body: 65_536, staff_role: Int(Role.instructor) }
  http_config.validate(host)  // This comes first, since a migration can't be undone.

  // Each write to a site, its specimens, its fits or its reference first holds the site's row, so
  // they queue. Serializable transactions would keep conflicting when a class submits at once.
  var opened = db.open_from_settings(db.all_read_committed())
  opened.migrate<database.Migrations>()
  with Db = opened { accounts.appoint_head() }

  cores.each(config.core_count(port), _ => {
    with Db = opened, session.Sessions = session_sql.in_db() {
      http.serve(host, port, http_config, accounts.identify, http.json_errors, add_routes)
    }
  })
}
