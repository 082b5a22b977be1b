// Reports a student's marks at a site. They aren't stored, so none can be out of date.
import server/db
import server/http { MaybeStaff, Request }
import server/verbs { Verbs }
import ./access
import ./fits { fits_at }
import ./marking { Grade }
import ./references
import ./sites
import ./turns

pub fn add_routes(edit router: http.Router<Text>) {
  // This reads every revision of the student's fits at the site, and works out two means.
  router.with(http.Options { cpu: 10s }, group => {
    group.read("GET /sites/:id/marks/:student_id", student_marks)
  })
}

fn student_marks(user: MaybeStaff<Text>, request: Request, id: Int, student_id: Str) -> Grade {
  // A student is only sent marks that they ask for by their own id, at a site that this request has
  // read as released.
  claim if succeeds and user.staff is none { student_id == user.caller.id }
  claim if succeeds and user.staff is none {
    last sites.find(_, id) returned site and site.released_at is not none
  }

  turns.read(user.caller.id, () => {
    (site, reference, fits) = db.snapshot(tx => {
      // This comes first, so that another's marks are 404 whether or not the site is released.
      rows = access.student_fits(edit tx, user, student_id)
      found = sites.find(edit tx, id)
      (
        found,
        references.find_or_404(edit tx, access.visible_reference(user, found)),
        fits_at(edit tx, rows, id),
      )
    })

    request.compute(() => marking.grade(fits, site.max_deviation, reference, reference.mean()))
  })
}
