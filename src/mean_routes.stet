// Reports a site's mean, for the whole class or for one student. Means aren't stored, so none can
// be out of date.
import server/db { Tx }
import server/http { MaybeStaff, Request }
import server/verbs { Verbs }
import ./access
import ./fits { fits_at }
import ./mean
import ./selection { Fit }
import ./sites { Site }
import ./turns

pub fn add_routes(edit router: http.Router<Text>) {
  // These read every revision of every fit at the site.
  router.with(http.Options { cpu: 10s }, group => {
    group.read("GET /sites/:id/mean", class_mean)
    group.read("GET /sites/:id/means/:student_id", student_mean)
  })
}

fn class_mean(user: MaybeStaff<Text>, request: Request, id: Int) -> mean.Listed {
  // A student is only sent the mean of a site that this request has read as locked.
  claim if succeeds and user.staff is none {
    last sites.find(_, id) returned site and site.locked_at is not none
  }

  turns.read(user.caller.id, () => {
    (site, fits) = db.snapshot(tx => {
      found = sites.find(edit tx, id)
      rows = access.class_fits(user, found)
      (found, tx.all<Fit>("select * from {rows} order by id"))
    })

    request.compute(() => mean.of(fits, site.max_deviation))
  })
}

fn student_mean(user: MaybeStaff<Text>, request: Request, id: Int, student_id: Str) -> mean.Listed {
  turns.read(user.caller.id, () => {
    (site, fits) = db.snapshot(tx => {
      rows = access.student_fits(edit tx, user, student_id)
      (sites.find(edit tx, id), fits_at(edit tx, rows, id))
    })

    request.compute(() => mean.of(fits, site.max_deviation))
  })
}
