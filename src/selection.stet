// Chooses the fits that enter a mean.
import json { Json }
import sql { Row }
import ./angles { Deviation, Direction }

pub type Kind = line | plane
pub Kind is Json
pub Kind is Row

// One submission. A later one has a greater id.
pub data Fit is Row {
  id: Int,
  student_id: Text,
  specimen_id: Int,
  kind: Kind,
  direction: Direction,  // A line's own direction, or a plane's pole.
  deviation: Deviation,
}

// Whether its student has submitted nothing for its specimen since.
pub spec fn is_latest(fit: Fit, fits: [Fit]) -> Bool {
  every other in fits {
    if other.student_id == fit.student_id and other.specimen_id == fit.specimen_id {
      other.id <= fit.id
    }
  }
}

// `fits` may be in any order, and be one student's or the whole class's. If several students have
// a usable fit for a specimen, the newest enters.
pub fn select(fits: [Fit], limit: Deviation) -> List<Fit> {
  // No specimen counts twice.
  claim every i in 0..result.size {
    every j in 0..i { result[i].specimen_id != result[j].specimen_id }
  }

  // Nothing enters that was replaced, or is over the limit.
  claim every used in result {
    fits.has(used) and is_latest(used, fits) and used.deviation <= limit
  }

  // Any other fit enters, unless a newer one for its specimen does.
  claim every fit in fits {
    if is_latest(fit, fits) and fit.deviation <= limit {
      any used in result { used.specimen_id == fit.specimen_id and used.id >= fit.id }
    }
  }

  usable = latest_fits(fits).filter(fit => fit.deviation <= limit)
  newest_by_specimen(usable).values()
}

// What an instructor grades by: of one student's fits, those that enter are exactly the latest that
// aren't over the limit.
pub proof fn own_mean_has_each_usable_fit(fits: [Fit], student_id: Text, limit: Deviation) {
  require every fit in fits { fit.student_id == student_id }
  require has_unique_ids(fits)

  claim every fit in fits {
    select(fits, limit).has(fit) == (is_latest(fit, fits) and fit.deviation <= limit)
  }
}

// The class's mean has no fit that its own student's mean leaves out.
pub proof fn class_mean_draws_on_own_means(fits: [Fit], student_id: Text, limit: Deviation) {
  require has_unique_ids(fits)

  spec own = fits.filter(fit => fit.student_id == student_id)
  claim every used in select(fits, limit) {
    if used.student_id == student_id { select(own, limit).has(used) }
  }
}

// The table's primary key sees to this.
pub spec fn has_unique_ids(fits: [Fit]) -> Bool {
  every fit in fits {
    every other in fits {
      if fit.id == other.id { fit == other }
    }
  }
}

fn latest_fits(fits: [Fit]) -> List<Fit> {
  claim every fit in result { fits.has(fit) and is_latest(fit, fits) }
  claim every fit in fits {
    if is_latest(fit, fits) { result.has(fit) }
  }

  var latest_ids = Map<(Text, Int), Int>()
  for at, fit in fits {
    invariant every seen in fits[..at] {
      latest_ids.get(seen.series()) is some(id) and id >= seen.id
    }

    invariant every series, id in latest_ids {
      any seen in fits[..at] { seen.series() == series and seen.id == id }
    }

    if latest_ids.get(fit.series()) is some(id) and id >= fit.id { continue }
    latest_ids[fit.series()] = fit.id
  }

  fits.filter(fit => latest_ids.get(fit.series()) == some(fit.id))
}

// A fit and its revisions share this.
fn Fit.series(self) -> (Text, Int) { (@student_id, @specimen_id) }

pub fn newest_by_specimen(fits: [Fit]) -> Map<Int, Fit> {
  claim every specimen_id, fit in result { fit.specimen_id == specimen_id and fits.has(fit) }
  claim every fit in fits {
    result.get(fit.specimen_id) is some(newest) and newest.id >= fit.id
  }

  var newest = Map<Int, Fit>()
  for fit in fits {
    if newest.get(fit.specimen_id) is some(rival) and rival.id >= fit.id { continue }
    newest[fit.specimen_id] = fit
  }

  newest
}
