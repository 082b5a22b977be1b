// Marks one student's fits at a site against its reference.
import csv { Csv }
import json { Json }
import sql { Row }
import ./angles { Angle, Deviation }
import ./mean { Mean }
import ./references { Reference, ReferenceFit, Tolerance }
import ./selection { Fit, Kind }

pub type Verdict = missing | over_limit | other_kind | matched | reversed | off
pub Verdict is Json { matched as "match" }
pub Verdict is Csv { matched as "match" }
pub Verdict is Row { matched as "match" }

pub data Mark { specimen: Text, fit_id: Int?, angle: Angle?, verdict: Verdict }
pub Mark is Json { writes_null = true }
pub Mark is Csv

pub data Grade { marks: List<Mark>, matches: Size, out_of: Size, mean_angle: Angle? }
pub Grade is Json { writes_null = true }

// `submitted` has one student's fits at the site, including those that were replaced.
// `reference_mean` is passed in, since it can be slow to work out and a whole class shares it.
pub fn grade(
  submitted: [Fit],
  limit: Deviation,
  reference: Reference,
  reference_mean: Mean,
) -> Grade {
  claim result.marks == marks(submitted, limit, reference)
  claim result.matches == result.marks.count(mark => mark.verdict == :matched)
  claim result.out_of == reference.fits.size

  all = marks(submitted, limit, reference)
  Grade {
    matches: all.count(mark => mark.verdict == :matched),
    out_of: all.size,
    mean_angle: angle_between_means(mean.of(submitted, limit).mean.value, reference_mean),
    marks: all,
  }
}

fn angle_between_means(a: Mean, b: Mean) -> Angle? {
  (try a.direction()).angle_to(try b.direction())
}

// `submitted` is as for `grade`.
pub fn marks(submitted: [Fit], limit: Deviation, reference: Reference) -> List<Mark> {
  claim result.size == reference.fits.size
  claim every at, mark in result {
    mark.is_for(reference.fits[at], submitted, limit, reference.tolerance)
  }

  latest = selection.newest_by_specimen(submitted)
  reference.fits.map(reference_fit => {
    specimen = reference_fit.specimen
    fit = latest.get(reference_fit.specimen_id)
      else return Mark { specimen, fit_id: none, angle: none, verdict: :missing }
    mark(fit, reference_fit, limit, reference.tolerance)
  })
}

// Whether this marks the latest fit for this specimen of the reference, or says that there's none.
spec fn Mark.is_for(
  self,
  reference_fit: ReferenceFit,
  submitted: [Fit],
  limit: Deviation,
  tolerance: Tolerance,
) -> Bool {
  @specimen == reference_fit.specimen
    and if @verdict == :missing {
      @fit_id is none
        and @angle is none
        and every fit in submitted { fit.specimen_id != reference_fit.specimen_id }
    } else {
      any fit in submitted {
        fit.specimen_id == reference_fit.specimen_id
          and selection.is_latest(fit, submitted)
          and @judges(fit, reference_fit.kind, limit, tolerance)
      }
    }
}

// Whether this is about `fit`, and has the verdict that its own angle calls for.
spec fn Mark.judges(self, fit: Fit, kind: Kind, limit: Deviation, tolerance: Tolerance) -> Bool {
  angle = @angle else return false
  is_compared = fit.deviation <= limit and fit.kind == kind
  is_opposite = kind == :line and angle + tolerance >= 1800
  @fit_id == some(fit.id) and match @verdict {
    :missing => false
    :over_limit => fit.deviation > limit
    :other_kind => fit.deviation <= limit and fit.kind != kind
    :matched => is_compared and angle <= tolerance
    :reversed => is_compared and angle > tolerance and is_opposite
    :off => is_compared and angle > tolerance and not is_opposite
  }
}

// A student is never told that a fit counted when their mean left it out, or the other way around.
pub proof fn marks_agree_with_mean(
  submitted: [Fit],
  student_id: Text,
  limit: Deviation,
  reference: Reference,
) {
  require every fit in submitted { fit.student_id == student_id }
  require selection.has_unique_ids(submitted)

  claim if mean.of(submitted, limit) returns own_mean
      and marks(submitted, limit, reference) returns all {
    every mark in all {
      (mark.verdict != :missing and mark.verdict != :over_limit)
        == (mark.fit_id is some(id) and own_mean.fit_ids.has(id))
    }
  }

  selection.own_mean_has_each_usable_fit(submitted, student_id, limit)
  spec entered = selection.select(submitted, limit)
  prove every fit in submitted { entered.map(used => used.id).has(fit.id) == entered.has(fit) }
}

fn mark(fit: Fit, reference_fit: ReferenceFit, limit: Deviation, tolerance: Tolerance) -> Mark {
  claim result.specimen == reference_fit.specimen
    and result.judges(fit, reference_fit.kind, limit, tolerance)

  // However wide the tolerance is, a line that points away from the reference's earns no credit,
  // and one that doesn't is never called reversed.
  spec apart = fit.direction.angle_to(reference_fit.direction)
  claim if fit.kind == :line and result.verdict == :matched { apart <= 900 }
  claim if result.verdict == :reversed { apart > 900 }

  angle = angle_between(fit, reference_fit)
  verdict: Verdict = if fit.deviation > limit {
    :over_limit
  } else if fit.kind != reference_fit.kind {
    :other_kind
  } else if angle <= tolerance {
    :matched
  } else if fit.kind == :line and angle >= 1800 - tolerance {
    :reversed
  } else {
    :off
  }

  Mark { specimen: reference_fit.specimen, fit_id: fit.id, angle, verdict }
}

fn angle_between(fit: Fit, reference_fit: ReferenceFit) -> Angle {
  claim if fit.kind == :plane or reference_fit.kind == :plane { result <= 900 }

  apart = fit.direction.angle_to(reference_fit.direction)
  match (fit.kind, reference_fit.kind) {
    (:line, :line) => apart
    (:plane, :plane) => min(apart, 1800 - apart)  // A pole and its opposite are the same plane.
    (:line, :plane) | (:plane, :line) => (apart - 900).abs()  // A circle is 900 from its pole.
  }
}
