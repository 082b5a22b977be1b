// Marks one student's fits at a site against its reference.
import csv { Csv }
import json { Json }
import ./angles { Angle, Deviation }
import ./mean { Mean }
import ./references { Reference, ReferenceFit, Tolerance }
import ./selection { Fit }

pub type Verdict = missing | over_limit | other_kind | matched | reversed | off
pub Verdict is Json { matched as "match" }
pub Verdict is Csv { matched as "match" }

pub data Mark { specimen: Text, fit_id: Int?, angle: Angle?, verdict: Verdict }
pub Mark is Json { writes_null = true }
pub Mark is Csv

pub data Grade { marks: List<Mark>, matches: Size, out_of: Size, mean_angle: Angle? }
pub Grade is Json { writes_null = true }

// `submitted` has one student's fits at the site, including those that were replaced.
// `reference_mean` is passed in, since it can be slow to work out and a whole class shares it.
pub fn grade(
  submitted: [Fit],
  limit: Deviation,
  reference: Reference,
  reference_mean: Mean,
) -> Grade {
  all = marks(submitted, limit, reference)
  Grade {
    matches: all.count(mark => mark.verdict == :matched),
    out_of: all.size,
    mean_angle: angle_between_means(mean.of(submitted, limit).mean.value, reference_mean),
    marks: all,
  }
}

fn angle_between_means(a: Mean, b: Mean) -> Angle? {
  (try a.direction()).angle_to(try b.direction())
}

// `submitted` is as for `grade`.
pub fn marks(submitted: [Fit], limit: Deviation, reference: Reference) -> List<Mark> {
  latest = selection.newest_by_specimen(submitted)
  reference.fits.map(answer => {
    fit = latest.get(answer.specimen_id)
      else return Mark { specimen: answer.specimen, fit_id: none, angle: none, verdict: :missing }
    mark(fit, answer, limit, reference.tolerance)
  })
}

fn mark(fit: Fit, answer: ReferenceFit, limit: Deviation, tolerance: Tolerance) -> Mark {
  angle = angle_between(fit, answer)
  verdict: Verdict = if fit.deviation > limit {
    :over_limit
  } else if fit.kind != answer.kind {
    :other_kind
  } else if angle <= tolerance {
    :matched
  } else if fit.kind == :line and angle >= 1800 - tolerance {
    :reversed
  } else {
    :off
  }

  Mark { specimen: answer.specimen, fit_id: fit.id, angle, verdict }
}

fn angle_between(fit: Fit, answer: ReferenceFit) -> Angle {
  apart = fit.direction.angle_to(answer.direction)
  match (fit.kind, answer.kind) {
    (:line, :line) => apart
    (:plane, :plane) => min(apart, 1800 - apart)  // A pole and its opposite are the same plane.
    (:line, :plane) | (:plane, :line) => (apart - 900).abs()  // A circle is 900 from its pole.
  }
}
