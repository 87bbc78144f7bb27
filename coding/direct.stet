// Works out a job's sums term by term. That's the quicker way if it has few sources or few targets.

import ./field
import ./job { Job }
import ./lanes { Factor, Vector }

// A sum is reduced after this many terms, so that its lanes stay in range.
const terms_per_reduction = lanes.max_lane / lanes.max_reduced - 1

// Leaves a row in `sums` for each target. `strip_of` gives a source's bytes, from the start of the
// strip, and `row` is scratch space of one row.
pub fn solve(job: Job, strip_of: pure fn(Int) -> [u8], edit row: [Vector], edit sums: [Vector]) {
  require sums.size == job.targets.size() * row.size

  lanes.clear(edit sums)
  for done, source in job.sources.members {
    if done > 0 and done % terms_per_reduction == 0 { lanes.scale(edit sums, Factor(1)) }
    job.load(done, Factor(job.source_weight(source)), strip_of, edit row)
    for index, target in job.targets.members {
      distance = field.subtract(field.point(target), field.point(source))
      lanes.add_multiple(edit sums.chunk(index, row.size), row, Factor(field.inverse(distance)))
    }
  }
}
