// The two ways to work out a job's sums, behind one call.

import ./direct
import ./field
import ./folding { Folding }
import ./job { Job }
import ./lanes { Vector }
import ./plan { Method }

pub type Solver = direct | transforms(Folding)

pub fn Solver.new(job: Job, method: Method) -> Solver {
  match method {
    :direct => :direct
    :transforms => :transforms(Folding(job))
  }
}

// The most scratch space that any job with up to this many targets can need.
pub fn most_scratch_rows(targets: Int, method: Method?) -> Int {
  if targets == 0 or method is some(:direct) { 1 } else { 2 * field.block_size_for(targets) }
}

pub fn Solver.scratch_rows(self) -> Int {
  match self {
    :direct => 1
    :transforms(blocks) => 2 * blocks.size
  }
}

// All the rows that a worker needs: its scratch space, and a sum for each target.
pub fn Solver.rows(self, job: Job) -> Int { @scratch_rows() + job.targets.size() }

// Leaves a row in `sums` for each target. `strip_of` gives a source's bytes, from the start of the
// strip.
pub fn Solver.solve(
  self,
  job: Job,
  strip_of: pure fn(Int) -> [u8],
  edit scratch: [Vector],
  edit sums: [Vector],
) {
  half = scratch.size / 2
  match self {
    :direct => direct.solve(job, strip_of, edit scratch, edit sums)
    :transforms(blocks) =>
      blocks.solve(job, strip_of, edit scratch[..half], edit scratch[half..], edit sums)
  }
}
