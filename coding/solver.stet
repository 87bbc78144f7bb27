// The two ways to work out a job's targets, behind one set of calls.
//
// Both keep some running sums for each strip. They absorb the sources into those a batch at a time,
// and then finish, which leaves the targets in the first of them.

import ./direct
import ./folding { Folding }
import ./job { Batch, Job }
import ./plan { Method }

pub type Solver = direct | transforms(Folding)

pub fn Solver.new(job: Job, method: Method) -> Solver {
  match method {
    :direct => :direct
    :transforms => :transforms(Folding(job))
  }
}

// Catches up with a job that has been retargeted.
pub fn Solver.follow(edit self, job: Job) {
  if edit self is :transforms(folder) { folder.follow(job) }
}

// `strip_of` gives the bytes of the source at a position, from the start of the strip.
pub fn Solver.absorb(
  self,
  job: Job,
  batch: Batch,
  block: Size,
  frame_count: Size,
  strip_of: pure fn(Int) -> [u8],
  edit scratch: [u8],
  edit sums: [u8],
) {
  match self {
    :direct => direct.absorb(job, batch, block, frame_count, strip_of, edit scratch, edit sums)
    :transforms(folder) =>
      folder.absorb(job, batch, block, frame_count, strip_of, edit scratch, edit sums)
  }
}

pub fn Solver.finish(self, job: Job, frame_count: Size, edit scratch: [u8], edit sums: [u8]) {
  match self {
    :direct => {}
    :transforms(folder) => folder.finish(job, frame_count, edit scratch, edit sums)
  }
}
