// Decides how a job is run. Nothing that's decided here changes its answer.

import ./folding
import ./job { Job }
import ./positions { Positions }

pub type Method = direct | transforms

// Work is counted in vector instructions, for each vector of a strip.
const load_work = 8
const term_work = 5
const level_work = 4   // for each row, in one level of a transform
const gather_work = 7  // for each row, to copy it or add it up before or after a transform

// This is for each position, at each level, to find the targets' locator. It's done once in a job.
const setup_work = 8

// Picks the method that should take less work, for shards of this many vectors.
pub fn cheaper_method(job: Job, vectors: Int) -> Method {
  setup = setup_work * job.sources.domain() * job.sources.domain().bit_width()
  if direct_work(job) <= transform_work(job) + setup / vectors { :direct } else { :transforms }
}

fn direct_work(job: Job) -> Int {
  job.sources.size() * (load_work + job.targets.size() * term_work)
}

fn transform_work(job: Job) -> Int {
  size = folding.block_size(job)
  fold_transforms = if job.sources.end() > size { 1 } else { 0 }
  transforms = blocks_with(job.sources, size) + fold_transforms + blocks_with(job.targets, size)
  row_work = size.trailing_zeros() * level_work + gather_work
  job.sources.size() * load_work + transforms * size * row_work
}

fn blocks_with(positions: Positions, size: Int) -> Int {
  var count = 0
  for start in 0..positions.end() by size { count += Int(positions.has_any(start, start + size)) }
  count
}
