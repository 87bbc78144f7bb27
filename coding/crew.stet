// Workers that solve a job's strips, a round at a time. A strip is the same few frames of every
// shard, and the strips of a round lie side by side.

import ./budget { Layout }
import ./frames
import ./job { Job }
import ./lanes { Factor, Vector }
import ./solver { Solver }

// `first` and `count` are the frames that it solved in the latest round.
type Worker { scratch: List<Vector>, sums: List<Vector>, first: Int = 0, count: Int = 0 }

pub type Crew { solver: Solver, layout: Layout, workers: List<Worker> }

pub fn Crew.new(job: Job, take solver: Solver, layout: Layout) -> Crew {
  width = layout.frames * frames.vectors
  workers = List.filled_by(layout.workers, _ => Worker {
    scratch: lanes.zeros(solver.scratch_rows() * width),
    sums: lanes.zeros(job.targets.size() * width),
  })

  Crew { solver, layout, workers }
}

// Solves a round's worth of frames from `first`, or those up to `end` if there are fewer.
pub fn Crew.solve_round(edit self, job: Job, first: Int, end: Int, shard_at: pure fn(Int) -> [u8]) {
  @workers.parallel_each((number, edit worker) => {
    start = first + number * @layout.frames
    worker.first = start
    worker.count = (end - start).clamp(0, @layout.frames)
    if worker.count == 0 { return }

    width = worker.count * frames.vectors
    @solver.solve(
      job,
      source => shard_at(source)[start * job.kind(source).frame_size()..],
      edit worker.scratch[..@solver.scratch_rows() * width],
      edit worker.sums[..job.targets.size() * width],
    )
  })
}

// Writes the latest round's frames of one target to their place in its shard. Returns false if they
// stand for data that can't exist.
pub fn Crew.store(self, job: Job, index: Int, edit shard: [u8]) -> Bool {
  target = job.targets.members[index]
  kind = job.kind(target)
  weight = Factor(job.target_weight(target))
  for worker in @workers {
    if worker.count == 0 { break }
    sum = worker.sums.chunk(index, worker.count * frames.vectors)
    edit strip = shard[worker.first * kind.frame_size()..]
    if not frames.store(sum, weight, kind, edit strip) { return false }
  }

  true
}
