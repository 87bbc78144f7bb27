// Runs a job one strip at a time, so that its memory doesn't grow with the shards. A strip is the
// same few frames of every shard. In each round, a crew of workers solves strips that lie side by
// side, and then their sums are packed into the targets.

import ./budget { Layout }
import ./frames
import ./job { Job }
import ./lanes { Factor, Vector }
import ./plan { Method }
import ./solver { Solver }

// What a call may use. `memory` doesn't include the job's tables.
pub data Resources { memory: Int, threads: Int, method: Method? }

// The sources don't lie on one polynomial with words for data, so one of them is damaged.
pub data Impossible {}

// `first` and `count` are the frames that it solved in the latest round.
type Worker { scratch: List<Vector>, sums: List<Vector>, first: Int = 0, count: Int = 0 }

type Crew { solver: Solver, layout: Layout, workers: List<Worker> }

// Returns the targets' shards, in order. `shard_at` gives the shard at a source's position.
pub fn solve(
  job: Job,
  data_size: Size,
  resources: Resources,
  shard_at: pure fn(Int) -> [u8],
) -> List<List<u8>> fails Impossible {
  var shards = List.filled(job.targets.size(), List<u8>())
  frame_count = frames.count_in(data_size)
  if frame_count == 0 or shards.is_empty() { return shards }

  var crew = Crew(job, frame_count, resources)
  for first in 0..frame_count by crew.frames_per_round() {
    crew.solve_round(job, first, frame_count, shard_at)
    shards.parallel_chunks(crew.share_of(shards.size), (start, edit share) => {
      for offset in 0..share.size {
        index = start + offset
        size = job.kind(job.targets.members[index]).shard_size(data_size)
        if first == 0 { share[offset] = List<u8>.filled(size, 0) }
        crew.store(job, index, edit share[offset])
      }
    })
  }

  shards
}

fn Crew.new(job: Job, frame_count: Size, resources: Resources) -> Crew {
  solver = Solver(job, resources.method else plan.cheaper_method(job, frame_count * frames.vectors))
  rows = solver.scratch_rows() + job.targets.size()
  layout = budget.lay_out(resources.memory, rows, resources.threads, frame_count)
  width = layout.frames * frames.vectors
  workers = List.filled_by(layout.workers, _ => Worker {
    scratch: lanes.zeros(solver.scratch_rows() * width),
    sums: lanes.zeros(job.targets.size() * width),
  })

  Crew { solver, layout, workers }
}

fn Crew.frames_per_round(self) -> Int { @layout.workers * @layout.frames }

// How many targets each thread packs.
fn Crew.share_of(self, targets: Int) -> Int { targets.ceil_div(@layout.workers) }

// Solves a round's worth of frames from `first`, or those up to `end` if there are fewer.
fn Crew.solve_round(edit self, job: Job, first: Int, end: Int, shard_at: pure fn(Int) -> [u8]) {
  @workers.parallel_each((number, edit worker) => {
    start = first + number * @layout.frames
    worker.first = start
    worker.count = (end - start).clamp(0, @layout.frames)
    if worker.count == 0 { return }

    width = worker.count * frames.vectors
    @solver.solve(
      job,
      source => shard_at(source)[start * job.kind(source).frame_size()..],
      edit worker.scratch[..@solver.scratch_rows() * width],
      edit worker.sums[..job.targets.size() * width],
    )
  })
}

// Writes the latest round's frames of one target to their place in its shard.
fn Crew.store(self, job: Job, index: Int, edit shard: [u8]) fails Impossible {
  target = job.targets.members[index]
  kind = job.kind(target)
  weight = Factor(job.target_weight(target))
  for worker in @workers {
    if worker.count == 0 { return }
    sum = worker.sums.chunk(index, worker.count * frames.vectors)
    if not frames.store(sum, weight, kind, edit shard[worker.first * kind.frame_size()..]) {
      fail Impossible {}
    }
  }
}
