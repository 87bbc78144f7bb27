// Runs a job in strips, so that its working memory doesn't grow with the shards.
//
// A target can come out as data that can't exist, which means that a source is damaged. Each thread
// that packs a share of the targets has a flag for that, since a parallel loop that could fail
// would allocate in every round.

import parallel
import ./budget
import ./crew { Crew }
import ./frames { Kind }
import ./job { Job }
import ./plan { Method }
import ./solver { Solver }

// What a call may use. `memory` doesn't include the job's tables.
pub data Resources { memory: Int, threads: Int, method: Method? }

// Returns the targets' shards, in order, or none if a source shows itself to be damaged. `shard_at`
// gives the shard at a source's position.
pub fn solve(
  job: Job,
  data_size: Size,
  resources: Resources,
  shard_at: pure fn(Int) -> [u8],
) -> List<List<u8>>? {
  var shards = List.filled(job.targets.size(), List<u8>())
  frame_count = frames.count_in(data_size)
  if frame_count == 0 or shards.is_empty() { return shards }

  chosen = pick_solver(job, frame_count, resources.method)
  layout = budget.lay_out(resources.memory, chosen.rows(job), resources.threads, frame_count)
  share_size = shards.size.ceil_div(layout.workers)
  var workers = Crew(job, chosen, layout), fits = List.filled(layout.workers, true)
  for first in 0..frame_count by layout.round_frames() {
    workers.solve_round(job, first, frame_count, shard_at)
    parallel.each_index(shards.size.ceil_div(share_size), share => {
      for offset, edit shard in shards.chunk_up_to(share, share_size) {
        index = share * share_size + offset
        if first == 0 {
          shard = List<u8>.filled(job.target_size(index, data_size), 0)
        }

        if not workers.store(job, index, edit shard) { fits[share] = false }
      }
    })

    if fits.has(false) { return none }
  }

  shards
}

// Reads the sources and writes the targets a piece at a time, each from its start to its end. The
// closures are given a position and an offset in that shard. Stops and returns false if a source
// shows itself to be damaged.
pub fn stream<E>(
  job: Job,
  data_size: Size,
  resources: Resources,
  fetch: fn(Int, Int, edit [u8]) fails E,
  deliver: fn(Int, Int, [u8]) fails E,
) -> Bool fails E {
  frame_count = frames.count_in(data_size)
  if frame_count == 0 or job.targets.size() == 0 { return true }

  // A piece starts at a frame, so the pieces of a group make a group of shorter shards.
  var pieces = Pieces(job, frame_count, resources)
  data_frame = Kind.data.frame_size()
  for first in 0..frame_count by pieces.frames {
    size = min(pieces.frames * data_frame, data_size - first * data_frame)
    for index, source in job.sources.members {
      kind = job.kind(source)
      edit input = pieces.inputs.chunk(index, pieces.slot)[..kind.shard_size(size)]
      fetch(source, first * kind.frame_size(), edit input)
    }

    if not pieces.solve(job, size) { return false }

    for index, target in job.targets.members {
      output = pieces.outputs.chunk(index, pieces.slot)[..job.target_size(index, size)]
      deliver(target, first * job.kind(target).frame_size(), output)
    }
  }

  true
}

// `inputs` has a slot for each source, and `outputs` for each target. A slot holds `frames` frames.
type Pieces {
  frames: Int,
  slot: Int,
  inputs: List<u8>,
  outputs: List<u8>,
  layout: budget.Layout,
  workers: Crew,
  fits: List<Bool>,
}

fn Pieces.new(job: Job, frame_count: Size, resources: Resources) -> Pieces {
  chosen = pick_solver(job, frame_count, resources.method)
  shards = job.sources.size() + job.targets.size()
  (layout, piece_frames) = budget.lay_out_stream(
    resources.memory,
    chosen.rows(job),
    shards,
    resources.threads,
    frame_count,
  )
  slot = piece_frames * frames.largest_frame
  Pieces {
    frames: piece_frames,
    slot,
    inputs: List<u8>.filled(job.sources.size() * slot, 0),
    outputs: List<u8>.filled(job.targets.size() * slot, 0),
    layout,
    workers: Crew(job, chosen, layout),
    fits: List.filled(layout.workers, true),
  }
}

// Works out the outputs from the inputs, for a piece that has this many bytes of each data shard.
fn Pieces.solve(edit self, job: Job, data_size: Size) -> Bool {
  share_size = job.targets.size().ceil_div(@layout.workers)
  share_bytes = share_size * @slot
  frame_count = frames.count_in(data_size)
  for first in 0..frame_count by @layout.round_frames() {
    @workers.solve_round(job, first, frame_count, source => {
      @inputs.chunk(job.sources.rank(source), @slot)[..job.kind(source).shard_size(data_size)]
    })

    edit outputs = @outputs[..]
    edit fits = @fits[..]
    parallel.each_index(outputs.size.ceil_div(share_bytes), share => {
      edit slots = outputs.chunk_up_to(share, share_bytes)
      for offset in 0..slots.size / @slot {
        index = share * share_size + offset
        edit output = slots.chunk(offset, @slot)[..job.target_size(index, data_size)]
        if not @workers.store(job, index, edit output) { fits[share] = false }
      }
    })
  }

  not @fits.has(false)
}

fn pick_solver(job: Job, frame_count: Size, method: Method?) -> Solver {
  Solver(job, method else plan.cheaper_method(job, frame_count * frames.vectors))
}
