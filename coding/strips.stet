// Runs a job one strip at a time. A strip is the same few frames of every shard.

import ./frames
import ./job { Job }
import ./lanes { Factor, Vector }
import ./plan { Method }
import ./solver { Solver }

const frames_per_strip = 16

// The sources don't lie on one polynomial with words for data, so one of them is damaged.
pub data Impossible {}

// Returns the targets' shards, in order. `shard_at` gives the shard at a source's position.
pub fn solve(
  job: Job,
  data_size: Size,
  method: Method?,
  shard_at: pure fn(Int) -> [u8],
) -> List<List<u8>> fails Impossible {
  var shards = job.targets.members.map(target => {
    List<u8>.filled(job.kind(target).shard_size(data_size), 0)
  })

  frame_count = frames.count_in(data_size)
  if frame_count == 0 or shards.is_empty() { return shards }

  chosen = Solver(job, method else plan.cheaper_method(job, frame_count * frames.vectors))
  for first in 0..frame_count by frames_per_strip {
    width = min(frames_per_strip, frame_count - first) * frames.vectors
    var scratch = List<Vector>.filled(width * chosen.scratch_rows(), [F32(0); lanes.count])
    var sums = List<Vector>.filled(width * shards.size, [F32(0); lanes.count])
    chosen.solve(
      job,
      source => shard_at(source)[first * job.kind(source).frame_size()..],
      edit scratch,
      edit sums,
    )
    for index, target in job.targets.members {
      kind = job.kind(target)
      edit strip = shards[index][first * kind.frame_size()..]
      weight = Factor(job.target_weight(target))
      if not frames.store(sums.chunk(index, width), weight, kind, edit strip) { fail Impossible {} }
    }
  }

  shards
}
