// Works out a job's targets term by term. That's the quicker way if it has few sources or targets.

import ./field
import ./frames
import ./job { Batch, Job }
import ./packing { row_bytes }
import ./vectors { Factor }

pub const largest_block = 16

// Adds a batch's terms to the targets' sums, for a strip of this many frames. It takes the sources
// `block` at a time, and `rows` needs room for that many.
pub simd fn absorb(
  job: Job,
  batch: Batch,
  block: Size,
  frame_count: Size,
  strip_of: pure fn(Int) -> [u8],
  edit rows: [u8],
  edit sums: [u8],
) {
  require 1 <= block <= largest_block

  if batch.start == 0 { packing.clear(edit sums) }
  width = frame_count * row_bytes
  end = job.sources.rank(batch.end)
  for first in job.sources.rank(batch.start)..end by block {
    sources = job.sources.members[first..min(first + block, end)]
    var weights = [u32(0); largest_block], factors = [Factor(0); largest_block]
    for i, source in sources {
      job.load(source, batch, strip_of, edit rows.chunk(i, width))
      weights[i] = job.source_weight(source)
    }

    for index, target in job.targets.members {
      (point, weight) = (field.point(target), job.target_weight(target))
      for i, source in sources {
        distance = field.subtract(point, field.point(source))
        factors[i] = Factor(field.divide(field.multiply(weights[i], weight), distance))
      }

      edit sum = sums.chunk(index, frame_count * frames.largest_frame)
      packing.add_multiples(edit sum, rows, factors[..sources.size])
    }
  }
}
