// Works out a job's targets term by term. That's the quicker way if it has few sources or targets.

part proofs/direct

import ./field { congruent }
import ./frames { holds, largest_frame, parity_at }
import ./job { Batch, Job }
import ./packing { lane_for, row_bytes, value_for }
import ./vectors { Factor }

pub const largest_block = 16

// Adds a batch's terms to the targets' sums, for a strip of this many frames. It takes the sources
// `block` at a time, and `rows` needs room for that many.
pub fn absorb(
  job: Job,
  batch: Batch,
  block: Size,
  frame_count: Size,
  strip_of: pure fn(Int) -> [u8],
  edit rows: [u8],
  edit sums: [u8],
) {
  require 1 <= block <= largest_block

  if batch.start == 0 { packing.clear(edit sums) }
  for sources in job.sources_in(batch).chunks(block) {
    var strips = [strip_of(sources[0]); largest_block], later = copy strips
    for i, source in sources {
      strips[i] = strip_of(source)
      later[i] = strip_of(job.upcoming(source, batch) else source)
    }

    add_sources(job, sources, strips, later, frame_count, edit rows, edit sums)
  }
}

// Each source has a strip, and another in `later` to ask the cache for.
simd fn add_sources(
  job: Job,
  sources: [u32],
  strips: [[u8]; largest_block],
  later: [[u8]; largest_block],
  frame_count: Size,
  edit rows: [u8],
  edit sums: [u8],
) {
  require sources.size <= largest_block, frame_count >= 1

  // Each sum gains just what the job's formula says, and is left in the format of parity.
  claim holds(sums, job.targets.size() * frame_count, (at, word) => {
    parity_at(old sums, at, word) + terms(job, sources, strips, frame_count, at, word, sources.size)
  })

  for i, source in sources {
    invariant is_loaded(job, sources, strips, rows, frame_count, i)

    frames.prefetch(later[i], 0, frame_count)
    packing.unpack(strips[i], job.kind(source), edit rows.chunk(i, frame_count * row_bytes))
  }

  add_rows(job, sources, frame_count, rows, edit sums)
  prove every at in 0..job.targets.size() * frame_count {
    every word in 0..frames.words {
      congruent(
        row_terms(job, sources, rows, frame_count, at, word, sources.size),
        terms(job, sources, strips, frame_count, at, word, sources.size),
      )
    }
  } by {
    rows_give_terms(job, sources, strips, rows, frame_count, at, word, sources.size)
  }
}

// What the first `end` sources add to a word of the frame `at` of the sums, which have each
// target's frames in turn.
spec fn terms(
  job: Job,
  sources: [u32],
  strips: [[u8]],
  frame_count: Int,
  at: Int,
  word: Int,
  end: Int,
) -> Int {
  if frame_count < 1 or not 1 <= end <= min(sources.size, strips.size) { return 0 }
  element = job.kind(sources[end - 1]).element_at(strips[end - 1], at % frame_count, word)
  terms(job, sources, strips, frame_count, at, word, end - 1)
    + job.term(sources[end - 1], target_at(job, at / frame_count), element)
}

spec fn target_at(job: Job, index: Int) -> Int { job.targets.members.get(index) else 0 }

inline fn add_rows(job: Job, sources: [u32], frame_count: Size, rows: [u8], edit sums: [u8]) {
  require sources.size <= largest_block, frame_count >= 1
  claim has_added_rows(job, sources, rows, frame_count, job.targets.size(), old sums, sums)

  var weights = [u32(0); largest_block], factors = [Factor(0); largest_block]
  for i, source in sources { weights[i] = job.source_weight(source) }
  for index, target in job.targets.members {
    invariant every at in index * frame_count * largest_frame..sums.size {
      sums[at] == (old sums)[at]
    }

    invariant has_added_rows(job, sources, rows, frame_count, index, old sums, sums)

    find_shares(job, sources, weights, target, edit factors)
    spec before = sums
    packing.add_multiples(
      edit sums.chunk(index, frame_count * largest_frame),
      rows,
      factors[..sources.size],
    )
    proof target_is_added(
      job,
      sources,
      rows,
      frame_count,
      factors[..sources.size],
      index,
      old sums,
      before,
      sums,
    )
  }
}

inline fn find_shares(
  job: Job,
  sources: [u32],
  weights: [u32; largest_block],
  target: Int,
  edit factors: [Factor; largest_block],
) {
  require sources.size <= largest_block
  proved require every i, source in sources { weights[i] == job.weight_from(source) }
  claim every i, source in sources { congruent(factors[i].value(), job.share(source, target)) }

  (point, weight) = (field.point(target), job.target_weight(target))
  for i, source in sources {
    invariant every done in 0..i {
      congruent(factors[done].value(), job.share(sources[done], target))
    }

    distance = field.subtract(point, field.point(source))
    prove distance == (field.point_at(target) - field.point_at(source)).floor_mod(field.prime)
    factors[i] = Factor(field.divide(field.multiply(weights[i], weight), distance))
  }
}
