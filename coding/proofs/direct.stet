// Lemmas that follow a block of sources through its rows and factors to the sums.

part of direct

// This is `terms`, once the sources are in rows.
spec fn row_terms(
  job: Job,
  sources: [u32],
  rows: [u8],
  frame_count: Int,
  at: Int,
  word: Int,
  end: Int,
) -> Int {
  if frame_count < 1 or not 1 <= end <= sources.size { return 0 }
  value = value_for(rows, (end - 1) * frame_count + at % frame_count, word)
  row_terms(job, sources, rows, frame_count, at, word, end - 1)
    + value * job.share(sources[end - 1], target_at(job, at / frame_count))
}

// The first `end` targets' sums have gained the rows' terms.
spec fn has_added_rows(
  job: Job,
  sources: [u32],
  rows: [u8],
  frame_count: Int,
  end: Int,
  before: [u8],
  after: [u8],
) -> Bool {
  holds(after, end * frame_count, (at, word) => {
    parity_at(before, at, word) + row_terms(job, sources, rows, frame_count, at, word, sources.size)
  })
}

// The first `end` sources' strips are in the rows.
spec fn is_loaded(
  job: Job,
  sources: [u32],
  strips: [[u8]],
  rows: [u8],
  frame_count: Int,
  end: Int,
) -> Bool {
  require end <= sources.size <= strips.size

  every i in 0..end {
    every frame in 0..frame_count {
      every word in 0..frames.words {
        element = job.kind(sources[i]).element_at(strips[i], frame, word)
        congruent(lane_for(rows, i * frame_count + frame, word), element)
      }
    }
  }
}

proof fn target_is_added(
  job: Job,
  sources: [u32],
  rows: [u8],
  frame_count: Int,
  factors: [Factor],
  index: Int,
  start: [u8],
  before: [u8],
  after: [u8],
) {
  spec from = index * frame_count * largest_frame
  spec to = from + frame_count * largest_frame

  require frame_count >= 1, index >= 0, factors.size == sources.size
  require to <= start.size, before.size == start.size, after.size == start.size
  require every i, source in sources {
    congruent(factors[i].value(), job.share(source, target_at(job, index)))
  }

  require every at in from..to { before[at] == start[at] }
  require every at in 0..from { after[at] == before[at] }
  require has_added_rows(job, sources, rows, frame_count, index, start, before)
  require holds(after[from..to], frame_count, (frame, word) => {
    parity_at(before[from..to], frame, word)
      + packing.combination(rows, frame_count, factors, frame, word, factors.size)
  })

  claim has_added_rows(job, sources, rows, frame_count, index + 1, start, after)

  prove every frame in 0..frame_count {
    every word in 0..frames.words {
      congruent(
        packing.combination(rows, frame_count, factors, frame, word, factors.size),
        row_terms(job, sources, rows, frame_count, index * frame_count + frame, word, sources.size),
      )
    }
  } by {
    factors_are_shares(job, sources, rows, frame_count, factors, index, frame, word, sources.size)
  }

  frames.holds_more(before, after, index * frame_count, frame_count, (at, word) => {
    parity_at(start, at, word) + row_terms(job, sources, rows, frame_count, at, word, sources.size)
  })
}

proof fn factors_are_shares(
  job: Job,
  sources: [u32],
  rows: [u8],
  frame_count: Int,
  factors: [Factor],
  index: Int,
  frame: Int,
  word: Int,
  end: Int,
) {
  require 0 <= frame < frame_count, index >= 0, factors.size == sources.size, end <= sources.size
  require every i, source in sources {
    congruent(factors[i].value(), job.share(source, target_at(job, index)))
  }

  claim congruent(
    packing.combination(rows, frame_count, factors, frame, word, end),
    row_terms(job, sources, rows, frame_count, index * frame_count + frame, word, end),
  )

  if end > 0 {
    factors_are_shares(job, sources, rows, frame_count, factors, index, frame, word, end - 1)
  }
}

proof fn rows_give_terms(
  job: Job,
  sources: [u32],
  strips: [[u8]],
  rows: [u8],
  frame_count: Int,
  at: Int,
  word: Int,
  end: Int,
) {
  require frame_count >= 1, at >= 0, 0 <= word < frames.words, end <= sources.size <= strips.size
  require is_loaded(job, sources, strips, rows, frame_count, sources.size)
  claim congruent(
    row_terms(job, sources, rows, frame_count, at, word, end),
    terms(job, sources, strips, frame_count, at, word, end),
  )

  if end > 0 {
    rows_give_terms(job, sources, strips, rows, frame_count, at, word, end - 1)
    share = job.share(sources[end - 1], target_at(job, at / frame_count))
    element = job.kind(sources[end - 1]).element_at(strips[end - 1], at % frame_count, word)
    value = value_for(rows, (end - 1) * frame_count + at % frame_count, word)
    field.congruent_products(value, element - packing.word_bias, share, share)
  }
}
