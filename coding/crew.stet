// Workers that solve a job a piece at a time. A piece is the same run of frames in every shard.
// Each worker has a span of those frames, and goes through it in strips.

import parallel
import ./budget { Layout }
import ./frames { Sizes, largest_frame }
import ./job { Batch, Job }
import ./packing
import ./solver { Solver }

// `sums` has each worker's strips in turn, and a strip has all its frames of each sum in turn.
// `sizes` says how much of each data shard the current piece has. Each worker leaves its part of
// the answer to `finish` or `compare` in `answers`, since a parallel loop that could fail would
// allocate each time.
pub type Crew {
  solver: Solver,
  pub readonly layout: Layout,
  sums: List<u8>,
  answers: List<Bool>,
  sizes: Sizes = Sizes { count: 0, full: 0, last: 0 },
}

pub fn Crew.new(take solver: Solver, layout: Layout) -> Crew {
  Crew {
    solver,
    layout,
    sums: List<u8>.filled(layout.workers * layout.sum_bytes(), 0),
    answers: List.filled(layout.workers, true),
  }
}

// Catches up with a job that has been retargeted.
pub fn Crew.follow(edit self, job: Job) { @solver.follow(job) }

pub fn Crew.start_piece(edit self, sizes: Sizes) { @sizes = sizes }

// `first` is a frame of the piece, and `start..end` is where the strip is among its worker's sums.
data Strip { first: Size, frame_count: Size, start: Size, end: Size }

inline fn each_strip<E>(layout: Layout, data_size: Size, worker: Int, visit: fn(Strip) fails E)
    fails E {
  frame_count = frames.count_in(data_size)
  (from, to) = (frame_count * worker / layout.workers, frame_count * (worker + 1) / layout.workers)
  size = layout.needs.sums * largest_frame
  for first in from..to by layout.strip {
    last = min(first + layout.strip, to)
    visit(Strip {
      first,
      frame_count: last - first,
      start: (first - from) * size,
      end: (last - from) * size,
    })
  }
}

// Adds a batch of sources to the sums, which begin anew with the batch at position 0. `piece_of`
// gives the bytes of the source at a position, from the start of the piece.
pub fn Crew.absorb(
  edit self,
  job: Job,
  batch: Batch,
  piece_of: pure fn(Int) -> [u8],
  edit scratch: [u8],
) {
  edit sums = @sums[..]
  (scratch_size, sum_size) = (@layout.absorb_bytes(), @layout.sum_bytes())
  parallel.each_index(@layout.workers, worker => {
    edit own_scratch = scratch.chunk(worker, scratch_size)
    edit own_sums = sums.chunk(worker, sum_size)
    each_strip(@layout, @sizes.full, worker, strip => {
      edit strip_sums = own_sums[strip.start..strip.end]
      @solver.absorb(
        job,
        batch,
        @layout.needs.block,
        strip.frame_count,
        source => frames.skip(piece_of(source), job.kind(source), strip.first),
        edit own_scratch,
        edit strip_sums,
      )
    })
  })
}

// Works out the targets, once every source has been absorbed. Returns false if one of them is data
// that can't exist, which means that a source is damaged.
pub fn Crew.finish(edit self, job: Job, edit scratch: [u8]) -> Bool {
  edit sums = @sums[..]
  edit answers = @answers[..]
  (scratch_size, sum_size) = (@layout.finish_bytes(), @layout.sum_bytes())
  parallel.each_index(@layout.workers, worker => {
    edit own_scratch = scratch.chunk(worker, scratch_size)
    edit own_sums = sums.chunk(worker, sum_size)
    var all_fit = true
    each_strip(@layout, @sizes.full, worker, strip => {
      edit strip_sums = own_sums[strip.start..strip.end]
      @solver.finish(job, strip.frame_count, edit own_scratch, edit strip_sums)
      for index in 0..job.data_targets() {
        sum = strip_sums.chunk(index, strip.frame_count * largest_frame)
        left = max(0, job.target_size(index, @sizes) - strip.first * 2 * frames.words)
        if not packing.can_be_data(sum, left) { all_fit = false }
      }
    })

    answers[worker] = all_fit
  })

  not @answers.has(false)
}

// Each target's piece is far from the last one's, where the processor can't guess that it'll be
// wanted. So `compare` asks the cache for it this many targets early, which gives it time to
// arrive. The number only affects speed.
const compare_lookahead = 4

// Takes the stored piece of each target from `start` to `end` off its finished sum, unless it's
// bad. Returns whether they all had the same elements. Those targets have to be parity, and
// `piece_of` gives the bytes of the one with an index, from the start of the piece.
pub fn Crew.compare(
  edit self,
  job: Job,
  start: Size,
  end: Size,
  is_bad: [Bool],
  piece_of: pure fn(Int) -> [u8],
) -> Bool {
  edit sums = @sums[..]
  edit answers = @answers[..]
  (targets, sum_size) = (job.targets.members[..end], @layout.sum_bytes())
  parallel.each_index(@layout.workers, worker => {
    edit own_sums = sums.chunk(worker, sum_size)
    var all_match = true
    each_strip(@layout, @sizes.full, worker, strip => {
      (at, size) = (strip.first * largest_frame, strip.frame_count * largest_frame)
      for index in start..end {
        if is_bad[targets[index]] { continue }
        ahead = index + compare_lookahead
        if targets.get(ahead) is some(later) and not is_bad[later] {
          frames.prefetch(piece_of(ahead), at, strip.frame_count)
        }

        edit sum = own_sums[strip.start..].chunk(index, size)
        if not packing.take_off(edit sum, piece_of(index)[at..]) { all_match = false }
      }
    })

    answers[worker] = all_match
  })

  not @answers.has(false)
}

// Visits each frame of the piece. `visit` is given the sums from that frame of the first target,
// and how far it is from one target's to the next.
pub fn Crew.each_frame<E>(self, visit: fn([u8], Size) fails E) fails E {
  for worker in 0..@layout.workers {
    own_sums = @sums.chunk(worker, @layout.sum_bytes())
    each_strip(@layout, @sizes.full, worker, strip => {
      for frame in 0..strip.frame_count {
        visit(own_sums[strip.start + frame * largest_frame..], strip.frame_count * largest_frame)
      }
    })
  }
}

// Writes the finished piece of one target to the start of `bytes`.
pub simd fn Crew.write(self, job: Job, index: Int, edit bytes: [u8]) {
  kind = job.target_kind(index)
  for worker in 0..@layout.workers {
    own_sums = @sums.chunk(worker, @layout.sum_bytes())
    each_strip(@layout, @sizes.full, worker, strip => {
      sum = own_sums[strip.start..].chunk(index, strip.frame_count * largest_frame)
      packing.write(sum, kind, edit frames.skip(edit bytes, kind, strip.first))
    })
  }
}
