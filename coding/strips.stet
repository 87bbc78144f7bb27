// Runs a job a piece at a time, so that its working memory doesn't grow with the shards.

import parallel
import ./budget { Layout }
import ./crew { Crew }
import ./frames { Kind, Sizes }
import ./job { Batch, Job }
import ./plan { Plan, Resources }
import ./solver { Solver }

// Returns the targets' shards, in order, or none if a source shows itself to be damaged. `shard_at`
// gives the shard at a source's position.
pub fn solve(
  take job: Job,
  sizes: Sizes,
  resources: Resources,
  shard_at: pure fn(Int) -> [u8],
) -> List<List<u8>>? {
  proved require job.targets.size() == 0
    or plan.has_room(resources.memory, resources.method, job.targets.size())

  claim if result is some(made) { made.size == job.targets.size() }

  var shards = List.filled(job.targets.size(), List<u8>())
  if sizes.full == 0 or shards.is_empty() { return shards }

  var run = Run(job, sizes, resources, is_streamed: false)
  for step in 0..run.piece_count() {
    piece = run.piece(step)
    if not run.solve(piece, shard_at) { return none }
    run.append_targets(piece, edit shards)
  }

  shards
}

// Reads the sources and writes the targets a piece at a time, each from its start to its end. The
// closures are given a position and an offset in that shard, and never an empty piece. Stops and
// returns false if a source shows itself to be damaged.
//
// Only a batch of the sources is held at once, which leaves room for long pieces, and so few reads.
pub fn stream<E>(
  take job: Job,
  sizes: Sizes,
  resources: Resources,
  fetch: fn(Int, Int, edit [u8]) fails E,
  deliver: fn(Int, Int, [u8]) fails E,
) -> Bool fails E {
  proved require job.targets.size() == 0
    or plan.has_room(resources.memory, resources.method, job.targets.size())

  if sizes.full == 0 or job.targets.size() == 0 { return true }

  var run = Run(job, sizes, resources, is_streamed: true)
  for step in 0..run.piece_count() {
    piece = run.piece(step)
    if not run.fetch_and_solve(piece, fetch) { return false }
    run.deliver_targets(piece, deliver)
  }

  true
}

// A job that's under way, with all the memory that its plan allows. The crew works in `scratch`,
// which a stream also cuts into slots, each for a piece of one shard.
pub type Run {
  pub readonly job: Job,
  pub readonly sizes: Sizes,
  pub readonly crew: Crew,
  scratch: List<u8>,
}

pub fn Run.new(take job: Job, sizes: Sizes, resources: Resources, is_streamed: Bool) -> Run {
  proved require job.targets.size() >= 1
  proved require plan.has_room(resources.memory, resources.method, job.targets.size())

  // A plan needs a frame, even if the shards are empty.
  frame_count = max(1, frames.count_in(sizes.full))
  Plan { method, layout } = plan.choose(job, frame_count, resources, is_streamed)
  crew = Crew(Solver(job, method), layout)
  Run { job, sizes, crew, scratch: List<u8>.filled(layout.scratch_bytes(), 0) }
}

// Picks as many other targets from the positions below `end`, and allocates nothing.
pub fn Run.retarget(edit self, end: Int, is_target: pure fn(Int) -> Bool) {
  @job.retarget(end, is_target)
  @crew.follow(@job)
}

// A piece starts at the frame `first`, so the pieces of a group make a group of shorter shards.
pub data Piece { first: Size, sizes: Sizes }

pub fn Run.piece_count(self) -> Size { frames.count_in(@sizes.full).ceil_div(@crew.layout.piece) }

pub fn Run.piece(self, step: Size) -> Piece {
  piece_at(step * @crew.layout.piece, @crew.layout, @sizes)
}

fn piece_at(first: Size, layout: Layout, sizes: Sizes) -> Piece {
  // It has every byte of a shard that's in its frames, and none past the shard's end.
  claim result.first == first
  claim result.sizes.last == bytes_in(sizes.last, :data, first, first + layout.piece)
  claim every kind: Kind {
    kind.shard_size(result.sizes.full)
      == bytes_in(kind.shard_size(sizes.full), kind, first, first + layout.piece)
  }

  frame = Kind.data.frame_size()
  full = min(layout.piece * frame, sizes.full - first * frame)
  Piece { first, sizes: Sizes { ..sizes, full, last: (sizes.last - first * frame).clamp(0, full) } }
}

// How much of a shard of this size is in the frames `first..end`.
spec fn bytes_in(size: Int, kind: Kind, first: Int, end: Int) -> Int {
  min(size, end * kind.frame_size()) - min(size, first * kind.frame_size())
}

// Leaves a piece of the targets with the crew. Returns false if one is data that can't exist.
pub fn Run.solve(edit self, piece: Piece, shard_at: pure fn(Int) -> [u8]) -> Bool {
  @crew.start_piece(piece.sizes)
  @crew.absorb(
    @job,
    Batch { start: 0, end: @job.sources.end() },
    source => frames.skip(shard_at(source), @job.kind(source), piece.first),
    edit @scratch,
  )
  @crew.finish(@job, edit @scratch)
}

// The same for a stream, whose sources are fetched a batch at a time.
pub fn Run.fetch_and_solve<E>(
  edit self,
  piece: Piece,
  fetch: fn(Int, Int, edit [u8]) fails E,
) -> Bool fails E {
  @crew.start_piece(piece.sizes)
  layout = @crew.layout
  (slot, held) = (layout.slot_bytes(), layout.batch_bytes())
  for start in 0..@job.sources.end() by layout.needs.block {
    batch = Batch { start, end: min(start + layout.needs.block, @job.sources.end()) }
    for source in @job.sources_in(batch) {
      edit input = @scratch.chunk(source - start, slot)[..piece.sizes.at(source)]
      if input.is_empty() { continue }
      fetch(source, piece.first * @job.kind(source).frame_size(), edit input)
    }

    @scratch.edit_split(held, (edit inputs, edit rest) => {
      @crew.absorb(
        @job,
        batch,
        source => inputs[(source - start) * slot..][..piece.sizes.at(source)],
        edit rest,
      )
    })
  }

  @crew.finish(@job, edit @scratch)
}

// Adds the solved piece to the end of each target's shard.
fn Run.append_targets(self, piece: Piece, edit shards: [List<u8>]) {
  share_size = shards.size.ceil_div(@crew.layout.workers)
  parallel.each_index(shards.size.ceil_div(share_size), share => {
    for offset, edit shard in shards.chunk_up_to(share, share_size) {
      index = share * share_size + offset
      if piece.first == 0 { shard.reserve_exact(@job.target_size(index, @sizes)) }

      // Growing by a piece at a time brings each byte into the cache only once.
      shard.grow_by(@job.target_size(index, piece.sizes), 0)
      @write_target(piece, index, edit shard)
    }
  })
}

// Writes the solved piece of one target to its place in that shard.
pub fn Run.write_target(self, piece: Piece, index: Int, edit shard: [u8]) {
  @crew.write(@job, index, edit frames.skip(edit shard, @job.target_kind(index), piece.first))
}

// How many targets a stream can hold a piece of at once.
pub fn Run.slot_count(self) -> Size { @scratch.size / @crew.layout.slot_bytes() }

fn Run.deliver_targets<E>(edit self, piece: Piece, deliver: fn(Int, Int, [u8]) fails E) fails E {
  (slot, slot_count) = (@crew.layout.slot_bytes(), @slot_count())
  for first in 0..@job.targets.size() by slot_count {
    count = min(slot_count, @job.targets.size() - first)
    @scratch[..count * slot].parallel_chunks(
      count.ceil_div(@crew.layout.workers) * slot,
      (at, edit share) => {
        for offset in 0..share.size / slot {
          index = first + at / slot + offset
          size = @job.target_size(index, piece.sizes)
          @crew.write(@job, index, edit share.chunk(offset, slot)[..size])
        }
      },
    )

    for index in first..first + count {
      kind = @job.target_kind(index)
      output = @scratch.chunk(index - first, slot)[..@job.target_size(index, piece.sizes)]
      if output.is_empty() { continue }
      deliver(@job.targets.members[index], piece.first * kind.frame_size(), output)
    }
  }
}

// Takes each target that isn't bad off the solved piece, and returns whether they all matched it.
pub fn Run.compare(
  edit self,
  piece: Piece,
  is_bad: [Bool],
  shard_at: pure fn(Int) -> [u8],
) -> Bool {
  @crew.compare(@job, 0, @job.targets.size(), is_bad, index => {
    shard_at(@job.targets.members[index])[piece.first * frames.largest_frame..]
  })
}

// Offers `fetch` a slot for each target from `start` to `end`, with room for a piece of parity.
pub fn Run.fetch_targets<E>(
  edit self,
  piece: Piece,
  start: Size,
  end: Size,
  fetch: fn(Int, Int, edit [u8]) fails E,
) fails E {
  (slot, size) = (@crew.layout.slot_bytes(), Kind.parity.shard_size(piece.sizes.full))
  for place, target in @job.targets.members[start..end] {
    fetch(target, piece.first * frames.largest_frame, edit @scratch.chunk(place, slot)[..size])
  }
}

// Like `compare`, for the targets that were just fetched.
pub fn Run.compare_fetched(
  edit self,
  piece: Piece,
  start: Size,
  end: Size,
  is_bad: [Bool],
) -> Bool {
  (slot, size) = (@crew.layout.slot_bytes(), Kind.parity.shard_size(piece.sizes.full))
  @crew.compare(@job, start, end, is_bad, index => @scratch.chunk(index - start, slot)[..size])
}
