// Runs a job a piece at a time, so that its working memory doesn't grow with the shards.

import parallel
import ./budget { Layout }
import ./crew { Crew }
import ./frames { Kind, Sizes }
import ./job { Batch, Job }
import ./plan { Plan, Resources }
import ./solver { Solver }

// Returns the targets' shards, in order, or none if a source shows itself to be damaged. `shard_at`
// gives the shard at a source's position.
pub fn solve(
  job: Job,
  sizes: Sizes,
  resources: Resources,
  shard_at: pure fn(Int) -> [u8],
) -> List<List<u8>>? {
  proved require job.targets.size() == 0
    or plan.has_room(resources.memory, resources.method, job.targets.size())

  claim if result is some(made) { made.size == job.targets.size() }

  var shards = List.filled(job.targets.size(), List<u8>())
  frame_count = frames.count_in(sizes.full)
  if frame_count == 0 or shards.is_empty() { return shards }

  Plan { method, layout } = plan.choose(job, frame_count, resources, is_streamed: false)
  var workers = Crew(Solver(job, method), layout)
  var scratch = List<u8>.filled(layout.scratch_bytes(), 0)
  share_size = shards.size.ceil_div(layout.workers)
  for first in 0..frame_count by layout.piece {
    piece = piece_at(first, layout, sizes)
    if not solve_piece(job, piece, edit workers, edit scratch, shard_at) { return none }
    parallel.each_index(shards.size.ceil_div(share_size), share => {
      for offset, edit shard in shards.chunk_up_to(share, share_size) {
        index = share * share_size + offset
        if first == 0 { shard.reserve_exact(job.target_size(index, sizes)) }

        // Growing by a piece at a time brings each byte into the cache only once.
        shard.grow_by(job.target_size(index, piece.sizes), 0)
        workers.write(job, index, edit frames.skip(edit shard, job.target_kind(index), first))
      }
    })
  }

  shards
}

// Leaves a piece of the targets with the workers. Returns false if one is data that can't exist.
pub fn solve_piece(
  job: Job,
  piece: Piece,
  edit workers: Crew,
  edit scratch: [u8],
  shard_at: pure fn(Int) -> [u8],
) -> Bool {
  workers.start_piece(piece.sizes)
  workers.absorb(
    job,
    Batch { start: 0, end: job.sources.end() },
    source => frames.skip(shard_at(source), job.kind(source), piece.first),
    edit scratch,
  )
  workers.finish(job, edit scratch)
}

// Reads the sources and writes the targets a piece at a time, each from its start to its end. The
// closures are given a position and an offset in that shard, and never an empty piece. Stops and
// returns false if a source shows itself to be damaged.
//
// Only a batch of the sources is held at once, which leaves room for long pieces, and so few reads.
pub fn stream<E>(
  job: Job,
  sizes: Sizes,
  resources: Resources,
  fetch: fn(Int, Int, edit [u8]) fails E,
  deliver: fn(Int, Int, [u8]) fails E,
) -> Bool fails E {
  proved require job.targets.size() == 0
    or plan.has_room(resources.memory, resources.method, job.targets.size())

  frame_count = frames.count_in(sizes.full)
  if frame_count == 0 or job.targets.size() == 0 { return true }

  Plan { method, layout } = plan.choose(job, frame_count, resources, is_streamed: true)
  var workers = Crew(Solver(job, method), layout)
  var scratch = List<u8>.filled(layout.scratch_bytes(), 0)
  for first in 0..frame_count by layout.piece {
    piece = piece_at(first, layout, sizes)
    workers.start_piece(piece.sizes)
    fetch_sources(job, piece, edit workers, edit scratch, fetch)
    if not workers.finish(job, edit scratch) { return false }
    deliver_targets(job, piece, workers, edit scratch, deliver)
  }

  true
}

// A piece starts at the frame `first`, so the pieces of a group make a group of shorter shards.
pub data Piece { first: Size, sizes: Sizes }

pub fn piece_at(first: Size, layout: Layout, sizes: Sizes) -> Piece {
  // It has every byte of a shard that's in its frames, and none past the shard's end.
  claim result.first == first
  claim result.sizes.last == bytes_in(sizes.last, :data, first, first + layout.piece)
  claim every kind: Kind {
    kind.shard_size(result.sizes.full)
      == bytes_in(kind.shard_size(sizes.full), kind, first, first + layout.piece)
  }

  frame = Kind.data.frame_size()
  full = min(layout.piece * frame, sizes.full - first * frame)
  Piece { first, sizes: Sizes { ..sizes, full, last: (sizes.last - first * frame).clamp(0, full) } }
}

// How much of a shard of this size is in the frames `first..end`.
spec fn bytes_in(size: Int, kind: Kind, first: Int, end: Int) -> Int {
  min(size, end * kind.frame_size()) - min(size, first * kind.frame_size())
}

// Has the workers absorb a piece of every source.
pub fn fetch_sources<E>(
  job: Job,
  piece: Piece,
  edit workers: Crew,
  edit scratch: [u8],
  fetch: fn(Int, Int, edit [u8]) fails E,
) fails E {
  layout = workers.layout
  (slot, held) = (layout.slot_bytes(), layout.batch_bytes())
  for start in 0..job.sources.end() by layout.needs.block {
    batch = Batch { start, end: min(start + layout.needs.block, job.sources.end()) }
    for source in job.sources_in(batch) {
      edit input = scratch.chunk(source - start, slot)[..piece.sizes.at(source)]
      if input.is_empty() { continue }
      fetch(source, piece.first * job.kind(source).frame_size(), edit input)
    }

    scratch.edit_split(held, (edit inputs, edit rest) => {
      workers.absorb(
        job,
        batch,
        source => inputs[(source - start) * slot..][..piece.sizes.at(source)],
        edit rest,
      )
    })
  }
}

fn deliver_targets<E>(
  job: Job,
  piece: Piece,
  workers: Crew,
  edit scratch: [u8],
  deliver: fn(Int, Int, [u8]) fails E,
) fails E {
  layout = workers.layout
  slot = layout.slot_bytes()
  for first in 0..job.targets.size() by scratch.size / slot {
    count = min(scratch.size / slot, job.targets.size() - first)
    scratch[..count * slot].parallel_chunks(
      count.ceil_div(layout.workers) * slot,
      (at, edit share) => {
        for offset in 0..share.size / slot {
          index = first + at / slot + offset
          size = job.target_size(index, piece.sizes)
          workers.write(job, index, edit share.chunk(offset, slot)[..size])
        }
      },
    )

    for index in first..first + count {
      kind = job.target_kind(index)
      output = scratch.chunk(index - first, slot)[..job.target_size(index, piece.sizes)]
      if output.is_empty() { continue }
      deliver(job.targets.members[index], piece.first * kind.frame_size(), output)
    }
  }
}
