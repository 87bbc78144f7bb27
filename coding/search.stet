// Finds a group's damaged shards, in one pass over it if there are none and at most three
// otherwise.
//
// A pass solves for every shard but the first trusted ones, and compares the trusted targets with
// what it made. If they match throughout, and the data that it made can exist, it has found a sound
// group that only differs in the bad shards. Nothing else ends a search well. Each word that
// doesn't match gives more suspects, and the next pass does without those.
//
// One damaged source makes every target differ, often at every word, and examining a word is slow.
// So the first pass leaves a frame at the first word that shows nothing new, which seldom misses
// anything. The second examines every word that still differs, so the third has nothing to find.

import arrays
import ./crew { Crew }
import ./frames
import ./job { Batch, Job }
import ./packing
import ./plan { Plan, Resources }
import ./positions { Positions }
import ./solver { Solver }
import ./strips { Piece }
import ./suspects { Suspects, TooMuchDamage }

const most_passes = 3

// Every pass uses the same memory, which is laid out as for a repair of as many shards as there's
// parity.
pub type Search {
  pub readonly suspects: Suspects,
  data_size: Size,
  job: Job,
  crew: Crew,
  scratch: List<u8>,
}

pub fn Search.new(
  take suspects: Suspects,
  data_size: Size,
  resources: Resources,
  is_streamed: Bool,
) -> Search {
  (total, end) = (suspects.is_bad.size, sources_end(suspects))
  targets = Positions(total, number => suspects.is_bad[number] or number >= end)
  job = Job(suspects.data_shards, targets, reach: total - suspects.spare + suspects.allowance)
  frame_count = max(1, frames.count_in(data_size))
  Plan { method, layout } = plan.choose(job, frame_count, resources, is_streamed)
  Search {
    crew: Crew(Solver(job, method), layout),
    scratch: List<u8>.filled(layout.scratch_bytes(), 0),
    suspects,
    data_size,
    job,
  }
}

// The sources are the trusted shards before this one.
fn sources_end(suspects: Suspects) -> Size {
  var end = 0, count = 0
  while count < suspects.data_shards {
    count += Int(not suspects.is_bad[end])
    end += 1
  }

  end
}

// Adds every damaged shard to the suspects. `shard_at` gives any shard that they trust.
pub fn find_damage(
  take suspects: Suspects,
  data_size: Size,
  resources: Resources,
  shard_at: pure fn(Int) -> [u8],
) -> Search fails TooMuchDamage {
  for number in suspects.data_shards..suspects.is_bad.size {
    if not suspects.is_bad[number] and not frames.has_least_shifts(shard_at(number)) {
      suspects.add(number)
    }
  }

  var search = Search(suspects, data_size, resources, is_streamed: false)
  search.run((edit own, piece) => own.compare(piece, shard_at))
  search
}

// Rebuilds each bad shard, once the search has ended well. The job's targets then include them all.
pub fn Search.rebuild(edit self, edit shards: [List<u8>?]) {
  if not @suspects.is_bad.has(true) { return }
  for number, is_bad in @suspects.is_bad {
    size = @job.kind(number).shard_size(@data_size)
    if is_bad and shards[number]?.size != size { shards[number] = List<u8>.filled(size, 0) }
  }

  layout = @crew.layout
  for first in 0..frames.count_in(@data_size) by layout.piece {
    piece = strips.piece_at(first, layout, @data_size)
    fits = strips.solve_piece(@job, piece, edit @crew, edit @scratch, number => {
      shards[number] else panic("a source is lost")
    })

    if not fits { panic("the search made the same data") }
    for index, number in @job.targets.members {
      if not @suspects.is_bad[number] { continue }
      edit shard = shards[number] else panic("every bad shard has room")
      @crew.write(@job, index, edit shard[first * @job.kind(number).frame_size()..])
    }
  }
}

// What a piece showed: whether the data that was made can exist, and whether the trusted targets
// match.
data Comparison { fits: Bool, matches: Bool }

fn Search.run<E>(edit self, compare: fn(edit Search, Piece) -> Comparison fails E)
    fails E | TooMuchDamage {
  layout = @crew.layout
  for pass in 0..most_passes {
    var all_match = true
    for first in 0..frames.count_in(@data_size) by layout.piece {
      Comparison { fits, matches } = compare(edit self, strips.piece_at(first, layout, @data_size))
      if matches and not fits { fail TooMuchDamage {} }
      if not matches {
        all_match = false
        @examine_piece(is_thorough: pass > 0)
      }
    }

    if all_match { return }
    end = sources_end(@suspects)
    @job.retarget(@suspects.is_bad.size, number => @suspects.is_bad[number] or number >= end)
    @crew.follow(@job)
  }

  fail TooMuchDamage {}
}

fn Search.compare(edit self, piece: Piece, shard_at: pure fn(Int) -> [u8]) -> Comparison {
  fits = strips.solve_piece(@job, piece, edit @crew, edit @scratch, shard_at)
  matches = @crew.compare(@job, 0, @job.targets.size(), @suspects.is_bad, index => {
    shard_at(@job.targets.members[index])[piece.first * frames.largest_frame..]
  })

  Comparison { fits, matches }
}

fn Search.examine_piece(edit self, is_thorough: Bool) fails TooMuchDamage {
  @crew.each_frame((sums, stride) => {
    differs = differing_words(@job.targets, @suspects.is_bad, sums, stride)
    for word in 0..frames.words {
      if not differs[word] { continue }
      is_new = @suspects.examine(@job.targets, index => {
        packing.difference_at(sums[index * stride..], word)
      })

      if not is_new and not is_thorough { break }
    }
  })
}

simd fn differing_words(
  targets: Positions,
  is_bad: [Bool],
  sums: [u8],
  stride: Size,
) -> [Bool; frames.words] {
  var bits = [u16(0); frames.words]
  for index, target in targets.members {
    if is_bad[target] { continue }
    sum = sums[index * stride..][..frames.largest_frame]
    same = 32_768 + u16(sum[0])
    for word in 0..frames.words { bits[word] |= sum.load_le16(1 + 2 * word) ^ same }
  }

  arrays.map(bits, each => each != 0)
}
