// Finds a group's damaged shards, in one pass over it if there are none and at most three
// otherwise.
//
// A pass solves for every shard but the first trusted ones, and compares the trusted targets with
// what it made. If they match throughout, and the data that it made can exist, it has found a sound
// group that only differs in the bad shards. Nothing else ends a search well. Each word that
// doesn't match gives more suspects, and the next pass does without those.
//
// One damaged source makes every target differ, often at every word, and examining a word is slow.
// So the first pass leaves a frame at the first word that shows nothing new, which seldom misses
// anything. The second examines every word that still differs, so the third has nothing to find.

import ./frames { Sizes }
import ./job { Job }
import ./packing
import ./plan { Resources }
import ./positions { Positions }
import ./strips { Piece, Run }
import ./suspects { Suspects, TooMuchDamage }

const most_passes = 3

// Every pass uses the same memory, which is laid out as for a repair of as many shards as there's
// parity.
pub type Search { pub readonly suspects: Suspects, run: Run }

pub fn Search.new(
  take suspects: Suspects,
  sizes: Sizes,
  resources: Resources,
  is_streamed: Bool,
) -> Search {
  proved require plan.has_room(resources.memory, resources.method, suspects.parity_shards())
  claim identical(result.suspects, old suspects)

  (total, end) = (suspects.is_bad.size, sources_end(suspects))
  prove every last in 0..=total {
    range_list(0, last).count(number => suspects.is_bad[number] or number >= end)
      == last - suspects.is_bad[..min(last, end)].count(bad => not bad)
  }

  targets = Positions(total, number => suspects.is_bad[number] or number >= end)
  job = Job(suspects.data_shards, targets, reach: total - suspects.spare + suspects.allowance)
  Search { suspects, run: Run(job, sizes, resources, is_streamed) }
}

// The sources are the trusted shards before this one.
fn sources_end(suspects: Suspects) -> Size {
  claim result <= suspects.is_bad.size
  claim suspects.is_bad[..result].count(bad => not bad) == suspects.data_shards

  var end = 0, count = 0
  while count < suspects.data_shards {
    count += Int(not suspects.is_bad[end])
    end += 1
  }

  end
}

// Adds every damaged shard to the suspects. `shard_at` gives any shard that they trust.
pub fn find_damage(
  take suspects: Suspects,
  sizes: Sizes,
  resources: Resources,
  shard_at: pure fn(Int) -> [u8],
) -> Search fails TooMuchDamage {
  proved require plan.has_room(resources.memory, resources.method, suspects.parity_shards())
  claim if succeeds { result.suspects.began_as(old suspects) }

  for number in suspects.data_shards..suspects.is_bad.size {
    if not suspects.is_bad[number] { check_shifts(edit suspects, number, shard_at(number)) }
  }

  var search = Search(suspects, sizes, resources, is_streamed: false)
  search.make_passes((edit own, piece) => own.compare(piece, shard_at))
  search
}

// The same for a stream. Each pass fetches the shards that it trusts, from start to end.
pub fn find_damage_streamed<E>(
  take suspects: Suspects,
  sizes: Sizes,
  resources: Resources,
  fetch: fn(Int, Int, edit [u8]) fails E,
) -> Search fails E | TooMuchDamage {
  proved require plan.has_room(resources.memory, resources.method, suspects.parity_shards())
  claim if succeeds { result.suspects.began_as(old suspects) }

  var search = Search(suspects, sizes, resources, is_streamed: true)
  search.make_passes((edit own, piece) => own.fetch_and_compare(piece, fetch))
  search
}

// A pass only compares elements, so it can't see parity that has the right ones under another
// shift.
fn check_shifts(edit suspects: Suspects, number: Int, bytes: [u8]) fails TooMuchDamage {
  if number >= suspects.data_shards and not frames.has_least_shifts(bytes) { suspects.add(number) }
}

// Rebuilds each bad shard, once the search has ended well. The job's targets then include them all.
pub fn Search.rebuild(edit self, edit shards: [List<u8>?]) {
  claim every number, is_bad in @suspects.is_bad {
    is_bad or identical(shards.get(number), (old shards).get(number))
  }

  claim every number, is_bad in @suspects.is_bad {
    if is_bad { shards.get(number) is some(some(_)) }
  }

  if not @suspects.is_bad.has(true) { return }
  for number, is_bad in @suspects.is_bad {
    size = @run.sizes.at(number)
    if is_bad and shards[number]?.size != size { shards[number] = List<u8>.filled(size, 0) }
  }

  for step in 0..@run.piece_count() {
    piece = @run.piece(step)
    fits = @run.solve(piece, number => { shards[number] else panic("a source is lost") })

    if not fits { panic("the search made the same data") }
    for index, number in @run.job.targets.members {
      if not @suspects.is_bad[number] { continue }
      edit shard = shards[number] else panic("every bad shard has room")
      @run.write_target(piece, index, edit shard)
    }
  }
}

// What a piece showed: whether the data that was made can exist, and whether the trusted targets
// match.
data Comparison { fits: Bool, matches: Bool }

fn Search.make_passes<E>(edit self, compare: fn(edit Search, Piece) -> Comparison fails E)
    fails E | TooMuchDamage {
  for pass in 0..most_passes {
    var all_match = true
    for step in 0..@run.piece_count() {
      Comparison { fits, matches } = compare(edit self, @run.piece(step))
      if matches and not fits { fail TooMuchDamage {} }
      if not matches {
        all_match = false
        @examine_piece(is_thorough: pass > 0)
      }
    }

    if all_match { return }
    end = sources_end(@suspects)
    @run.retarget(@suspects.is_bad.size, number => @suspects.is_bad[number] or number >= end)
  }

  fail TooMuchDamage {}
}

fn Search.compare(edit self, piece: Piece, shard_at: pure fn(Int) -> [u8]) -> Comparison {
  fits = @run.solve(piece, shard_at)
  Comparison { fits, matches: @run.compare(piece, @suspects.is_bad, shard_at) }
}

fn Search.fetch_and_compare<E>(
  edit self,
  piece: Piece,
  fetch: fn(Int, Int, edit [u8]) fails E,
) -> Comparison fails E | TooMuchDamage {
  fits = @run.fetch_and_solve(piece, (number, offset, edit bytes) => {
    fetch(number, offset, edit bytes)
    check_shifts(edit @suspects, number, bytes)
  })

  (target_count, slot_count) = (@run.job.targets.size(), @run.slot_count())
  var matches = true
  for start in 0..target_count by slot_count {
    end = min(start + slot_count, target_count)
    @run.fetch_targets(piece, start, end, (number, offset, edit bytes) => {
      if @suspects.is_bad[number] { return }
      fetch(number, offset, edit bytes)
      check_shifts(edit @suspects, number, bytes)
    })

    if not @run.compare_fetched(piece, start, end, @suspects.is_bad) { matches = false }
  }

  Comparison { fits, matches }
}

fn Search.examine_piece(edit self, is_thorough: Bool) fails TooMuchDamage {
  @run.crew.each_frame((sums, stride) => {
    bits = differing_bits(@run.job.targets, @suspects.is_bad, sums, stride)
    for word in 0..frames.words {
      if bits[word] == 0 { continue }
      is_new = @suspects.examine(@run.job.targets, index => {
        packing.difference_at(sums[index * stride..], word)
      })

      if not is_new and not is_thorough { break }
    }
  })
}

// For each word of a frame, returns zero just if every trusted target matched there.
simd fn differing_bits(
  targets: Positions,
  is_bad: [Bool],
  sums: [u8],
  stride: Size,
) -> [u16; frames.words] {
  var bits = [u16(0); frames.words]
  for index, target in targets.members {
    if not is_bad[target] { packing.mark_differences(sums[index * stride..], edit bits) }
  }

  bits
}
