// Makes the three streamed calls on shards that are in memory, and panics if one breaks a rule
// about what it may fetch or deliver. Its callers say whether the bytes and the answers are right.
import erasure { Coder, Problem }
import ./groups { insist, right_size }

// This is a megabyte of data, as parity.
const longest_piece = 8192 * 129

// For each shard, this has how many times a stream began to read it, and how many bytes it fetched
// the last time.
pub data Reads { passes: List<Int>, fetched: List<Int> }

pub data Traffic { reads: Reads, delivered: List<List<u8>> }

pub fn encode(coder: Coder, data: [List<u8>]) -> Traffic {
  var traffic = Traffic(coder)
  coder.encode_streamed(
    (number, offset, edit piece) => traffic.reads.fetch(data[number], number, offset, edit piece),
    (number, offset, piece) => deliver(
      coder,
      edit traffic.delivered[number],
      number,
      offset,
      piece,
    ),
  )

  traffic.insist_on_one_pass(coder, number => number >= coder.data_shards)
  traffic
}

pub fn repair(coder: Coder, group: [List<u8>], lost: [Int]) -> Traffic fails Problem {
  var traffic = Traffic(coder), is_lost = List.filled(group.size, false)
  for number in lost { is_lost[number] = true }
  coder.repair_streamed(
    lost,
    (number, offset, edit piece) => {
      insist(not is_lost[number], coder, "a repair fetched a lost shard")
      traffic.reads.fetch(group[number], number, offset, edit piece)
    },
    (number, offset, piece) => deliver(
      coder,
      edit traffic.delivered[number],
      number,
      offset,
      piece,
    ),
  )

  traffic.insist_on_one_pass(coder, number => is_lost[number])
  traffic
}

pub type Answer = found(List<Int>) | refused(Problem)

// The shards that aren't lost all have the right size.
pub fn check(coder: Coder, shards: [List<u8>?]) -> (Answer, Reads) {
  lost = List.filled_by(shards.size, number => number).filter(number => shards[number] is none)
  var reads = Reads(coder)
  answer = Answer.found(coder.check_streamed(lost, (number, offset, edit piece) => {
    shard = shards[number] else panic("a check fetched shard {number}, which is lost")
    reads.fetch(shard, number, offset, edit piece)
  })) catch problem {
    :refused(problem)
  }

  insist(reads.most_passes() <= 3, coder, "a check read a shard more than three times")
  if answer is :found([]) {
    insist(reads.most_passes() <= 1, coder, "a check read an undamaged group again")
    insist(reads.fetched == shards.map(slot => slot?.size else 0), coder, "a check missed bytes")
  }

  (answer, reads)
}

pub fn Reads.most_passes(self) -> Int { @passes.max() else panic("a group has a shard") }

fn Reads.new(coder: Coder) -> Reads {
  zeros = List.filled(coder.total_shards(), 0)
  Reads { passes: zeros, fetched: zeros }
}

fn Traffic.new(coder: Coder) -> Traffic {
  Traffic { reads: Reads(coder), delivered: List.filled(coder.total_shards(), List<u8>()) }
}

fn Reads.fetch(edit self, shard: [u8], number: Int, offset: Int, edit piece: [u8]) {
  if offset == 0 {
    @passes[number] += 1
    @fetched[number] = 0
  }

  watch_piece(number, offset, piece.size, done: @fetched[number], shard_size: shard.size)
  piece.copy_from(shard[offset..offset + piece.size])
  @fetched[number] += piece.size
}

fn deliver(coder: Coder, edit shard: List<u8>, number: Int, offset: Int, piece: [u8]) {
  watch_piece(number, offset, piece.size, done: shard.size, shard_size: right_size(coder, number))
  shard.extend(piece)
}

fn watch_piece(number: Int, offset: Int, size: Int, done: Int, shard_size: Int) {
  if offset != done { panic("shard {number}'s piece at {offset} is out of order") }
  if not 1 <= size <= longest_piece { panic("shard {number} has a piece of {size} bytes") }
  if offset + size > shard_size {
    panic("shard {number}'s piece at {offset} goes past its end")
  }
}

// An encoding or a repair delivers all of each shard that it makes, and no others. If it makes any,
// it reads the first of the rest once, as many as there are data shards. It reads no others.
fn Traffic.insist_on_one_pass(self, coder: Coder, is_made: fn(Int) -> Bool) {
  insist(@reads.most_passes() <= 1, coder, "a stream read a shard again")
  makes_any = any number in 0..coder.total_shards() { is_made(number) }
  var sources_left = if makes_any { coder.data_shards } else { 0 }
  for number in 0..coder.total_shards() {
    size = right_size(coder, number)
    is_source = not is_made(number) and sources_left > 0
    fetched = if is_source { size } else { 0 }
    delivered = if is_made(number) { size } else { 0 }
    insist(@reads.fetched[number] == fetched, coder, "a stream fetched too much or too little")
    insist(@delivered[number].size == delivered, coder, "a stream delivered too much or too little")
    sources_left -= Int(is_source)
  }
}
