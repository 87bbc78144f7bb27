// An erasure coder for groups of up to 65,536 shards. Any shards can be rebuilt from the rest, as
// long as no more are lost than the group has parity shards. Parity that isn't needed for that can
// find shards that are damaged.
//
// A group's shards are numbered from 0, with the data first and then the parity.

pub module

import ./coding/budget
import ./coding/field
import ./coding/frames { Kind, Sizes }
import ./coding/job { Job }
import ./coding/plan { Resources }
import ./coding/positions { Positions }
import ./coding/search { Search }
import ./coding/strips
import ./coding/suspects { Suspects, TooMuchDamage }

// The most shards that a group can have, counting both data and parity.
pub const max_shards = field.point_count

// Either :direct or :transforms. Both give the same bytes.
pub type Method = plan.Method

// None of these changes what's written, so parity that was made with one set can be used with any.
pub data Options {
  // The most bytes that one call allocates, apart from the shards that it hands back.
  memory_limit: Int = 256 << 20,

  // The most threads that one call uses. It uses fewer if the limit has no room for them all.
  threads: Int = 4,

  // With none, each call picks the method that it estimates will take less work.
  method: Method? = none,
}

pub type Problem =
  | invalid_group
  | no_threads
  | memory_too_small(Int)
  | wrong_count(Int)
  | wrong_size(Int)
  | no_such_shard(Int)
  | too_many_lost(Int)
  | damaged
  | no_spare_parity
  | too_much_damage

Problem is Shown {
  fn text(self) -> Text {
    match self {
      :invalid_group =>
        "a group needs a data shard, no negative count or size, a last data shard that's no "
          + "longer than the others, and at most {max_shards} shards"
      :no_threads => "the option threads has to be at least 1"
      :memory_too_small(least) => "this group needs a memory_limit of at least {least} bytes"
      :wrong_count(expected) => "there should be {expected} shards"
      :wrong_size(shard) => "shard {shard} has the wrong size"
      :no_such_shard(number) => "the group has no shard {number}"
      :too_many_lost(count) => "{count} shards are lost, which is more than the parity can replace"
      :damaged => "the surviving shards don't belong together, so one of them is damaged"
      :no_spare_parity => "there's no spare parity to check the shards against"
      :too_much_damage => "there's too much damage to tell which shards it's in"
    }
  }
}

// Protects and repairs groups of one shape. It holds no buffers between calls.
pub type Coder {
  pub readonly data_shards: Size,
  pub readonly parity_shards: Size,
  pub readonly shard_size: Size,
  pub readonly last_shard_size: Size,
  resources: Resources,
}
  where 1 <= data_shards
    and data_shards + parity_shards <= max_shards
    and last_shard_size <= shard_size
  // The limit is enough for any losses that the parity can replace.
  claim every lost in 1..=@parity_shards {
    plan.has_room(@resources.memory, @resources.method, lost)
  }

// `shard_size` is the size of each data shard, in bytes. The last may be given a smaller one, down
// to 0. Every call then takes it and gives it back at that size, and the parity is the same as if
// it were filled out with zeros.
//
// The memory limit is checked against the worst losses that the group could have, so no later call
// fails for want of memory.
pub fn Coder.new(
  data_shards: Int,
  parity_shards: Int,
  shard_size: Int,
  options: Options = Options {},
  last_shard_size: Int? = none,
) -> Coder fails Problem {
  // No group needs more than 41 MB.
  claim if options.memory_limit >= 41_000_000 { never fails :memory_too_small(_) }

  // With that much, every group that has room in the field is accepted.
  claim if options.memory_limit >= 41_000_000 and options.threads >= 1 {
    succeeds
      == (1 <= data_shards <= data_shards + parity_shards <= 65_536
        and 0 <= (last_shard_size else shard_size) <= shard_size <= 1 << 56)
  }

  claim if last_shard_size is some(given) and not 0 <= given <= shard_size { fails :invalid_group }

  claim if succeeds {
    result.data_shards == data_shards
      and result.parity_shards == parity_shards
      and result.shard_size == shard_size
      and result.last_shard_size == (last_shard_size else shard_size)
  }

  // What a call's plan may use, together with its tables, is within the options.
  claim if succeeds { result.keeps_to(options) }

  if not (1 <= data_shards <= max_shards and 0 <= parity_shards <= max_shards - data_shards) {
    fail :invalid_group
  }

  size = Size.of(shard_size) else fail :invalid_group
  last = last_shard_size else size
  if not 0 <= last <= size { fail :invalid_group }
  if options.threads < 1 { fail :no_threads }

  total = data_shards + parity_shards
  tables = budget.table_bytes(field.block_size_for(total))
  least = tables + plan.least_bytes(parity_shards, options.method)
  if options.memory_limit < least { fail :memory_too_small(least) }

  resources = Resources {
    memory: options.memory_limit - tables,
    threads: options.threads,
    method: options.method,
  }

  Coder { data_shards, parity_shards, shard_size: size, last_shard_size: last, resources }
}

spec fn Coder.keeps_to(self, options: Options) -> Bool {
  tables = budget.table_bytes(field.block_size_for(@total_shards()))
  @resources.memory + tables <= options.memory_limit
    and @resources.threads == options.threads
    and @resources.method == options.method
}

pub fn Coder.total_shards(self) -> Int { @data_shards + @parity_shards }

// The size of each parity shard, which is under 1% more than a large data shard's.
pub fn Coder.parity_size(self) -> Int { Kind.parity.shard_size(@shard_size) }

// Returns the parity shards for these data shards.
pub fn Coder.encode(self, data: [List<u8>]) -> List<List<u8>> fails Problem {
  // An extra shard or byte is never left unprotected, and data of the right shape is never refused.
  claim succeeds
    == (data.size == @data_shards and every number, shard in data { @is_right_size(number, shard) })

  if data.size != @data_shards { fail :wrong_count(@data_shards) }
  for number, shard in data { @check_size(number, shard) }

  parity = strips.solve(@encoding_job(), @sizes(), @resources, number => data[number])
  parity else panic("parity always fits")
}

// Takes all of a group's shards, with none for each that's lost, and fills those in. If it fails,
// it changes nothing.
pub fn Coder.repair(self, edit shards: [List<u8>?]) fails Problem {
  claim if fails { identical(shards, old shards) }
  claim every number, slot in old shards {
    if slot is not none { identical(shards[number], slot) }
  }

  claim if succeeds {
    every slot in shards { slot is not none }
  }

  claim if (old shards).count(slot => slot is none) > @parity_shards { fails }
  claim if not @has_shape(old shards) { fails }

  // Otherwise, it only fails if the solver finds damage.
  claim if @has_shape(old shards) and (old shards).count(slot => slot is none) <= @parity_shards {
    succeeds or strips.solve returned none
  }

  if shards.size != @total_shards() { fail :wrong_count(@total_shards()) }
  for number, slot in shards {
    if slot is some(shard) { @check_size(number, shard) }
  }

  job = @repair_job(number => shards[number] is none)
  var rebuilt = strips.solve(job, @sizes(), @resources, number => {
    shards[number] else panic("a source is lost")
  }) else fail :damaged

  for number in reverse 0..shards.size {
    if shards[number] is none { shards[number] = rebuilt.remove(rebuilt.size - 1) }
  }
}

spec fn Coder.has_shape(self, shards: [List<u8>?]) -> Bool {
  shards.size == @data_shards + @parity_shards and every number, slot in shards {
    if slot is some(shard) { @is_right_size(number, shard) }
  }
}

spec fn Coder.is_right_size(self, number: Int, shard: [u8]) -> Bool {
  if number >= @data_shards { return shard.size == @parity_size() }
  shard.size == if number + 1 < @data_shards { @shard_size } else { @last_shard_size }
}

// Like `encode`, for shards that don't fit in memory. `fetch(number, offset, edit piece)` has to
// fill the piece from that data shard, and `deliver(number, offset, piece)` is given a piece of
// parity. Each shard is read or written once, from its start to its end, on the caller's thread.
// The shards take turns, a piece at a time. No piece is empty, or goes past its shard's end.
pub fn Coder.encode_streamed<E>(
  self,
  fetch: fn(Int, Int, edit [u8]) fails E,
  deliver: fn(Int, Int, [u8]) fails E,
) fails E {
  if not strips.stream(@encoding_job(), @sizes(), @resources, fetch, deliver) {
    panic("parity always fits")
  }
}

// Like `repair`, with the closures of `encode_streamed`. It fetches the first `data_shards` shards
// that aren't lost, and delivers those that are. If it fails, discard what it has delivered.
pub fn Coder.repair_streamed<E>(
  self,
  lost: [Int],
  fetch: fn(Int, Int, edit [u8]) fails E,
  deliver: fn(Int, Int, [u8]) fails E,
) fails E | Problem {
  // If too many are lost, it fails before it fetches or delivers anything.
  claim if range_list(0, @total_shards()).count(number => lost.has(number)) > @parity_shards {
    fails and strips.stream never called
  }

  // Otherwise it streams, just if they're all in the group.
  claim if range_list(0, @total_shards()).count(number => lost.has(number)) <= @parity_shards {
    if every number in lost { 0 <= number < @total_shards() } {
      strips.stream called
    } else {
      fails and strips.stream never called
    }
  }

  // It asks for every shard that's lost, and for none that survived.
  claim before strips.stream(asked) {
    every number in 0..max_shards { asked.targets.members.has(u32(number)) == lost.has(number) }
  }

  is_lost = @lost_flags(lost)
  job = @repair_job(number => is_lost[number])
  if not strips.stream(job, @sizes(), @resources, fetch, deliver) { fail Problem.damaged }
}

// Takes the same list as `repair`, and returns the numbers of the damaged shards, in rising order.
// It finds them just if lost + 2 * damaged is less than the number of parity shards. A shard of the
// wrong size counts as lost in that sum, but is reported as damaged.
pub fn Coder.check(self, shards: [List<u8>?]) -> List<Int> fails Problem {
  claim if succeeds { @may_report(shards, result) }

  @report(@search_list(shards).suspects, shards)
}

// Returns what `check` would, and rebuilds every lost and damaged shard. If it fails, it changes
// nothing.
pub fn Coder.heal(self, edit shards: [List<u8>?]) -> List<Int> fails Problem {
  claim if fails { identical(shards, old shards) }
  claim if succeeds { @may_report(old shards, result) }
  claim if succeeds {
    every number, slot in old shards {
      if slot is not none and not result.has(number) { identical(shards[number], slot) }
    }
  }

  claim if succeeds {
    every slot in shards { slot is not none }
  }

  var found = @search_list(shards)
  numbers = @report(found.suspects, shards)
  found.rebuild(edit shards)
  numbers
}

// The numbers are of survivors, in rising order, and include each that has the wrong size. They're
// few enough to leave a parity shard that confirms them.
spec fn Coder.may_report(self, shards: [List<u8>?], numbers: [Int]) -> Bool {
  all = range_list(0, shards.size)
  lost = all.count(number => not @is_usable(shards, number))
  wrong = all.count(number => @is_usable(shards, number) and numbers.has(number))
  shards.size == @data_shards + @parity_shards
    and lost + 2 * wrong < @parity_shards
    and is_rising(numbers)
    and (every number in numbers { 0 <= number < shards.size and shards[number] is not none })
    and every number, slot in shards {
      slot is none or @is_usable(shards, number) or numbers.has(number)
    }
}

spec fn Coder.is_usable(self, shards: [List<u8>?], number: Int) -> Bool {
  0 <= number < shards.size and shards[number] is some(shard) and @is_right_size(number, shard)
}

spec fn is_rising(numbers: [Int]) -> Bool {
  every i in 1..numbers.size { numbers[i - 1] < numbers[i] }
}

// Like `check`, with the `lost` and `fetch` of `repair_streamed`. It never fetches a lost shard. It
// reads an undamaged group once, and a damaged one up to three times. To restore the group, give
// `repair_streamed` the lost and damaged shards together.
pub fn Coder.check_streamed<E>(
  self,
  lost: [Int],
  fetch: fn(Int, Int, edit [u8]) fails E,
) -> List<Int> fails E | Problem {
  claim if succeeds {
    is_rising(result)
      and every number in result { 0 <= number < @total_shards() and not lost.has(number) }
  }

  claim if succeeds {
    range_list(0, @total_shards()).count(number => lost.has(number))
        + 2 * range_list(0, @total_shards()).count(number => result.has(number))
      < @parity_shards
  }

  first = @first_suspects(@lost_flags(lost))
  found = search.find_damage_streamed(first, @sizes(), @resources, fetch) catch TooMuchDamage(_) {
    fail Problem.too_much_damage
  }

  numbers = damaged(found.suspects, number => found.suspects.is_lost[number])
  proof suspects.few_are_damaged(
    found.suspects,
    number => lost.has(number),
    number => numbers.has(number),
  )
  numbers
}

// Says for each shard whether it's among these.
fn Coder.lost_flags(self, lost: [Int]) -> List<Bool> fails Problem {
  claim succeeds == every number in lost { 0 <= number < @total_shards() }
  claim if succeeds {
    result.size == @total_shards() and every number, flag in result { flag == lost.has(number) }
  }

  var is_lost = List.filled(@total_shards(), false)
  for number in lost {
    if not 0 <= number < is_lost.size { fail :no_such_shard(number) }
    is_lost[number] = true
  }

  is_lost
}

fn Coder.search_list(self, shards: [List<u8>?]) -> Search fails Problem {
  claim if succeeds { @is_about(result.suspects, shards) }

  if shards.size != @total_shards() { fail :wrong_count(@total_shards()) }
  is_lost = List.filled_by(shards.size, number => {
    not (shards[number] is some(shard) and shard.size == @sizes().at(number))
  })

  search.find_damage(@first_suspects(is_lost), @sizes(), @resources, number => {
    shards[number] else panic("a trusted shard is lost")
  }) catch TooMuchDamage(_) {
    fail :too_much_damage
  }
}

spec fn Coder.is_about(self, found: Suspects, shards: [List<u8>?]) -> Bool {
  shards.size == @data_shards + @parity_shards
    and found.data_shards == @data_shards
    and found.is_lost.size == shards.size
    and every number, lost in found.is_lost { lost == not @is_usable(shards, number) }
}

fn Coder.report(self, found: Suspects, shards: [List<u8>?]) -> List<Int> {
  proved require @is_about(found, shards)
  claim @may_report(shards, result)
  claim every number, slot in shards {
    result.has(number) == (found.is_bad[number] and slot is not none)
  }

  numbers = damaged(found, number => shards[number] is none)
  proof suspects.few_are_damaged(
    found,
    number => not @is_usable(shards, number),
    number => @is_usable(shards, number) and numbers.has(number),
  )
  numbers
}

fn Coder.first_suspects(self, take is_lost: List<Bool>) -> Suspects fails Problem {
  spec losses = (old is_lost).count(lost => lost)

  claim succeeds == (losses < @parity_shards)
  claim if losses == @parity_shards { fails :no_spare_parity }
  claim if losses > @parity_shards { fails :too_many_lost(reported) and reported == losses }
  claim if succeeds {
    result.is_lost == old is_lost and result.data_shards == @data_shards
  }

  count = is_lost.count(lost => lost)
  if count > @parity_shards { fail :too_many_lost(count) }
  if count == @parity_shards { fail :no_spare_parity }
  Suspects(@data_shards, is_lost)
}

// The bad shards that the caller doesn't already know to be lost.
fn damaged(found: Suspects, is_lost: pure fn(Int) -> Bool) -> List<Int> {
  claim is_rising(result)
  claim every number in result { 0 <= number < found.is_bad.size }
  claim every number, is_bad in found.is_bad {
    result.has(number) == (is_bad and not is_lost(number))
  }

  // Counting first keeps the list from growing past what the memory budget allows for.
  var count = 0, numbers = List<Int>()
  for number, is_bad in found.is_bad { count += Int(is_bad and not is_lost(number)) }
  numbers.reserve_exact(count)
  for number, is_bad in found.is_bad {
    if is_bad and not is_lost(number) { numbers.push(number) }
  }

  numbers
}

fn Coder.sizes(self) -> Sizes {
  Sizes { count: @data_shards, full: @shard_size, last: @last_shard_size }
}

fn Coder.check_size(self, number: Int, shard: [u8]) fails Problem {
  if shard.size != @sizes().at(number) { fail :wrong_size(number) }
}

fn Coder.encoding_job(self) -> Job {
  claim result.targets.size() == @parity_shards

  prove every end in 0..=@total_shards() {
    range_list(0, end).count(number => number >= @data_shards) == max(0, end - @data_shards)
  }

  Job(@data_shards, Positions(@total_shards(), number => number >= @data_shards))
}

fn Coder.repair_job(self, is_lost: pure fn(Int) -> Bool) -> Job fails Problem {
  claim if succeeds {
    result.targets.size() <= @parity_shards
      and every target in result.targets.members { is_lost(target) }
  }

  claim if succeeds {
    every number in 0..@total_shards() {
      if is_lost(number) { result.targets.members.has(u32(number)) }
    }
  }

  claim fails == (range_list(0, @total_shards()).count(number => is_lost(number)) > @parity_shards)

  lost = Positions(@total_shards(), is_lost)
  if lost.size() > @parity_shards { fail :too_many_lost(lost.size()) }
  Job(@data_shards, lost)
}
