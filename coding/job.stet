// What one call has to work out: some shards, the targets, from others, the sources.
//
// At each word, a group's shards are the values of one polynomial, whose degree is below the number
// of data shards. Any that many shards fix it, so encoding and repairing are the same job. If y is
// a shard's word and x is its point, Lagrange's formula gives
//
//     y[t] = target_weight(t) * (the sum over sources s of source_weight(s) * y[s] / (x[t] - x[s]))
//
// The weights are the same for every word, so they're found once.

part proofs/job

import ./field { Element, congruent, point_at, reciprocal }
import ./frames { Kind, Sizes }
import ./lagrange
import ./locator { Locator }
import ./packing { word_bias }
import ./positions { Positions }

// Each source's strip is in a different page, where the processor can't guess that it'll be wanted.
// So it's asked for this many sources early.
const prefetch_distance = 16

// The sources whose positions are in `start..end`, which are all at hand together.
pub data Batch { start: Size, end: Size }

// The sources are all below `reach`, even after `retarget`, so one plan suits the job throughout.
// `locator` has a root at each position that isn't a source.
pub type Job {
  data_shards: Int,
  pub readonly sources: Positions,
  pub readonly targets: Positions,
  pub readonly reach: Size,
  locator: Locator,
}

// `reach` is only needed if `retarget` may move the sources further than they go at first.
pub fn Job.new(data_shards: Int, take targets: Positions, reach: Size = 0) -> Job {
  require data_shards >= 1, data_shards + targets.size() <= targets.domain()
  claim identical(result.targets, old targets)

  sources = Positions.new(targets.domain(), position => is_source(data_shards, targets, position))
  var locator = Locator(sources.domain(), sources.domain() - data_shards)
  locator.find(position => not sources.has(position))
  Job { data_shards, reach: max(reach, sources.end()), locator, sources, targets }
}

// Picks as many other targets from the positions below `end`, and allocates nothing.
pub fn Job.retarget(edit self, end: Int, is_target: pure fn(Int) -> Bool) {
  count = @targets.size()
  @targets.refill(end, is_target)
  @sources.refill(@targets.domain(), position => is_source(@data_shards, @targets, position))
  if @targets.size() != count or @sources.end() > @reach { panic("the job has outgrown its plan") }
  @locator.find(position => not @sources.has(position))
}

// The sources are the first shards that aren't targets, so data is read in preference to parity.
fn is_source(data_shards: Int, targets: Positions, position: Int) -> Bool {
  not targets.has(position) and position - targets.rank(position) < data_shards
}

pub fn Job.kind(self, position: Int) -> Kind {
  if position < @data_shards { :data } else { :parity }
}

pub fn Job.target_kind(self, index: Int) -> Kind { @kind(@targets.members[index]) }

pub fn Job.target_size(self, index: Int, sizes: Sizes) -> Int { sizes.at(@targets.members[index]) }

// How many of the targets are data. Those come first.
pub fn Job.data_targets(self) -> Int { @targets.rank(@data_shards) }

pub fn Job.sources_in(self, batch: Batch) -> [u32] {
  @sources.members[@sources.rank(batch.start)..@sources.rank(batch.end)]
}

// The source to ask the cache for while this one is read.
pub fn Job.upcoming(self, source: Int, batch: Batch) -> Int? {
  later = source + prefetch_distance
  if later < batch.end and @sources.has(later) { later } else { none }
}

// Fills a row with a source's strip. `strip_of` gives the bytes of any source in the batch, from
// the start of the strip.
pub inline fn Job.load(
  self,
  source: Int,
  batch: Batch,
  strip_of: pure fn(Int) -> [u8],
  edit row: [u8],
) {
  if @upcoming(source, batch) is some(later) {
    frames.prefetch(strip_of(later), 0, row.size / packing.row_bytes)
  }

  packing.unpack(strip_of(source), @kind(source), edit row)
}

// If A has a root at each source, then A * L = x^n - 1, where n is the size of the domain. So
// Lagrange's 1 / A'(x) is x * L(x) / n at a source, and his A(x) is n / (x * L'(x)) at a target.
// The n cancels.
pub fn Job.source_weight(self, position: Int) -> Element {
  claim result == @weight_from(position)

  field.multiply(field.point(position), @locator.values[position])
}

pub fn Job.target_weight(self, position: Int) -> Element {
  claim result == @weight_to(position)

  field.inverse(@locator.values[position])
}

// The next three are the weights and the formula above, for claims.
pub spec fn Job.weight_from(self, source: Int) -> Int {
  point_at(source) * (@locator.values.get(source) else 0) % field.prime
}

pub spec fn Job.weight_to(self, target: Int) -> Int {
  reciprocal(@locator.values.get(target) else 0)
}

// How much of a source goes into a target.
pub spec fn Job.share(self, source: Int, target: Int) -> Int {
  distance = (point_at(target) - point_at(source)).floor_mod(field.prime)
  @weight_from(source) * @weight_to(target) % field.prime * reciprocal(distance) % field.prime
}

// What a source adds to a target at one word. packing.stet says why the bias is taken off.
pub spec fn Job.term(self, source: Int, target: Int, element: Int) -> Int {
  (element - word_bias) * @share(source, target)
}

// A target's sum at one word, after the first `end` sources, which have these elements there.
pub spec fn Job.sum(self, target: Int, elements: [Int], end: Int) -> Int {
  if not 1 <= end <= min(elements.size, @sources.size()) { return word_bias }
  @sum(target, elements, end - 1) + @term(@sources.members[end - 1], target, elements[end - 1])
}

spec fn Job.source_points(self) -> [Int] { @sources.members.map(source => point_at(source)) }

// This doesn't depend on the data. It isn't proved, and job.tests checks it.
pub spec fn Job.has_right_shares(self, target: Int) -> Bool {
  every i, source in @sources.members {
    congruent(@share(source, target), lagrange.basis(@source_points(), i, point_at(target)))
  }
}

// Whatever the data holds and whichever shards are left, a repair's sum is the element that was
// lost. `group` has each shard's element at one word, and `left` has those of the repair's sources.
pub proof fn losses_are_restored(encoding: Job, repair: Job, group: [Int], left: [Int], lost: Int) {
  spec count = encoding.sources.size()

  require 1 <= count <= group.size, 0 <= lost < group.size
  require every i, source in encoding.sources.members { source == i }
  require every target in count..group.size {
    encoding.has_right_shares(target)
      and congruent(group[target], encoding.sum(target, group[..count], count))
  }

  require repair.sources.size() == count, left.size == count, repair.has_right_shares(lost)
  require every i, source in repair.sources.members {
    source < group.size and left[i] == group[source]
  }

  claim congruent(repair.sum(lost, left, count), group[lost])

  sources_differ(encoding)
  polynomial = lagrange.through(encoding.source_points(), group[..count])
  lagrange.passes_through(encoding.source_points(), group[..count])
  prove every number in 0..group.size {
    congruent(group[number], lagrange.value(polynomial, point_at(number)))
  } by {
    if number >= count { sum_is_value(encoding, polynomial, group[..count], number) }
  }

  sum_is_value(repair, polynomial, left, lost)
}
