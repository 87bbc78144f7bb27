// What one call has to work out: some shards, the targets, from others, the sources.
//
// At each word, a group's shards are the values of one polynomial, whose degree is below the number
// of data shards. Any that many shards fix it, so encoding and repairing are the same job. If y is
// a shard's word and x is its point, Lagrange's formula gives
//
//     y[t] = target_weight(t) * (the sum over sources s of source_weight(s) * y[s] / (x[t] - x[s]))
//
// The weights are the same for every word. A solver's part is the sum.

import ./field { Element }
import ./frames { Kind }
import ./lanes { Factor, Vector }
import ./locator
import ./positions { Positions }

// Each source's strip is in a different page, where the processor can't guess that it'll be wanted.
// So it's asked for this many sources early.
const prefetch_distance = 6

// `locator` has the values for all the positions that aren't sources.
pub type Job {
  data_shards: Int,
  pub readonly sources: Positions,
  pub readonly targets: Positions,
  locator: List<Element>,
}

// The sources are the first shards that aren't targets, so data is read in preference to parity.
pub fn Job.new(data_shards: Int, take targets: Positions) -> Job {
  require data_shards >= 1, data_shards + targets.size() <= targets.domain()
  claim identical(result.targets, old targets)

  sources = Positions.new(targets.domain(), position => {
    not targets.has(position) and position - targets.rank(position) < data_shards
  })

  Job { data_shards, locator: locator.values(sources.complement()), sources, targets }
}

pub fn Job.kind(self, position: Int) -> Kind {
  if position < @data_shards { :data } else { :parity }
}

// The size of the shard that's at this index among the targets.
pub fn Job.target_size(self, index: Int, data_size: Size) -> Int {
  @kind(@targets.members[index]).shard_size(data_size)
}

// Fills a row with the strip of the source at this index, multiplied by the factor.
pub inline fn Job.load(
  self,
  index: Int,
  factor: Factor,
  strip_of: pure fn(Int) -> [u8],
  edit row: [Vector],
) {
  if @sources.members.get(index + prefetch_distance) is some(later) {
    frames.prefetch(strip_of(later), row.size / frames.vectors)
  }

  source = @sources.members[index]
  frames.load(strip_of(source), @kind(source), factor, edit row)
}

// If A has a root at each source, then A * L = x^n - 1, where n is the size of the domain. So
// Lagrange's 1 / A'(x) is x * L(x) / n at a source, and his A(x) is n / (x * L'(x)) at a target.
// The n cancels.
pub fn Job.source_weight(self, position: Int) -> Element {
  field.multiply(field.point(position), @locator[position])
}

pub fn Job.target_weight(self, position: Int) -> Element { field.inverse(@locator[position]) }
