// Works out a job's targets by transforms, in about n log m steps for n shards and m targets.
//
// The sources are first folded into power sums: for each j, the sum of weight * y * x^j. Each block
// of sources adds its part with one transform, and isn't needed again. The targets are then found
// from those sums alone.
//
// The first M positions are called home. Their points are the roots of x^M - 1. If every source is
// at home, the job's sum at x is r(x) / (x * (1 - x^-M)), where r(x) adds up the first M power
// sums, each divided by x^j. One transform for each block of targets evaluates r.
//
// Other sources are first replaced by stand-ins at home. Let T be the targets' locator. Then
// 1 / (x[t] - x[s]) is -q(x[s]) / T(x[s]), where q is T without its root x[t]. Since q's degree is
// below m, any values with the same first m power sums give the same answers.

import ./blocks { BlockSize, row_of }
import ./budget
import ./butterflies
import ./field { Element }
import ./frames { largest_frame }
import ./job { Batch, Job }
import ./locator { Locator }
import ./packing { row_bytes }
import ./vectors { Factor }

// A block is never smaller than the number of power sums over this.
pub const most_repeats = 8

pub fn smallest_block(home: BlockSize) -> BlockSize { max(2, home / most_repeats) }

// `weights` has a factor for each position, which is zero unless it's a source's. `stand_ins` has
// one for each position at home, and is empty if every source is there. A target that's at home
// keeps its own stand-in, times its factor in `own_shares`. Only stand-ins need `locator`, which is
// the targets'.
pub type Folding {
  pub readonly home: BlockSize,
  pub readonly power_count: Size,
  weights: List<Factor>,
  stand_ins: List<Factor>,
  own_shares: List<Factor>,
  target_factors: List<Factor>,
  locator: Locator,
}

// r is evaluated on half as many points at a time, and a transform needs at least two.
pub const smallest_home = 4

// Home has to be as large as the number of targets, unless it has all the sources.
pub fn home_size(job: Job) -> BlockSize {
  claim result == home_for(job)

  field.block_size_for(max(smallest_home, min(job.targets.size(), job.reach)))
}

pub spec fn home_for(job: Job) -> Int {
  field.block_for(max(smallest_home, min(job.targets.size(), job.reach)))
}

pub fn has_stand_ins(job: Job) -> Bool { job.reach > home_size(job) }

pub fn power_count(job: Job) -> Size {
  if has_stand_ins(job) { job.targets.size() } else { home_size(job) }
}

pub fn Folding.new(job: Job) -> Folding {
  (home, domain, targets) = (home_size(job), job.targets.domain(), job.targets.size())
  var folding = Folding {
    home,
    power_count: power_count(job),
    weights: List.filled(domain, Factor(0)),
    stand_ins: List.filled(if has_stand_ins(job) { home } else { 0 }, Factor(0)),
    own_shares: [],
    target_factors: List.filled(targets, Factor(0)),
    locator: if has_stand_ins(job) { Locator(domain, targets) } else { Locator(0, 0) },
  }

  if has_stand_ins(job) { folding.own_shares.reserve_exact(targets) }
  folding.follow(job)
  folding
}

// Works out the factors for the job's present targets, and allocates nothing.
pub fn Folding.follow(edit self, job: Job) {
  if has_stand_ins(job) { @locator.find(position => job.targets.has(position)) }
  (home, values) = (@home, @locator.values[..])
  @weights.fill(Factor(0))
  for source in job.sources.members {
    weight = job.source_weight(source)
    @weights[source] =
      Factor(if values.is_empty() { weight } else { field.divide(weight, values[source]) })
  }

  for position, edit stand_in in @stand_ins {
    stand_in =
      Factor(if job.targets.has(position) { 0 } else { field.divide(values[position], u32(home)) })
  }

  @own_shares.clear()
  for index, target in job.targets.members {
    factor = target_factor(job, home, target)
    @target_factors[index] = Factor(factor)
    if target < @stand_ins.size {
      @own_shares.push(Factor(field.multiply(values[target], factor)))
    }
  }
}

// At home, both r(x) and 1 - x^-M are zero. The ratio of their derivatives is r with each term
// multiplied by its j, over -M.
fn target_factor(job: Job, home: BlockSize, target: Int) -> Element {
  divisor = if target < home {
    field.subtract(0, u32(home))
  } else {
    field.subtract(1, field.point_power(target, -home))
  }

  field.divide(job.target_weight(target), field.multiply(field.point(target), divisor))
}

// Adds a batch's part to the power sums, for a strip of this many frames. The batch starts at a
// multiple of `block`, and `rows` needs room for one block.
pub simd fn Folding.absorb(
  self,
  job: Job,
  batch: Batch,
  block: BlockSize,
  frame_count: Size,
  strip_of: pure fn(Int) -> [u8],
  edit rows: [u8],
  edit sums: [u8],
) {
  require @power_count <= most_repeats * block

  (width, sum_size) = (frame_count * row_bytes, frame_count * largest_frame)
  part = blocks.part_size(block)
  (radix, stride) = (block / part, blocks.place(part, width))
  if batch.start == 0 { packing.clear(edit sums[..@power_count * sum_size]) }

  var factors = [Factor(1); 16 * most_repeats]
  for start in batch.start..batch.end by block {
    if not job.sources.has_any(start, start + block) { continue }
    for k in 1..@power_count.ceil_div(part) {
      factors[k] = Factor(field.point_power(start / part, k))
    }

    blocks.sum_powers(
      edit rows,
      width,
      start,
      block,
      (from, to) => job.sources.has_any(from, to),
      (first, edit leaf) => @join_leaf(job, first, width, batch, strip_of, edit leaf),
      (row, finished) => {
        column = finished[blocks.place(row, width)..]
        var k = 0
        for degree in row..@power_count by part {
          frames.prefetch(sums, (degree + 2) * sum_size, frame_count)
          packing.add_multiple(
            edit sums.chunk(degree, sum_size),
            column[(k & (radix - 1)) * stride..][..width],
            factors[k],
          )
          k += 1
        }
      },
    )
  }
}

// Does the first butterfly for the positions from `first`, with a row for each.
simd fn Folding.join_leaf(
  self,
  job: Job,
  first: Size,
  width: Size,
  batch: Batch,
  strip_of: pure fn(Int) -> [u8],
  edit rows: [u8],
) {
  weights = @weights[first..first + rows.size / width]

  // If these sources are all data, none is shorter than the last.
  stand_by = strip_of(job.sources.members[job.sources.rank(first + weights.size) - 1])
  if weights.size == 16 and job.kind(first + 15) is :data and 2 * stand_by.size >= width {
    // `join_words` reads 16 strips without asking which are sources. Any other position has a
    // weight of zero, so any strip that's long enough can take its place. `later` is only
    // prefetched.
    var strips = [stand_by; 16], later = [stand_by; 16]
    for c in 0..16 {
      if job.sources.has(first + c) { strips[c] = strip_of(first + c) }
      if first + 16 + c < batch.end and job.sources.has(first + 16 + c) {
        later[c] = strip_of(first + 16 + c)
      }
    }

    butterflies.join_words(strips, later, weights, edit rows, width)
  } else {
    // For the same reason, the rows of the other positions can keep whatever they hold.
    for position in first..first + weights.size {
      if job.sources.has(position) {
        job.load(position, batch, strip_of, edit rows.chunk(position - first, width))
      }
    }

    butterflies.join(edit rows, width, width, weights)
  }
}

// Replaces a strip's power sums with its targets, as many frames at a time as fit in `scratch`.
pub fn Folding.finish(self, job: Job, frame_count: Size, edit scratch: [u8], edit sums: [u8]) {
  require scratch.size >= budget.finishing_bytes(@home, 1)

  var step = frame_count
  while budget.finishing_bytes(@home, step) > scratch.size { step -= 1 }
  middle = blocks.bytes(@home, step * row_bytes)
  for first in 0..frame_count by step {
    window = Window { first, count: min(step, frame_count - first), strip: frame_count }
    @find_terms(job, window, edit sums, edit scratch[..middle])
    @find_targets(job, window, edit scratch[..middle], edit scratch[middle..], edit sums)
  }
}

// Some of the frames of a strip, which has `strip` in all.
data Window { first: Size, count: Size, strip: Size }

inline fn Window.width(self) -> Size { @count * row_bytes }

// A window's part of each sum is far from the next, so this also asks the cache for a later one.
inline fn sum_at(sums: [u8], index: Int, window: Window) -> edit [u8] {
  (at, step) = ((index * window.strip + window.first) * largest_frame, window.strip * largest_frame)
  frames.prefetch(sums, at + 4 * step, window.count)
  sums[at..][..window.count * largest_frame]
}

// Leaves r's coefficients in `terms`, and the own share of each target that has one in its sum.
simd fn Folding.find_terms(self, job: Job, window: Window, edit sums: [u8], edit terms: [u8]) {
  width = window.width()
  if @stand_ins.is_empty() {
    for degree in 0..@home {
      packing.unpack_sums(sum_at(sums, degree, window), edit row_of(edit terms, degree, width))
    }

    return
  }

  blocks.evaluate(
    edit terms,
    width,
    0,
    @home,
    (_, _) => true,
    (degree, edit row) => {
      // The higher power sums make no difference, so whatever is in their rows will do.
      if degree < @power_count { packing.unpack_sums(sum_at(sums, degree, window), edit row) }
    },
  )

  for index, share in @own_shares {
    row = row_of(terms, job.targets.members[index], width)
    packing.set_multiple(edit sum_at(edit sums, index, window), row, share)
  }

  blocks.sum_powers(
    edit terms,
    width,
    0,
    @home,
    (_, _) => true,
    (first, edit leaf) => {
      butterflies.join(edit leaf, width, width, @stand_ins[first..first + min(@home, 16)])
    },
    (_, _) => {},
  )
}

// Evaluates r on each half-sized block that has a target. There x^(-M / 2) is a constant, so the
// upper half of r's coefficients can be added to the lower.
simd fn Folding.find_targets(
  self,
  job: Job,
  window: Window,
  edit terms: [u8],
  edit values: [u8],
  edit sums: [u8],
) {
  (targets, width, half) = (job.targets, window.width(), @home / 2)
  for block in reverse 0..max(2, targets.end().ceil_div(half)) {
    // Home comes last, since it needs r's derivative.
    if block == 1 and targets.members[0] < @home {
      for degree in 0..@home {
        vectors.multiply(edit row_of(edit terms, degree, width), Factor(u32(degree)))
      }
    }

    start = block * half
    if start >= targets.end() or not targets.has_any(start, start + half) { continue }
    (factor, upper) = (Factor(field.point_power(block, -1)), terms[blocks.place(half, width)..])
    blocks.evaluate(
      edit values,
      width,
      start,
      half,
      (from, to) => targets.has_any(from, to),
      (degree, edit row) => {
        vectors.combine(
          row_of(terms, degree, width),
          row_of(upper, degree, width),
          factor,
          edit row,
        )
      },
    )

    for index in targets.rank(start)..targets.rank(start + half) {
      row = row_of(values, targets.members[index] - start, width)
      edit sum = sum_at(edit sums, index, window)
      if index < @own_shares.size {
        packing.add_multiple(edit sum, row, @target_factors[index])
      } else {
        packing.set_multiple(edit sum, row, @target_factors[index])
      }
    }
  }
}
