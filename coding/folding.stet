// Works out a job's sums by transforms, in about n log m steps for n shards and m targets.
//
// The positions are cut into blocks of M, and the first block is called home. Its points are the
// roots of x^M - 1. If every source is at home, the sum at x is r(x) / (x^M - 1), where r is one
// polynomial of degree below M. One transform finds r, and one more for each block evaluates it.
//
// Sources in other blocks are first folded onto home. Let T be the targets' locator. Then
// 1 / (x[t] - x[s]) is -q(x[s]) / T(x[s]), where q is T without its root x[t]. If there are at most
// M targets, q's degree is below M, so M weighted values at home can stand for all of those
// sources. So a strip needs two blocks of rows, however many sources there are.

import ./field { Element }
import ./job { Job }
import ./lanes { Factor, Vector }
import ./locator
import ./positions { Positions }
import ./transform

// `source_factors` has one for each source. `fold_factors` has T's value over M for each position
// at home, and is empty if there's nothing to fold.
pub type Folding {
  pub readonly size: Int,
  source_factors: List<Factor>,
  fold_factors: List<Factor>,
}

// Home has to be as large as the number of targets, unless it has all the sources.
pub fn block_size(job: Job) -> Int {
  field.block_size_for(min(job.targets.size(), job.sources.end()))
}

pub fn Folding.new(job: Job) -> Folding {
  size = block_size(job)
  values = if job.sources.end() > size { locator.values(job.targets) } else { List<Element>() }
  source_factors = job.sources.members.map(source => {
    // An interpolation multiplies each value by x / point(block), and this undoes that.
    weight = field.divide(job.source_weight(source), field.point(source))
    if source < size { return Factor(weight) }
    Factor(field.divide(field.multiply(weight, field.point(source / size)), values[source]))
  })

  fold_factors = values.first_items(size).map(value => Factor(field.divide(value, u32(size))))
  Folding { size, source_factors, fold_factors }
}

// Leaves a row in `sums` for each target. `strip_of` gives a source's bytes, from the start of the
// strip. `home` and `spare` are scratch space, of one block each.
pub simd fn Folding.solve(
  self,
  job: Job,
  strip_of: pure fn(Int) -> [u8],
  edit home: [Vector],
  edit spare: [Vector],
  edit sums: [Vector],
) {
  width = home.size / @size
  has_folded = not @fold_factors.is_empty()
  if has_folded { @fold(job, strip_of, edit spare, edit home) }

  lanes.clear(edit sums)
  transform.interpolate(
    edit home,
    0,
    @size,
    (start, end) => has_folded or job.sources.has_any(start, end),
    (position, edit row) => {
      if job.sources.has(position) {
        @load(job, position, strip_of, edit row)
      } else {
        lanes.clear(edit row)
      }

      if not has_folded { return }

      // What's folded onto a target counts only toward that target's own sum.
      folded = spare.chunk(position, width)
      if job.targets.has(position) {
        edit sum = sums.chunk(job.targets.rank(position), width)
        lanes.add_multiple(edit sum, folded, @fold_factors[position].negated())
      } else {
        lanes.add_multiple(edit row, folded, @fold_factors[position])
      }
    },
  )

  // Now `home` holds r. The first block with a target is done last, since it can use r up.
  first_block = job.targets.members[0] / @size
  for block in first_block + 1..job.targets.end().ceil_div(@size) {
    if job.targets.has_any(block * @size, (block + 1) * @size) {
      spare.copy_from(home)
      @add_values(job.targets, block, edit spare, edit sums)
    }
  }

  @add_values(job.targets, first_block, edit home, edit sums)
}

// Leaves a row in `folded` for each position at home, which together stand for the other sources.
simd fn Folding.fold(
  self,
  job: Job,
  strip_of: pure fn(Int) -> [u8],
  edit folded: [Vector],
  edit scratch: [Vector],
) {
  var is_first = true
  for start in @size..job.sources.end() by @size {
    if not job.sources.has_any(start, start + @size) { continue }
    edit rows = if is_first { folded } else { scratch }
    transform.interpolate(
      edit rows,
      start,
      @size,
      (from, to) => job.sources.has_any(from, to),
      (position, edit row) => @load(job, position, strip_of, edit row),
    )
    if not is_first { lanes.add_and_reduce(edit folded, scratch) }
    is_first = false
  }

  transform.evaluate(edit folded, 0, @size, (_, _) => true)
}

inline fn Folding.load(
  self,
  job: Job,
  source: Int,
  strip_of: pure fn(Int) -> [u8],
  edit row: [Vector],
) {
  index = job.sources.rank(source)
  job.load(index, @source_factors[index], strip_of, edit row)
}

// Adds r(x) / (x^M - 1) to the sum of each target in a block, given r's coefficients.
simd fn Folding.add_values(
  self,
  targets: Positions,
  block: Int,
  edit rows: [Vector],
  edit sums: [Vector],
) {
  width = rows.size / @size

  // At home both sides of that are zero, and the ratio of their derivatives is x * r'(x) / M.
  if block == 0 {
    for degree in 0..@size {
      lanes.scale(edit rows.chunk(degree, width), Factor(u32(degree)))
    }
  }

  divisor = if block == 0 { u32(@size) } else { field.subtract(field.point(block), 1) }
  factor = Factor(field.inverse(divisor))
  start = block * @size
  transform.evaluate(edit rows, start, @size, (from, to) => targets.has_any(from, to))
  for index in targets.rank(start)..targets.rank(start + @size) {
    row = rows.chunk(targets.members[index] - start, width)
    lanes.add_multiple(edit sums.chunk(index, width), row, factor)
  }
}
