// Keeps track of which shards can't be trusted, and works out from one word which others to add.
//
// Say that s more shards are trusted than the group has data shards. Give each trusted shard the
// weight x * L(x), where L is the locator of all the other positions. If their words y are the
// values of a polynomial of a low enough degree, the sum of weight * y * x^j is zero for each j
// below s. So those sums only depend on the errors, and their shortest recurrence has a root at
// each damaged shard, if those are fewer than s / 2.
//
// For the same reason, taking any such polynomial off the words leaves the sums as they are. The
// one through a job's sources leaves nothing but the differences at its trusted targets.

import ./field { Element }
import ./locator { Locator }
import ./polynomial
import ./positions { Positions }
import ./recurrence { Recurrence }

// No sound group is near enough to the survivors.
pub data TooMuchDamage {}

// A shard is bad if it's lost, or known to be damaged. `spare` is s above, and `allowance` is how
// many more may turn out to be damaged. `weights` has one for each parity shard, or is empty until
// they're next needed. The rest is scratch space.
pub type Suspects {
  pub readonly data_shards: Size,
  pub readonly is_lost: List<Bool>,
  pub readonly is_bad: List<Bool>,
  pub readonly spare: Size,
  pub readonly allowance: Size,
  weights: List<Element>,
  locator: Locator,
  sums: List<Element>,
  values: List<Element>,
  recurrence: Recurrence,
}
  claim @is_bad.size == @is_lost.size and @data_shards < @is_bad.size
  claim every number, lost in @is_lost {
    if lost { @is_bad[number] }
  }

  // Even if the allowance is used up, lost + 2 * damaged is less than the parity shards.
  claim 2 * (@is_bad.count(bad => bad) + @allowance) - @is_lost.count(lost => lost)
    < @is_bad.size - @data_shards

pub spec fn Suspects.parity_shards(self) -> Int { @is_bad.size - @data_shards }

pub spec fn Suspects.began_as(self, first: Suspects) -> Bool {
  @data_shards == first.data_shards and @is_lost == first.is_lost
}

// This makes all the room that it will ever need.
pub fn Suspects.new(data_shards: Size, take is_lost: List<Bool>) -> Suspects {
  require data_shards + is_lost.count(lost => lost) < is_lost.size
  claim result.data_shards == data_shards and result.is_lost == old is_lost

  spare = is_lost.size - is_lost.count(lost => lost) - data_shards
  (domain, allowance) = (field.block_size_for(is_lost.size), (spare - 1) / 2)
  var weights = List<Element>()
  weights.reserve_exact(is_lost.size - data_shards)
  Suspects {
    data_shards,
    is_bad: is_lost,
    is_lost,
    spare,
    allowance,
    weights,
    locator: Locator(domain, domain - data_shards - spare + allowance),
    sums: List<Element>.filled(spare, 0),
    values: List<Element>.filled(domain, 0),
    recurrence: Recurrence(allowance),
  }
}

// Records that a shard is damaged, unless it's already known to be bad.
pub fn Suspects.add(edit self, number: Int) fails TooMuchDamage {
  @mark(number)
  @weights.clear()
}

// This leaves the weights out of date.
fn Suspects.mark(edit self, number: Int) fails TooMuchDamage {
  if @is_bad[number] { return }
  if @allowance == 0 { fail TooMuchDamage {} }
  @is_bad[number] = true
  @allowance -= 1
  @spare -= 1
}

// Adds each shard that's damaged at one word, and returns whether there were any new ones.
// `difference` is given the index of a trusted target, and says how far its word is from the one
// that the job's sources give.
pub fn Suspects.examine(edit self, targets: Positions, difference: pure fn(Int) -> Element) -> Bool
    fails TooMuchDamage {
  if @weights.is_empty() { @find_weights() }
  @find_sums(targets, difference)
  if not @recurrence.find(@sums[..@spare], @allowance) { fail TooMuchDamage {} }
  degree = @recurrence.coefficients().size - 1
  if degree == 0 { return false }

  @values.fill(0)
  @values[..degree + 1].copy_from(@recurrence.coefficients())
  polynomial.evaluate(edit @values)
  expected = @allowance - degree
  for number in 0..@is_bad.size {
    if @values[number] == 0 { @mark(number) }
  }

  // Damage that's within the allowance only gives roots at trusted shards.
  if @allowance != expected { fail TooMuchDamage {} }

  // L gains those roots. That's far quicker than finding it again.
  for index, edit weight in @weights {
    weight = field.multiply(weight, @values[@data_shards + index])
  }

  true
}

fn Suspects.find_weights(edit self) {
  @locator.find(position => position >= @is_bad.size or @is_bad[position])
  for number in @data_shards..@is_bad.size {
    @weights.push(field.multiply(field.point(number), @locator.values[number]))
  }
}

// A block's points are its first times the powers of a root of 1, in bit-reversed order. So if its
// terms are put in that order as a polynomial's coefficients, one transform gives all its sums.
simd fn Suspects.find_sums(edit self, targets: Positions, difference: pure fn(Int) -> Element) {
  size = field.block_size_for(@spare)
  edit sums = @sums[..@spare]
  edit terms = @values[..size]
  sums.fill(0)
  for start in @data_shards.round_down(size)..@is_bad.size by size {
    terms.fill(0)
    for index in targets.rank(start)..targets.rank(start + size) {
      number = targets.members[index]
      if @is_bad[number] { continue }
      terms[reversed(number - start, size)] =
        field.multiply(@weights[number - @data_shards], difference(index))
    }

    polynomial.evaluate(edit terms)
    for j, edit sum in sums {
      sum = field.add(sum, field.multiply(terms[reversed(j, size)], field.point_power(start, j)))
    }
  }
}

inline fn reversed(index: Int, size: Int) -> Int {
  Int(u16(index).reverse_bits()) * size / field.point_count
}

// The suspects' last claim, for any way of saying which shards are lost and which are damaged.
pub proof fn few_are_damaged(
  found: Suspects,
  is_lost: fn(Int) -> Bool,
  is_damaged: fn(Int) -> Bool,
) {
  spec numbers = range_list(0, found.is_bad.size)

  require every number, bad in found.is_bad {
    is_lost(number) == found.is_lost[number] and is_damaged(number) == (bad and not is_lost(number))
  }

  claim numbers.count(number => is_lost(number)) + 2 * numbers.count(number => is_damaged(number))
    < found.parity_shards()

  prove every end in 0..=found.is_bad.size {
    range_list(0, end).count(number => is_lost(number)) == found.is_lost[..end].count(lost => lost)
  }

  prove every end in 0..=found.is_bad.size {
    range_list(0, end).count(number => is_damaged(number))
      == found.is_bad[..end].count(bad => bad) - found.is_lost[..end].count(lost => lost)
  }
}
