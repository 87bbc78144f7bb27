import random
import /tests/groups { pick_losses }
import /tests/model

type Count = Int where 1 <= it <= 24

// Examines a word of a group of zeros that has these errors. The sources are the first survivors.
fn examine_errors(edit suspects: Suspects, is_lost: [Bool], errors: [Int]) -> Bool {
  survivors = List.filled_by(errors.size, number => number).filter(number => not is_lost[number])
  sources = survivors[..suspects.data_shards]
  targets = Positions(errors.size, number => not sources.has(number))
  differences = targets.members.map(target => {
    var sum = errors[target]
    for i, share in model.shares_among(sources, target) { sum -= share * errors[sources[i]] }
    u32(sum.floor_mod(65_537))
  })

  suspects.examine(targets, index => differences[index])
}

test "each word adds the shards that it shows to be damaged, up to the allowance" (
  count: Count,
  spare: Count,
  losses: u8,
  seed: u64,
) {
  (total, lost) = (count + spare, Int(losses) % spare)
  (order, most) = (pick_losses(total, total, seed), lost + (spare - lost - 1) / 2)
  is_lost = List.filled_by(total, number => order[..lost].has(number))
  var suspects = Suspects(count, is_lost), rng = random.new(seed), known = lost
  for end in [lost, (lost + most) / 2, most, most] {
    var errors = List.filled(total, 0)
    for number in order[lost..end] { errors[number] = 1 + rng.below(65_536) }
    expect examine_errors(edit suspects, is_lost, errors) == (end > known)
    expect suspects.is_bad == List.filled_by(total, number => order[..end].has(number))
    known = end
  }

  var errors = List.filled(total, 0)
  errors[order[most]] = 1
  expect examine_errors(edit suspects, is_lost, errors) fails TooMuchDamage {}
}

test "a shard that's added between two words is left out of the second" {
  is_lost = List.filled(9, false)
  var suspects = Suspects(2, is_lost)
  expect examine_errors(edit suspects, is_lost, [5, 0, 0, 0, 0, 0, 0, 0, 0])
  suspects.add(6)
  expect examine_errors(edit suspects, is_lost, [1, 2, 0, 0, 0, 0, 3, 0, 0])
  expect suspects.is_bad == List.filled_by(9, number => number is 0 | 1 | 6)
}

test "a shard that's added twice counts once" {
  var suspects = Suspects(1, [false, true, false, false, false])
  for number in [1, 3, 3] { suspects.add(number) }
  expect suspects.is_bad == [false, true, false, true, false]
  expect suspects.add(0) fails TooMuchDamage {}
}
