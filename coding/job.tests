// `losses_are_restored` supposes that a job has the right sources and shares, which these check.
import random

// Lagrange's formula is a ratio of two products, so this compares it without dividing.
fn has_right_share(job: Job, source: Int, target: Int) -> Bool {
  (own, x) = (Int(field.point(source)), Int(field.point(target)))
  var above = 1, below = 1
  for other in job.sources.members {
    above = above * (x - field.point(other)) % 65_537
    if other != source { below = below * (own - field.point(other)) % 65_537 }
  }

  (below * job.source_weight(source) * job.target_weight(target) - above) % 65_537 == 0
}

fn first_survivors(is_lost: [Bool], count: Int) -> List<u32> {
  var survivors = List.filled_by(is_lost.size, at => u32(at)).filter(at => not is_lost[at])
  survivors.truncate(count)
  survivors
}

test "every job of up to 10 shards uses the first survivors, with Lagrange's shares" {
  total = each(1..=10)
  for mask in 0..1 << total {
    is_lost = List.filled_by(total, number => (mask >> number) & 1 == 1)
    for count in 1..=is_lost.count(lost => not lost) {
      job = Job(count, Positions(total, number => is_lost[number]))
      expect job.sources.members == first_survivors(is_lost, count)
      for target in job.targets.members {
        expect job.sources.members.all(source => has_right_share(job, source, target))
      }
    }
  }
}

test "so does a job of tens of thousands" {
  set_time_limit(120s)
  (count, spare) = each((32_768, 32_768), (50_000, 5000), (32_769, 1), (3, 65_533))
  var rng = random.new(3), is_lost = List.filled_by(count + spare, number => number >= count)
  if each(false, true) { rng.shuffle(edit is_lost) }
  job = Job(count, Positions(is_lost.size, number => is_lost[number]))
  expect job.sources.members == first_survivors(is_lost, count)
  for _ in 0..20 {
    (source, target) =
      (job.sources.members[rng.below(count)], job.targets.members[rng.below(spare)])
    expect has_right_share(job, source, target)
  }
}
