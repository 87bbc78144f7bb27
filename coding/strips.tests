import /tests/groups { make_data }
import /tests/model
import ./plan { Method }
import ./positions { Positions }

// Transforms read 16 data shards at once if they're long enough, so the last is in such a run, or
// just after one. The smaller memory makes several pieces, and the larger several workers.
test "a short last shard is read and made as if it ended in zeros" {
  (count, last, method) = (each(16, 17), each(0, 1, 128, 301, 640, 699), each(Method.all))
  memory = each(plan.least_bytes(16, method), 1 << 20)
  (sizes, resources) = (Sizes { count, full: 700, last }, Resources { memory, threads: 2, method })
  var group = make_data(count, 700)
  group[count - 1][last..].fill(0)
  group += model.parity(group, 16)
  group[count - 1].truncate(last)
  for first in [count, count - 1] {
    job = Job(count, Positions(group.size, number => first <= number < first + 16))
    expect solve(job, sizes, resources, number => group[number]) == group[first..first + 16]

    var made = List.filled(16, List<u8>())
    expect stream(
      job,
      sizes,
      resources,
      (number, offset, edit piece) => piece.copy_from(group[number][offset..offset + piece.size]),
      (number, _, piece) => made[number - first].extend(piece),
    )
    expect made == group[first..first + 16]
  }
}
