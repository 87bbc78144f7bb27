import sim
import /tests/groups { make_data, pick_losses }
import /tests/model
import ./plan { Method, Resources }
import ./positions { Positions }

type Count = Int where 1 <= it <= 40

test "a crew follows a job to other targets, and neither allocates" (
  count: Count,
  spare: Count,
  method: Method,
  seed: u64,
) {
  (total, data) = (count + spare, make_data(count, 6, seed: seed))
  group = data + model.parity(data, spare)
  var job = Job(count, Positions(total, number => number >= count), reach: total)
  layout = plan.choose(job, 1, Resources { memory: 1 << 20, threads: 1, method }, false).layout
  var crew = Crew(Solver(job, method), layout), scratch = List<u8>.filled(layout.scratch_bytes(), 0)
  crew.start_piece(Sizes { count, full: 6, last: 6 })
  for lost in [pick_losses(total, spare, seed), List.filled_by(spare, number => number)] {
    allocated = sim.bytes_allocated(() => {
      job.retarget(total, number => lost.has(number))
      crew.follow(job)
    })

    expect allocated == 0
    crew.absorb(job, Batch { start: 0, end: job.sources.end() }, at => group[at], edit scratch)
    expect crew.finish(job, edit scratch)
    for index, number in lost.sorted() {
      var shard = List<u8>.filled(group[number].size, 0)
      crew.write(job, index, edit shard)
      expect shard == group[number]
    }
  }
}
