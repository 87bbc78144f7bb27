import sim
import ./budget
import ./field

// A plan may take all the room that the tables leave, so they have to fit by themselves.
test "a search's tables fit in the budget, whatever share is parity or lost" {
  set_time_limit(120s)
  total = each(2, 3, 8, 17, 64, 768, 1024, 4096)
  for spare in 1..total by total.ceil_div(16) {
    for parity in [spare, max(1, spare - 1)] {
      for lost in [0, parity / 2, parity - 1] {
        sizes = Sizes { count: total - parity, full: 2, last: 2 }
        resources = Resources { memory: 1 << 30, threads: 1, method: :transforms }
        var planned = 0
        allocated = sim.bytes_allocated(() => {
          suspects = Suspects(total - parity, List.filled_by(total, number => number < lost))
          planned = Search(suspects, sizes, resources, is_streamed: false).run.crew.layout.bytes()
        })

        // A call also returns a number for each shard that it reports.
        expect allocated - planned + 8 * (lost + (parity - lost - 1) / 2)
          <= budget.table_bytes(field.block_size_for(total))
      }
    }
  }
}
