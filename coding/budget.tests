test "a tight limit gets one worker and one frame" {
  expect lay_out(least_work_bytes(3000), 3000, 8, 1000) == Layout { workers: 1, frames: 1 }
}

test "room goes to threads before it goes to wider strips" {
  expect lay_out(4 * least_work_bytes(30), 30, 4, 1000) == Layout { workers: 4, frames: 1 }
  expect lay_out(9 * least_work_bytes(30), 30, 4, 1000) == Layout { workers: 4, frames: 2 }
}

test "room that wouldn't help isn't used" {
  expect lay_out(1 << 40, 30, 4, 1000) == Layout { workers: 4, frames: 16 }
  expect lay_out(1 << 40, 30, 4, 3) == Layout { workers: 3, frames: 1 }
  expect lay_out(1 << 40, 98_304, 4, 1000) == Layout { workers: 4, frames: 1 }
}

test "a stream's pieces get the room that the workers leave" {
  least = least_work_bytes(30) + piece_bytes(100, 1)
  expect lay_out_stream(least, 30, 100, 4, 1000) == (Layout { workers: 1, frames: 1 }, 1)
  expect lay_out_stream(10_000_000, 30, 100, 4, 1000) == (Layout { workers: 4, frames: 16 }, 737)
  expect lay_out_stream(1 << 40, 30, 100, 4, 1 << 30).1 == 8192
}
