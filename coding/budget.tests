const narrow = Needs { sums: 30, block: 16, home: 0, is_streamed: false }
const wide = Needs { sums: 5000, block: 2048, home: 8192, is_streamed: true }

fn shape(room: Int, needs: Needs, threads: Int, frame_count: Size) -> (Int, Int, Int) {
  layout = lay_out(room, needs, threads, frame_count)
  (layout.workers, layout.strip, layout.piece)
}

test "a tight limit gets one worker and one frame" {
  needs = each(narrow, wide)
  expect shape(least_bytes(needs), needs, 8, 1000) == (1, 1, 1)
}

test "room goes to threads before it goes to wider strips" {
  expect shape(4 * least_bytes(narrow), narrow, 4, 1000) == (4, 1, 4)
  expect shape(8 * least_bytes(narrow), narrow, 4, 1000) == (4, 2, 8)
}

test "room that wouldn't help isn't used" {
  expect shape(1 << 40, narrow, 4, 5040) == (4, 63, 504)
  expect shape(1 << 40, narrow, 4, 3) == (3, 1, 3)

  widest = Needs { sums: 65_535, block: 32_768, home: 65_536, is_streamed: false }
  expect shape(1 << 40, widest, 4, 1000) == (4, 1, 8)
}

test "a stream's pieces get the room that the workers leave, and are of even length" {
  expect shape(64 << 20, wide, 4, 512) == (4, 2, 64)
  expect shape(1 << 40, wide, 4, 512) == (4, 2, 512)
  expect shape(1 << 40, wide, 4, 1 << 30).2 == 8192
}
