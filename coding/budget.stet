// Says how much memory each way of laying out a job takes, and finds one that fits a limit.

import ./blocks
import ./field
import ./frames { largest_frame }
import ./packing { row_bytes }
import ./vectors

// A job's tables take under 80 bytes for each position in its domain: two sets of positions, two
// locators with their scratch space, the solver's factors, and either the list of shards that it
// makes or a search's suspects.
const table_bytes_per_position = 80
const fixed_bytes = 2048

// A strip's rows and sums should stay in the cache. But each visit to a shard that's in memory has
// to look up its page, so there it pays to go wider.
const stream_cache_bytes = 3 << 20
const memory_cache_bytes = 14 << 20
const widest_strip = 63

// In memory, a worker does this many strips before it waits for the rest, or enough to fill this
// much with sums.
const least_strips = 2
const span_bytes = 256 << 10

// A stream asks for at most a megabyte of a shard at a time, which is plenty for a disk.
const longest_piece = 8192

pub type Domain = Int where 1 <= it <= field.point_count

pub fn table_bytes(domain: Domain) -> Int { fixed_bytes + table_bytes_per_position * domain }

// A solver keeps `sums` running sums, and absorbs the sources `block` positions at a time, which a
// stream has to hold. It finishes in a block of `home` rows, and one of half that.
pub data Needs { sums: Size, block: Size, home: Size, is_streamed: Bool }

// `piece` and `strip` are numbers of frames.
pub data Layout { needs: Needs, workers: Size, piece: Size, strip: Size }

// These two are for each worker.
pub fn Layout.sum_bytes(self) -> Size { @piece.ceil_div(@workers) * @needs.sums * largest_frame }

pub fn Layout.absorb_bytes(self) -> Size { blocks.bytes(@needs.block, @strip * row_bytes) }

// A slot holds a piece of one shard, and starts on a line of the cache.
pub fn Layout.slot_bytes(self) -> Size { (@piece * largest_frame).round_up(vectors.bytes) }

pub fn Layout.batch_bytes(self) -> Size {
  if @needs.is_streamed { @needs.block * @slot_bytes() } else { 0 }
}

pub fn finishing_bytes(home: Size, frame_count: Size) -> Size {
  blocks.bytes(home, frame_count * row_bytes) + blocks.bytes(home / 2, frame_count * row_bytes)
}

// The same scratch space serves for absorbing, for finishing, and for a stream's finished pieces.
pub fn Layout.scratch_bytes(self) -> Size {
  finishing = finishing_bytes(@needs.home, 1)
  max(@batch_bytes() + @workers * @absorb_bytes(), @workers * finishing)
}

// To finish, each worker takes an equal share of the scratch space.
pub fn Layout.finish_bytes(self) -> Size { (@scratch_bytes() / @workers).round_down(vectors.bytes) }

// Each worker also has a flag.
pub fn Layout.bytes(self) -> Size { @scratch_bytes() + @workers * (@sum_bytes() + 1) }

// What it takes for one worker to solve one frame at a time.
pub fn least_bytes(needs: Needs) -> Size {
  claim result <= streamed_least(needs.sums, needs.block, needs.home)
  claim if needs.is_streamed {
    result == streamed_least(needs.sums, needs.block, needs.home)
  }

  Layout { needs, workers: 1, piece: 1, strip: 1 }.bytes()
}

// That's this much for a stream, which grows with each of its needs.
pub spec fn streamed_least(sums: Int, block: Int, home: Int) -> Int {
  absorbing = block * largest_frame.round_up(vectors.bytes) + narrow_bytes(block)
  max(absorbing, narrow_bytes(home) + narrow_bytes(home / 2)) + sums * largest_frame + 1
}

spec fn narrow_bytes(rows: Int) -> Int {
  rows * row_bytes + blocks.gap * (rows / 16 + rows / 256 + rows / 4096)
}

// Uses as many threads as there's room for, then makes their strips as wide as will help, and then
// makes the pieces as long.
pub fn lay_out(room: Int, needs: Needs, threads: Int, frame_count: Size) -> Layout {
  require room >= least_bytes(needs), threads >= 1, frame_count >= 1
  claim result.bytes() <= room and result.needs == needs
  claim 1 <= result.workers <= threads and result.piece >= 1 and result.strip >= 1

  least = Layout { needs, workers: 1, piece: 1, strip: 1 }
  staffed = largest(least, min(min(threads, frame_count), longest_piece), room, workers => {
    Layout { ..least, workers, piece: workers }
  })

  widened = largest(
    staffed,
    best_strip(needs, frame_count.ceil_div(staffed.workers)),
    room,
    width => {
      // Rows that are a multiple of 4 KB apart would compete for the same lines of the cache.
      strip = if width % 16 == 0 { width - 1 } else { width }
      Layout { ..staffed, strip, piece: min(strip * staffed.workers, frame_count) }
    },
  )

  largest(widened, min(best_piece(widened), frame_count), room, length => {
    Layout { ..widened, piece: frame_count.ceil_div(frame_count.ceil_div(length)) }
  })
}

fn best_strip(needs: Needs, span: Size) -> Size {
  cache = if needs.is_streamed { stream_cache_bytes } else { memory_cache_bytes }
  cached = cache / (needs.block * row_bytes + needs.sums * largest_frame)
  min(cached, span).clamp(1, widest_strip)
}

fn best_piece(layout: Layout) -> Size {
  if layout.needs.is_streamed { return longest_piece }
  strips = span_bytes.ceil_div(layout.strip * layout.needs.sums * largest_frame)
  layout.workers * max(strips, least_strips) * layout.strip
}

// Returns the layout for the largest size from 1 to `most` that fits, or else `fallback`.
inline fn largest(
  fallback: Layout,
  most: Size,
  room: Int,
  layout_for: pure fn(Size) -> Layout,
) -> Layout {
  var best = fallback, low = 1, high = most
  while low <= high {
    middle = (low + high) / 2
    candidate = layout_for(middle)
    if candidate.bytes() <= room {
      (best, low) = (candidate, middle + 1)
    } else {
      high = middle - 1
    }
  }

  best
}
