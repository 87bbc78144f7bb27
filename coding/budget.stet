// Shares out a call's memory limit.

import ./field
import ./frames

// A job's tables take under 80 bytes for each position in its domain: three sets of positions, two
// locators with their scratch space, the solver's factors, and the list of shards that it makes.
const table_bytes_per_position = 80
const fixed_bytes = 4096

// A lane is a 4-byte float. Each worker also has a small record of its own.
const row_bytes_per_frame = 4 * frames.words
const worker_bytes = 128

// A worker's rows should fit in its core's cache, and 2 KB of each shard is enough for long loops.
const cache_bytes = 1 << 20
const widest_strip = 16

// A stream asks for at most a megabyte of a shard at a time, which is plenty for a disk.
const longest_piece = 8192

pub type Domain = Int where 1 <= it <= field.point_count

// How many rows a worker holds: at most two blocks of scratch space, and a sum for each target.
pub type Rows = Int where 1 <= it <= 3 * field.point_count

// Each worker solves a strip that's `frames` wide.
pub data Layout { workers: Size, frames: Size }

pub fn Layout.round_frames(self) -> Int { @workers * @frames }

pub fn table_bytes(domain: Domain) -> Int { fixed_bytes + table_bytes_per_position * domain }

// What it takes for one worker to solve one frame at a time.
pub fn least_work_bytes(rows: Rows) -> Int { worker_bytes + rows * row_bytes_per_frame }

pub fn Layout.bytes(self, rows: Rows) -> Int {
  @workers * (worker_bytes + @frames * rows * row_bytes_per_frame)
}

// Uses as many threads as there's room for, and then makes their strips as wide as will help.
pub fn lay_out(room: Int, rows: Rows, threads: Int, frame_count: Size) -> Layout {
  require room >= least_work_bytes(rows), threads >= 1, frame_count >= 1
  claim result.bytes(rows) <= room
  claim 1 <= result.workers <= threads and result.frames >= 1

  affordable_frames = room / least_work_bytes(rows)
  workers = min(min(threads, frame_count), affordable_frames)
  cached_frames = (cache_bytes / (rows * row_bytes_per_frame)).clamp(1, widest_strip)
  wanted_frames = min(cached_frames, frame_count.ceil_div(workers))
  Layout { workers, frames: min(wanted_frames, affordable_frames / workers) }
}

// A streamed job keeps a piece of each shard that it reads or writes, of this many frames.
pub fn piece_bytes(shards: Domain, piece_frames: Size) -> Int {
  shards * piece_frames * frames.largest_frame
}

// Returns the workers' layout and the frames in a piece. The workers may have half of the room
// that's to spare, and the pieces get what they leave.
pub fn lay_out_stream(
  room: Int,
  rows: Rows,
  shards: Domain,
  threads: Int,
  frame_count: Size,
) -> (Layout, Size) {
  require room >= least_work_bytes(rows) + piece_bytes(shards, 1), threads >= 1, frame_count >= 1
  claim result.0.bytes(rows) + piece_bytes(shards, result.1) <= room
  claim 1 <= result.0.workers <= threads and result.0.frames >= 1 and result.1 >= 1

  spare = room - least_work_bytes(rows) - piece_bytes(shards, 1)
  layout = lay_out(least_work_bytes(rows) + spare / 2, rows, threads, frame_count)
  affordable_frames = (room - layout.bytes(rows)) / piece_bytes(shards, 1)
  (layout, min(min(affordable_frames, longest_piece), frame_count))
}
