// A disk that can't read some bytes.
import io
import system { OpenFile }

// Reads that touch the bytes `start..end` of this file fail, once `good_reads` of them have worked.
pub data BadSpot { name: Path, start: Int, end: Int, good_reads: Int = 0 }

// The spots stay with the files that have those names now, so a new copy has none.
pub type BadDisk { spots: List<BadSpot>, files: List<io.Stat> }

pub fn BadDisk.new(spots: [BadSpot]) -> BadDisk {
  files = spots.map(spot => io.stat(spot.name) else panic("the file exists"))
  BadDisk { spots: copy spots, files }
}

pub BadDisk is Disk {
  forward open, open_like, open_to_change, open_above, save_target, draft, draft_in_turn
  forward draft_like, create_to_replace, publish, copy_range, write_at, sync, sync_yielding, resize
  forward reserve, truncate_and_reopen, size, stat_file, lock, is_locked, sync_parent, unlink
  forward keep_open, free_space, close, real_path

  fn read_at(edit self, file: OpenFile, at: Int, edit into: [u8]) -> Disk.read_at {
    if @is_bad(file, at, at + into.size) { return :failed(:other) }
    Disk.read_at(file, at, edit into)
  }

  fn read_at_yielding(
    edit self,
    file: OpenFile,
    at: Int,
    edit into: [u8],
  ) -> Disk.read_at_yielding {
    if @is_bad(file, at, at + into.size) { return :failed(:other) }
    Disk.read_at_yielding(file, at, edit into)
  }
}

fn BadDisk.is_bad(edit self, file: OpenFile, start: Int, end: Int) -> Bool {
  :ok(stat) = Disk.stat_file(file) else panic("the file is open")
  for index, edit spot in @spots {
    if @files[index].is_same_file(stat) and start < spot.end and spot.start < end {
      if spot.good_reads == 0 { return true }
      spot.good_reads -= 1
    }
  }

  false
}
