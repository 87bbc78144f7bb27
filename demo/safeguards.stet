// What protect.stet and restore.stet share. README.md shows this.
import io

pub data SameFile { first: Text, second: Text }

SameFile is Shown {
  fn text(self) -> LogLine { "{@first} and {@second} are the same file" }
}

// A save follows links, so saving one of these could destroy another.
pub fn refuse_shared_files() {
  names: [Path] = ["collection", "parity"]
  for index, first in names {
    for second in names[index + 1..] {
      if io.is_same_file(first, second) {
        fail SameFile { first: first.display(), second: second.display() }
      }
    }
  }
}
