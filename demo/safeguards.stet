// What protect.stet and restore.stet share. README.md shows this.
import io

pub data SameFile { first: Text, second: Text }

SameFile is Shown {
  fn text(self) -> LogLine { "{@first} and {@second} are the same file" }
}

// A save follows links, so saving one of these could destroy another.
pub fn refuse_shared_files() {
  names: [Path] = ["collection", "parity"]
  for index, first in names {
    for second in names[index + 1..] {
      if io.is_same_file(first, second) {
        fail SameFile { first: first.display(), second: second.display() }
      }
    }
  }
}

pub data Changed {}

Changed is Shown {
  fn text(self) -> LogLine { "the collection changed while it was being read" }
}

// This goes by the name, so it also notices another file that has taken the collection's place.
pub fn fail_if_changed(before: io.Stat?) {
  if io.stat("collection") != before { fail Changed {} }
}
