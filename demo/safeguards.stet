// Stops protect.stet or restore.stet if a link or another writer could make it lose data.
import file_trees
import io

pub data SameFile { first: Text, second: Text }

SameFile is Shown {
  fn text(self) -> LogLine { "{@first} and {@second} are the same file" }
}

// A save follows links, so saving one of these could destroy another.
pub fn refuse_shared_files() {
  names: [Path] = ["collection", "parity", "collection.checksum"]
  for index, first in names {
    for second in names[index + 1..] {
      if io.is_same_file(first, second) {
        fail SameFile { first: first.display(), second: second.display() }
      }
    }
  }

  // A save also removes the unfinished copy that a killed run may have left.
  path = io.real_path("collection")
  if path.cut_last('/').1 is some(name) and file_trees.is_unfinished(name) {
    fail SameFile { first: "collection", second: name }
  }
}

pub data Changed {}

Changed is Shown {
  fn text(self) -> LogLine { "the collection changed while it was being read" }
}

// This goes by the name, so it also notices another file that has taken the collection's place.
pub fn fail_if_changed(before: io.Stat?) {
  if io.stat("collection") != before { fail Changed {} }
}
