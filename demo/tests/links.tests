// The file examples, when their files' names are links.
import file_details
import io
import system
import server/scenarios { CommandResult, main_host, remove_file, run_command, write_file }
import ./harness { all_files, contents, run_protect, small_coder, with_examples, with_protected }

fn symlink(name: Path, target: Path) {
  main_host().run_function(() => {
    file_details.make_symlink(target, name) catch _ { panic("the name is free") }
  })
}

fn target_of(name: Path) -> List<u8> {
  main_host().run_function(() => file_details.link_target(name) catch _ { panic("it's a link") })
}

test "protecting is refused if either name is a link to the other" with scenarios {
  with_examples(small_coder(3, 3, 4), () => {
    if each(true, false) {
      write_file("collection", "MobyEmmaRuth")
      symlink("parity", "collection")
    } else {
      write_file("parity", "MobyEmmaRuth")
      symlink("collection", "parity")
    }

    before = all_files()
    expect run_protect().exit_code == 2
    expect all_files() == before
  })
}

test "the parity can be a link to a file in another folder" with scenarios {
  with_examples(small_coder(3, 3, 4), () => {
    write_file("collection", "MobyEmmaRuth")
    write_file("elsewhere/parity", "")
    symlink("parity", "elsewhere/parity")
    expect run_protect().exit_code == 0
    expect run_command("check").exit_code == 0
    expect contents("elsewhere/parity").size == 15
  })
}

test "so can the collection and the checksum, which a restore leaves as links" with scenarios {
  with_examples(small_coder(3, 3, 4), () => {
    write_file("elsewhere/books", "MobyEmmaRuth")
    write_file("elsewhere/sum", "")
    symlink("collection", "elsewhere/books")
    symlink("collection.checksum", "elsewhere/sum")
    expect run_protect().exit_code == 0

    write_file("elsewhere/books", "MobyEmmyRuth")
    expect run_command("restore") == CommandResult { stdout: "Lost: []. Damaged: [1].\n" }
    expect target_of("collection") == "elsewhere/books".bytes
    expect target_of("collection.checksum") == "elsewhere/sum".bytes
    expect contents("elsewhere/books") == "MobyEmmaRuth".bytes
  })
}

type Link = symbolic | chained | hard

fn relink(name: Path, target: Path, kind: Link) {
  remove_file(name.display())
  match kind {
    :symbolic => symlink(name, target)
    :chained => {
      symlink("between", target)
      symlink(name, "between")
    }
    :hard => main_host().run_function(() => {
      file_details.make_hard_link(target, name) catch _ { panic("the name is free") }
    })
  }
}

// The names are whichever a run leaves, so this covers any file that's added later. The collection
// is all zeros, so that it also passes for parity that has lost its end.
test "if any two of the examples' files are one, they refuse and change nothing" with scenarios {
  with_protected(small_coder(2, 5, 4), List<u8>.filled(8, 0), () => {
    names = all_files().map(((name, _)) => name)
    (name, target) = (names[each(0..names.size)], names[each(0..names.size)])
    if name == target { return }
    if name == "collection" { write_file(target, contents("collection")) }
    relink(system.any_path(name), system.any_path(target), each(Link.all))

    before = all_files()
    outcome = if each(true, false) { run_command("restore") } else { run_protect() }
    expect all_files() == before
    expect outcome.exit_code == 2
  })
}

// The next save takes a file with this name for one that a killed run left, and removes it.
test "a collection that's a link to the parity's unfinished copy is left alone" with scenarios {
  with_examples(small_coder(3, 3, 4), () => {
    draft = ".parity.fd514cd7b5839794.saving~"
    write_file(draft, "MobyEmmaRuth")
    symlink("collection", system.any_path(draft))
    before = all_files()
    expect run_protect().exit_code == 2
    expect all_files() == before
  })
}
