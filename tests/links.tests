// The file examples, when their files' names are links.
import file_details
import io
import server/scenarios { main_host, run_command, write_file }
import ./examples { all_files, contents, noise, run_protect, small_coder, with_examples }

fn symlink(name: Path, target: Path) {
  main_host().run_function(() => {
    file_details.make_symlink(target, name) catch _ { panic("the name is free") }
  })
}

test "protecting is refused if either name is a link to the other" with scenarios {
  with_examples(small_coder(3, 3, 4), () => {
    if each(true, false) {
      write_file("collection", "MobyEmmaRuth")
      symlink("parity", "collection")
    } else {
      write_file("parity", "MobyEmmaRuth")
      symlink("collection", "parity")
    }

    before = all_files()
    expect run_protect().exit_code == 2
    expect all_files() == before
  })
}

test "the parity can be a link to a file in another folder" with scenarios {
  with_examples(small_coder(3, 3, 4), () => {
    write_file("collection", "MobyEmmaRuth")
    write_file("elsewhere/parity", "")
    symlink("parity", "elsewhere/parity")
    expect run_protect().exit_code == 0
    expect run_command("check").exit_code == 0
    expect contents("elsewhere/parity").size == 15
  })
}
