// Tests of the command line, on the real main and a simulated machine.
import server/scenarios {
  CommandResult, becomes_true, read_file, run_command, start_command, write_file,
}
import ./scenes {
  failure, files_on_disk, listed_files, search, set_mode, small_batches, small_rows, with_tool,
  work,
}

with scenarios

test "a bad option stops the worker before it touches the folder" {
  with_tool(() => {
    expect work("", each("--rate 0", "--space lots", "--file-size=-1", "--backlog 3")).exit_code
      == 2
    expect read_file("d/files.json") is none
  })
}

test "a folder may be named with a final dot, whether or not it's there yet" {
  with_tool(() => {
    expect run_command("work d/.", input: small_batches(1, 1))
      == CommandResult { stdout: "ready 0\nsaved 1\n" }
    expect run_command("work d/.", input: small_batches(2, 2))
      == CommandResult { stdout: "ready 1\nsaved 2\n" }
    expect search() == small_rows(1, 2)
  })
}

test "however the folder is spelled, it's locked, and a bad file in it is set aside" {
  with_tool(() => {
    worker =
      start_command("work {each("d/.", "d/", "./d/.", "d/./.", "d//.", "d/./", "/here/d/.")}")
    worker.type_text(small_batches(1, 1))
    expect becomes_true(1s, () => worker.stdout() == "ready 0\nsaved 1\n")
    expect work("") == failure(`"d": another worker is using this folder`)

    if each(false, true) {
      set_mode("00000001.readings", 0)
    } else {
      write_file("d/00000001.readings", "noise")
    }

    worker.type_text(small_batches(2, 5))
    worker.close_input()
    expect worker.wait_for_exit(1m) == 1
    expect listed_files().size == 2 and files_on_disk().size == 2
  })
}
