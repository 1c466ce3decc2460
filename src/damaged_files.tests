// Tests of damaged and wrongly restored data files, on the real main and a simulated machine.
import server/scenarios { CommandResult, run_command, write_file }
import ./scenes {
  batch, cannot_read, damage, failure, file_bytes, files_on_disk, large_batch, listed_files,
  reading, search, small_batches, small_rows, with_tool, work,
}

with scenarios

test "a damaged file is kept and reported, while saving and merging go on" {
  with_tool(() => {
    _ = work(small_batches(1, 2))
    good = damage("00000002.readings")

    result = work(small_batches(3, 5))
    expect result == CommandResult {
      exit_code: 1,
      stdout: "ready 2\nsaved 3\nsaved 4\nsaved 5\n",
      stderr: cannot_read("00000002.readings"),
    }

    expect listed_files().size == 2 and files_on_disk().size == 2
    write_file("d/00000002.readings", good)
    expect search() == small_rows(1, 5)
  })
}

test "a file that's restored under the wrong name counts as damaged" {
  with_tool(() => {
    _ = work(small_batches(1, 2) + large_batch(3, 10, 50))

    // The first of these has the right size.
    wrong = each("00000001.readings", "00000003.readings")
    write_file("d/00000002.readings", file_bytes(wrong))
    expect run_command("search d") == failure(`"d/00000002.readings": the file is damaged`)
    expect work(small_batches(4, 5)).stderr.contains("00000002.readings can't be read")
  })
}

test "a wrong file with the right count and period is told by its size" {
  with_tool(() => {
    _ = work(batch(1, reading("az", 1, 1)) + batch(2, reading("dome", 1, 2)), "--file-size 1")
    write_file("d/00000002.readings", file_bytes("00000001.readings"))
    expect run_command("search d") == failure(`"d/00000002.readings": the file is damaged`)
  })
}
