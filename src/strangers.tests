// Tests of strangers that have data files' names, on the real main and a simulated machine.
import server/scenarios { CommandResult, becomes_true, read_file, start_command, write_file }
import ./scenes {
  batch, delete, file_bytes, files_on_disk, holding, large_batch, listed_files, reading, row,
  search, set_mode, small_batches, stranger, with_tool, work,
}

with scenarios

test "strangers with data files' names are named at each start, and left as they are" {
  with_tool(() => {
    write_file("d/20270109.readings", row("az", 0, 40))
    write_file("d/00000001.readings", "")
    named = stranger("00000001.readings") + stranger("20270109.readings")
    expect work(batch(1, reading("az", 0, 41)))
      == CommandResult { stdout: "ready 0\nsaved 1\n", stderr: named }
    expect work(batch(2, reading("az", 10, 42)))
      == CommandResult { stdout: "ready 1\nsaved 2\n", stderr: named }

    expect search() == row("az", 0, 41) + row("az", 10, 42)
    expect read_file("d/20270109.readings") == row("az", 0, 40)
    expect read_file("d/00000001.readings") == ""

    // The worker's own numbers don't follow on from the date, where tomorrow's search would go.
    expect listed_files() == ["00000002.readings", "00000003.readings"]
  })
}

test "a stranger takes none of the space, even if it's locked or the worker may not open it" {
  with_tool(() => {
    last = each(0, 1)
    if last == 1 { _ = work(small_batches(1, 1)) }
    name = each("00000002.readings", "9223372036854775807.readings")
    write_file("d/{name}", "mine\n".repeat(1000))
    holding(name, () => {
      set_mode(name, each(0o644, 0o444, 0))
      expect work(small_batches(2, 2), "--space 1K")
        == CommandResult { stdout: "ready {last}\nsaved 2\n", stderr: stranger(name) }
    })

    expect files_on_disk().has(name)
  })
}

test "a stranger that takes an old file's name while the worker runs isn't removed" {
  with_tool(() => {
    _ = work(large_batch(1, 0, 100))
    worker = start_command("work d --space 6000")
    holding("00000001.readings", () => {
      worker.type_text(batch(2, delete("az", 0, 100)) + large_batch(3, 100, 100))
      expect becomes_true(1m, () => listed_files() == [])
      write_file("d/00000001.readings", "mine")
    })

    worker.close_input()
    expect worker.wait_for_exit(1m) == 0 and worker.stdout().ends_with("saved 3\n")
    expect worker.stderr() == stranger("00000001.readings")
    expect read_file("d/00000001.readings") == "mine"
  })
}

test "a copy of a data file is removed, but not one that's cut short or a text that ends alike" {
  with_tool(() => {
    _ = work(small_batches(1, 1))
    whole = file_bytes("00000001.readings")
    write_file("d/00000002.readings", whole)
    write_file("d/00000003.readings", whole[..whole.size - 1])
    write_file("d/00000004.readings", "Every data file ends with the letters TMERGE01")
    expect work("").stderr == stranger("00000003.readings") + stranger("00000004.readings")
    expect files_on_disk() == ["00000001.readings", "00000003.readings", "00000004.readings"]
  })
}
