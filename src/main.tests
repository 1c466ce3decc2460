// These tests run the real main on a simulated machine.
import file_details
import server/scenarios {
  CommandResult, becomes_true, main_host, read_file, run_command, start_command, write_file,
}
import ./scenes {
  batch, cannot_read, delete, failure, file_bytes, files_on_disk, holding, large_batch,
  leave_an_old_file, listed_files, reading, row, search, set_mode, small_batches, small_rows,
  stranger, with_tool, work,
}

with scenarios

test "a bad option stops the worker before it touches the folder" {
  with_tool(() => {
    expect work("", each("--rate 0", "--space lots", "--file-size=-1", "--backlog 3")).exit_code
      == 2
    expect read_file("d/files.json") is none
  })
}

fn cannot_remove(name: Str) -> Text {
  "telemerge: {name} is no longer needed, but it can't be removed\n"
}

test "a file that's restored read-only stays once it's merged, and the worker goes on" {
  with_tool(() => {
    _ = work(batch(1, reading("az", 0, 1)))
    set_mode("00000001.readings", 0o444)
    named = cannot_remove("00000001.readings")
    expect work(batch(2, reading("az", 0, 2)))
      == CommandResult { stdout: "ready 1\nsaved 2\n", stderr: named }
    expect work("") == CommandResult { stdout: "ready 2\n", stderr: named }
    expect search() == row("az", 0, 2)
    expect files_on_disk() == ["00000001.readings", "00000003.readings"]

    set_mode("00000001.readings", 0o644)
    expect work("") == CommandResult { stdout: "ready 2\n" }
    expect files_on_disk() == ["00000003.readings"]
  })
}

test "a read-only list stops the worker, and searches go on" {
  with_tool(() => {
    _ = work(small_batches(1, 1))
    set_mode("files.json", 0o444)
    result = work(small_batches(2, 2))
    expect result.exit_code == 3 and result.stdout == "" and search() == small_rows(1, 1)
  })
}

test "a listed file that the worker may not read is treated as a damaged one" {
  with_tool(() => {
    _ = work(batch(1, reading("az", 0, 1)))
    set_mode("00000001.readings", 0)
    expect work(batch(2, reading("az", 0, 2))) == CommandResult {
      exit_code: 1,
      stdout: "ready 1\nsaved 2\n",
      stderr: cannot_read("00000001.readings"),
    }

    expect listed_files() == ["00000001.readings", "00000002.readings"]
  })
}

test "an old file that can't be removed counts toward the space, but no batch waits for it" {
  with_tool(() => {
    _ = work(large_batch(1, 0, 100))
    set_mode("00000001.readings", 0o444)

    // The file is replaced before the next worker starts, or while it runs.
    _ = work(batch(2, each(delete("az", 0, 100), "")))

    // It takes 2,452 bytes. Batch 4 would fit without it, beside the same again for a rewrite.
    input = batch(3, delete("az", 0, 100)) + large_batch(4, 100, 100) + small_batches(5, 5)
    expect work(input, "--space 6000") == CommandResult {
      exit_code: 1,
      stdout: "ready 2\nsaved 3\nrefused 4 there's no room within --space\nsaved 5\n",
      stderr: cannot_remove("00000001.readings"),
    }
  })
}

test "a file that's being read isn't removed, whoever owns it" {
  with_tool(() => {
    _ = work(small_batches(1, 1))
    set_mode("00000001.readings", 0o444)
    if each(false, true) {
      main_host().run_function(() => {
        file_details.chown("d/00000001.readings", 1000, 1000) catch e { panic("{e}") }
      })
    }

    holding("00000001.readings", () => {
      expect work(small_batches(2, 4)).exit_code == 0 and work("").exit_code == 0
      expect files_on_disk() == ["00000001.readings", "00000005.readings"]
    })
  })
}

test "strangers with data files' names are named at each start, and left as they are" {
  with_tool(() => {
    write_file("d/20270109.readings", row("az", 0, 40))
    write_file("d/00000001.readings", "")
    named = stranger("00000001.readings") + stranger("20270109.readings")
    expect work(batch(1, reading("az", 0, 41)))
      == CommandResult { stdout: "ready 0\nsaved 1\n", stderr: named }
    expect work(batch(2, reading("az", 10, 42)))
      == CommandResult { stdout: "ready 1\nsaved 2\n", stderr: named }

    expect search() == row("az", 0, 41) + row("az", 10, 42)
    expect read_file("d/20270109.readings") == row("az", 0, 40)
    expect read_file("d/00000001.readings") == ""

    // The worker's own numbers don't follow on from the date, where tomorrow's search would go.
    expect listed_files() == ["00000002.readings", "00000003.readings"]
  })
}

test "a stranger takes none of the space, even if it's locked or the worker may not open it" {
  with_tool(() => {
    last = each(0, 1)
    if last == 1 { _ = work(small_batches(1, 1)) }
    name = each("00000002.readings", "9223372036854775807.readings")
    write_file("d/{name}", "mine\n".repeat(1000))
    holding(name, () => {
      set_mode(name, each(0o644, 0o444, 0))
      expect work(small_batches(2, 2), "--space 1K")
        == CommandResult { stdout: "ready {last}\nsaved 2\n", stderr: stranger(name) }
    })

    expect files_on_disk().has(name)
  })
}

test "a stranger that takes an old file's name while the worker runs isn't removed" {
  with_tool(() => {
    _ = work(large_batch(1, 0, 100))
    worker = start_command("work d --space 6000")
    holding("00000001.readings", () => {
      worker.type_text(batch(2, delete("az", 0, 100)) + large_batch(3, 100, 100))
      expect becomes_true(1m, () => listed_files() == [])
      write_file("d/00000001.readings", "mine")
    })

    worker.close_input()
    expect worker.wait_for_exit(1m) == 0 and worker.stdout().ends_with("saved 3\n")
    expect worker.stderr() == stranger("00000001.readings")
    expect read_file("d/00000001.readings") == "mine"
  })
}

test "a copy of a data file is removed, but not one that's cut short or a text that ends alike" {
  with_tool(() => {
    _ = work(small_batches(1, 1))
    whole = file_bytes("00000001.readings")
    write_file("d/00000002.readings", whole)
    write_file("d/00000003.readings", whole[..whole.size - 1])
    write_file("d/00000004.readings", "Every data file ends with the letters TMERGE01")
    expect work("").stderr == stranger("00000003.readings") + stranger("00000004.readings")
    expect files_on_disk() == ["00000001.readings", "00000003.readings", "00000004.readings"]
  })
}

test "an old file that the worker may not even read still counts toward the space" {
  with_tool(() => {
    leave_an_old_file()
    set_mode("00000001.readings", 0)
    expect work(large_batch(3, 100, 100), "--space 6000") == CommandResult {
      exit_code: 1,
      stdout: "ready 2\nrefused 3 there's no room within --space\n",
      stderr: cannot_remove("00000001.readings"),
    }
  })
}

test "a folder may be named with a final dot, whether or not it's there yet" {
  with_tool(() => {
    expect run_command("work d/.", input: small_batches(1, 1))
      == CommandResult { stdout: "ready 0\nsaved 1\n" }
    expect run_command("work d/.", input: small_batches(2, 2))
      == CommandResult { stdout: "ready 1\nsaved 2\n" }
    expect search() == small_rows(1, 2)
  })
}

test "however the folder is spelled, it's locked, and a bad file in it is set aside" {
  with_tool(() => {
    worker =
      start_command("work {each("d/.", "d/", "./d/.", "d/./.", "d//.", "d/./", "/here/d/.")}")
    worker.type_text(small_batches(1, 1))
    expect becomes_true(1s, () => worker.stdout() == "ready 0\nsaved 1\n")
    expect work("") == failure(`"d": another worker is using this folder`)

    if each(false, true) {
      set_mode("00000001.readings", 0)
    } else {
      write_file("d/00000001.readings", "noise")
    }

    worker.type_text(small_batches(2, 5))
    worker.close_input()
    expect worker.wait_for_exit(1m) == 1
    expect listed_files().size == 2 and files_on_disk().size == 2
  })
}
