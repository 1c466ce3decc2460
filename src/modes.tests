// Tests of files' modes and owners, on the real main and a simulated machine.
import file_details
import server/scenarios { CommandResult, main_host }
import ./scenes {
  batch, cannot_read, delete, files_on_disk, holding, large_batch, leave_an_old_file, listed_files,
  reading, row, search, set_mode, small_batches, small_rows, with_tool, work,
}

with scenarios

fn cannot_remove(name: Str) -> Text {
  "telemerge: {name} is no longer needed, but it can't be removed\n"
}

test "a file that's restored read-only stays once it's merged, and the worker goes on" {
  with_tool(() => {
    _ = work(batch(1, reading("az", 0, 1)))
    set_mode("00000001.readings", 0o444)
    named = cannot_remove("00000001.readings")
    expect work(batch(2, reading("az", 0, 2)))
      == CommandResult { stdout: "ready 1\nsaved 2\n", stderr: named }
    expect work("") == CommandResult { stdout: "ready 2\n", stderr: named }
    expect search() == row("az", 0, 2)
    expect files_on_disk() == ["00000001.readings", "00000003.readings"]

    set_mode("00000001.readings", 0o644)
    expect work("") == CommandResult { stdout: "ready 2\n" }
    expect files_on_disk() == ["00000003.readings"]
  })
}

test "a read-only list stops the worker, and searches go on" {
  with_tool(() => {
    _ = work(small_batches(1, 1))
    set_mode("files.json", 0o444)
    result = work(small_batches(2, 2))
    expect result.exit_code == 3 and result.stdout == "" and search() == small_rows(1, 1)
  })
}

test "a listed file that the worker may not read is treated as a damaged one" {
  with_tool(() => {
    _ = work(batch(1, reading("az", 0, 1)))
    set_mode("00000001.readings", 0)
    expect work(batch(2, reading("az", 0, 2))) == CommandResult {
      exit_code: 1,
      stdout: "ready 1\nsaved 2\n",
      stderr: cannot_read("00000001.readings"),
    }

    expect listed_files() == ["00000001.readings", "00000002.readings"]
  })
}

test "an old file that can't be removed counts toward the space, but no batch waits for it" {
  with_tool(() => {
    _ = work(large_batch(1, 0, 100))
    set_mode("00000001.readings", 0o444)

    // The file is replaced before the next worker starts, or while it runs.
    _ = work(batch(2, each(delete("az", 0, 100), "")))

    // It takes 2,452 bytes. Batch 4 would fit without it, beside the same again for a rewrite.
    input = batch(3, delete("az", 0, 100)) + large_batch(4, 100, 100) + small_batches(5, 5)
    expect work(input, "--space 6000") == CommandResult {
      exit_code: 1,
      stdout: "ready 2\nsaved 3\nrefused 4 there's no room within --space\nsaved 5\n",
      stderr: cannot_remove("00000001.readings"),
    }
  })
}

test "a file that's being read isn't removed, whoever owns it" {
  with_tool(() => {
    _ = work(small_batches(1, 1))
    set_mode("00000001.readings", 0o444)
    if each(false, true) {
      main_host().run_function(() => {
        file_details.chown("d/00000001.readings", 1000, 1000) catch e { panic("{e}") }
      })
    }

    holding("00000001.readings", () => {
      expect work(small_batches(2, 4)).exit_code == 0 and work("").exit_code == 0
      expect files_on_disk() == ["00000001.readings", "00000005.readings"]
    })
  })
}

test "an old file that the worker may not even read still counts toward the space" {
  with_tool(() => {
    leave_an_old_file()
    set_mode("00000001.readings", 0)
    expect work(large_batch(3, 100, 100), "--space 6000") == CommandResult {
      exit_code: 1,
      stdout: "ready 2\nrefused 3 there's no room within --space\n",
      stderr: cannot_remove("00000001.readings"),
    }
  })
}
