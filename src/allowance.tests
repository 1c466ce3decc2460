// Tests of --space, on the real main and a simulated machine.
import tasks
import server/scenarios { CommandResult, becomes_true, consistently, main_host, start_command }
import ./scenes {
  batch, damage, data_bytes, delete, failure, holding, large_batch, leave_an_old_file, listed_files,
  medium_batches, row, search, small_batches, small_rows, with_tool, work,
}

with scenarios

test "the files never outgrow the space, and a deletion makes room again" {
  with_tool(() => {
    worker = start_command("work d --space 10000", piped_input: medium_batches(1, 15).bytes)
    var peak = 0
    while worker.exit_code() is none {
      peak = max(peak, data_bytes())
      _ = tasks.sleep(1ms)
    }

    // Three merged files of 1,972 bytes and two of 532 fit. The last quarter is for merging.
    expect worker.stdout().ends_with("saved 14\nrefused 15 there's no room within --space\n")
    expect data_bytes() == 6980 and 7500 < peak <= 10_000

    input = batch(16, delete("az", 30, 90)) + medium_batches(17, 17)
    expect work(input, "--space 10000")
      == CommandResult { stdout: "ready 14\nsaved 16\nsaved 17\n" }
    expect search().lines().size == 15 * 20 - 60
  })
}

test "a file that's kept for a reader counts, so a batch may have to wait for it" {
  with_tool(() => {
    _ = work(large_batch(1, 0, 100))
    worker = start_command("work d --space 6000")
    holding("00000001.readings", () => {
      worker.type_text(batch(2, delete("az", 0, 100)) + large_batch(3, 100, 100))
      _ = tasks.sleep(90s)
      expect worker.stdout() == "ready 1\nsaved 2\n"
      expect worker.stderr()
        == "telemerge: intake is waiting for merges, or for readers of old files\n"
    })

    expect becomes_true(2s, () => worker.stdout().ends_with("saved 3\n"))
  })
}

test "an allowance that's lowered too far is reported, and doesn't hang the worker" {
  with_tool(() => {
    _ = work(medium_batches(1, 3), "--file-size 100")
    expect work("", "--space 1K")
      == failure("the data files take 1596 bytes, which is more than --space")

    // These make a pile, and there's no room to merge it.
    _ = work(medium_batches(4, 20), "--file-size 100")
    expect work(medium_batches(21, 21), "--space 11000 --backlog 4").stdout
      == "ready 20\nrefused 21 there's no room within --space\n"
  })
}

test "a merge that's given up gives its space back" {
  with_tool(() => {
    _ = work(large_batch(1, 0, 100) + large_batch(2, 100, 100))
    _ = damage("00000001.readings")

    // Each file takes 2,452 bytes, so there's room to rewrite one at a time. The first one fails.
    expect work(batch(3, delete("az", 50, 150)), "--space 8000").exit_code == 1
    expect listed_files() == ["00000001.readings", "00000004.readings"]
  })
}

test "saves leave room to rewrite a file that's larger than --file-size" {
  with_tool(() => {
    options = "--space 6000 --file-size 100"
    result = work(large_batch(1, 500, 100) + medium_batches(2, 4), options)

    // The first file takes 2,452 bytes, and needs as many again. That leaves room for two of 532.
    expect result.stdout.ends_with("saved 3\nrefused 4 there's no room within --space\n")
    expect work(batch(5, delete("az", 500, 550)) + medium_batches(6, 6), options)
      == CommandResult { stdout: "ready 3\nsaved 5\nsaved 6\n" }
  })
}

test "a file that's kept for a reader still counts after a restart" {
  with_tool(() => {
    _ = work(large_batch(1, 0, 100))
    holding("00000001.readings", () => {
      _ = work(batch(2, delete("az", 0, 100)))
      worker = start_command("work d --space 6000")
      worker.type_text(large_batch(3, 100, 100))
      expect consistently(30s, () => not worker.stdout().contains("saved"))
    })

    expect becomes_true(2s, () => listed_files().size == 1)
  })
}

test "the worker starts on a disk that its own old files have filled" {
  with_tool(() => {
    leave_an_old_file()
    main_host().edit_disk(disk => disk.free_bytes = 0)
    expect work(small_batches(3, 3)) == CommandResult { stdout: "ready 2\nsaved 3\n" }
    expect search() == small_rows(3, 3) + row("az", 99, 1)
  })
}

test "old files that nobody holds don't count against a lower allowance" {
  with_tool(() => {
    leave_an_old_file()
    expect work(small_batches(3, 3), "--space 1K") == CommandResult { stdout: "ready 2\nsaved 3\n" }
  })
}
