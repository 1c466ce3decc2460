// Tests of dropping wholly deleted files, on the real main and a simulated machine.
import server/scenarios { CommandResult, becomes_true, consistently, start_command }
import ./scenes {
  batch, damage, data_bytes, delete, files_on_disk, holding, large_batch, list_text, listed_files,
  medium_batches, minute, reading, row, search, small_batches, small_rows, with_tool, work,
}

with scenarios

test "a file that's wholly deleted needs no room to go, and a batch waits for its space" {
  with_tool(() => {
    // The file takes 292 bytes.
    _ = work(large_batch(1, 0, 10))
    expect work(batch(2, delete("*", 0, 3000)) + batch(3, reading("az", 5, 7)), "--space 400")
      == CommandResult { stdout: "ready 1\nsaved 2\nsaved 3\n" }
    expect search() == row("az", 5, 7) and files_on_disk() == ["00000002.readings"]
  })
}

test "the space of wholly deleted files lets a partly deleted one be rewritten" {
  with_tool(() => {
    // Three files of 2,452 bytes fill the allowance.
    _ = work(List.filled_by(3, i => large_batch(i + 1, i * 100, 100)).join(""))
    expect work(batch(4, delete("*", 0, 299)) + large_batch(5, 300, 100), "--space 7356")
      == CommandResult { stdout: "ready 3\nsaved 4\nsaved 5\n" }
    expect search().lines().size == 101 and data_bytes() == 76 + 2452
  })
}

test "a file that isn't wholly inside one `delete *` still needs room" {
  with_tool(() => {
    _ = work(large_batch(1, 0, 10))
    (lines, left) = each(
      (delete("*", 1, 10), 1),
      (delete("*", 0, 9), 1),
      (delete("el", 0, 10), 10),
      (delete("*", 0, 5) + delete("*", 6, 10), 1),
    )

    expect work(batch(2, lines) + small_batches(3, 3), "--space 400").stdout
      == "ready 1\nsaved 2\nrefused 3 there's no room within --space\n"
    expect search().lines().size == left and listed_files() == ["00000001.readings"]
  })
}

test "a wholly deleted file leaves the list at once, but stays while a reader holds it" {
  with_tool(() => {
    _ = work(large_batch(1, 0, 10))
    worker = start_command("work d --space 400")
    holding("00000001.readings", () => {
      worker.type_text(batch(2, delete("*", 0, 10)) + small_batches(3, 3))
      expect becomes_true(1s, () => listed_files() == [])
      expect consistently(30s, () => files_on_disk() == ["00000001.readings"])
      expect worker.stdout() == "ready 1\nsaved 2\n"
    })

    expect becomes_true(2s, () => worker.stdout().ends_with("saved 3\n"))
  })
}

test "a wholly deleted file goes without being read, so a damaged one does too" {
  with_tool(() => {
    _ = work(small_batches(1, 2))
    _ = damage("00000001.readings")
    expect work(batch(3, delete("*", 1, 2))) == CommandResult { stdout: "ready 2\nsaved 3\n" }
    expect search() == small_rows(2, 2) and files_on_disk() == ["00000002.readings"]
  })
}

test "a file that's wholly deleted in the middle of its merge goes when that has ended" {
  with_tool(() => {
    worker = start_command("work d --rate 1000")
    worker.type_text(medium_batches(1, 4))
    expect becomes_true(1m, () => worker.stdout().contains("saved 4"))
    until = each(40, 100)
    worker.type_text(batch(5, delete("*", 0, until)) + small_batches(6, 6))
    expect becomes_true(1m, () => worker.stdout().contains("saved 5"))
    rows = search("--from {minute(20)}")
    expect listed_files().has("00000001.readings") and rows.lines().size == 100 - until

    worker.close_input()
    expect worker.wait_for_exit(1m) == 0 and search() == small_rows(6, 6) + rows
    expect list_text().contains(`"deletions":[]`) and files_on_disk() == listed_files().sorted()
  })
}
