// Tests of merges and of removing their inputs, on the real main and a simulated machine.
import tasks
import server/scenarios { becomes_true, run_command, set_disk_fault, start_command, write_file }
import ./scenes {
  batch, delete, file_bytes, files_on_disk, holding, list_text, listed_files, medium_batches,
  minute, reading, search, small_batches, small_rows, with_tool, work,
}

with scenarios

test "little files are merged while the worker waits for input" {
  with_tool(() => {
    worker = start_command("work d")
    worker.type_text(small_batches(1, 4))
    expect becomes_true(1m, () => worker.stdout().contains("saved 4") and listed_files().size == 1)
    expect search() == small_rows(1, 4)
  })
}

test "deleted readings are erased, and then the deletion is forgotten" {
  with_tool(() => {
    _ = work(small_batches(1, 4) + batch(5, delete("az", 2, 4)))
    expect run_command("files d").stdout.ends_with(" {minute(1)} {minute(4)} 2 100\n")
    expect search() == small_rows(1, 1) + small_rows(4, 4)
    _ = work(batch(6, delete("*", 0, 9)))
    expect listed_files() == [] and search() == ""
    expect list_text().contains(`"deletions":[]`)
  })
}

test "a merge's inputs are removed, but not while a reader holds one" {
  with_tool(() => {
    _ = work(small_batches(1, 1))
    worker = start_command("work d")
    holding("00000001.readings", () => {
      worker.type_text(small_batches(2, 4))
      expect becomes_true(1m, () => listed_files() == ["00000005.readings"])
      _ = tasks.sleep(10s)
      expect files_on_disk() == ["00000001.readings", "00000005.readings"]
    })

    expect becomes_true(2s, () => files_on_disk() == ["00000005.readings"])
  })
}

test "a later worker removes what was held or never published, and no other file" {
  with_tool(() => {
    _ = work(small_batches(1, 1))
    holding("00000001.readings", () => {
      expect work(small_batches(2, 4)).exit_code == 0
      expect work("").exit_code == 0
      expect files_on_disk() == ["00000001.readings", "00000005.readings"]
    })

    // This stands for a file that was saved just before a crash.
    write_file("d/00000006.readings", file_bytes("00000001.readings"))
    write_file("d/6.readings", "someone else's")
    _ = work(small_batches(5, 5))
    expect files_on_disk() == ["00000005.readings", "00000007.readings", "6.readings"]
    expect search() == small_rows(1, 5)
  })
}

test "a merge that the disk fails stops the worker, and loses nothing" {
  with_tool(() => {
    worker = start_command("work d --rate 1000")
    worker.type_text(medium_batches(1, 4))
    expect becomes_true(1m, () => worker.stdout().contains("saved 4"))
    set_disk_fault(:full)
    expect worker.wait_for_exit(1m) == 3 and worker.stderr().contains("00000005.readings")

    set_disk_fault(:ok)
    expect search().lines().size == 80
    expect work("").exit_code == 0 and files_on_disk().size == 1
  })
}

test "a value comes through a merge unrounded" (value: F64) {
  if not value.is_finite() { return }
  with_tool(() => {
    _ = work(batch(1, reading("el", 0, value)) + small_batches(2, 4))
    expect listed_files().size == 1
    expect search("--sensor el").trim().cut_last(' ').1?.to_float() == value
  })
}
