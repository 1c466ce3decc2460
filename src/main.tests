// These tests run the real main on a simulated machine.
import file_details
import server/scenarios {
  CommandResult, becomes_true, main_host, read_file, remove_file, run_command, start_command,
  write_file,
}
import ./scenes {
  batch, cannot_read, damage, delete, failure, file_bytes, files_on_disk, holding, large_batch,
  leave_an_old_file, list_text, listed_files, markers, minute, reading, row, search, set_mode,
  small_batches, small_rows, stranger, with_tool, work,
}

with scenarios

test "the worker won't start on a list that's lost, damaged or names a missing file" {
  with_tool(() => {
    _ = work(batch(1, reading("az", 1, 1)))
    list = list_text()

    remove_file("d/files.json")
    expect work("") == failure(`"d": batches were saved here, but there's no files.json`)
    write_file("d/files.json", list[..20])
    expect work("").stderr.contains("the file list is damaged")
    write_file("d/files.json", list)
    remove_file("d/00000001.readings")
    expect work("") == failure(`"d/00000001.readings": the file is listed, but it's missing`)
  })
}

test "a damaged file is kept and reported, while saving and merging go on" {
  with_tool(() => {
    _ = work(small_batches(1, 2))
    good = damage("00000002.readings")

    result = work(small_batches(3, 5))
    expect result == CommandResult {
      exit_code: 1,
      stdout: "ready 2\nsaved 3\nsaved 4\nsaved 5\n",
      stderr: cannot_read("00000002.readings"),
    }

    expect listed_files().size == 2 and files_on_disk().size == 2
    write_file("d/00000002.readings", good)
    expect search() == small_rows(1, 5)
  })
}

test "a file that's restored under the wrong name counts as damaged" {
  with_tool(() => {
    _ = work(small_batches(1, 2) + large_batch(3, 10, 50))

    // The first of these has the right size.
    wrong = each("00000001.readings", "00000003.readings")
    write_file("d/00000002.readings", file_bytes(wrong))
    expect run_command("search d") == failure(`"d/00000002.readings": the file is damaged`)
    expect work(small_batches(4, 5)).stderr.contains("00000002.readings can't be read")
  })
}

// Edits the list as README.md says to, by taking out its checksum too.
fn edit_list(from: Str, to: Str) {
  list = list_text()
  members = list.cut(',').1 else panic("the checksum comes first")
  expect members.contains(from)
  write_file("d/files.json", "\{" + members.replace(from, to))
}

test "a wrong next_file in the list doesn't overwrite a file" {
  with_tool(() => {
    _ = work(small_batches(1, 1))
    edit_list(`"next_file":2`, `"next_file":1`)
    _ = work(small_batches(2, 2))
    expect search() == small_rows(1, 2)
    expect list_text().starts_with(`{"checksum":`)
  })
}

test "a huge number in a list that's edited by hand is reported, and doesn't crash the worker" {
  with_tool(() => {
    _ = work(small_batches(1, 2))
    if each(false, true) {
      edit_list(`"next_file":3`, `"next_file":9223372036854775807`)
      expect work(small_batches(3, 3))
        == failure("9223372036854775807 is too high for a file's number")
    } else {
      edit_list(`"bytes":76`, `"bytes":72057594037927936`)
      expect work(small_batches(3, 3))
        == failure("the data files take 144115188075855872 bytes, which is more than --space")
    }
  })
}

test "a list that's damaged is refused, even if it's still JSON" {
  with_tool(() => {
    _ = work(small_batches(1, 1))

    // This moves the file's first and last times by three years.
    write_file("d/files.json", list_text().replace(":1772", ":1872"))
    damaged = failure(`"d/files.json": the file list is damaged: it doesn't match its checksum`)
    expect run_command(each("search d --until {minute(9)}", "files d", "work d")) == damaged
    expect files_on_disk() == ["00000001.readings"]
  })
}

test "a bad option stops the worker before it touches the folder" {
  with_tool(() => {
    expect work("", each("--rate 0", "--space lots", "--file-size=-1", "--backlog 3")).exit_code
      == 2
    expect read_file("d/files.json") is none
  })
}

fn out_of_date(listed: Int, saved: Int) -> CommandResult {
  reason = "it ends at batch {listed}, but {saved} was saved"
  failure(`"d/files.json": the file list is out of date: ` + reason)
}

test "a list that's restored from an old copy is refused, and no file is removed" {
  with_tool(() => {
    last = each(2, 3)
    _ = work(small_batches(1, 1))
    old_list = list_text()
    _ = work(small_batches(2, last))
    current_list = list_text()

    // A backup of the whole folder brings its old marker with it.
    write_file("d/files.json", old_list)
    if each(false, true) { write_file("d/last-batch.1", "") }
    for command in ["work d", "search d", "files d"] {
      expect run_command(command) == out_of_date(1, last)
    }

    write_file("d/files.json", current_list)
    expect work("") == CommandResult { stdout: "ready {last}\n" }
    expect search() == small_rows(1, last)
  })
}

test "an old list is refused just after a power cut too" {
  with_tool(() => {
    _ = work(small_batches(1, 1))
    old_list = list_text()
    _ = work(small_batches(2, 2))
    main_host().power_loss()
    write_file("d/files.json", old_list)
    expect work("") == out_of_date(1, 2)
    expect files_on_disk() == ["00000001.readings", "00000002.readings"]
  })
}

test "an old list doesn't bring back readings whose file hasn't been rewritten yet" {
  with_tool(() => {
    _ = work(small_batches(1, 1))
    old_list = list_text()
    holding("00000001.readings", () => _ = work(batch(2, delete("az", 0, 9))))
    write_file("d/files.json", old_list)
    expect run_command(each("search d", "work d")) == out_of_date(1, 2)
  })
}

test "a lost list is noticed though every reading was deleted, so no batch is saved twice" {
  with_tool(() => {
    _ = work(small_batches(1, 1) + batch(2, delete("az", 0, 9)))
    expect files_on_disk() == []
    remove_file("d/files.json")
    expect work(small_batches(1, 1))
      == failure(`"d": batches were saved here, but there's no files.json`)
  })
}

test "removing the marker goes back to an old list, and the later batches can be sent again" {
  with_tool(() => {
    _ = work(small_batches(1, 1))
    old_list = list_text()
    _ = work(small_batches(2, 3))
    expect markers() == ["last-batch.3"]

    write_file("d/files.json", old_list)
    remove_file("d/last-batch.3")
    expect work("") == CommandResult { stdout: "ready 1\n" } and markers() == ["last-batch.1"]
    expect work(small_batches(2, 3)).exit_code == 0 and search() == small_rows(1, 3)
  })
}

test "a lost list is noticed in a folder that has no marker" {
  with_tool(() => {
    _ = work(small_batches(1, 1))
    remove_file("d/last-batch.1")
    remove_file("d/files.json")
    expect work("") == failure(`"d": batches were saved here, but there's no files.json`)
  })
}

test "a slip in a list that's edited by hand is refused, by a search too" {
  with_tool(() => {
    _ = work(small_batches(1, 2))
    (from, to, reason) = each(
      (`"number":2`, `"number":1`, "a file is listed twice"),
      (
        `"clean_through":2`,
        `"clean_through":20`,
        "a file or a deletion names a batch that's after last_batch",
      ),
    )

    edit_list(from, to)
    expect run_command(each("search d", "work d"))
      == failure(`"d/files.json": the file list is damaged: ` + reason)
  })
}

test "a wrong file with the right count and period is told by its size" {
  with_tool(() => {
    _ = work(batch(1, reading("az", 1, 1)) + batch(2, reading("dome", 1, 2)), "--file-size 1")
    write_file("d/00000002.readings", file_bytes("00000001.readings"))
    expect run_command("search d") == failure(`"d/00000002.readings": the file is damaged`)
  })
}

fn cannot_remove(name: Str) -> Text {
  "telemerge: {name} is no longer needed, but it can't be removed\n"
}

test "a file that's restored read-only stays once it's merged, and the worker goes on" {
  with_tool(() => {
    _ = work(batch(1, reading("az", 0, 1)))
    set_mode("00000001.readings", 0o444)
    named = cannot_remove("00000001.readings")
    expect work(batch(2, reading("az", 0, 2)))
      == CommandResult { stdout: "ready 1\nsaved 2\n", stderr: named }
    expect work("") == CommandResult { stdout: "ready 2\n", stderr: named }
    expect search() == row("az", 0, 2)
    expect files_on_disk() == ["00000001.readings", "00000003.readings"]

    set_mode("00000001.readings", 0o644)
    expect work("") == CommandResult { stdout: "ready 2\n" }
    expect files_on_disk() == ["00000003.readings"]
  })
}

test "a read-only list stops the worker, and searches go on" {
  with_tool(() => {
    _ = work(small_batches(1, 1))
    set_mode("files.json", 0o444)
    result = work(small_batches(2, 2))
    expect result.exit_code == 3 and result.stdout == "" and search() == small_rows(1, 1)
  })
}

test "a listed file that the worker may not read is treated as a damaged one" {
  with_tool(() => {
    _ = work(batch(1, reading("az", 0, 1)))
    set_mode("00000001.readings", 0)
    expect work(batch(2, reading("az", 0, 2))) == CommandResult {
      exit_code: 1,
      stdout: "ready 1\nsaved 2\n",
      stderr: cannot_read("00000001.readings"),
    }

    expect listed_files() == ["00000001.readings", "00000002.readings"]
  })
}

test "an old file that can't be removed counts toward the space, but no batch waits for it" {
  with_tool(() => {
    _ = work(large_batch(1, 0, 100))
    set_mode("00000001.readings", 0o444)

    // The file is replaced before the next worker starts, or while it runs.
    _ = work(batch(2, each(delete("az", 0, 100), "")))

    // It takes 2,452 bytes. Batch 4 would fit without it, beside the same again for a rewrite.
    input = batch(3, delete("az", 0, 100)) + large_batch(4, 100, 100) + small_batches(5, 5)
    expect work(input, "--space 6000") == CommandResult {
      exit_code: 1,
      stdout: "ready 2\nsaved 3\nrefused 4 there's no room within --space\nsaved 5\n",
      stderr: cannot_remove("00000001.readings"),
    }
  })
}

test "a file that's being read isn't removed, whoever owns it" {
  with_tool(() => {
    _ = work(small_batches(1, 1))
    set_mode("00000001.readings", 0o444)
    if each(false, true) {
      main_host().run_function(() => {
        file_details.chown("d/00000001.readings", 1000, 1000) catch e { panic("{e}") }
      })
    }

    holding("00000001.readings", () => {
      expect work(small_batches(2, 4)).exit_code == 0 and work("").exit_code == 0
      expect files_on_disk() == ["00000001.readings", "00000005.readings"]
    })
  })
}

test "strangers with data files' names are named at each start, and left as they are" {
  with_tool(() => {
    write_file("d/20270109.readings", row("az", 0, 40))
    write_file("d/00000001.readings", "")
    named = stranger("00000001.readings") + stranger("20270109.readings")
    expect work(batch(1, reading("az", 0, 41)))
      == CommandResult { stdout: "ready 0\nsaved 1\n", stderr: named }
    expect work(batch(2, reading("az", 10, 42)))
      == CommandResult { stdout: "ready 1\nsaved 2\n", stderr: named }

    expect search() == row("az", 0, 41) + row("az", 10, 42)
    expect read_file("d/20270109.readings") == row("az", 0, 40)
    expect read_file("d/00000001.readings") == ""

    // The worker's own numbers don't follow on from the date, where tomorrow's search would go.
    expect listed_files() == ["00000002.readings", "00000003.readings"]
  })
}

test "a stranger takes none of the space, even if it's locked or the worker may not open it" {
  with_tool(() => {
    last = each(0, 1)
    if last == 1 { _ = work(small_batches(1, 1)) }
    name = each("00000002.readings", "9223372036854775807.readings")
    write_file("d/{name}", "mine\n".repeat(1000))
    holding(name, () => {
      set_mode(name, each(0o644, 0o444, 0))
      expect work(small_batches(2, 2), "--space 1K")
        == CommandResult { stdout: "ready {last}\nsaved 2\n", stderr: stranger(name) }
    })

    expect files_on_disk().has(name)
  })
}

test "a stranger that takes an old file's name while the worker runs isn't removed" {
  with_tool(() => {
    _ = work(large_batch(1, 0, 100))
    worker = start_command("work d --space 6000")
    holding("00000001.readings", () => {
      worker.type_text(batch(2, delete("az", 0, 100)) + large_batch(3, 100, 100))
      expect becomes_true(1m, () => listed_files() == [])
      write_file("d/00000001.readings", "mine")
    })

    worker.close_input()
    expect worker.wait_for_exit(1m) == 0 and worker.stdout().ends_with("saved 3\n")
    expect worker.stderr() == stranger("00000001.readings")
    expect read_file("d/00000001.readings") == "mine"
  })
}

test "a copy of a data file is removed, but not one that's cut short or a text that ends alike" {
  with_tool(() => {
    _ = work(small_batches(1, 1))
    whole = file_bytes("00000001.readings")
    write_file("d/00000002.readings", whole)
    write_file("d/00000003.readings", whole[..whole.size - 1])
    write_file("d/00000004.readings", "Every data file ends with the letters TMERGE01")
    expect work("").stderr == stranger("00000003.readings") + stranger("00000004.readings")
    expect files_on_disk() == ["00000001.readings", "00000003.readings", "00000004.readings"]
  })
}

test "an old file that the worker may not even read still counts toward the space" {
  with_tool(() => {
    leave_an_old_file()
    set_mode("00000001.readings", 0)
    expect work(large_batch(3, 100, 100), "--space 6000") == CommandResult {
      exit_code: 1,
      stdout: "ready 2\nrefused 3 there's no room within --space\n",
      stderr: cannot_remove("00000001.readings"),
    }
  })
}

test "a folder may be named with a final dot, whether or not it's there yet" {
  with_tool(() => {
    expect run_command("work d/.", input: small_batches(1, 1))
      == CommandResult { stdout: "ready 0\nsaved 1\n" }
    expect run_command("work d/.", input: small_batches(2, 2))
      == CommandResult { stdout: "ready 1\nsaved 2\n" }
    expect search() == small_rows(1, 2)
  })
}

test "however the folder is spelled, it's locked, and a bad file in it is set aside" {
  with_tool(() => {
    worker =
      start_command("work {each("d/.", "d/", "./d/.", "d/./.", "d//.", "d/./", "/here/d/.")}")
    worker.type_text(small_batches(1, 1))
    expect becomes_true(1s, () => worker.stdout() == "ready 0\nsaved 1\n")
    expect work("") == failure(`"d": another worker is using this folder`)

    if each(false, true) {
      set_mode("00000001.readings", 0)
    } else {
      write_file("d/00000001.readings", "noise")
    }

    worker.type_text(small_batches(2, 5))
    worker.close_input()
    expect worker.wait_for_exit(1m) == 1
    expect listed_files().size == 2 and files_on_disk().size == 2
  })
}

test "a list that's written by hand is trusted, unless the marker is ahead of it" {
  with_tool(() => {
    write_file("d/files.json", `{"last_batch":7,"next_file":1,"files":[],"deletions":[]}` + "\n")
    if each(false, true) {
      write_file("d/last-batch.9", "")
      expect work(batch(10, "")) == out_of_date(7, 9)
    } else {
      expect work(batch(7, "") + batch(8, "reading az 2026-03-01T03:00:00Z 1\n")) == CommandResult {
        exit_code: 1,
        stdout: "ready 7\nrefused 7 the number has to be above 7, which is already saved\nsaved 8\n",
      }
    }
  })
}
