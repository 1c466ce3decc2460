// Tests of lost, damaged, edited and old lists, on the real main and a simulated machine.
import server/scenarios { CommandResult, main_host, remove_file, run_command, write_file }
import ./scenes {
  batch, delete, failure, files_on_disk, holding, list_text, markers, minute, reading, search,
  small_batches, small_rows, with_tool, work,
}

with scenarios

test "the worker won't start on a list that's lost, damaged or names a missing file" {
  with_tool(() => {
    _ = work(batch(1, reading("az", 1, 1)))
    list = list_text()

    remove_file("d/files.json")
    expect work("") == failure(`"d": batches were saved here, but there's no files.json`)
    write_file("d/files.json", list[..20])
    expect work("").stderr.contains("the file list is damaged")
    write_file("d/files.json", list)
    remove_file("d/00000001.readings")
    expect work("") == failure(`"d/00000001.readings": the file is listed, but it's missing`)
  })
}

test "a list that's damaged is refused, even if it's still JSON" {
  with_tool(() => {
    _ = work(small_batches(1, 1))

    // This moves the file's first and last times by three years.
    write_file("d/files.json", list_text().replace(":1772", ":1872"))
    damaged = failure(`"d/files.json": the file list is damaged: it doesn't match its checksum`)
    expect run_command(each("search d --until {minute(9)}", "files d", "work d")) == damaged
    expect files_on_disk() == ["00000001.readings"]
  })
}

// Edits the list as README.md says to, by taking out its checksum too.
fn edit_list(from: Str, to: Str) {
  list = list_text()
  members = list.cut(',').1 else panic("the checksum comes first")
  expect members.contains(from)
  write_file("d/files.json", "\{" + members.replace(from, to))
}

test "a wrong next_file in the list doesn't overwrite a file" {
  with_tool(() => {
    _ = work(small_batches(1, 1))
    edit_list(`"next_file":2`, `"next_file":1`)
    _ = work(small_batches(2, 2))
    expect search() == small_rows(1, 2)
    expect list_text().starts_with(`{"checksum":`)
  })
}

test "a huge number in a list that's edited by hand is reported, and doesn't crash the worker" {
  with_tool(() => {
    _ = work(small_batches(1, 2))
    if each(false, true) {
      edit_list(`"next_file":3`, `"next_file":9223372036854775807`)
      expect work(small_batches(3, 3))
        == failure("9223372036854775807 is too high for a file's number")
    } else {
      edit_list(`"bytes":76`, `"bytes":72057594037927936`)
      expect work(small_batches(3, 3))
        == failure("the data files take 144115188075855872 bytes, which is more than --space")
    }
  })
}

test "a slip in a list that's edited by hand is refused, by a search too" {
  with_tool(() => {
    _ = work(small_batches(1, 2))
    (from, to, reason) = each(
      (`"number":2`, `"number":1`, "a file is listed twice"),
      (
        `"clean_through":2`,
        `"clean_through":20`,
        "a file or a deletion names a batch that's after last_batch",
      ),
    )

    edit_list(from, to)
    expect run_command(each("search d", "work d"))
      == failure(`"d/files.json": the file list is damaged: ` + reason)
  })
}

fn out_of_date(listed: Int, saved: Int) -> CommandResult {
  reason = "it ends at batch {listed}, but {saved} was saved"
  failure(`"d/files.json": the file list is out of date: ` + reason)
}

test "a list that's restored from an old copy is refused, and no file is removed" {
  with_tool(() => {
    last = each(2, 3)
    _ = work(small_batches(1, 1))
    old_list = list_text()
    _ = work(small_batches(2, last))
    current_list = list_text()

    // A backup of the whole folder brings its old marker with it.
    write_file("d/files.json", old_list)
    if each(false, true) { write_file("d/last-batch.1", "") }
    for command in ["work d", "search d", "files d"] {
      expect run_command(command) == out_of_date(1, last)
    }

    write_file("d/files.json", current_list)
    expect work("") == CommandResult { stdout: "ready {last}\n" }
    expect search() == small_rows(1, last)
  })
}

test "an old list is refused just after a power cut too" {
  with_tool(() => {
    _ = work(small_batches(1, 1))
    old_list = list_text()
    _ = work(small_batches(2, 2))
    main_host().power_loss()
    write_file("d/files.json", old_list)
    expect work("") == out_of_date(1, 2)
    expect files_on_disk() == ["00000001.readings", "00000002.readings"]
  })
}

test "an old list doesn't bring back readings whose file hasn't been rewritten yet" {
  with_tool(() => {
    _ = work(small_batches(1, 1))
    old_list = list_text()
    holding("00000001.readings", () => _ = work(batch(2, delete("az", 0, 9))))
    write_file("d/files.json", old_list)
    expect run_command(each("search d", "work d")) == out_of_date(1, 2)
  })
}

test "a lost list is noticed though every reading was deleted, so no batch is saved twice" {
  with_tool(() => {
    _ = work(small_batches(1, 1) + batch(2, delete("az", 0, 9)))
    expect files_on_disk() == []
    remove_file("d/files.json")
    expect work(small_batches(1, 1))
      == failure(`"d": batches were saved here, but there's no files.json`)
  })
}

test "removing the marker goes back to an old list, and the later batches can be sent again" {
  with_tool(() => {
    _ = work(small_batches(1, 1))
    old_list = list_text()
    _ = work(small_batches(2, 3))
    expect markers() == ["last-batch.3"]

    write_file("d/files.json", old_list)
    remove_file("d/last-batch.3")
    expect work("") == CommandResult { stdout: "ready 1\n" } and markers() == ["last-batch.1"]
    expect work(small_batches(2, 3)).exit_code == 0 and search() == small_rows(1, 3)
  })
}

test "a lost list is noticed in a folder that has no marker" {
  with_tool(() => {
    _ = work(small_batches(1, 1))
    remove_file("d/last-batch.1")
    remove_file("d/files.json")
    expect work("") == failure(`"d": batches were saved here, but there's no files.json`)
  })
}

test "a list that's written by hand is trusted, unless the marker is ahead of it" {
  with_tool(() => {
    write_file("d/files.json", `{"last_batch":7,"next_file":1,"files":[],"deletions":[]}` + "\n")
    if each(false, true) {
      write_file("d/last-batch.9", "")
      expect work(batch(10, "")) == out_of_date(7, 9)
    } else {
      expect work(batch(7, "") + batch(8, "reading az 2026-03-01T03:00:00Z 1\n")) == CommandResult {
        exit_code: 1,
        stdout: "ready 7\nrefused 7 the number has to be above 7, which is already saved\nsaved 8\n",
      }
    }
  })
}
