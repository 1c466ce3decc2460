// Tests of what `condense` does in the background, on the real main and a simulated machine.
import tasks
import server/scenarios { CommandResult, becomes_true, consistently, start_command, write_file }
import ./scenes {
  batch, cannot_read, condense, damage, data_bytes, delete, files_on_disk, holding, hour,
  listed_bytes, listed_files, listed_readings, reading, saved_list, summary, with_tool, work,
}

with scenarios

test "a condensed hour is one reading, and its summary is as it was" {
  with_tool(() => {
    huge = reading("az", 0, 1.5e308) + reading("az", 59, 1.5e308)
    _ = work(batch(1, huge + reading("az", 60, 1) + reading("az", 61, 2) + reading("el", 5, 0.1)))
    before = summary()
    expect before.starts_with("az {hour(0)} 2 1.5e+308 1.5e+308 1.5e+308\n")

    expect work(batch(2, condense(1))) == CommandResult { stdout: "ready 1\nsaved 2\n" }
    expect summary() == before and listed_readings() == 4
    expect work(batch(3, condense(2))).exit_code == 0
    expect summary() == before and listed_readings() == 3 and files_on_disk() == listed_files()
  })
}

test "an hour that's spread over files is counted once, without what was corrected or deleted" {
  with_tool(() => {
    input = batch(1, reading("az", 1, 999) + reading("az", 2, 500))
      + batch(2, reading("az", 1, 1) + reading("az", 60, 7))
      + batch(3, reading("az", 3, 2))
      + batch(4, delete("az", 2, 3) + condense(1))
    expect work(input, each("", "--file-size 1")).exit_code == 0
    expect summary() == "az {hour(0)} 2 1 2 1.5\naz {hour(1)} 1 7 7 7\n" and listed_readings() == 2
  })
}

test "a deletion erases whole condensed hours" {
  with_tool(() => {
    lines = [0, 1, 60, 61].map(at => reading("az", at, 1) + reading("el", at, 2)).join("")
    _ = work(batch(1, lines + condense(2)))
    _ = work(batch(2, delete("az", 0, 60) + delete("el", 60, 121)))
    expect summary() == "az {hour(1)} 2 1 1 1\nel {hour(0)} 2 2 2 2\n" and listed_readings() == 2
    _ = work(batch(3, delete("*", 0, 120)), "--space {listed_bytes()}")
    expect summary() == "" and files_on_disk() == []
  })
}

test "a damaged file holds up the hours that it may share, and no others" {
  with_tool(() => {
    for number, at in [0, 5, 60] {
      _ = work(batch(number + 1, reading("az", at, 1) + reading("az", at + 1, 2)), "--file-size 1")
    }

    before = summary()
    good = damage("00000002.readings")
    expect work(batch(4, condense(2)), "--file-size 1") == CommandResult {
      exit_code: 1,
      stdout: "ready 3\nsaved 4\n",
      stderr: cannot_read("00000002.readings"),
    }

    expect listed_readings() == 2 + 2 + 1
    write_file("d/00000002.readings", good)
    expect work("").exit_code == 0 and summary() == before and listed_readings() == 2
  })
}

// One reading a minute, which takes 1,440 bytes an hour.
fn dense(sensor: Str, from: Int, until: Int) -> Text {
  List.filled_by(until - from, i => reading(sensor, from + i, F64(i) * 0.1)).join("")
}

// The fake disk frees a removed file only at its next operation, so the folder is listed first.
fn final_bytes() -> Int {
  expect files_on_disk() == listed_files().sorted()
  data_bytes()
}

// Runs a worker to its end, and checks all the while that the data files are within the space.
fn work_within(space: Int, input: Str, options: Str = "") -> Text {
  worker = start_command("work d --space {space} --rate 20K {options}", piped_input: input.bytes)
  while worker.exit_code() is none {
    expect data_bytes() <= space
    _ = tasks.sleep(1ms)
  }

  expect worker.stderr() == ""
  worker.stdout()
}

test "when saves have filled the space, `condense` needs none, and a later batch waits for it" {
  with_tool(() => {
    // With a late reading in each, every file overlaps all of the others.
    is_late = each(false, true)
    hours = List.filled_by(9, h => {
      dense("az", h * 60, h * 60 + 60) + if is_late { reading("el", h, 1) } else { "" }
    })

    input = List.filled_by(9, h => batch(h + 1, hours[h])).join("")
    expect work_within(12_000, input).ends_with("refused 9 there's no room within --space\n")
    saved = saved_list().last_batch
    before = summary()

    // A batch doesn't get the room that it would itself free.
    next = dense("az", saved * 60, saved * 60 + 60)
    input_again =
      batch(10, condense(saved - 1) + next) + batch(11, condense(saved - 1)) + batch(12, next)
    expect work_within(12_000, input_again)
      == "ready {saved}\nrefused 10 there's no room within --space\nsaved 11\nsaved 12\n"
    expect summary("--every 1 --until {hour(saved)}") == before
    expect listed_readings() == 120 + saved - 1 + if is_late { 1 } else { 0 }
  })
}

test "a file needs room only for what it becomes" {
  with_tool(() => {
    _ = work(batch(1, dense("az", 0, 120)))
    before = summary()
    full = final_bytes()
    expect work_within(full + 100, batch(2, condense(2))) == "ready 1\nsaved 2\n"
    expect final_bytes() == full and summary() == before
    expect work_within(full + 150, "") == "ready 2\n"
    expect final_bytes() <= 150 and summary() == before
  })
}

test "condensing waits for the room that a reader holds" {
  with_tool(() => {
    _ = work(batch(1, dense("az", 0, 120)) + batch(2, dense("el", 0, 120)), "--file-size 1")
    worker = start_command("work d --file-size 1 --space {final_bytes() + 2000}")
    holding("00000001.readings", () => {
      worker.type_text(batch(3, condense(1)))
      expect becomes_true(1s, () => listed_readings() == 61 + 120)
      expect consistently(10s, () => listed_readings() == 61 + 120)
    })

    expect becomes_true(2s, () => listed_readings() == 61 + 61)
  })
}

test "sparse readings make a file grow only if it could then still be rewritten" {
  with_tool(() => {
    // Each sensor needs another entry in the index, for its hour.
    lines = List.filled_by(20, i => reading("s{i}", 0, 1) + reading("s{i}", 60, 2)).join("")
    _ = work(batch(1, lines))
    (before, size) = (summary(), final_bytes())
    (space, grows) = each((2 * size, false), (5 * size / 2, false), (3 * size, true))
    expect work_within(space, batch(2, condense(1))) == "ready 1\nsaved 2\n"
    expect (final_bytes() > size) == grows and summary() == before

    left = final_bytes()
    _ = work_within(space, batch(3, delete("s0", 0, 120)))
    expect final_bytes() < left and summary("--every 1 --sensor s0") == ""
  })
}

test "a file may grow by what its neighbors then drop" {
  with_tool(() => {
    // Each file takes 76 bytes, and the hour's takes 94.
    _ = work(List.filled_by(9, i => batch(i + 1, reading("az", i, i))).join(""), "--file-size 1")
    _ = work_within(9 * 76 + 94, batch(10, condense(1)), "--file-size 1")
    expect final_bytes() == 94 and summary() == "az {hour(0)} 9 0 8 4\n"
  })
}

type SensorNumber = Int where 0 <= it <= 3
type Minute = Int where 0 <= it <= 239
type Spare = Int where 0 <= it <= 900

test "however sparse the readings and tight the space, condensing ends, and stays within it" (
  batches: [[(SensorNumber, Minute, u64); 4]; 4],
  until: SensorNumber,
  spare: Spare,
) {
  set_time_limit(120s)
  with_tool(() => {
    for done, readings in batches {
      lines =
        readings.map(((sensor, at, bits)) => reading("s{sensor}", at, F64.from_bits(bits >> 2)))
      _ = work(batch(done + 1, lines.join("")), "--file-size 1")
    }

    before = summary()
    expect work_within(final_bytes() + spare, batch(5, condense(until + 1))) == "ready 4\nsaved 5\n"
    expect summary() == before and files_on_disk() == listed_files().sorted()
  })
}

test "condensing keeps to the rate" {
  with_tool(() => {
    _ = work(batch(1, List.filled_by(500, h => reading("az", h * 60, 1)).join("")))
    start = Clock.monotonic()
    expect work(batch(2, condense(500)), "--rate 1000").exit_code == 0

    // The hours take 8,558 bytes, and the three lists about 600.
    expect final_bytes() == 8558 and 9s <= Clock.monotonic() - start <= 10s
  })
}

test "batches take effect while a file is condensed, and its neighbors may be merged away" {
  with_tool(() => {
    // File 1 takes about 14 s to condense, and file 2 has a correction to its first hour.
    _ = work(batch(1, reading("az", 0, 999) + reading("az", 1, 3) + dense("el", 0, 660)))
    _ = work(batch(2, reading("az", 0, 1) + reading("az", 700, 0)))
    worker = start_command("work d --rate 1000")
    worker.type_text(batch(3, condense(1)))
    for number in 4..=6 {
      worker.type_text(batch(number, reading("az", 700 + number, 0)))
    }

    worker.type_text(batch(7, condense(2) + delete("el", 0, 60)))
    expect becomes_true(1m, () => {
      worker.stdout().contains("saved 7") and not listed_files().has("00000002.readings")
    })

    expect listed_files().has("00000001.readings")
    during = summary()
    expect during.starts_with("az {hour(0)} 2 1 3 2\naz {hour(11)} 4 0 0 0\nel {hour(1)} 60 ")

    worker.close_input()
    expect worker.wait_for_exit(10m) == 0 and summary() == during
    expect listed_readings() == 1 + 4 + 1 + 540 and files_on_disk() == listed_files().sorted()
  })
}
