// Tests of what `condense` does in the background, on the real main and a simulated machine.
import server/scenarios { CommandResult, read_file_bytes, run_command, write_file }
import ./scenes {
  batch, condense, files_on_disk, hour, listed_files, minute, put, summary, with_tool, work,
}

with scenarios

// Adds up a column of `files`.
fn listed(column: Int) -> Int {
  run_command("files d").stdout
    .lines()
    .sum(line => line.words().get(column)?.to_int() else panic("it's a number"))
}

fn listed_readings() -> Int { listed(3) }

test "a condensed hour is one reading, and its summary is as it was" {
  with_tool(() => {
    huge = put("az", 0, 1.5e308) + put("az", 59, 1.5e308)
    _ = work(batch(1, huge + put("az", 60, 1.0) + put("az", 61, 2.0) + put("el", 5, 0.1)))
    before = summary()
    expect before.starts_with("az {hour(0)} 2 1.5e+308 1.5e+308 1.5e+308\n")

    expect work(batch(2, condense(1))) == CommandResult { stdout: "ready 1\nsaved 2\n" }
    expect summary() == before and listed_readings() == 4
    expect work(batch(3, condense(2))).exit_code == 0
    expect summary() == before and listed_readings() == 3 and files_on_disk() == listed_files()
  })
}

test "an hour that's spread over files is counted once, without what was corrected or deleted" {
  with_tool(() => {
    input = batch(1, put("az", 1, 999.0) + put("az", 2, 500.0))
      + batch(2, put("az", 1, 1.0) + put("az", 60, 7.0))
      + batch(3, put("az", 3, 2.0))
      + batch(4, "delete az {minute(2)} {minute(3)}\n" + condense(1))
    expect work(input, each("", "--file-size 1")).exit_code == 0
    expect summary() == "az {hour(0)} 2 1 2 1.5\naz {hour(1)} 1 7 7 7\n" and listed_readings() == 2
  })
}

test "a deletion erases whole condensed hours" {
  with_tool(() => {
    lines = [0, 1, 60, 61].map(at => put("az", at, 1.0) + put("el", at, 2.0)).join("")
    _ = work(batch(1, lines + condense(2)))
    _ = work(batch(2, "delete az {hour(0)} {hour(1)}\ndelete el {hour(1)} {minute(121)}\n"))
    expect summary() == "az {hour(1)} 2 1 1 1\nel {hour(0)} 2 2 2 2\n" and listed_readings() == 2
    _ = work(batch(3, "delete * {hour(0)} {hour(2)}\n"), "--space {listed(4)}")
    expect summary() == "" and files_on_disk() == []
  })
}

test "a damaged file holds up the hours that it may share, and no others" {
  with_tool(() => {
    for number, at in [0, 5, 60] {
      _ = work(batch(number + 1, put("az", at, 1.0) + put("az", at + 1, 2.0)), "--file-size 1")
    }

    before = summary()
    good = read_file_bytes("d/00000002.readings") else panic("it was saved")
    write_file("d/00000002.readings", concat([[good[0] ^ 1], good[1..]]))
    expect work(batch(4, condense(2)), "--file-size 1") == CommandResult {
      exit_code: 1,
      stdout: "ready 3\nsaved 4\n",
      stderr: "telemerge: 00000002.readings can't be read, so it's left out of merges\n",
    }

    expect listed_readings() == 2 + 2 + 1
    write_file("d/00000002.readings", good)
    expect work("").exit_code == 0 and summary() == before and listed_readings() == 2
  })
}
