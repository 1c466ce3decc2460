// These tests run the real main on a simulated machine.
import server/scenarios { CommandResult, remove_file, run_command, write_file }
import ./scenes { batch, delete, hour, reading, summary, with_tool, work }

with scenarios

test "steps are counted from --from, or else from the year 0000, and --until cuts the last short" {
  with_tool(() => {
    _ = work(batch(1, [11, 12, 23, 24, 35, 36].map(h => reading("az", h * 60, h)).join("")))
    expect summary("--every 24")
      == "az {hour(0)} 3 11 23 15.333333333333334\n" + "az {hour(24)} 3 24 36 31.666666666666668\n"
    expect summary("--every 24 --from {hour(12)}")
      == "az {hour(12)} 4 12 35 23.5\naz {hour(36)} 1 36 36 36\n"
    expect summary("--every 24 --from {hour(12)} --until {hour(35)}")
      == "az {hour(12)} 3 12 24 19.666666666666668\n"

    // The day begins 17,760,984 hours after the year 0000 did, which is 3 more than a multiple
    // of 7.
    expect summary("--every 7 --until {hour(13)}") == "az {hour(11)} 2 11 12 11.5\n"
    expect summary("--every {each("99999999", "9223372036854775807", "1".repeat(40))}")
      == "az 0000-01-01T00:00:00.000Z 6 11 36 23.5\n"
  })
}

test "a summary is by sensor, and has no value that was corrected or deleted" {
  with_tool(() => {
    _ = work(batch(1, reading("el", 0, 1) + reading("az", 1, 999) + reading("az", 2, 500)))
    _ = work(batch(2, reading("az", 1, 2) + reading("az", 3, 3) + delete("az", 2, 3)))
    expect summary() == "az {hour(0)} 2 2 3 2.5\nel {hour(0)} 1 1 1 1\n"
    expect summary("--every 1 --sensor el") == "el {hour(0)} 1 1 1 1\n"
    expect summary("--every 1 --sensor dome") == ""
  })
}

test "the first and last hours of all time, and those around 1970, are whole hours too" {
  with_tool(() => {
    times = ["0000-01-01T00:00:00Z", "1969-12-31T23:59:59.999999Z", "9999-12-31T23:59:59.999999Z"]
    _ = work(batch(1, times.map(time => "reading az {time} 1\n").join("")))
    expect summary() == """
      az 0000-01-01T00:00:00.000Z 1 1 1 1
      az 1969-12-31T23:00:00.000Z 1 1 1 1
      az 9999-12-31T23:00:00.000Z 1 1 1 1

      """
  })
}

test "a summary takes only whole hours" {
  with_tool(() => {
    _ = work("")
    for options in [
      "",
      "--every 0",
      "--every=-1",
      "--every 1.5",
      "--every 1h",
      "--every 1 --from noon",
      "--every 1 --from 2026-03-01T00:00:00.000001Z",
      "--every 1 --from 2026-03-01T00:00:00+05:30",
      "--every 1 --until 2026-03-01T04:30:00Z",
      "--every 1 --from 2026-03-01T04:00:00Z --until 2026-03-01T04:00:00Z",
      "--every 1 --sensor 'az*'",
    ] {
      result = run_command("summary d {options}")
      expect result.exit_code == 2 and result.stdout == ""
    }

    expect summary("--every 1 --from 2026-03-01T00:30:00+05:30") == ""
  })
}

test "a summary fails as a search does" {
  with_tool(() => {
    if each(false, true) {
      _ = work(batch(1, reading("az", 0, 1)))
      name = "d/00000001.readings"
      if each(false, true) { write_file(name, "noise") } else { remove_file(name) }
    }

    failure = run_command("search d")
    expect failure.exit_code == 3 and run_command("summary d --every 1") == failure
  })
}
