// Tests of what `condense` does at once, on the real main and a simulated machine.
import server/scenarios { CommandResult, run_command, write_file }
import ./scenes {
  batch, condense, delete, hour, list_text, minute, notice, reading, search, summary, with_tool,
  work,
}

with scenarios

test "summaries count condensed hours as they were, which can then only be deleted whole" {
  with_tool(() => {
    first = reading("az", 180, 10)
      + reading("az", 190, 999)
      + reading("az", 200, 500)
      + "reading az 2026-03-01T03:59:59.999999Z 14\n"
      + reading("az", 240, 24)
      + reading("az", 300, 30)
      + reading("az", 330, 31)
      + reading("el", 210, -1.5)
      + reading("el", 270, 2.5)
    expect work(batch(1, first) + batch(2, reading("az", 190, 12) + delete("az", 195, 205)))
      == CommandResult { stdout: "ready 0\nsaved 1\nsaved 2\n" }
    expect summary() == """
      az 2026-03-01T03:00:00.000Z 3 10 14 12
      az 2026-03-01T04:00:00.000Z 1 24 24 24
      az 2026-03-01T05:00:00.000Z 2 30 31 30.5
      el 2026-03-01T03:00:00.000Z 1 -1.5 -1.5 -1.5
      el 2026-03-01T04:00:00.000Z 1 2.5 2.5 2.5

      """

    second = batch(3, reading("el", 225, 0.5) + condense(5))
      + batch(4, condense(4) + reading("az", 300, 33))
      + batch(5, reading("az", 310, 7) + "reading az 2026-03-01T04:59:59Z 1\n")
      + batch(6, delete("az", 210, 360))
    expect work(second) == CommandResult {
      exit_code: 1,
      stdout: "ready 2\nsaved 3\nsaved 4\nrefused 5 {notice(5)}refused 6 {notice(5)}",
    }

    expect run_command("search d") == CommandResult {
      stdout: "az 2026-03-01T05:00:00.000Z 33\naz 2026-03-01T05:30:00.000Z 31\n",
      stderr: "readings before 2026-03-01T05:00:00.000Z are condensed\n",
    }

    expect summary("--every 2 --from 2026-03-01T00:00:00-03:00") == """
      az 2026-03-01T03:00:00.000Z 4 10 24 15
      az 2026-03-01T05:00:00.000Z 2 31 33 32
      el 2026-03-01T03:00:00.000Z 3 -1.5 2.5 0.5

      """

    third = batch(7, delete("az", 180, 240))
      + batch(8, condense(6) + reading("az", 345, 1))
      + batch(9, reading("az", 345, 40))
    expect work(third)
      == CommandResult { exit_code: 1, stdout: "ready 4\nsaved 7\nrefused 8 {notice(6)}saved 9\n" }
    expect summary("--every 24") == "az {hour(0)} 4 24 40 32\nel {hour(0)} 3 -1.5 2.5 0.5\n"
  })
}

test "a wrong `condense` is refused with its line's number, and nothing changes" {
  with_tool(() => {
    _ = work(batch(1, reading("az", 0, 1)))
    list = list_text()

    // The simulated clock is just after 09:00 on 2027-03-01.
    until = each("2026-03-01T05:30:00Z", "9999-01-01T00:00:00Z", "2027-03-01T10:00:00Z")
    result = work(batch(2, condense(1) + "condense {until}\n"))
    expect result.exit_code == 1 and result.stdout.starts_with("ready 1\nrefused 2 line 3: ")
    expect list_text() == list and not list.contains("boundary")
    expect work(batch(2, "condense 2027-03-01T09:00:00Z\n")).exit_code == 0
  })
}

test "each line meets the boundary as the lines above it left it" {
  with_tool(() => {
    (lines, answer) = each(
      (reading("az", 120, 1), "saved 2\n"),
      (reading("az", 119, 1), "refused 2 {notice(2)}"),
      (reading("az", 119, 1) + delete("az", 60, 120), "refused 2 {notice(2)}"),
      (reading("az", 119, 1) + condense(3) + reading("az", 0, 1), "refused 2 {notice(2)}"),
      (reading("az", 121, 1) + delete("az", 125, 130) + condense(3), "saved 2\n"),
      (condense(3) + delete("az", 125, 240) + condense(4), "refused 2 {notice(3)}"),
      (condense(1) + reading("az", 119, 1), "refused 2 {notice(2)}"),
      (delete("*", 0, 60) + delete("az", 60, 121), "saved 2\n"),
      (delete("*", 0, 119), "refused 2 {notice(2)}"),
      (delete("*", 1, 120), "refused 2 {notice(2)}"),
    )

    expect work(batch(1, condense(2)) + batch(2, lines)).stdout == "ready 0\nsaved 1\n{answer}"
  })
}

test "a mistake, or too low a number, is reported in place of the boundary" {
  with_tool(() => {
    early = reading("az", 0, 1)
    expect work(
      batch(1, condense(2)) + batch(1, early) + batch(2, early + reading("*", 0, 1))
    ).stdout == """
      ready 0
      saved 1
      refused 1 the number has to be above 1, which is already saved
      refused 2 line 9: a sensor's name can't have * or a control character in it

      """
  })
}

test "a search names the boundary only if it reaches before it" {
  with_tool(() => {
    _ = work(batch(1, reading("az", 119, 1) + reading("az", 120, 2) + condense(2)))
    expect search("--from {hour(2)}") == "az {hour(2)} 2\n"
    expect run_command("search d --from {minute(119)}")
      == CommandResult { stdout: "az {hour(2)} 2\n", stderr: notice(2) }
    expect run_command("search d --until {hour(each(1, 2))}") == CommandResult { stderr: notice(2) }
  })
}

test "a search with no --from names even a boundary that nothing could be before" {
  with_tool(() => {
    first = "0000-01-01T00:00:00.000Z"
    _ = work(batch(1, "condense {first}\n"))
    expect run_command("search d").stderr == "readings before {first} are condensed\n"
    expect search("--from {first}") == ""
  })
}

test "a search doesn't need a file that's wholly before the boundary" {
  with_tool(() => {
    _ = work(batch(1, reading("az", 0, 1)) + batch(2, reading("az", 60, 2)))
    write_file("d/00000001.readings", "noise")
    _ = work(batch(3, condense(1)))
    expect run_command("search d")
      == CommandResult { stdout: "az {hour(1)} 2\n", stderr: notice(1) }
    expect run_command("summary d --every 1").exit_code == 3
  })
}
