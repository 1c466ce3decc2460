// Tests of how batches are saved and answered, on the real main and a simulated machine.
import server/scenarios {
  CommandResult, DiskFault, becomes_true, run_command, set_disk_fault, start_command,
}
import ./scenes { batch, failure, minute, reading, search, small_batches, summary, with_tool, work }

with scenarios

test "each batch is acknowledged, and becomes a listed file" {
  with_tool(() => {
    input = batch(1, reading("az", 9, 1) + reading("az", 5, 2)) + batch(4, reading("el", 1, 3))
    expect work(input) == CommandResult { stdout: "ready 0\nsaved 1\nsaved 4\n" }
    expect run_command("files d").stdout
      == "00000002.readings {minute(1)} {minute(1)} 1 76\n00000001.readings {minute(5)} {minute(9)} 2 100\n"
    expect work("") == CommandResult { stdout: "ready 4\n" }
  })
}

test "a bad or repeated batch is refused, and the next is still saved" {
  with_tool(() => {
    input = batch(2, "") + batch(2, "") + batch(3, "reading az noon 1\n") + "end\n" + batch(3, "")
    result = work(input + "batch 4\n")
    expect result.exit_code == 1
    expect result.stdout == """
      ready 0
      saved 2
      refused 2 the number has to be above 2, which is already saved
      refused 3 line 6: expected a time like 2027-01-09T03:00:00Z, no finer than a microsecond
      refused ? line 8: expected `batch NUMBER`, with a number from 1 up
      saved 3
      refused 4 line 11: the batch has no `end`

      """
  })
}

test "a batch is answered while the input is still open, and a second worker is turned away" {
  with_tool(() => {
    worker = start_command("work d")
    worker.type_text(batch(1, reading("az", 1, 1)))
    expect becomes_true(1s, () => worker.stdout() == "ready 0\nsaved 1\n")
    expect work("") == failure(`"d": another worker is using this folder`)
    worker.close_input()
    expect worker.wait_for_exit(1m) == 0
  })
}

test "a batch isn't acknowledged if the disk fails, and the worker stops though its input is open" {
  with_tool(() => {
    _ = work(small_batches(1, 1))
    worker = start_command("work d")
    expect becomes_true(1s, () => worker.stdout() == "ready 1\n")
    set_disk_fault(each(DiskFault.full, :error))
    worker.type_text(small_batches(2, 2))
    expect worker.wait_for_exit(1m) == 3 and worker.stdout() == "ready 1\n"
  })
}

test "times in any zone, a leap second and -0 are saved, among batches that are refused" {
  with_tool(() => {
    input = """
      batch 1
      reading el 2026-03-01T00:00:10-03:00 12.50
      reading az 2026-03-01T03:00:00.000001Z -0
      reading az 2026-03-01T03:00:20Z 41.5
      end
      batch 1
      reading az 2026-03-01T03:00:20Z 7
      end
      batch 2
      reading az 2026-03-01T03:00:30Z nan
      end
      batch x
      end
      batch 5
      reading az 2016-12-31T23:59:60Z 1
      reading az 2017-01-01T00:00:00Z 2
      end
      batch 6
      reading az 2026-03-01T03:00:40Z 9

      """
    result = work(input, "--file-size 1")
    expect result.exit_code == 1 and result.stdout == """
      ready 0
      saved 1
      refused 1 the number has to be above 1, which is already saved
      refused 2 line 10: expected a finite number as the value
      refused ? line 12: expected `batch NUMBER`, with a number from 1 up
      saved 5
      refused 6 line 19: the batch has no `end`

      """
    expect run_command("files d").stdout == """
      00000002.readings 2017-01-01T00:00:00.000Z 2017-01-01T00:00:00.000Z 1 76
      00000001.readings 2026-03-01T03:00:00.000001Z 2026-03-01T03:00:20.000Z 3 156

      """
    expect search() == """
      az 2017-01-01T00:00:00.000Z 2
      az 2026-03-01T03:00:00.000001Z 0
      az 2026-03-01T03:00:20.000Z 41.5
      el 2026-03-01T03:00:10.000Z 12.5

      """

    // An option that's given twice takes its last value.
    period = "--from 2026-03-01T00:00:00.000001-03:00 --until 2026-03-01T03:00:20Z"
    expect search("--sensor el --sensor az {period}") == "az 2026-03-01T03:00:00.000001Z 0\n"
    expect summary("--every 5 --sensor az --from 2026-03-01T01:00:00Z --until 2026-03-01T04:00:00Z")
      == "az 2026-03-01T01:00:00.000Z 2 0 41.5 20.75\n"

    empty = run_command("search d --from 2026-03-01T03:00:00Z --until 2026-03-01T00:00:00-03:00")
    expect empty.exit_code == 2 and empty.stdout == "" and empty.stderr.contains("--until")
  })
}
