// Tests of --rate and --backlog, on the real main and a simulated machine.
import sim
import tasks
import server/scenarios { HostProcess, becomes_true, consistently, start_command }
import ./scenes {
  batch, delete, large_batch, list_text, listed_files, reading, search, with_tool, work,
}

with scenarios

test "saving and merging share the rate" {
  with_tool(() => {
    input = List.filled_by(4, i => large_batch(i + 1, i * 100, 100)).join("")
    start = Clock.monotonic()
    expect work(input, "--rate 1000").exit_code == 0

    // The batches take 9,808 bytes, their merge 9,652, and the six lists about 1,700.
    expect 21s <= Clock.monotonic() - start <= 22s
    expect listed_files().size == 1
  })
}

test "a batch is saved in the middle of a long merge" {
  with_tool(() => {
    worker = start_command("work d --rate 1000")
    worker.type_text(List.filled_by(4, i => large_batch(i + 1, i * 100, 100)).join(""))
    expect becomes_true(1m, () => worker.stdout().contains("saved 4"))
    worker.type_text(large_batch(5, 400, 1))
    expect becomes_true(2s, () => worker.stdout().contains("saved 5"))
    expect listed_files().size == 5
  })
}

test "a merge of many sensors gets its half of the rate beside a long save" {
  with_tool(() => {
    sensors = List.filled_by(500, i => "s{i}")
    for number in 1..=4 {
      lines = sensors.map(sensor => reading(sensor, number, 0)).join("")
      _ = work(batch(number, lines), "--file-size 1")
    }

    // The merge writes 63K, which is 1.3 s at half of the rate. The batch has 260K.
    long = List.filled_by(3000, i => reading("a-sensor-with-a-very-long-name-{i}", 9, 0)).join("")
    worker = start_command("work d --rate 100K", piped_input: batch(5, long).bytes)
    expect becomes_true(1m, () => not listed_files().has("00000001.readings"))
    expect worker.stdout() == "ready 4\n"
  })
}

// Starts a worker whose general lane spends about 45 s erasing one reading from a large file, and
// sends it batches 3 to 22, of `size` readings each.
fn start_behind(size: Int) -> HostProcess {
  _ = work(large_batch(1, 0, 2000))
  worker = start_command("work d --rate 1000 --file-size 32K --backlog 6")
  worker.type_text(batch(2, delete("az", 0, 1)))
  for i in 0..20 { worker.type_text(large_batch(i + 3, 2000 + i * size, size)) }
  worker
}

test "intake stops when merging is too far behind, and goes on once it has caught up" {
  with_tool(() => {
    worker = start_behind(30)  // These are too large for the quick lane.
    _ = tasks.sleep(30s)
    expect consistently(15s, () => worker.stdout().ends_with("saved 8\n"))
    expect listed_files().size == 1 + 6

    worker.close_input()
    expect worker.wait_for_exit(10m) == 0 and worker.stdout().ends_with("saved 22\n")
    expect search().lines().size == 1999 + 600
  })
}

test "little batches don't have to wait for a long merge" {
  with_tool(() => {
    worker = start_behind(1)
    expect becomes_true(1m, () => worker.stdout().contains("saved 22"))
    expect listed_files().has("00000001.readings")
  })
}

test "intake doesn't wait for a deletion to be erased from every file" {
  with_tool(() => {
    _ = work(List.filled_by(8, i => large_batch(i + 1, i * 350, 350)).join(""), "--file-size 32K")
    worker = start_command("work d --rate 1000 --file-size 32K --backlog 6")

    // Each of the eight files takes about 10 s to rewrite, and the batches make a backlog.
    worker.type_text(batch(9, delete("el", 0, 2800)))
    for i in 0..10 { worker.type_text(large_batch(i + 10, 2800 + i * 30, 30)) }
    expect becomes_true(10m, () => worker.stdout().contains("saved 19"))
    expect listed_files().has("00000008.readings")

    worker.close_input()
    expect worker.wait_for_exit(10m) == 0 and list_text().contains(`"deletions":[]`)
  })
}

test "intake pauses before it stops" {
  sim.set_max_delay(0ms)
  with_tool(() => {
    _ = work(large_batch(1, 0, 2000))
    worker = start_command("work d --rate 10K --file-size 32K --backlog 6")
    worker.type_text(batch(2, delete("az", 0, 1)))
    var waits = List<Duration>()
    for number in 3..=8 {
      sent = Clock.monotonic()
      worker.type_text(large_batch(number, 2000 + number * 30, 30))
      while not worker.stdout().contains("saved {number}") { _ = tasks.sleep(10ms) }
      waits.push(Clock.monotonic() - sent)
    }

    // The last two come at backlogs of 4 and 5. Each also has a slightly longer list to write.
    unpaused = waits[3]
    expect unpaused < 334ms
    expect 334ms <= waits[4] - unpaused < 400ms and 667ms <= waits[5] - unpaused < 750ms
  })
}
