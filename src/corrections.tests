// Tests of freeing corrected values' space, on the real main and a simulated machine.
import tasks
import server/scenarios {
  CommandResult, becomes_true, consistently, main_host, start_command, write_file,
}
import ./scenes {
  Part, batch, damage, data_bytes, delete, files_on_disk, holding, hour, listed_bytes, listed_files,
  race, reading, row, saved_list, search, summary, with_tool, work,
}

with scenarios

// Ten readings from the start of the hour, whose file takes 292 bytes.
fn ten(sensor: Str, at_hour: Int, value: Int) -> Text {
  List.filled_by(10, i => reading(sensor, at_hour * 60 + i, value)).join("")
}

fn answers(first: Int, last: Int) -> Text {
  "ready {first - 1}\n" + List.filled_by(last - first + 1, i => "saved {first + i}\n").join("")
}

fn refusal(number: Int) -> Text { "refused {number} there's no room within --space\n" }

test "readings can be corrected again and again, in less space than all of their values take" {
  with_tool(() => {
    input = List.filled_by(9, i => batch(i + 1, ten("az", 3 + i % 3, 40 + i / 3))).join("")
    expect work(input, "--space 2000") == CommandResult { stdout: answers(1, 9) }
    expect summary() == [3, 4, 5].map(start => "az {hour(start)} 10 42 42 42\n").join("")
  })
}

test "files that only share a period have nothing to free" {
  with_tool(() => {
    input = List.filled_by(6, i => batch(i + 1, ten("s{i + 1}", 3, 40 + i))).join("")
    expect work(input, "--space 2000")
      == CommandResult { exit_code: 1, stdout: answers(1, 5) + refusal(6) }
    expect summary()
      == List.filled_by(5, i => "s{i + 1} {hour(3)} 10 {40 + i} {40 + i} {40 + i}\n").join("")
  })
}

// Files 3 and 4 correct all of file 1 and the first value in file 2. They take 952 bytes in all.
fn correct_two_hours() {
  input = batch(1, ten("az", 0, 40))
    + batch(2, ten("az", 1, 40))
    + batch(3, ten("az", 0, 41))
    + batch(4, reading("az", 60, 50))
  _ = work(input, "--file-size 1")
  expect listed_bytes() == 952 and summary() == two_hours()
}

fn two_hours() -> Text { "az {hour(0)} 10 41 41 41\naz {hour(1)} 10 40 50 41\n" }
fn tight(space: Int) -> Text { "--file-size 1 --space {space}" }

test "files are rewritten only until the batch fits, and only if there's room for a second copy" {
  with_tool(() => {
    correct_two_hours()
    (space, answer, rewritten) =
      each((1536, "saved 5\n", 0), (1244, "saved 5\n", 1), (1243, refusal(5), 0))
    before = listed_files()
    expect work(batch(5, ten("el", 0, 1)), tight(space)).stdout == "ready 4\n" + answer
    expect before.count(name => not listed_files().has(name)) == rewritten
    expect summary("--every 1 --sensor az") == two_hours()
  })
}

test "a batch doesn't get the room that it would itself free" {
  with_tool(() => {
    _ = work(batch(1, ten("az", 0, 40)))
    expect work(batch(2, ten("az", 0, 41)), tight(875)).stdout == "ready 1\n" + refusal(2)
    expect work(batch(2, ten("az", 0, 41)), tight(876)).stdout == answers(2, 2)
  })
}

test "with nothing to free, batches are refused without a write, however the times interleave" {
  with_tool(() => {
    for number in 1..=3 {
      lines = List.filled_by(10, i => reading("az", i * 3 + number, 40)).join("")
      _ = work(batch(number, lines), "--file-size 1")
    }

    // At this rate, the list takes 4 s, and a file would take 3 s more.
    (before, start) = (listed_files(), Clock.monotonic())
    input = batch(4, ten("el", 0, 1)) + batch(5, ten("el", 0, 1))
    expect work(input, "{tight(1200)} --rate 100").stdout == "ready 3\n" + refusal(4) + refusal(5)
    expect Clock.monotonic() - start < 5s and listed_files() == before
  })
}

test "a blank goes too, once the value that it covered has" {
  with_tool(() => {
    input = batch(1, ten("az", 0, 40))
      + batch(2, ten("az", 0, 999))
      + batch(3, delete("az", 0, 60, "above 900"))
    _ = work(input, "--file-size 1")
    expect listed_bytes() == 2 * 292 and search() == ""
    expect work(batch(4, ten("el", 0, 1)) + batch(5, ten("el", 1, 1)), tight(876)).stdout
      == answers(4, 5)
    expect search("--sensor az") == "" and listed_bytes() == 2 * 292
  })
}

test "a batch waits for a reader that holds the corrected values" {
  with_tool(() => {
    correct_two_hours()
    worker = start_command("work d {tight(1244)}")
    holding("00000001.readings", () => {
      worker.type_text(batch(5, ten("el", 0, 1)))
      expect consistently(30s, () => not worker.stdout().contains(" 5"))
      expect files_on_disk().has("00000001.readings")
    })

    expect becomes_true(2s, () => worker.stdout() == answers(5, 5))
  })
}

test "a value stays if its correction can't be read" {
  with_tool(() => {
    correct_two_hours()
    good = damage("00000003.readings", each(Part.all))
    expect work(batch(5, ten("el", 0, 1)), tight(1244)).stdout == "ready 4\n" + refusal(5)
    expect listed_files().has("00000001.readings")

    write_file("d/00000003.readings", good)
    expect work(batch(5, ten("el", 0, 1)), tight(1244)).stdout == answers(5, 5)
    expect summary("--every 1 --sensor az") == two_hours()
  })
}

// This only fits once both of the old files have been freed.
fn needy_batch() -> Text { batch(5, ten("el", 0, 1) + reading("el", 10, 1)) }

test "whatever fails as corrected values are freed, none comes back, and nothing else is lost" {
  set_time_limit(120s)
  with_tool(() => {
    correct_two_hours()
    _ = simulate(() => work(needy_batch(), tight(1268)))
    expect summary("--every 1 --sensor az") == two_hours()

    _ = work(needy_batch(), tight(1268))
    expect summary() == two_hours() + "el {hour(0)} 11 1 1 1\n" and listed_bytes() == 952
    expect files_on_disk() == listed_files().sorted()
  })
}

test "summaries that race with the freeing of corrected values don't change" {
  set_time_limit(120s)
  with_tool(() => {
    correct_two_hours()
    worker = race(needy_batch(), tight(1268), [two_hours()], () => summary("--every 1 --sensor az"))
    expect worker.stdout == answers(5, 5)
  })
}

// With so few times, most runs correct parts of earlier ones.
type Sensor = az | el
type Minute = Int where 0 <= it <= 11
type Stride = Int where 1 <= it <= 2
type Action = send | send_spikes | delete_spikes | restart
type Allowance = Int where 900 <= it <= 2400
data Step { action: Action, sensor: Sensor, first: Minute, stride: Stride }

test "a batch is refused only when the files hold nothing but current readings" (
  steps: [Step; 14],
  space: Allowance,
  has_small_files: Bool,
) {
  set_time_limit(120s)
  command = "work d --space {space} --rate 20K --file-size {if has_small_files { 1 } else { 600 }}"
  with_tool(() => {
    _ = work("")
    var worker = start_command(command), model = Map<(Text, Int), Int>(), was_full = false
    for done, step in steps {
      (number, before) = (done + 1, saved_list().files)
      var next = copy model, lines = ""
      match step.action {
        :send | :send_spikes => for at in step.first..step.first + 10 by step.stride {
          value = if step.action is :send { number } else { 999 }
          next[(copy step.sensor.name, at)] = value
          lines += reading(step.sensor.name, at, value)
        }
        :delete_spikes => {
          next.retain(((name, _), value) => name != step.sensor.name or value != 999)
          lines = delete(step.sensor.name, 0, 60, "above 900")
        }
        :restart => {
          main_host().kill()
          worker = start_command(command)
          continue
        }
      }

      worker.type_text(batch(number, lines))
      while not ["saved {number}\n", refusal(number)].any(end => worker.stdout().ends_with(end)) {
        expect data_bytes() <= space and worker.exit_code() is none
        _ = tasks.sleep(2ms)
      }

      is_full = worker.stdout().ends_with(refusal(number))
      if is_full {
        files = saved_list().files
        expect files.sum(file => Int(file.readings)) == model.size

        // Nothing is rewritten for a second refusal.
        if was_full { expect files == before }
      } else {
        model = next
      }

      was_full = is_full
      rows = model.entry_list().sorted_by(entry => entry.key)
      expect search() == rows.map(each => row(each.key.0, each.key.1, each.value)).join("")
    }
  })
}
