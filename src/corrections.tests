// Tests of freeing corrected values' space, on the real main and a simulated machine.
import tasks
import server/scenarios { CommandResult, main_host, start_command }
import ./scenes {
  batch, data_bytes, delete_past, hour, minute, put, saved_list, search, summary, with_tool, work,
}

with scenarios

// Ten readings from the start of the hour, whose file takes 292 bytes.
fn ten(sensor: Str, at_hour: Int, value: Int) -> Text {
  List.filled_by(10, i => put(sensor, at_hour * 60 + i, F64(value))).join("")
}

fn answers(first: Int, last: Int) -> Text {
  "ready {first - 1}\n" + List.filled_by(last - first + 1, i => "saved {first + i}\n").join("")
}

fn refusal(number: Int) -> Text { "refused {number} there's no room within --space\n" }

test "readings can be corrected again and again, in less space than all of their values take" {
  with_tool(() => {
    input = List.filled_by(9, i => batch(i + 1, ten("az", 3 + i % 3, 40 + i / 3))).join("")
    expect work(input, "--space 2000") == CommandResult { stdout: answers(1, 9) }
    expect summary() == [3, 4, 5].map(start => "az {hour(start)} 10 42 42 42\n").join("")
  })
}

test "files that only share a period have nothing to free" {
  with_tool(() => {
    input = List.filled_by(6, i => batch(i + 1, ten("s{i + 1}", 3, 40 + i))).join("")
    expect work(input, "--space 2000")
      == CommandResult { exit_code: 1, stdout: answers(1, 5) + refusal(6) }
    expect summary()
      == List.filled_by(5, i => "s{i + 1} {hour(3)} 10 {40 + i} {40 + i} {40 + i}\n").join("")
  })
}

// With so few times, most runs correct parts of earlier ones.
type Sensor = az | el
type Minute = Int where 0 <= it <= 11
type Stride = Int where 1 <= it <= 2
type Action = send | send_spikes | delete_spikes | restart
type Allowance = Int where 900 <= it <= 2400
data Step { action: Action, sensor: Sensor, first: Minute, stride: Stride }

test "a batch is refused only when the files hold nothing but current readings" (
  steps: [Step; 14],
  space: Allowance,
  has_small_files: Bool,
) {
  set_time_limit(120s)
  command = "work d --space {space} --rate 20K --file-size {if has_small_files { 1 } else { 600 }}"
  with_tool(() => {
    _ = work("")
    var worker = start_command(command), model = Map<(Text, Int), Int>(), was_full = false
    for done, step in steps {
      (number, before) = (done + 1, saved_list().files)
      var next = copy model, lines = ""
      match step.action {
        :send | :send_spikes => for at in step.first..step.first + 10 by step.stride {
          value = if step.action is :send { number } else { 999 }
          next[(copy step.sensor.name, at)] = value
          lines += put(step.sensor.name, at, F64(value))
        }
        :delete_spikes => {
          next.retain(((name, _), value) => name != step.sensor.name or value != 999)
          lines = delete_past(step.sensor.name, 0, 60, "above 900")
        }
        :restart => {
          main_host().kill()
          worker = start_command(command)
          continue
        }
      }

      worker.type_text(batch(number, lines))
      while not ["saved {number}\n", refusal(number)].any(end => worker.stdout().ends_with(end)) {
        expect data_bytes() <= space and worker.exit_code() is none
        _ = tasks.sleep(2ms)
      }

      is_full = worker.stdout().ends_with(refusal(number))
      if is_full {
        files = saved_list().files
        expect files.sum(file => Int(file.readings)) == model.size

        // Nothing is rewritten for a second refusal.
        if was_full { expect files == before }
      } else {
        model = next
      }

      was_full = is_full
      rows = model.entry_list().sorted_by(entry => entry.key)
      expect search() == rows.map(row => "{row.key.0} {minute(row.key.1)} {row.value}\n").join("")
    }
  })
}
