// Tests of freeing corrected values' space, on the real main and a simulated machine.
import server/scenarios { CommandResult }
import ./scenes { batch, hour, put, summary, with_tool, work }

with scenarios

// Ten readings from the start of the hour, whose file takes 292 bytes.
fn ten(sensor: Str, at_hour: Int, value: Int) -> Text {
  List.filled_by(10, i => put(sensor, at_hour * 60 + i, F64(value))).join("")
}

fn answers(first: Int, last: Int) -> Text {
  "ready {first - 1}\n" + List.filled_by(last - first + 1, i => "saved {first + i}\n").join("")
}

fn refusal(number: Int) -> Text { "refused {number} there's no room within --space\n" }

test "readings can be corrected again and again, in less space than all of their values take" {
  with_tool(() => {
    input = List.filled_by(9, i => batch(i + 1, ten("az", 3 + i % 3, 40 + i / 3))).join("")
    expect work(input, "--space 2000") == CommandResult { stdout: answers(1, 9) }
    expect summary() == [3, 4, 5].map(start => "az {hour(start)} 10 42 42 42\n").join("")
  })
}

test "files that only share a period have nothing to free" {
  with_tool(() => {
    input = List.filled_by(6, i => batch(i + 1, ten("s{i + 1}", 3, 40 + i))).join("")
    expect work(input, "--space 2000")
      == CommandResult { exit_code: 1, stdout: answers(1, 5) + refusal(6) }
    expect summary()
      == List.filled_by(5, i => "s{i + 1} {hour(3)} 10 {40 + i} {40 + i} {40 + i}\n").join("")
  })
}
