// Tests of the rules for summaries and condensing, against a plain model and under faults and
// races.
import io
import sim
import server/scenarios { becomes_true, main_host, run_command, start_command }
import ./catalog { Entry }
import ./folder { file_name }
import ./periods
import ./scenes {
  batch, condense, delete, files_on_disk, hour, listed_bytes, listed_files, notice, race, reading,
  row, saved_list, summary, with_tool, work,
}
import ./sorted_file { list_blocks, read_hours }

with scenarios

// A slot is 20 minutes, so there are three to an hour.
type Sensor = az | el
type Slot = Int where 0 <= it <= 14
type HourNumber = Int where 0 <= it <= 4
type Level = Int where -50 <= it <= 50
type Side = above | below

type Line =
  | read(Sensor, Slot)
  | erase(Sensor?, Slot, Slot)
  | erase_hour(Sensor?, HourNumber)
  | erase_past(Sensor, Slot, Slot, Side, Level)

type Lines = List<Line> where it.size <= 6

// The lines above a `condense`, and those below it.
type Step = send(Lines) | send_condense(Lines, HourNumber, Line?) | kill | power_cut
type Steps = List<Step> where it.size <= 16

// The model keeps every reading for good, by its minute. Its values are small whole numbers, so
// their sums are exact as floats.
type Model {
  values: Map<(Text, Int), Int> = Map(),
  lines: Int = 0,
  boundary: Int? = none,
  refusal: Text? = none,
}

fn Model.refuse_if_early(edit self, at: Int) {
  if @refusal is none and @boundary is some(end) and at < end * 60 { @refusal = notice(end) }
}

fn Model.erase(edit self, sensor: Sensor?, from: Int, until: Int) -> Text {
  if from % 60 != 0 { @refuse_if_early(from) }
  if until % 60 != 0 { @refuse_if_early(until) }
  @values.retain(((name, at), _) => {
    not ((sensor is none or sensor?.name == name) and from <= at < until)
  })

  delete(sensor?.name else "*", from, until)
}

// Returns the line's text.
fn Model.apply(edit self, line: Line) -> Text {
  @lines += 1
  match line {
    :read(sensor, slot) => {
      @refuse_if_early(slot * 20)
      value = @lines * 37 % 101 - 50
      @values[(copy sensor.name, slot * 20)] = value
      reading(sensor.name, slot * 20, value)
    }
    :erase(sensor, a, b) => @erase(sensor, min(a, b) * 20, max(a, b) * 20 + 20)
    :erase_hour(sensor, number) => @erase(sensor, number * 60, number * 60 + 60)
    :erase_past(sensor, a, b, side, level) => {
      (from, until) = (min(a, b) * 20, max(a, b) * 20 + 20)
      @refuse_if_early(from)
      @values.retain(((name, at), value) => {
        is_past = if side is :above { value > level } else { value < level }
        not (name == sensor.name and from <= at < until and is_past)
      })

      delete(sensor.name, from, until, "{side.name} {level}")
    }
  }
}

// Returns the batch's text and the worker's answer.
fn Model.send(edit self, number: Int, above: [Line], until: Int?, below: Line?) -> (Text, Text) {
  var next = copy self
  var text = above.map(line => next.apply(line)).join("")
  if until is some(end) {
    next.boundary = max(end, next.boundary else end)
    text += condense(end)
  }

  if below is some(line) { text += next.apply(line) }
  if next.refusal is some(reason) { return (batch(number, text), "refused {number} {reason}") }
  self = next
  (batch(number, text), "saved {number}\n")
}

fn Model.rows(self) -> Text {
  @values.keys()
    .sorted()
    .filter(((_, at)) => at >= (@boundary else 0) * 60)
    .map(key => row(key.0, key.1, @values.get(key) else panic("it's a key")))
    .join("")
}

fn Model.summary(self, hours: Int, from: Int, until: Int) -> Text {
  var rows = ""
  for sensor in Sensor.all {
    for start in from..until by hours {
      values = @values.filter_map(((name, at), value) => {
        is_in = name == sensor.name and start * 60 <= at < min(start + hours, until) * 60
        if is_in { value } else { none }
      })

      if values.min() is some(least) and values.max() is some(greatest) {
        mean = F64(values.sum()) / F64(values.size)
        rows += "{sensor.name} {hour(start)} {values.size} {least} {greatest} {mean}\n"
      }
    }
  }

  rows
}

fn Model.check(self) {
  found = run_command("search d")
  expect found.exit_code == 0 and found.stdout == @rows()
  expect found.stderr == (@boundary.map(end => notice(end)) else "")
  expect summary() == @summary(1, 0, 5)
  expect summary("--every 2 --from {hour(1)} --until {hour(4)}") == @summary(2, 1, 4)
}

fn has_raw_before_boundary() -> Bool {
  list = saved_list()
  list.files.any(
    file => file.first_raw() is some(first) and periods.is_before(first, list.boundary)
  )
}

// Counts the condensed hours in the files themselves, apart from the empty ones.
fn hours_with_readings() -> Int {
  saved_list().files.sum(entry => main_host().run_function(() => {
    count_hours(entry) catch e { panic("{e}") }
  }))
}

fn count_hours(entry: Entry) -> Int {
  file = io.open("d/{file_name(entry.number)}")
  var count = 0
  for (_, block) in list_blocks(file, entry.readings, entry.period, entry.condensed) {
    if block.kind is :hours {
      count += read_hours(file, block).count(each => each.totals is not none)
    }
  }

  count
}

test "every answer agrees with a plain model, while files are condensed and the worker restarts" (
  first: [[Line; 4]; 3],
  steps: Steps,
  is_slow: Bool,
  size: HourNumber,
) {
  set_time_limit(120s)
  options =
    "--file-size {["1", "300", "600", "2K", "1M"][size]} --rate {if is_slow { "2K" } else { "1G" }}"
  with_tool(() => {
    _ = work("")
    var worker = start_command("work d {options}"), model = Model {}
    for done, step in first.map(lines => Step.send(copy lines[..])) + steps {
      (text, answer) = match step {
        :send(lines) => model.send(done + 1, lines, none, none)
        :send_condense(above, until, below) => model.send(done + 1, above, until, below)
        :kill | :power_cut => {
          if step is :kill { main_host().kill() } else { main_host().power_loss() }
          worker = start_command("work d {options}")
          ("", "")
        }
      }

      worker.type_text(text)
      expect becomes_true(1m, () => worker.stdout().ends_with(answer))
      model.check()
    }

    worker.close_input()
    expect worker.wait_for_exit(10m) is not none and worker.stderr() == ""
    model.check()
    expect not has_raw_before_boundary() and files_on_disk() == listed_files().sorted()
    expect hours_with_readings() == model.summary(1, 0, model.boundary else 0).lines().size
  })
}

// The steps above seldom correct a reading and then delete it by value, so these do little else.
// Each has readings in the first three hours, and perhaps a limit for all three.
type EarlySlot = Int where 0 <= it <= 7
data Round { slots: [EarlySlot; 3], limit: (Side, Level)?, is_tight: Bool }

test "corrections that are deleted by value agree with the model, however much room there is" (
  rounds: [Round; 5],
  size: HourNumber,
  boundaries: [HourNumber; 2],
) {
  set_time_limit(120s)
  options = "--file-size {["1", "1", "200", "400", "1M"][size]}"
  with_tool(() => {
    var model = Model {}
    for done, round in rounds {
      readings = round.slots.map(slot => Line.read(:az, slot))
      expect work(model.send(2 * done + 1, readings, none, none).0, options).exit_code == 0
      (side, level) = round.limit else continue
      deletion = model.send(2 * done + 2, [:erase_past(:az, 0, 7, side, level)], none, none).0

      // With no room, the deletion waits in the list for a later worker.
      space = if round.is_tight { "--space {max(listed_bytes(), 1)}" } else { "" }
      expect work(deletion, "{options} {space}").exit_code == 0
      model.check()
    }

    for done, until in boundaries {
      expect work(model.send(11 + done, [], until, none).0, options).exit_code == 0
      model.check()
    }

    expect saved_list().deletions == [] and not has_raw_before_boundary()
  })
}

// Both hours are spread over the files, with a correction and a deletion, and the last file has a
// reading after them. A rounded sum would lose the 3.
fn spread_hours() {
  input = batch(1, reading("az", 1, 1e300) + reading("az", 2, 999) + reading("el", 3, 500))
    + batch(2, reading("az", 2, 3) + reading("az", 61, -1e300) + reading("el", 4, 0.1))
    + batch(3, reading("el", 5, 0.2) + reading("el", 120, 7) + delete("el", 3, 4))
  expect work(input, "--file-size 1").exit_code == 0 and listed_files().size == 3
  expect summary("--every 24") == whole_day()
}

fn whole_day() -> Text {
  "az {hour(0)} 3 -1e+300 1e+300 1\nel {hour(0)} 3 0.1 7 2.433333333333333\n"
}

test "whatever fails as files are condensed, no summary changes, and the next worker finishes" {
  set_time_limit(120s)
  with_tool(() => {
    spread_hours()
    hourly = summary()
    options = "--file-size 1 --space {listed_bytes() + 250}"
    interrupted = simulate(() => work(batch(4, condense(2)), options))
    expect summary() == hourly and summary("--every 24") == whole_day()
    if interrupted.stdout.contains("saved 4") {
      expect run_command("search d").stdout == "el {hour(2)} 7\n"
    }

    _ = work(batch(4, condense(2)), options)
    expect summary() == hourly and summary("--every 24") == whole_day()
    expect not has_raw_before_boundary() and files_on_disk() == listed_files().sorted()
  })
}

test "summaries that race with condensing, merging and a deletion each see one whole list" {
  set_time_limit(120s)
  with_tool(() => {
    spread_hours()
    input = batch(4, condense(1)) + batch(5, condense(2) + delete("az", 0, 60))
    after = "az {hour(0)} 1 -1e+300 -1e+300 -1e+300\n{whole_day().lines()[1]}\n"
    expect race(input, "", [whole_day(), after], () => summary("--every 24")).exit_code == 0
    expect summary("--every 24") == after
  })
}

test "a summary is right wherever it's paused while its files are condensed" {
  with_tool(() => {
    spread_hours()
    operation = each(1..=70)
    (found, worker) = sim.pause_at_file_operation(
      operation,
      1m,
      () => summary("--every 24"),
      _ => work(batch(4, condense(2))),
    )

    if operation == 70 { expect worker is none }  // So no operation was left out.
    expect found == whole_day()
  })
}
