// In these inputs, T1 stands for one second into 1970, and so on.
fn parse(input: Str) -> List<Arrival> {
  var parser = Parser.new(), arrivals = List<Arrival>(), text = copy input
  for second in 0..10 {
    text = text.replace("T{second} ", "1970-01-01T00:00:0{second}Z ")
  }

  for line in text.lines() {
    if parser.add_line(line.bytes, none) is some(arrival) { arrivals.push(arrival) }
  }

  if parser.finish() is some(arrival) { arrivals.push(arrival) }
  arrivals
}

fn at(second: Int, value: F64) -> Reading {
  Reading { time: second * 1_000_000, batch: 7, value: value.bits() }
}

fn malformed(number: BatchNumber?, line_number: Int, problem: Problem) -> Arrival {
  :malformed(number, Mistake { line_number, problem })
}

fn empty(number: BatchNumber) -> Arrival { :whole(Batch { number, series: [], deletions: [] }) }

test "a batch is sorted, and its last value for a time wins" {
  input = "batch 7\nreading el T2 1\n\nreading az T2 2\nreading az T1 3\nreading az T2 -4.5\nend"
  series: List<Series> = [
    Series { sensor: "az", readings: [at(1, 3.0), at(2, -4.5)] },
    Series { sensor: "el", readings: [at(2, 1.0)] },
  ]

  expect parse(input) == [:whole(Batch { number: 7, series, deletions: [] })]
}

test "a deletion removes the lines above it, and not those below" {
  input = "batch 7\nreading az T1 1\nreading el T1 2\ndelete * T1 T3 \nreading az T2 3\nend"
  [:whole(batch)] = parse(input) else panic("it's one good batch")
  expect batch.series == [Series { sensor: "az", readings: [at(2, 3.0)] }]
  expect batch.deletions
    == [Deletion { sensor: none, period: Period { first: 1_000_000, last: 2_999_999 }, batch: 7 }]
}

test "a limit judges the last line above it for each time, and deletes the times that it empties" {
  lines = "reading az T1 1\nreading az T1 9\nreading az T2 9\nreading az T2 2\nreading az T3 9\nreading el T1 9"
  [:whole(batch)] = parse("batch 7\n{lines}\ndelete az T1 T4 above 5\nreading az T3 8\nend")
    else panic("it's one good batch")
  expect batch.series == [
    Series { sensor: "az", readings: [at(2, 2.0), at(3, 8.0)] },
    Series { sensor: "el", readings: [at(1, 9.0)] },
  ]
  expect batch.deletions == [
    Deletion {
      sensor: "az",
      period: Period { first: 1_000_000, last: 3_999_999 },
      batch: 7,
      selection: :above(Level(5.0)),
    },
    Deletion { sensor: "az", period: Period { first: 1_000_000, last: 1_000_000 }, batch: 7 },
  ]
}

test "a mistake drops its own batch, and no other" {
  (line, problem) = each(
    ("reading az T1 nan", Problem.bad_value),
    ("reading az T1 1e999", Problem.bad_value),
    ("reading az noon 1", Problem.bad_time),
    ("reading az T1 ", Problem.bad_line),
    ("reading * T1 1", Problem.bad_sensor),
    ("reading a\u{1b}z T1 1", Problem.bad_sensor),
    ("delete az.* T1 T2 ", Problem.bad_sensor),
    ("delete az T2 T2 ", Problem.empty_period),
    ("delete az T1 T2 above nan", Problem.bad_limit),
    ("delete az T1 T2 below -inf", Problem.bad_limit),
    ("delete az T1 T2 above 1e999", Problem.bad_limit),
    ("delete az T1 T2 over 900", Problem.bad_limit),
    ("delete az T1 T2 above", Problem.bad_limit),
    ("delete az T1 T2 above 900 below 0", Problem.bad_limit),
    ("delete * T1 T2 above 900", Problem.limit_for_all),
    ("delete az.* T1 T2 above 900", Problem.bad_sensor),
    ("delete az T2 T2 above 900", Problem.empty_period),
    ("condense", Problem.bad_line),
    ("condense noon", Problem.bad_time),
    ("condense 2026-03-01T05:30:00Z", Problem.not_whole_hour),
    ("condense 2026-03-01T05:00:00+05:30", Problem.not_whole_hour),
    ("condense 9999-01-01T00:00:00Z", Problem.in_the_future),
  )

  expect parse("batch 1\n{line}\nnonsense\nend\nbatch 2\nend")
    == [malformed(1, 2, problem), empty(2)]
}

test "a batch needs a first line and a last one" {
  expect parse("batch 1\nreading az T1 1") == [malformed(1, 2, :no_end)]
  expect parse("batch 1\nbatch 2\nend") == [malformed(1, 2, :no_end), empty(2)]
  expect parse("reading az T1 1\nend") == [malformed(none, 1, :bad_start)]
  expect parse("batch 0\nend\nend")
    == [malformed(none, 1, :bad_start), malformed(none, 3, :bad_start)]
}

test "a line that isn't UTF-8 is a mistake" {
  var parser = Parser.new()
  expect parser.add_line("batch 1", none) is none and parser.add_line([0xff], none) is none
  expect parser.add_line("end", none) == malformed(1, 2, :not_utf8)
}

type Sensor = az | el
type Tick = Int where 0 <= it <= 7
type Step = read(Sensor, Tick, Tick) | erase(Sensor?, Tick) | erase_above(Sensor, Tick, Tick)

test "a batch does what its lines would, one after another" (steps: [Step; 60]) {
  // A time that has none in this is deleted from earlier batches too.
  var model = Map<(Text, Int), F64?>(), text = "batch 7\n"
  for step in steps {
    match step {
      :read(sensor, second, value) => {
        model[(copy sensor.name, second)] = F64(value)
        text += "reading {sensor.name} T{second} {value}\n"
      }
      :erase(sensor, second) => {
        for name in ["az", "el"] {
          if sensor is none or sensor?.name == name { model[(copy name, second)] = none }
        }

        text += "delete {sensor?.name else "*"} T{second} T{second + 1} \n"
      }
      :erase_above(sensor, first, level) => {
        for (name, second), edit value in model {
          if name == sensor.name and second >= first and (value else 0.0) > F64(level) {
            value = none
          }
        }

        text += "delete {sensor.name} T{first} T9 above {level}\n"
      }
    }
  }

  [:whole(batch)] = parse(text + "end") else panic("it's one good batch")
  for name in ["az", "el"] {
    saved = batch.series.filter(series => series.sensor == name).flat_map(series => series.readings)
    expect saved
      == List.filled_by(8, i => i).filter_map(i => at(i, try try model.get((copy name, i))))

    // No limit is passed by this value.
    for second in 0..=7 {
      earlier = Reading { ..at(second, 0.0), batch: 6 }
      is_deleted =
        batch.deletions.any(each => each.hides(name, earlier) or each.blanks(name, earlier))
      entry = model.get((copy name, second))
      if entry is not some(some(_)) { expect is_deleted == (entry is not none) }
    }
  }
}
