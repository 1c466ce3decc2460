// Helpers for tests that run the real main on a simulated machine, with its data in the folder d.
import file_details
import io
import tasks
import server/scenarios { CommandResult, main_host, read_file_bytes, run_command, write_file }
import ./catalog { Catalog }
import ./list_file
import ./main
import ./periods { Time, format_time }

pub fn with_tool(scene: fn()) { scenarios.run(main.main, autostart: false, scene) }

// Times are in minutes from the start of 2026-03-01, which is a year behind the simulated clock.
pub fn minute(number: Int) -> Text { format_time(Time((1_772_323_200 + number * 60) * 1_000_000)) }
pub fn hour(number: Int) -> Text { minute(number * 60) }

pub fn batch(number: Int, lines: Str) -> Text { "batch {number}\n{lines}end\n" }

// What a search prints for a reading. The value may be an Int or an F64.
pub fn row<V: Shown>(sensor: Str, at: Int, value: V) -> Text { "{sensor} {minute(at)} {value}\n" }

pub fn reading<V: Shown>(sensor: Str, at: Int, value: V) -> Text {
  "reading " + row(sensor, at, value)
}

// A limit is written as in `above 900`.
pub fn delete(sensor: Str, from: Int, until: Int, limit: Str = "") -> Text {
  "delete {sensor} {minute(from)} {minute(until)} {limit}".trim_end() + "\n"
}

pub fn condense(until_hour: Int) -> Text { "condense {hour(until_hour)}\n" }

pub fn work(input: Str, options: Str = "") -> CommandResult {
  run_command("work d {options}", input: input)
}

pub fn search(options: Str = "") -> Text {
  result = run_command("search d {options}")
  expect result.exit_code == 0 and result.stderr == ""
  result.stdout
}

pub fn summary(options: Str = "--every 1") -> Text {
  result = run_command("summary d {options}")
  expect result.exit_code == 0 and result.stderr == ""
  result.stdout
}

// How a command ends if it can't finish.
pub fn failure(message: Str) -> CommandResult {
  CommandResult { exit_code: 3, stderr: "telemerge: {message}\n" }
}

// What a sender or a search is told of a boundary.
pub fn notice(boundary_hour: Int) -> Text {
  "readings before {hour(boundary_hour)} are condensed\n"
}

pub fn listed_files() -> List<Text> {
  run_command("files d").stdout.lines().map(line => copy line.cut(' ').0)
}

// Returns the count of readings that `files` prints for each file.
pub fn readings_by_file() -> List<Int> {
  run_command("files d").stdout
    .lines()
    .map(line => line.words().get(3)?.to_int() else panic("it's a number"))
}

pub fn listed_readings() -> Int { readings_by_file().sum() }

pub fn file_bytes(name: Str) -> List<u8> { read_file_bytes("d/{name}") else panic("it's there") }
pub fn list_text() -> Text { file_bytes("files.json").into_text() else panic("it's JSON") }

// The list is read directly, since a simulation may cut the power after the next command.
pub fn saved_list() -> Catalog {
  list_file.decode(file_bytes("files.json")) catch e { panic("{e}") }
}

pub fn listed_bytes() -> Int { saved_list().files.sum(file => Int(file.bytes)) }

fn names_on_disk() -> List<Text> {
  main_host().run_function(() => io.list_names("d") catch e { panic("{e}") })
}

pub fn markers() -> List<Text> {
  names_on_disk().filter(name => name.starts_with("last-batch."))
}

pub fn files_on_disk() -> List<Text> {
  names_on_disk().filter(name => name != "files.json" and not name.starts_with("last-batch."))
}

// What the worker says of a stranger.
pub fn stranger(name: Str) -> Text { "telemerge: {name} isn't a data file, so it's left alone\n" }

// What it says of a listed file that's damaged, or that it may not read.
pub fn cannot_read(name: Str) -> Text {
  "telemerge: {name} can't be read, so it's left out of merges\n"
}

// A data file's first byte is in a block, and its last is in the trailer.
pub type Part = block | trailer

// Flips a bit of a data file, and returns the bytes that it had.
pub fn damage(name: Str, part: Part = :block) -> List<u8> {
  good = file_bytes(name)
  var damaged = copy good
  damaged[if part is :block { 0 } else { good.size - 1 }] ^= 1
  write_file("d/{name}", damaged)
  good
}

pub fn set_mode(name: Str, mode: Int) {
  main_host().run_function(() => file_details.chmod("d/{name}", mode) catch e { panic("{e}") })
}

// Counts files that are still being written too.
pub fn data_bytes() -> Int {
  main_host().edit_disk(disk => {
    disk.files.map((name, bytes) => if name.contains("files.json") { 0 } else { bytes.size }).sum()
  })
}

// Holds a file as any reader does, while `meanwhile` runs.
pub fn holding(name: Str, meanwhile: fn()) {
  main_host().run_function(() => {
    file = io.open("d/{name}") catch e { panic("{e}") }
    file.lock(shared: true) catch e { panic("{e}") }
    meanwhile()
  })
}

// Runs a worker while two readers each `look` four times, in many orders. A reader has to see one
// of the versions each time, and never an earlier one than it saw before.
pub fn race(
  input: Str,
  options: Str,
  versions: [Text],
  look: concurrent fn() -> Text,
) -> CommandResult {
  (worker, seen) = simulate(
    only: [],
    () => tasks.all(
      () => work(input, options),
      () => tasks.map_index(2, _ => List.filled_by(4, _ => look())),
    ),
  )

  for results in seen {
    positions = results.map(rows => versions.find_where(known => rows == known))
    expect not positions.has(none) and positions.filter_map(found => found).is_sorted()
  }

  worker
}

// Batch n has one reading, at minute n.
pub fn small_batches(first: Int, last: Int) -> Text {
  List.filled_by(last - first + 1, i => batch(first + i, reading("az", first + i, 0))).join("")
}

pub fn small_rows(first: Int, last: Int) -> Text {
  List.filled_by(last - first + 1, i => row("az", first + i, 0)).join("")
}

// A batch whose file takes 24 bytes for each reading, and 52 more.
pub fn large_batch(number: Int, first_minute: Int, count: Int) -> Text {
  batch(number, List.filled_by(count, i => reading("az", first_minute + i, number)).join(""))
}

// Batch n has 20 readings, from minute 20 n, in a file of 532 bytes.
pub fn medium_batches(first: Int, last: Int) -> Text {
  List.filled_by(last - first + 1, i => large_batch(first + i, (first + i) * 20, 20)).join("")
}

// Leaves 2,452 bytes in a file that's no longer listed, and that nobody holds any more.
pub fn leave_an_old_file() {
  _ = work(large_batch(1, 0, 100))
  holding("00000001.readings", () => _ = work(batch(2, delete("az", 0, 99))))
  expect files_on_disk() == ["00000001.readings", "00000002.readings"]
}
