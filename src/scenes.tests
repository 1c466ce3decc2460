// Helpers for tests that run the real main on a simulated machine, with its data in the folder d.
import file_details
import io
import server/scenarios { CommandResult, main_host, read_file_bytes, run_command }
import ./catalog { Catalog }
import ./list_file
import ./main
import ./periods { Time, format_time }

pub fn with_tool(scene: fn()) { scenarios.run(main.main, autostart: false, scene) }

// Times are in minutes from the start of 2026-03-01, which is a year behind the simulated clock.
pub fn minute(number: Int) -> Text { format_time(Time((1_772_323_200 + number * 60) * 1_000_000)) }
pub fn hour(number: Int) -> Text { minute(number * 60) }

pub fn batch(number: Int, lines: Str) -> Text { "batch {number}\n{lines}end\n" }

// What a search prints for a reading. The value may be an Int or an F64.
pub fn row<V: Shown>(sensor: Str, at: Int, value: V) -> Text { "{sensor} {minute(at)} {value}\n" }

pub fn reading<V: Shown>(sensor: Str, at: Int, value: V) -> Text {
  "reading " + row(sensor, at, value)
}

// A limit is written as in `above 900`.
pub fn delete(sensor: Str, from: Int, until: Int, limit: Str = "") -> Text {
  "delete {sensor} {minute(from)} {minute(until)} {limit}".trim_end() + "\n"
}

pub fn condense(until_hour: Int) -> Text { "condense {hour(until_hour)}\n" }

pub fn work(input: Str, options: Str = "") -> CommandResult {
  run_command("work d {options}", input: input)
}

pub fn search(options: Str = "") -> Text {
  result = run_command("search d {options}")
  expect result.exit_code == 0 and result.stderr == ""
  result.stdout
}

pub fn summary(options: Str = "--every 1") -> Text {
  result = run_command("summary d {options}")
  expect result.exit_code == 0 and result.stderr == ""
  result.stdout
}

// What a sender or a search is told of a boundary.
pub fn notice(boundary_hour: Int) -> Text {
  "readings before {hour(boundary_hour)} are condensed\n"
}

pub fn listed_files() -> List<Text> {
  run_command("files d").stdout.lines().map(line => copy line.cut(' ').0)
}

// The list is read directly, since a simulation may cut the power after the next command.
pub fn saved_list() -> Catalog {
  list_file.decode(read_file_bytes("d/files.json") else panic("it was published")) catch e {
    panic("{e}")
  }
}

pub fn listed_bytes() -> Int { saved_list().files.sum(file => Int(file.bytes)) }

fn names_on_disk() -> List<Text> {
  main_host().run_function(() => io.list_names("d") catch e { panic("{e}") })
}

pub fn markers() -> List<Text> {
  names_on_disk().filter(name => name.starts_with("last-batch."))
}

pub fn files_on_disk() -> List<Text> {
  names_on_disk().filter(name => name != "files.json" and not name.starts_with("last-batch."))
}

// What the worker says of a stranger.
pub fn stranger(name: Str) -> Text { "telemerge: {name} isn't a data file, so it's left alone\n" }

pub fn set_mode(name: Str, mode: Int) {
  main_host().run_function(() => file_details.chmod("d/{name}", mode) catch e { panic("{e}") })
}

// Counts files that are still being written too.
pub fn data_bytes() -> Int {
  main_host().edit_disk(disk => {
    disk.files.map((name, bytes) => if name.contains("files.json") { 0 } else { bytes.size }).sum()
  })
}

// Holds a file as any reader does, while `meanwhile` runs.
pub fn holding(name: Str, meanwhile: fn()) {
  main_host().run_function(() => {
    file = io.open("d/{name}") catch e { panic("{e}") }
    file.lock(shared: true) catch e { panic("{e}") }
    meanwhile()
  })
}

// Batch n has one reading, at minute n.
pub fn small_batches(first: Int, last: Int) -> Text {
  List.filled_by(last - first + 1, i => batch(first + i, reading("az", first + i, 0))).join("")
}

pub fn small_rows(first: Int, last: Int) -> Text {
  List.filled_by(last - first + 1, i => row("az", first + i, 0)).join("")
}
