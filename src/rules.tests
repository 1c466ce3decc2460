// Tests of the rules in NOTES.md, against a plain model and under faults and races.
import file_details
import io
import sim
import tasks
import server/scenarios { CommandResult, HostProcess, becomes_true, main_host, start_command }
import ./catalog { FileNumber }
import ./folder { file_name }
import ./periods { Period, parse_time }
import ./scenes {
  batch, delete, files_on_disk, listed_bytes, listed_files, markers, minute, race, reading, row,
  saved_list, search, set_mode, small_batches, small_rows, stranger, with_tool, work,
}

with scenarios

// With few sensors and times, corrections and deletions often meet earlier readings.
type Sensor = az | el
type Minute = Int where 0 <= it <= 11
type Line = put(Sensor, Minute) | erase(Sensor?, Minute, Minute)
type Lines = List<Line> where it.size <= 6
type Step = send(Lines) | resend_first | kill | power_cut
type Steps = List<Step> where it.size <= 24

// The model applies each line as it comes.
type Model { values: Map<(Text, Int), Int> = Map(), lines: Int = 0 }

// Returns the line's text.
fn Model.apply(edit self, line: Line) -> Text {
  @lines += 1
  match line {
    :put(sensor, at) => {
      @values[(copy sensor.name, at)] = @lines
      reading(sensor.name, at, @lines)
    }
    :erase(sensor, a, b) => {
      @values.retain(((name, at), _) => {
        not ((sensor is none or sensor?.name == name) and min(a, b) <= at <= max(a, b))
      })

      delete(sensor?.name else "*", min(a, b), max(a, b) + 1)
    }
  }
}

fn Model.rows(self, is_wanted: fn(Str, Int) -> Bool) -> Text {
  keys = @values.keys().sorted().filter(((name, at)) => is_wanted(name, at))
  keys.map(key => row(key.0, key.1, @values.get(key) else panic("it's a key"))).join("")
}

test "every search agrees with a plain model, while merges run and the worker restarts" (
  steps: Steps,
  is_slow: Bool,
  has_small_files: Bool,
) {
  set_time_limit(120s)
  command = "work d --rate {if is_slow { "2K" } else { "1G" }} --file-size {if has_small_files { "600" } else { "1M" }}"
  with_tool(() => {
    _ = work("")
    var worker = start_command(command), model = Model {}, sent = List<Text>()
    for step in steps {
      match step {
        :send(lines) => {
          sent.push(batch(sent.size + 1, lines.map(line => model.apply(line)).join("")))
          worker.type_text(sent[sent.size - 1])
          expect becomes_true(1m, () => worker.stdout().contains("saved {sent.size}\n"))
        }
        :resend_first => worker.type_text(sent.first() else "")
        :kill | :power_cut => {
          if step is :kill { main_host().kill() } else { main_host().power_loss() }
          worker = start_command(command)
        }
      }

      expect search() == model.rows((_, _) => true)
    }

    worker.close_input()
    expect worker.wait_for_exit(10m) is not none and worker.stderr() == ""
    expect search() == model.rows((_, _) => true)
    expect search("--sensor el --from {minute(3)} --until {minute(8)}")
      == model.rows((name, at) => name == "el" and 3 <= at < 8)
    expect files_on_disk() == listed_files().sorted()
  })
}

table Access | mode: Int {
  writable   | 0o644
  read_only  | 0o444
  write_only | 0o200
  no_access  | 0
}

// Before a run's batches are sent, the listed files are given these modes in turn.
data RestoredRun { modes: [Access; 3], batches: [[Line; 2]; 3] }

test "whatever modes the files are restored with, every batch is saved and nothing is lost" (
  runs: [RestoredRun; 3],
) {
  set_time_limit(120s)
  with_tool(() => {
    _ = work("")
    var model = Model {}, last = 0, modes = Map<Text, Access>()
    for run in runs {
      for position, name in listed_files().first_items(run.modes.size) {
        set_mode(name, run.modes[position].mode)
        modes[name] = run.modes[position]
      }

      var input = "", answers = "ready {last}\n"
      for lines in run.batches {
        last += 1
        input += batch(last, lines.map(line => model.apply(line)).join(""))
        answers += "saved {last}\n"
      }

      result = work(input)
      expect result.stdout == answers
      expect result.exit_code == if result.stderr.contains("can't be read") { 1 } else { 0 }

      // An old file stays only for its mode, and it's named once.
      listed = listed_files()
      for name in files_on_disk().filter(name => not listed.has(name)) {
        expect modes.get(name) is some(access) and access != :writable
        expect result.stderr.count("{name} is no longer needed") == 1
      }
    }

    for name in files_on_disk() { set_mode(name, 0o644) }
    expect work("") == CommandResult { stdout: "ready {last}\n" }
    expect search() == model.rows((_, _) => true) and files_on_disk() == listed_files().sorted()
  })
}

type Stranger = text | empty_file | subfolder | link_to_list | broken_link

fn Stranger.create(self, path: Path) {
  match self {
    :text => io.create_new(path, replacing: none).add("mine")
    :empty_file => _ = io.create_new(path, replacing: none)
    :subfolder => file_details.make_folder(path, 0o755)
    :link_to_list => file_details.make_symlink("files.json", path)
    :broken_link => file_details.make_symlink("nowhere", path)
  }
}

fn Stranger.is_at(self, path: Path) -> Bool {
  match self {
    :text => io.read(path) == "mine".bytes
    :empty_file => io.read(path).is_empty()
    :subfolder => io.stat(path)?.kind == :folder
    :link_to_list => file_details.link_target(path) == "files.json".bytes
    :broken_link => file_details.link_target(path) == "nowhere".bytes and not io.exists("d/nowhere")
  }
}

// Returns false if the name is taken.
fn Stranger.plant(self, number: FileNumber) -> Bool {
  main_host().run_function(() => {
    @create("d/{file_name(number)}") catch e {
      expect e.reason == :exists
      return false
    }

    true
  })
}

fn Stranger.is_intact(self, number: FileNumber) -> Bool {
  main_host().run_function(() => @is_at("d/{file_name(number)}") catch e { panic("{e}") })
}

// The worker gets to most of these numbers.
type LowNumber = Int where 1 <= it <= 12
data Visit { stranger: Stranger, number: LowNumber, restarts: Bool, lines: [Line; 2] }

test "whatever strangers come, and whenever, they stay as they are and change no answer" (
  visits: [Visit; 6],
) {
  set_time_limit(120s)
  with_tool(() => {
    main_host().edit_disk(disk => disk.folders["d"] = true)
    var model = Model {}, planted = Map<FileNumber, Stranger>(), worker: HostProcess? = none
    for done, visit in visits {
      if visit.stranger.plant(visit.number) { planted[visit.number] = visit.stranger }
      if visit.restarts { main_host().kill() }
      running = if not visit.restarts and worker is some(same) {
        same
      } else {
        start_command("work d")
      }

      worker = running
      running.type_text(batch(done + 1, visit.lines.map(line => model.apply(line)).join("")))
      expect becomes_true(1m, () => running.stdout().contains("saved {done + 1}\n"))
      expect search() == model.rows((_, _) => true)
    }

    main_host().kill()
    names = planted.keys().sorted().map(number => file_name(number))
    expect work("")
      == CommandResult { stdout: "ready 6\n", stderr: names.map(name => stranger(name)).join("") }
    expect planted.all((number, kind) => kind.is_intact(number))
    expect files_on_disk() == (listed_files() + names).sorted()
    expect search() == model.rows((_, _) => true)
  })
}

test "wherever the worker is paused, a stranger that takes its next file's name isn't overwritten" {
  set_time_limit(120s)
  with_tool(() => {
    _ = work(small_batches(1, 3))

    // File 4 is the batch's, and 5 is the merge's.
    number = each(4, 5)
    operation = each(1..=300)
    (result, was_planted) = sim.pause_at_file_operation(
      operation,
      1m,
      () => work(small_batches(4, 4)),
      _ => Stranger.text.plant(number),
    )

    if operation == 300 { expect was_planted is none }
    if was_planted == true { expect Stranger.text.is_intact(number) }
    expect result.exit_code == 0 and result.stdout == "ready 3\nsaved 4\n"
    expect search() == small_rows(1, 4) and listed_files().size == 1
  })
}

test "with no room at all, `delete *` frees each file in its period, and changes no other reading" (
  batches: [[Line; 2]; 5],
  a: Minute,
  b: Minute,
) {
  set_time_limit(120s)
  with_tool(() => {
    var model = Model {}, input = ""
    for done, lines in batches {
      input += batch(done + 1, lines.map(line => model.apply(line)).join(""))
    }

    _ = work(input, "--file-size 1")
    deletion = batch(6, model.apply(:erase(none, a, b)))
    expect work(deletion, "--space {max(listed_bytes(), 1)}")
      == CommandResult { stdout: "ready 5\nsaved 6\n" }
    expect search() == model.rows((_, _) => true)

    period = Period.between(parse_time(minute(min(a, b))), parse_time(minute(max(a, b) + 1)))
      else panic("it isn't empty")
    expect not saved_list().files
      .any(file => period.has(file.period.first) and period.has(file.period.last))
    expect files_on_disk() == listed_files().sorted()
  })
}

test "whatever fails as files are freed, no other reading is lost and none comes back" {
  set_time_limit(120s)
  with_tool(() => {
    // The three files take 228 bytes.
    _ = work(small_batches(1, 3))
    input = batch(4, delete("*", 1, 3)) + batch(5, reading("az", 2, 7))
    rows = [small_rows(1, 3), small_rows(3, 3), row("az", 2, 7) + small_rows(3, 3)]
    acknowledged = last_number(simulate(() => work(input, "--space 228")).stdout) else 3
    expect rows[acknowledged - 3..].first_items(2).has(search())

    _ = work(input, "--space 228")
    expect search() == rows[2] and files_on_disk() == listed_files().sorted()
  })
}

// Batch 4 makes a pile, and 5 and 6 arrive as that's merged.
fn eventful_batches() -> Text {
  small_batches(4, 4)
    + batch(5, delete("az", 2, 4) + reading("az", 1, 7))
    + batch(6, reading("az", 3, 8))
}

fn rows_after(last_batch: Int) -> Text {
  match last_batch {
    5 => row("az", 1, 7) + row("az", 4, 0)
    6 => row("az", 1, 7) + row("az", 3, 8) + row("az", 4, 0)
    else => small_rows(1, last_batch)
  }
}

fn last_number(output: Str) -> Int? { output.lines().last()?.cut(' ').1?.to_int() }

test "whatever fails, acknowledged batches are kept, and the others are whole or absent" {
  set_time_limit(120s)
  with_tool(() => {
    _ = work(small_batches(1, 3))
    interrupted = simulate(() => work(eventful_batches()))
    acknowledged = last_number(interrupted.stdout) else 3

    // A search works before anything has been repaired. It may see a batch that wasn't
    // acknowledged, which a power cut can still undo.
    expect [rows_after(acknowledged), rows_after(min(acknowledged + 1, 6))].has(search())
    saved = last_number(work("").stdout) else panic("it says where to go on")
    expect acknowledged <= saved <= acknowledged + 1
    expect search() == rows_after(saved)

    // What a worker reports as it starts is durable too.
    main_host().power_loss()
    expect search() == rows_after(saved)

    _ = work(eventful_batches())
    expect search() == rows_after(6) and markers() == ["last-batch.6"]
    expect files_on_disk() == listed_files().sorted()
  })
}

test "whatever the last worker left, the next needs no room to start and to remove it" {
  set_time_limit(120s)
  with_tool(() => {
    _ = work(small_batches(1, 3))
    _ = simulate(() => work(eventful_batches()))

    space = listed_bytes()
    main_host().edit_disk(disk => disk.free_bytes = 0)
    result = work("", "--space {space}")
    expect result.exit_code == 0 and files_on_disk() == listed_files().sorted()

    // The list that it went by is durable, though there was no room to write it again.
    main_host().power_loss()
    expect search() == rows_after(last_number(result.stdout) else panic("it says where to go on"))
  })
}

test "searches that race with the worker each see one whole list, and never an older one" {
  set_time_limit(120s)
  with_tool(() => {
    _ = work(small_batches(1, 3))
    versions = [3, 4, 5, 6].map(last => rows_after(last))
    expect race(eventful_batches(), "", versions, () => search()).exit_code == 0
  })
}

test "a search is right wherever it's paused while its files are merged away" {
  with_tool(() => {
    _ = work(small_batches(1, 3))
    operation = each(1..=40)
    (found, worker) =
      sim.pause_at_file_operation(operation, 1m, () => search(), _ => work(small_batches(4, 4)))

    if operation == 40 { expect worker is none }  // So no operation was left out.
    expect found == small_rows(1, 3) or found == small_rows(1, 4)
  })
}

test "a search that starts over with a newer list keeps the files that it still needs" {
  with_tool(() => {
    // The first file is too large to be merged with the others.
    large = List.filled_by(50, i => reading("el", i, 0)).join("")
    _ = work(batch(1, large) + small_batches(2, 4))
    operation = each(1..=50)
    (found, worker) = sim.pause_at_file_operation(
      operation,
      1m,
      () => search("--sensor az"),
      _ => work(small_batches(5, 5)),
    )

    if operation == 50 { expect worker is none }
    expect found == small_rows(2, 4) or found == small_rows(2, 5)
  })
}

test "wherever a search is paused, the files that it goes on to read are still in the folder" {
  with_tool(() => {
    _ = work(small_batches(1, 3))
    before = files_on_disk()
    operation = each(1..=40)
    (found, left) = sim.pause_at_file_operation(
      operation,
      1m,
      () => search(),
      _ => {
        _ = work(small_batches(4, 4))
        files_on_disk()
      },
    )

    if operation == 40 { expect left is none }

    // A file that's open can be read after it's removed, so the rows alone wouldn't show this.
    if left is some(names) and found == small_rows(1, 3) {
      expect before.all(name => names.has(name))
    }
  })
}

test "wherever the worker is paused, a file that a reader takes hold of then isn't removed" {
  with_tool(() => {
    _ = work(small_batches(1, 1))
    operation = each(1..=200)
    (_, was_kept) = sim.pause_at_file_operation(
      operation,
      1m,
      () => work(batch(2, delete("az", 0, 9))),
      _ => main_host()
        .run_function(() => stays_while_held("d/00000001.readings") catch e { panic("{e}") }),
    )

    if operation == 200 { expect was_kept is none }
    expect was_kept != false
  })
}

// Holds a file as README.md tells other programs to, if it's still there, until after the pause.
fn stays_while_held(path: Path) -> Bool {
  file = io.open(path) catch io.Error { reason: :missing, .. } { return true }
  file.lock(shared: true)
  if not io.exists(path) { return true }
  _ = tasks.sleep(2m)
  is_there = io.exists(path)
  file.unlock()
  is_there
}
