// Tests of a `delete` with a limit, on the real main and a simulated machine.
import sim
import tasks
import server/scenarios { CommandResult, read_file, read_file_bytes, run_command, write_file }
import ./scenes {
  batch, condense, delete_past, files_on_disk, hour, listed_bytes, listed_files, saved_list, minute,
  notice, put, search, summary, with_tool, work,
}

with scenarios

const bearing = "el.bearing"

test "the ticket's first example" {
  with_tool(() => {
    values = [
      (180, 40.0),
      (190, 999.0),
      (200, 900.0),
      (210, -999.0),
      (220, 41.0),
      (240, 999.0),
      (250, 42.0),
    ]
    readings =
      values.map(((at, value)) => put(bearing, at, value)).join("") + put("az.current", 190, 999.0)
    expect work(batch(1, readings) + batch(2, delete_past(bearing, 180, 240, "above 900")))
      == CommandResult { stdout: "ready 0\nsaved 1\nsaved 2\n" }
    expect search() == """
      az.current 2026-03-01T03:10:00.000Z 999
      el.bearing 2026-03-01T03:00:00.000Z 40
      el.bearing 2026-03-01T03:20:00.000Z 900
      el.bearing 2026-03-01T03:30:00.000Z -999
      el.bearing 2026-03-01T03:40:00.000Z 41
      el.bearing 2026-03-01T04:00:00.000Z 999
      el.bearing 2026-03-01T04:10:00.000Z 42

      """

    third = put(bearing, 225, -5.0)
      + "reading {bearing} {minute(226)} -0\n"
      + delete_past(bearing, 180, 300, "below 0")
      + put(bearing, 230, -1.0)
    expect work(batch(3, third) + batch(4, delete_past("dome.motor", 180, 300, "above 0")))
      == CommandResult { stdout: "ready 2\nsaved 3\nsaved 4\n" }
    early = "az.current {hour(3)} 1 999 999 999\nel.bearing {hour(3)} 5 -1 900 196\n"
    expect summary() == early + "el.bearing {hour(4)} 2 42 999 520.5\n"

    last = batch(5, condense(4))
      + batch(6, delete_past(bearing, 180, 300, "above 100"))
      + batch(7, delete_past(bearing, 240, 300, "above 1e2"))
    expect work(last)
      == CommandResult { exit_code: 1, stdout: "ready 4\nsaved 5\nrefused 6 {notice(4)}saved 7\n" }
    expect summary() == early + "el.bearing {hour(4)} 1 42 42 42\n"
  })
}

test "the ticket's second example" {
  with_tool(() => {
    values = [(180, 10.0), (190, 999.0), (200, 20.0), (210, -999.0)]
    input = batch(1, values.map(((at, value)) => put(bearing, at, value)).join(""))
      + batch(2, condense(4) + delete_past(bearing, 180, 240, "below 15"))
      + batch(
        3,
        delete_past(bearing, 180, 240, "above 100")
          + delete_past(bearing, 180, 240, "below -40.5")
          + condense(4),
      )
    expect work(input)
      == CommandResult { exit_code: 1, stdout: "ready 0\nsaved 1\nrefused 2 {notice(4)}saved 3\n" }
    expect summary() == "el.bearing {hour(3)} 2 10 20 15\n"
  })
}

test "a wrong limit, or one for every sensor, is refused with its line's number, and nothing changes" {
  with_tool(() => {
    _ = work(batch(1, put("az", 0, 999.0)))
    list = read_file("d/files.json")
    (sensor, limit) = each(
      ("az", "above nan"),
      ("az", "above 1e999"),
      ("az", "over 900"),
      ("az", "above"),
      ("*", "above 900"),
    )
    result =
      work(batch(2, delete_past("az", 0, 1, "above 0") + delete_past(sensor, 0, 1440, limit)))
    expect result.exit_code == 1 and result.stdout.starts_with("ready 1\nrefused 2 line 3: ")
    expect read_file("d/files.json") == list and search() == "az {hour(0)} 999\n"
  })
}

test "a limit goes by the latest value, and never uncovers an earlier one" {
  with_tool(() => {
    lines = [
      put("az", 0, 40.0) + put("az", 1, 999.0),
      put("az", 0, 999.0) + put("az", 1, 41.0),
      delete_past("az", 0, 60, "above 900"),
    ]
    input = each(
      batch(1, lines[0]) + batch(2, lines[1]) + batch(3, lines[2]),
      batch(1, lines[0]) + batch(2, lines[1] + lines[2]),
      batch(1, lines[0] + lines[1]) + batch(2, lines[2]),
      batch(1, lines.join("")),
    )

    options = each("", "--file-size 1")
    expect work(input, options).exit_code == 0
    expect search() == "az {minute(1)} 41\n" and summary() == "az {hour(0)} 1 41 41 41\n"
    expect work(batch(4, put("az", 0, 999.0)), options).exit_code == 0
    expect search() == "az {minute(0)} 999\naz {minute(1)} 41\n"
  })
}

test "it needs no room, and takes effect though no file can be rewritten" {
  with_tool(() => {
    _ = work(
      batch(1, put("az", 0, 40.0) + put("az", 1, 41.0)) + batch(2, put("az", 0, 999.0)),
      "--file-size 1",
    )
    full = listed_bytes()
    expect work(batch(3, delete_past("az", 0, 60, "above 900")), "--space {full}")
      == CommandResult { stdout: "ready 2\nsaved 3\n" }
    expect search() == "az {minute(1)} 41\n" and listed_bytes() == full
  })
}

test "condensing an hour that a limit has emptied doesn't uncover what its spike had replaced" {
  with_tool(() => {
    // The file that ends first is condensed first.
    (old_end, new_end) = each((70, 80), (80, 70))
    input = batch(1, put("az", 0, 40.0) + put("el", old_end, 1.0))
      + batch(2, put("az", 0, 999.0) + put("el", new_end, 1.0))
    _ = work(input, "--file-size 1")
    deletion = delete_past("az", 0, 60, "above 900")
    if each(false, true) { _ = work(batch(3, deletion), "--file-size 1") }
    expect work(batch(4, deletion + condense(1)), "--file-size 1").exit_code == 0
    expect summary() == "el {hour(1)} 2 1 1 1\n"
      and summary("--every 24") == "el {hour(0)} 2 1 1 1\n"
  })
}

fn listed_blanks() -> Int { saved_list().files.sum(file => Int(file.blanks else 0)) }

// Returns each file's count of readings, as `files` prints it.
fn listed_readings() -> List<Text> {
  run_command("files d").stdout.lines().map(line => copy (line.words().get(3) else ""))
}

test "spikes are erased and the deletion is forgotten, though other files overlap theirs" {
  with_tool(() => {
    // The spike at minute 1 has been corrected, and the one at minute 2 was sent twice.
    input = batch(
      1,
      put("el", 0, 1.0) + put("el", 1, 1.0) + put("az", 2, 999.0) + put("az", 5, 40.0),
    )
      + batch(2, [1, 2, 3].map(at => put("az", at, 999.0)).join(""))
      + batch(3, put("az", 1, 41.0))
    _ = work(input, "--file-size 1")
    expect work(batch(4, delete_past("az", 0, 60, "above 900")), "--file-size 1").exit_code == 0
    expect search("--sensor az") == "az {minute(1)} 41\naz {minute(5)} 40\n"
    expect listed_readings() == ["3", "1"] and listed_blanks() == 0 and files_on_disk().size == 2
    expect read_file("d/files.json")?.contains("limit") == false
    expect read_file("d/files.json")?.contains("blanks") == false
  })
}

test "a blank stays while another file has the value that it covers, and goes with that" {
  with_tool(() => {
    input = batch(1, put("az", 0, 40.0) + put("az", 1, 41.0))
      + batch(2, put("az", 0, 999.0) + put("az", 1, 42.0) + put("az", 2, 999.0))
      + batch(3, delete_past("az", 0, 60, "above 900"))
    _ = work(input, "--file-size 1")
    expect listed_blanks() == 1 and listed_readings().sorted() == ["1", "2"]
    expect saved_list().deletions == [] and search() == "az {minute(1)} 42\n"

    _ = work("")
    expect listed_blanks() == 0 and listed_readings() == ["1"] and search() == "az {minute(1)} 42\n"
  })
}

test "a damaged file holds up no deletion, and what it had replaced stays away once it's restored" {
  with_tool(() => {
    input = batch(1, put("az", 0, 40.0) + put("az", 1, 41.0))
      + batch(2, put("az", 0, 999.0) + put("az", 2, 999.0))
    _ = work(input, "--file-size 1")
    good = read_file_bytes("d/00000001.readings") else panic("it was saved")
    var damaged = copy good
    damaged[each(0, good.size - 1)] ^= 1
    write_file("d/00000001.readings", damaged)
    expect work(batch(3, delete_past("az", 0, 60, "above 900")), "--file-size 1") == CommandResult {
      exit_code: 1,
      stdout: "ready 2\nsaved 3\n",
      stderr: "telemerge: 00000001.readings can't be read, so it's left out of merges\n",
    }

    expect not listed_files().has("00000002.readings") and listed_blanks() == 1
    write_file("d/00000001.readings", good)
    expect search() == "az {minute(1)} 41\n"
    expect work("", "--file-size 1").exit_code == 0 and search() == "az {minute(1)} 41\n"
  })
}

test "a standing filter doesn't pile up in the list, though a damaged file keeps it there" {
  with_tool(() => {
    _ = work(batch(1, put("az", 0, 999.0) + put("az", 1, 40.0)))
    good = read_file_bytes("d/00000001.readings") else panic("it was saved")
    write_file("d/00000001.readings", good[1..])
    input = List.filled_by(10, i => {
      filter = ["above 900", "below -900"].map(limit => delete_past("az", 0, i + 3, limit))
      batch(i + 2, put("az", i + 2, -999.0) + filter.join(""))
    })

    expect work(input.join("")).stdout.ends_with("saved 11\n")
      and saved_list().deletions.count(each => each.selection is not none) == 2
    write_file("d/00000001.readings", good)
    expect search() == "az {minute(1)} 40\n"
  })
}

test "a filter's later lines take the place of its earlier ones only as far as they reach" {
  with_tool(() => {
    first = [(0, 40.0), (1, 950.0), (2, -999.0)].map(((at, value)) => put("az", at, value)).join("")
    input = batch(1, first + put("el", 0, 999.0))
      + batch(
        2,
        put("az", 6, 41.0)
          + delete_past("az", 0, 12, "above 900")
          + delete_past("az", 0, 12, "below -900"),
      )
      + batch(3, put("az", 3, 960.0) + put("az", 4, 999.0) + put("az", 12, 42.0))
      + batch(4, delete_past("az", 0, 18, "above 990") + put("az", 5, 995.0))
      + batch(5, delete_past("az", 6, 24, "above 990"))
    expect work(input).exit_code == 0
    left = [(0, 40), (3, 960), (5, 995), (6, 41), (12, 42)]
    expect search()
      == left.map(((at, value)) => "az {minute(at)} {value}\n").join("") + "el {minute(0)} 999\n"
  })
}

test "hours of nothing but spikes aren't kept as empty ones, if they replaced nothing" {
  with_tool(() => {
    input = batch(1, put("el", 0, 1.0) + put("el", 119, 1.0))
      + batch(2, put("az", 1, 999.0) + put("az", 61, 999.0))
    _ = work(input, "--file-size 1")
    _ = work(batch(3, delete_past("az", 0, 120, "above 900") + condense(2)), "--file-size 1")
    expect listed_readings() == ["2"]
      and listed_blanks() == 0
      and summary("--every 1 --sensor az") == ""
  })
}

test "a spike that its own batch deletes needs no room, even if it's a correction" {
  with_tool(() => {
    _ = work(batch(1, put("az", 0, 40.0) + put("az", 1, 41.0)))
    lines = put("az", 0, 999.0) + put("az", 2, 999.0) + delete_past("az", 0, 60, "above 900")
    expect work(batch(2, lines), "--space {listed_bytes()}")
      == CommandResult { stdout: "ready 1\nsaved 2\n" }
    expect search() == "az {minute(1)} 41\n"
    expect work("").exit_code == 0 and search() == "az {minute(1)} 41\n"
    expect listed_readings() == ["1"] and listed_blanks() == 0 and saved_list().deletions == []
  })
}

// In each of two hours, a spike in one file corrects a value in another. Only the 41 is to stay.
fn spread_spikes() {
  input = batch(1, put("az", 0, 40.0) + put("az", 120, 41.0))
    + batch(2, put("az", 0, 999.0) + put("az", 60, 42.0))
    + batch(3, put("az", 60, 999.0) + put("az", 61, 999.0))
  expect work(input, "--file-size 1").exit_code == 0 and summary("--every 24") == with_spikes()
}

fn with_spikes() -> Text { "az {hour(0)} 4 41 999 759.5\n" }
fn without_spikes() -> Text { "az {hour(0)} 1 41 41 41\n" }
fn delete_spikes() -> Text { batch(4, delete_past("az", 0, 180, "above 900")) }

test "whatever fails as spikes are erased and condensed, they stay away, and so does what they replaced" {
  set_time_limit(120s)
  with_tool(() => {
    spread_spikes()
    input = delete_spikes() + batch(5, condense(2))
    interrupted = simulate(() => work(input, "--file-size 1"))
    found = summary("--every 24")
    expect found == without_spikes()
      or (found == with_spikes() and not interrupted.stdout.contains("saved 4"))

    _ = work(input, "--file-size 1")
    expect summary("--every 24") == without_spikes() and files_on_disk() == listed_files().sorted()
  })
}

test "summaries that race with the erasing of spikes, and with merges, each see one whole list" {
  set_time_limit(120s)
  with_tool(() => {
    spread_spikes()
    input =
      delete_spikes() + batch(5, put("el", 1, 0.0)) + batch(6, put("el", 2, 0.0) + condense(1))
    (worker, seen) = simulate(
      only: [],
      () => tasks.all(
        () => work(input),
        () => tasks.map_index(2, _ => List.filled_by(4, _ => summary("--every 24 --sensor az"))),
      ),
    )

    expect worker.exit_code == 0 and summary("--every 24 --sensor az") == without_spikes()
    for results in seen {
      versions =
        results.map(rows => [with_spikes(), without_spikes()].find_where(known => rows == known))
      expect not versions.has(none) and versions.filter_map(found => found).is_sorted()
    }
  })
}

test "a summary is right wherever the worker is paused as it erases spikes" {
  set_time_limit(120s)
  with_tool(() => {
    spread_spikes()
    operation = each(1..=400)
    (_, found) = sim.pause_at_file_operation(
      operation,
      1m,
      () => work(delete_spikes(), "--file-size 1"),
      _ => (saved_list().last_batch, summary("--every 24")),
    )
    if operation == 400 { expect found is none }  // So no operation was left out.
    if found is some((last_batch, rows)) {
      expect rows == if last_batch == 4 { without_spikes() } else { with_spikes() }
    }
  })
}

test "spikes that their own batch deletes don't each take an entry in the list" {
  with_tool(() => {
    _ = work(batch(1, put("az", 0, 40.0) + put("az", 1, 41.0) + put("az", 2000, 42.0)))
    spikes = List.filled_by(1000, i => put("az", i * 2, 999.0)).join("")

    // With no room to rewrite the file, the deletions stay listed.
    _ = work(batch(2, spikes + delete_past("az", 0, 2000, "above 900")), "--space {listed_bytes()}")
    expect saved_list().deletions.size == 3
    expect search() == "az {minute(1)} 41\n" + "az {minute(2000)} 42\n"
  })
}

fn puts(sensor: Str, values: [(Int, F64)]) -> Text {
  values.map(((at, value)) => put(sensor, at, value)).join("")
}

test "a batch's own deletions judge just the lines above them, and uncover nothing" {
  with_tool(() => {
    second = puts("el", [(0, 999.0), (1, 999.0), (4, 999.0), (6, 999.0), (6, 43.0)])
      + puts("el", [(10, 45.0), (8, 44.0), (12, 46.0)])
      + put("az", 8, 999.0)
      + delete_past("el", 0, 120, "above 900")
      + delete_past("el", 8, 10, "")
      + delete_past("el", 12, 14, "")
      + puts("el", [(12, 47.0), (4, 998.0)])
    first = puts("el", [(0, 40.0), (2, 41.0), (4, 42.0), (14, 47.0)])
    expect work(batch(1, first) + batch(2, second)).exit_code == 0
    left = [(2, 41), (4, 998), (6, 43), (10, 45), (12, 47), (14, 47)]
    expect search()
      == "az {minute(8)} 999\n" + left.map(((at, value)) => "el {minute(at)} {value}\n").join("")
  })
}
