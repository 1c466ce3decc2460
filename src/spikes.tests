// Tests of a `delete` with a limit, on the real main and a simulated machine.
import sim
import server/scenarios { CommandResult, write_file }
import ./scenes {
  Part, batch, cannot_read, condense, damage, delete, file_bytes, files_on_disk, hour, list_text,
  listed_bytes, listed_files, minute, notice, race, reading, readings_by_file, row, saved_list,
  search, summary, with_tool, work,
}

with scenarios

const bearing = "el.bearing"

// Each reading is given as its minute and its value.
fn readings(sensor: Str, values: [(Int, Int)]) -> Text {
  values.map(((at, value)) => reading(sensor, at, value)).join("")
}

fn rows(sensor: Str, values: [(Int, Int)]) -> Text {
  values.map(((at, value)) => row(sensor, at, value)).join("")
}

test "a limit removes just its sensor's earlier values past it, and can't reach a condensed hour" {
  with_tool(() => {
    values = [(180, 40), (190, 999), (200, 900), (210, -999), (220, 41), (240, 999), (250, 42)]
    first = readings(bearing, values) + reading("az.current", 190, 999)
    expect work(batch(1, first) + batch(2, delete(bearing, 180, 240, "above 900")))
      == CommandResult { stdout: "ready 0\nsaved 1\nsaved 2\n" }
    expect search() == """
      az.current 2026-03-01T03:10:00.000Z 999
      el.bearing 2026-03-01T03:00:00.000Z 40
      el.bearing 2026-03-01T03:20:00.000Z 900
      el.bearing 2026-03-01T03:30:00.000Z -999
      el.bearing 2026-03-01T03:40:00.000Z 41
      el.bearing 2026-03-01T04:00:00.000Z 999
      el.bearing 2026-03-01T04:10:00.000Z 42

      """

    third = reading(bearing, 225, -5)
      + "reading {bearing} {minute(226)} -0\n"
      + delete(bearing, 180, 300, "below 0")
      + reading(bearing, 230, -1)
    expect work(batch(3, third) + batch(4, delete("dome.motor", 180, 300, "above 0")))
      == CommandResult { stdout: "ready 2\nsaved 3\nsaved 4\n" }
    early = "az.current {hour(3)} 1 999 999 999\nel.bearing {hour(3)} 5 -1 900 196\n"
    expect summary() == early + "el.bearing {hour(4)} 2 42 999 520.5\n"

    last = batch(5, condense(4))
      + batch(6, delete(bearing, 180, 300, "above 100"))
      + batch(7, delete(bearing, 240, 300, "above 1e2"))
    expect work(last)
      == CommandResult { exit_code: 1, stdout: "ready 4\nsaved 5\nrefused 6 {notice(4)}saved 7\n" }
    expect summary() == early + "el.bearing {hour(4)} 1 42 42 42\n"
  })
}

test "spikes can be deleted above a `condense` in the same batch, but not below it" {
  with_tool(() => {
    values = [(180, 10), (190, 999), (200, 20), (210, -999)]
    input = batch(1, readings(bearing, values))
      + batch(2, condense(4) + delete(bearing, 180, 240, "below 15"))
      + batch(
        3,
        delete(bearing, 180, 240, "above 100")
          + delete(bearing, 180, 240, "below -40.5")
          + condense(4),
      )
    expect work(input)
      == CommandResult { exit_code: 1, stdout: "ready 0\nsaved 1\nrefused 2 {notice(4)}saved 3\n" }
    expect summary() == "el.bearing {hour(3)} 2 10 20 15\n"
  })
}

test "a wrong limit, or one for every sensor, is refused with its line's number, and nothing changes" {
  with_tool(() => {
    _ = work(batch(1, reading("az", 0, 999)))
    list = list_text()
    (sensor, limit) = each(
      ("az", "above nan"),
      ("az", "above 1e999"),
      ("az", "over 900"),
      ("az", "above"),
      ("*", "above 900"),
    )
    result = work(batch(2, delete("az", 0, 1, "above 0") + delete(sensor, 0, 1440, limit)))
    expect result.exit_code == 1 and result.stdout.starts_with("ready 1\nrefused 2 line 3: ")
    expect list_text() == list and search() == "az {hour(0)} 999\n"
  })
}

test "a limit goes by the latest value, and never uncovers an earlier one" {
  with_tool(() => {
    lines = [
      reading("az", 0, 40) + reading("az", 1, 999),
      reading("az", 0, 999) + reading("az", 1, 41),
      delete("az", 0, 60, "above 900"),
    ]
    input = each(
      batch(1, lines[0]) + batch(2, lines[1]) + batch(3, lines[2]),
      batch(1, lines[0]) + batch(2, lines[1] + lines[2]),
      batch(1, lines[0] + lines[1]) + batch(2, lines[2]),
      batch(1, lines.join("")),
    )

    options = each("", "--file-size 1")
    expect work(input, options).exit_code == 0
    expect search() == row("az", 1, 41) and summary() == "az {hour(0)} 1 41 41 41\n"
    expect work(batch(4, reading("az", 0, 999)), options).exit_code == 0
    expect search() == rows("az", [(0, 999), (1, 41)])
  })
}

test "it needs no room, and takes effect though no file can be rewritten" {
  with_tool(() => {
    _ = work(
      batch(1, reading("az", 0, 40) + reading("az", 1, 41)) + batch(2, reading("az", 0, 999)),
      "--file-size 1",
    )
    full = listed_bytes()
    expect work(batch(3, delete("az", 0, 60, "above 900")), "--space {full}")
      == CommandResult { stdout: "ready 2\nsaved 3\n" }
    expect search() == row("az", 1, 41) and listed_bytes() == full
  })
}

test "condensing an hour that a limit has emptied doesn't uncover what its spike had replaced" {
  with_tool(() => {
    // The file that ends first is condensed first.
    (old_end, new_end) = each((70, 80), (80, 70))
    input = batch(1, reading("az", 0, 40) + reading("el", old_end, 1))
      + batch(2, reading("az", 0, 999) + reading("el", new_end, 1))
    _ = work(input, "--file-size 1")
    deletion = delete("az", 0, 60, "above 900")
    if each(false, true) { _ = work(batch(3, deletion), "--file-size 1") }
    expect work(batch(4, deletion + condense(1)), "--file-size 1").exit_code == 0
    expect summary() == "el {hour(1)} 2 1 1 1\n"
      and summary("--every 24") == "el {hour(0)} 2 1 1 1\n"
  })
}

fn listed_blanks() -> Int { saved_list().files.sum(file => Int(file.blanks else 0)) }

test "spikes are erased and the deletion is forgotten, though other files overlap theirs" {
  with_tool(() => {
    // The spike at minute 1 has been corrected, and the one at minute 2 was sent twice.
    input = batch(
      1,
      reading("el", 0, 1) + reading("el", 1, 1) + reading("az", 2, 999) + reading("az", 5, 40),
    )
      + batch(2, [1, 2, 3].map(at => reading("az", at, 999)).join(""))
      + batch(3, reading("az", 1, 41))
    _ = work(input, "--file-size 1")
    expect work(batch(4, delete("az", 0, 60, "above 900")), "--file-size 1").exit_code == 0
    expect search("--sensor az") == rows("az", [(1, 41), (5, 40)])
    expect readings_by_file() == [3, 1] and listed_blanks() == 0 and files_on_disk().size == 2
    expect not list_text().contains("limit")
    expect not list_text().contains("blanks")
  })
}

test "a blank stays while another file has the value that it covers, and goes with that" {
  with_tool(() => {
    input = batch(1, reading("az", 0, 40) + reading("az", 1, 41))
      + batch(2, reading("az", 0, 999) + reading("az", 1, 42) + reading("az", 2, 999))
      + batch(3, delete("az", 0, 60, "above 900"))
    _ = work(input, "--file-size 1")
    expect listed_blanks() == 1 and readings_by_file().sorted() == [1, 2]
    expect saved_list().deletions == [] and search() == row("az", 1, 42)

    _ = work("")
    expect listed_blanks() == 0 and readings_by_file() == [1] and search() == row("az", 1, 42)
  })
}

test "a damaged file holds up no deletion, and what it had replaced stays away once it's restored" {
  with_tool(() => {
    input = batch(1, reading("az", 0, 40) + reading("az", 1, 41))
      + batch(2, reading("az", 0, 999) + reading("az", 2, 999))
    _ = work(input, "--file-size 1")
    good = damage("00000001.readings", each(Part.all))
    expect work(batch(3, delete("az", 0, 60, "above 900")), "--file-size 1") == CommandResult {
      exit_code: 1,
      stdout: "ready 2\nsaved 3\n",
      stderr: cannot_read("00000001.readings"),
    }

    expect not listed_files().has("00000002.readings") and listed_blanks() == 1
    write_file("d/00000001.readings", good)
    expect search() == row("az", 1, 41)
    expect work("", "--file-size 1").exit_code == 0 and search() == row("az", 1, 41)
  })
}

test "a standing filter doesn't pile up in the list, though a damaged file keeps it there" {
  with_tool(() => {
    _ = work(batch(1, reading("az", 0, 999) + reading("az", 1, 40)))
    good = file_bytes("00000001.readings")
    write_file("d/00000001.readings", good[1..])
    input = List.filled_by(10, i => {
      filter = ["above 900", "below -900"].map(limit => delete("az", 0, i + 3, limit))
      batch(i + 2, reading("az", i + 2, -999) + filter.join(""))
    })

    expect work(input.join("")).stdout.ends_with("saved 11\n")
      and saved_list().deletions.count(each => each.selection is not none) == 2
    write_file("d/00000001.readings", good)
    expect search() == row("az", 1, 40)
  })
}

test "a filter's later lines take the place of its earlier ones only as far as they reach" {
  with_tool(() => {
    first = readings("az", [(0, 40), (1, 950), (2, -999)])
    input = batch(1, first + reading("el", 0, 999))
      + batch(
        2,
        reading("az", 6, 41) + delete("az", 0, 12, "above 900") + delete("az", 0, 12, "below -900"),
      )
      + batch(3, reading("az", 3, 960) + reading("az", 4, 999) + reading("az", 12, 42))
      + batch(4, delete("az", 0, 18, "above 990") + reading("az", 5, 995))
      + batch(5, delete("az", 6, 24, "above 990"))
    expect work(input).exit_code == 0
    left = [(0, 40), (3, 960), (5, 995), (6, 41), (12, 42)]
    expect search() == rows("az", left) + row("el", 0, 999)
  })
}

test "hours of nothing but spikes aren't kept as empty ones, if they replaced nothing" {
  with_tool(() => {
    input = batch(1, reading("el", 0, 1) + reading("el", 119, 1))
      + batch(2, reading("az", 1, 999) + reading("az", 61, 999))
    _ = work(input, "--file-size 1")
    _ = work(batch(3, delete("az", 0, 120, "above 900") + condense(2)), "--file-size 1")
    expect readings_by_file() == [2]
      and listed_blanks() == 0
      and summary("--every 1 --sensor az") == ""
  })
}

test "a spike that its own batch deletes needs no room, even if it's a correction" {
  with_tool(() => {
    _ = work(batch(1, reading("az", 0, 40) + reading("az", 1, 41)))
    lines = reading("az", 0, 999) + reading("az", 2, 999) + delete("az", 0, 60, "above 900")
    expect work(batch(2, lines), "--space {listed_bytes()}")
      == CommandResult { stdout: "ready 1\nsaved 2\n" }
    expect search() == row("az", 1, 41)
    expect work("").exit_code == 0 and search() == row("az", 1, 41)
    expect readings_by_file() == [1] and listed_blanks() == 0 and saved_list().deletions == []
  })
}

// In each of two hours, a spike in one file corrects a value in another. Only the 41 is to stay.
fn spread_spikes() {
  input = batch(1, reading("az", 0, 40) + reading("az", 120, 41))
    + batch(2, reading("az", 0, 999) + reading("az", 60, 42))
    + batch(3, reading("az", 60, 999) + reading("az", 61, 999))
  expect work(input, "--file-size 1").exit_code == 0 and summary("--every 24") == with_spikes()
}

fn with_spikes() -> Text { "az {hour(0)} 4 41 999 759.5\n" }
fn without_spikes() -> Text { "az {hour(0)} 1 41 41 41\n" }
fn delete_spikes() -> Text { batch(4, delete("az", 0, 180, "above 900")) }

test "whatever fails as spikes are erased and condensed, they stay away, and so does what they replaced" {
  set_time_limit(120s)
  with_tool(() => {
    spread_spikes()
    input = delete_spikes() + batch(5, condense(2))
    interrupted = simulate(() => work(input, "--file-size 1"))
    found = summary("--every 24")
    expect found == without_spikes()
      or (found == with_spikes() and not interrupted.stdout.contains("saved 4"))

    _ = work(input, "--file-size 1")
    expect summary("--every 24") == without_spikes() and files_on_disk() == listed_files().sorted()
  })
}

test "summaries that race with the erasing of spikes, and with merges, each see one whole list" {
  set_time_limit(120s)
  with_tool(() => {
    spread_spikes()
    input =
      delete_spikes() + batch(5, reading("el", 1, 0)) + batch(6, reading("el", 2, 0) + condense(1))
    versions = [with_spikes(), without_spikes()]
    expect race(input, "", versions, () => summary("--every 24 --sensor az")).exit_code == 0
    expect summary("--every 24 --sensor az") == without_spikes()
  })
}

test "a summary is right wherever the worker is paused as it erases spikes" {
  set_time_limit(120s)
  with_tool(() => {
    spread_spikes()
    operation = each(1..=400)
    (_, found) = sim.pause_at_file_operation(
      operation,
      1m,
      () => work(delete_spikes(), "--file-size 1"),
      _ => (saved_list().last_batch, summary("--every 24")),
    )
    if operation == 400 { expect found is none }  // So no operation was left out.
    if found is some((last_batch, text)) {
      expect text == if last_batch == 4 { without_spikes() } else { with_spikes() }
    }
  })
}

test "spikes that their own batch deletes don't each take an entry in the list" {
  with_tool(() => {
    _ = work(batch(1, reading("az", 0, 40) + reading("az", 1, 41) + reading("az", 2000, 42)))
    spikes = List.filled_by(1000, i => reading("az", i * 2, 999)).join("")

    // With no room to rewrite the file, the deletions stay listed.
    _ = work(batch(2, spikes + delete("az", 0, 2000, "above 900")), "--space {listed_bytes()}")
    expect saved_list().deletions.size == 3
    expect search() == row("az", 1, 41) + row("az", 2000, 42)
  })
}

test "a batch's own deletions judge just the lines above them, and uncover nothing" {
  with_tool(() => {
    second = readings("el", [(0, 999), (1, 999), (4, 999), (6, 999), (6, 43)])
      + readings("el", [(10, 45), (8, 44), (12, 46)])
      + reading("az", 8, 999)
      + delete("el", 0, 120, "above 900")
      + delete("el", 8, 10)
      + delete("el", 12, 14)
      + readings("el", [(12, 47), (4, 998)])
    first = readings("el", [(0, 40), (2, 41), (4, 42), (14, 47)])
    expect work(batch(1, first) + batch(2, second)).exit_code == 0
    left = [(2, 41), (4, 998), (6, 43), (10, 45), (12, 47), (14, 47)]
    expect search() == row("az", 8, 999) + rows("el", left)
  })
}
