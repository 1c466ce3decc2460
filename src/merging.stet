// Carries out the merges that the planner chooses.
import io
import tasks
import ./catalog { Entry, FileNumber }
import ./folder { Folder, Snapshot, file_name }
import ./ledger { Ledger, Merge, changed }
import ./periods { Period }
import ./planner { Lane }
import ./publishing { publish }
import ./scanning { Query, scan }
import ./sorted_file { Damaged, Encoder, Summary }

// Runs one merge after another, until the worker is finished.
pub fn run_lane(folder: Folder, lane: Lane) {
  loop {
    var next: Merge? = none
    _ = changed.wait_until(() => {
      next = Ledger.start_merge(lane)
      next is not none or Ledger.check_finished()
    })

    merge = next else return
    output = write_output(folder, merge) catch Unreadable(input) {
      Log.line("telemerge: {file_name(input.number)} can't be read, so it's left out of merges")
      Ledger.abandon(merge, input.number)
      continue
    }

    publish(folder, :merged(merge.inputs.map(file => file.number), output))
  }
}

data NothingLeft {}
data Unreadable { number: FileNumber }

// Returns none if all of the inputs' readings were deleted.
fn write_output(folder: Folder, merge: Merge) -> Entry? {
  summary = save_merged(folder, merge) catch e {
    bad_path = match e {
      Damaged { file } => file
      io.Error { path, reason: :other, .. } => path
      else => fail e
    }

    input = merge.inputs.first_where(file => folder.shown_path(file.number) == bad_path) else fail e
    fail Unreadable { number: input.number }
  }

  Summary { bytes, readings, period } = try summary
  Entry { number: merge.output, bytes, readings, period, clean_through: merge.clean_through }
}

fn save_merged(folder: Folder, merge: Merge) -> Summary? {
  files = merge.inputs.map(input => folder.hold(input))
  snapshot = Snapshot { files, deletions: merge.deletions }
  everything = Query { sensor: none, period: Period.all_time() }
  var summary: Summary? = none
  folder.save_file(merge.output, add => {
    var encoder = Encoder.new(), encoded = List<u8>()
    scan(snapshot, everything, (sensor, readings) => {
      encoder.add(sensor, readings, edit encoded)
      add(encoded)
      encoded.clear()
      _ = tasks.yield_now()
      if tasks.cancel_reason() is some(reason) { fail reason }
    })

    summary = encoder.finish(edit encoded) else fail NothingLeft {}
    add(encoded)
  }) catch NothingLeft(_) {}

  summary
}
