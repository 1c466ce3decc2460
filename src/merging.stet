// Carries out the merges that the planner chooses.
import tasks
import ./catalog { Entry }
import ./folder { Folder, Snapshot }
import ./ledger { Ledger, Merge, changed }
import ./periods { Period }
import ./planner { Lane }
import ./publishing { publish }
import ./scanning { Query, scan }
import ./sorted_file { Encoder, Summary }

// Runs one merge after another, until the worker is finished.
pub fn run_lane(folder: Folder, lane: Lane) {
  loop {
    var next: Merge? = none
    _ = changed.wait_until(() => {
      next = Ledger.start_merge(lane)
      next is not none or Ledger.is_finished()
    })

    merge = next else return
    output = write_output(folder, merge)
    publish(folder, :merged(merge.inputs.map(file => file.number), output))
  }
}

data NothingLeft {}

// Returns none if all of the inputs' readings were deleted.
fn write_output(folder: Folder, merge: Merge) -> Entry? {
  files = merge.inputs.map(file => folder.hold(file.number))
  snapshot = Snapshot { files, deletions: merge.deletions }
  everything = Query { sensor: none, period: Period.all_time() }
  var summary: Summary? = none
  folder.save_file(merge.output, add => {
    var encoder = Encoder.new(), encoded = List<u8>()
    scan(snapshot, everything, (sensor, readings) => {
      encoder.add(sensor, readings, edit encoded)
      add(encoded)
      encoded.clear()
      _ = tasks.yield_now()
      if tasks.cancel_reason() is some(reason) { fail reason }
    })

    summary = encoder.finish(edit encoded) else fail NothingLeft {}
    add(encoded)
  }) catch NothingLeft(_) {}

  Summary { bytes, readings, period } = try summary
  Entry { number: merge.output, bytes, readings, period, clean_through: merge.clean_through }
}
