// Carries out the merges that the planner, the condenser and the reclaimer choose, and drops the
// files that are wholly deleted.
import io
import tasks
import ./blanks { NeededBlanks, find_needed_blanks, may_have_blanks }
import ./catalog { Entry, FileNumber }
import ./condenser { Job, Need }
import ./condensing { condense_hours, copy_hours }
import ./corrections { Corrected, find_corrected }
import ./deletion_index { DeletionIndex }
import ./folder { LockedFolder, NameTaken, Snapshot, file_name }
import ./ledger { Ledger, Merge, changed }
import ./periods { Period, Time, is_before }
import ./planner { Lane }
import ./publishing { publish }
import ./scanning { Query, everything, give_way, scan }
import ./sorted_file { Damaged, Encoder, Summary, reading_bytes }

// Runs one merge after another, until the worker is finished.
pub fn run_lane(folder: LockedFolder, lane: Lane) {
  // What's published is the output of a merge that the ledger began, in place of just its inputs.
  claim before publish(_, change) {
    last write_output(_, merge) returned output
      and change is :merged(numbers, listed)
      and listed == output
      and numbers == merge.inputs.map(file => file.number)
  }

  claim before write_output(_, merge) { Ledger.start_merge returned some(merge) }
  claim before Ledger.abandon(merge, _) { write_output(merge: merge) failed _ }
  claim never uses LockedFolder.save_file except [write_output]

  loop {
    var next: Merge? = none
    _ = changed.wait_until(() => {
      next = Ledger.start_merge(lane)
      next is not none or Ledger.check_finished()
    })

    merge = next else return
    output = write_output(folder, merge) catch e {
      match e {
        Unreadable { number } => {
          Log.line("telemerge: {file_name(number)} can't be read, so it's left out of merges")
          Ledger.abandon(merge, :unreadable(number))
        }
        // It begins again, with the next number.
        NameTaken(_) => Ledger.abandon(merge, :name_taken)
        Need(need) => Ledger.abandon(merge, :too_large(need))
        NothingToFree(_) => Ledger.abandon(merge, :nothing_to_free)
        else => fail e
      }

      continue
    }

    publish(folder, :merged(merge.inputs.map(file => file.number), output))
  }
}

// Takes wholly deleted files out of the list, until the worker is finished. That's a merge with
// nothing to read or write, so it needs no room, and doesn't wait for a lane.
pub fn drop_emptied_files(folder: LockedFolder) {
  claim before publish(_, change) {
    last Ledger.files_to_drop returned files
      and change is :merged(numbers, none)
      and numbers == files.map(file => file.number)
  }

  loop {
    var files = List<Entry>()
    _ = changed.wait_until(() => {
      files = Ledger.files_to_drop()
      not files.is_empty() or Ledger.check_finished()
    })

    if files.is_empty() { return }
    publish(folder, :merged(files.map(file => file.number), none))
  }
}

data NothingLeft {}
data NothingToFree {}
data Unreadable { number: FileNumber }

// Returns none if all of the inputs' readings were deleted.
fn write_output(folder: LockedFolder, merge: Merge) -> Entry? {
  claim before LockedFolder.save_file(_, number, _) { number == merge.output }

  // The file is marked by the list that the merge began from, whatever has been deleted since.
  claim if succeeds and result is some(entry) {
    entry.number == merge.output and entry.clean_through == merge.clean_through
  }

  claim if succeeds {
    any save_merged(_, saved) returned summary {
      saved == merge and summary?.period == result?.period and summary?.bytes == result?.bytes
    }
  }

  summary = save_merged(folder, merge) catch e {
    bad_path = match e {
      Damaged { file } => file
      io.Error { path, reason: :other | :denied, .. } => path
      else => fail e
    }

    files = merge.inputs + (merge.job?.neighbors else [])
    input = files.first_where(file => folder.shown_path(file.number) == bad_path) else fail e
    fail Unreadable { number: input.number }
  }

  Summary { bytes, readings, period, condensed, blanks } = try summary
  Entry {
    number: merge.output,
    bytes,
    readings,
    period,
    clean_through: merge.clean_through,
    condensed,
    blanks,
  }
}

fn save_merged(folder: LockedFolder, merge: Merge) -> Summary? {
  // All of the inputs are read, with the merge's deletions.
  claim before encode_merged(snapshot, _, _, _, job, _) {
    snapshot.files.map(held => held.entry) == merge.inputs
      and snapshot.deletions.all == merge.deletions
      and job == merge.job
  }

  claim before encode_merged(_, around, _, _, _, _) {
    if merge.job is some(job) {
      around.files.map(held => held.entry) == merge.inputs + job.neighbors
        and around.deletions.all == merge.deletions
    }
  }

  // Its blanks are judged against every file that overlaps it.
  claim before find_needed_blanks(_, inputs, others) {
    inputs.files.map(held => held.entry) == merge.inputs
      and inputs.deletions.all == merge.deletions
      and others == merge.overlapping
  }

  // A value is left out as corrected only by the files that the ledger named.
  claim before encode_merged(_, _, _, corrected, _, _) {
    corrected.is_empty() or any find_corrected(_, input, others) returned found {
      identical(found, corrected)
        and input.files.map(held => held.entry) == merge.inputs
        and merge.correctors == others
    }
  }

  // The file is durable before it's listed, and it's left out only if it would be empty.
  claim if succeeds {
    if result is some(summary) {
      encode_merged returned summary and LockedFolder.save_file(number: merge.output) returned _
    } else {
      encode_merged failed NothingLeft(_)
    }
  }

  deletions = DeletionIndex(merge.deletions)
  snapshot = hold_all(folder, merge.inputs, deletions)
  nearby = if merge.job is some(job) { merge.inputs + job.neighbors } else { [] }
  around = hold_all(folder, nearby, deletions)
  blanks = if merge.inputs.any(file => may_have_blanks(file, merge.deletions)) {
    find_needed_blanks(folder, snapshot, merge.overlapping)
  } else {
    NeededBlanks.all
  }

  var corrected = Corrected.nothing()
  if merge.correctors is some(others) {
    corrected = find_corrected(folder, snapshot, others)
    if corrected.is_empty() and not blanks.leaves_out_any(snapshot) { fail NothingToFree {} }
  }

  var summary: Summary? = none
  folder.save_file(
    merge.output,
    add => summary = encode_merged(snapshot, around, blanks, corrected, merge.job, add),
  ) catch NothingLeft(_) {
    return none
  }

  summary
}

fn hold_all(folder: LockedFolder, files: [Entry], deletions: DeletionIndex) -> Snapshot {
  claim if succeeds {
    result.files.map(held => held.entry) == files and result.deletions.all == deletions.all
  }

  Snapshot { files: files.map(file => folder.hold(file)), deletions }
}

// Passes the bytes of the merged file to `add`. If it's too large for the job, this goes on without
// writing, and fails with what it needs.
fn encode_merged(
  snapshot: Snapshot,
  around: Snapshot,
  blanks: NeededBlanks,
  corrected: Corrected,
  job: Job?,
  add: fn([u8]) fails io.Error | tasks.CancelReason,
) -> Summary {
  // Only condensing leaves out a raw reading for its time, and only before the boundary.
  claim before scan(scanned, query, _) {
    identical(scanned, snapshot)
      and query.sensor is none
      and every at: Time { query.period.has(at) == not is_before(at, job?.boundary) }
  }

  // There's one encoder, so its summary spans all that was written.
  claim Encoder.new.calls.size <= 1
  claim before Encoder.add(_, _, _, _) { not Encoder.finish called }
  claim if succeeds { Encoder.finish returned some(result) }
  claim if fails NothingLeft(_) { Encoder.finish returned none }

  var encoder = Encoder.new(), output = Output { max_bytes: job?.max_bytes }, taken_in = 0
  period = Period.all_time().since(job?.boundary) else panic("the boundary itself is left")
  scan(snapshot, Query { ..everything, period }, (sensor, readings) => {
    encoder.add(sensor, corrected.keep(sensor, blanks.keep(sensor, readings)), edit output.encoded)
    output.pass_on(add)
  })

  if job is some(Job { hours: due, .. }) {
    taken_in = condense_hours(snapshot, around, blanks, due, (sensor, hours) => {
      encoder.add_hours(sensor, hours, edit output.encoded)
      output.pass_on(add)
    })
  } else {
    copy_hours(snapshot, (sensor, hours) => {
      encoder.add_hours(sensor, hours, edit output.encoded)
      output.pass_on(add)
    })
  }

  summary = encoder.finish(edit output.encoded) else fail NothingLeft {}
  output.pass_on(add)
  if not output.fits() {
    fail Need { bytes: summary.bytes, frees: taken_in * reading_bytes }
  }

  summary
}

// An ordinary merge has no `max_bytes`, since it can't outgrow its inputs.
type Output { max_bytes: Size?, encoded: List<u8> = [], total: Size = 0 }

fn Output.fits(self) -> Bool { @total <= (@max_bytes else @total) }

fn Output.pass_on(edit self, add: fn([u8]) fails io.Error | tasks.CancelReason) {
  @total += @encoded.size
  if @fits() { add(@encoded) }
  @encoded.clear()
  give_way()
}
