// Carries out the merges that the planner, the condenser and the reclaimer choose, and drops the
// files that are wholly deleted.
import io
import ./blanks { NeededBlanks, find_needed_blanks, may_have_blanks }
import ./catalog { Entry, FileNumber }
import ./condenser { Job, Need }
import ./condensing { condense_hours, copy_hours }
import ./corrections { Corrected, find_corrected }
import ./deletion_index { DeletionIndex }
import ./folder { LockedFolder, NameTaken, Snapshot, file_name }
import ./ledger { Ledger, Merge, changed }
import ./merge_output { TooLarge, save_output }
import ./periods { Period, Time, is_before }
import ./planner { Lane }
import ./publishing { publish }
import ./reclaimer { Reclaim }
import ./scanning { Query, everything, scan }
import ./sorted_file { Damaged, Description, Encoder, reading_bytes }

// Runs one merge after another, until the worker is finished.
pub fn run_lane(folder: LockedFolder, lane: Lane) {
  // What's published is the output of a merge that the ledger began, in place of just its inputs.
  claim before publish(_, change) {
    last write_output(_, merge) returned output
      and change is :merged(numbers, listed)
      and listed == output
      and numbers == merge.inputs().map(file => file.number)
  }

  claim before write_output(_, merge) { Ledger.start_merge returned some(merge) }
  claim before Ledger.abandon(merge, _) { write_output(merge: merge) failed _ }
  claim never uses LockedFolder.save_file except [write_output]

  loop {
    var next: Merge? = none
    _ = changed.wait_until(() => {
      next = Ledger.start_merge(lane)
      next is not none or Ledger.check_finished()
    })

    merge = next else return
    output = write_output(folder, merge) catch e {
      match e {
        Unreadable { number } => {
          Log.line("telemerge: {file_name(number)} can't be read, so it's left out of merges")
          Ledger.abandon(merge, :unreadable(number))
        }
        // It begins again, with the next number.
        NameTaken(_) => Ledger.abandon(merge, :name_taken)
        Need(need) => Ledger.abandon(merge, :too_large(need))
        NothingToFree(_) => Ledger.abandon(merge, :nothing_to_free)
        else => fail e
      }

      continue
    }

    publish(folder, :merged(merge.inputs().map(file => file.number), output))
  }
}

// Takes wholly deleted files out of the list, until the worker is finished. That's a merge with
// nothing to read or write, so it needs no room, and doesn't wait for a lane.
pub fn drop_emptied_files(folder: LockedFolder) {
  claim before publish(_, change) {
    last Ledger.files_to_drop returned files
      and change is :merged(numbers, none)
      and numbers == files.map(file => file.number)
  }

  loop {
    var files = List<Entry>()
    _ = changed.wait_until(() => {
      files = Ledger.files_to_drop()
      not files.is_empty() or Ledger.check_finished()
    })

    if files.is_empty() { return }
    publish(folder, :merged(files.map(file => file.number), none))
  }
}

data NothingToFree {}
data Unreadable { number: FileNumber }

// Returns none if all of the inputs' readings were deleted.
fn write_output(folder: LockedFolder, merge: Merge) -> Entry? {
  claim before LockedFolder.save_file(_, number, _) { number == merge.output }

  // The file is marked by the list that the merge began from, whatever has been deleted since.
  claim if succeeds and result is some(entry) {
    entry.number == merge.output and entry.clean_through == merge.clean_through
  }

  claim if succeeds {
    any save_merged(_, saved) returned description {
      saved == merge
        and description?.period == result?.period
        and description?.bytes == result?.bytes
    }
  }

  description = save_merged(folder, merge) catch e {
    bad_path = match e {
      Damaged { file } => file
      io.Error { path, reason: :other | :denied, .. } => path
      else => fail e
    }

    files = merge.inputs() + if merge.plan is :condense(job) { job.neighbors } else { [] }
    input = files.first_where(file => folder.shown_path(file.number) == bad_path) else fail e
    fail Unreadable { number: input.number }
  }

  Description { bytes, readings, period, condensed, blanks } = try description
  Entry {
    number: merge.output,
    bytes,
    readings,
    period,
    clean_through: merge.clean_through,
    condensed,
    blanks,
  }
}

fn save_merged(folder: LockedFolder, merge: Merge) -> Description? {
  // Each kind gets all of the inputs, with the merge's deletions, and what the ledger planned.
  claim before save_ordinary(_, saved, inputs) {
    saved == merge and holds(inputs, merge.inputs(), merge) and merge.plan is :ordinary(_)
  }

  claim before save_condensed(_, saved, input, job) {
    saved == merge and holds(input, merge.inputs(), merge) and merge.plan == :condense(job)
  }

  claim before save_reclaimed(_, saved, input, reclaim) {
    saved == merge and holds(input, merge.inputs(), merge) and merge.plan == :reclaim(reclaim)
  }

  claim if succeeds {
    save_ordinary returned result
      or save_condensed returned result
      or save_reclaimed returned result
  }

  // The blanks are judged against every file that overlaps the inputs.
  claim before find_needed_blanks(_, inputs, others) {
    holds(inputs, merge.inputs(), merge) and others == merge.overlapping
  }

  claim before Encoder.add(_, _, _, _) { not Encoder.finish called }

  inputs = hold_all(folder, merge.inputs(), DeletionIndex(merge.deletions))
  match merge.plan {
    :ordinary(_) => save_ordinary(folder, merge, inputs)
    :condense(job) => save_condensed(folder, merge, inputs, job)
    :reclaim(reclaim) => save_reclaimed(folder, merge, inputs, reclaim)
  }
}

// The snapshot has just these files, and the merge's deletions.
spec fn holds(snapshot: Snapshot, files: [Entry], merge: Merge) -> Bool {
  snapshot.files.map(held => held.entry) == files and snapshot.deletions.all == merge.deletions
}

// Writes the inputs' current readings, and the condensed hours that they have.
fn save_ordinary(folder: LockedFolder, merge: Merge, inputs: Snapshot) -> Description? {
  claim before scan(scanned, query, _) { identical(scanned, inputs) and query.is_everything() }
  claim if succeeds {
    scan returned _ and save_output(number: merge.output) returned result
  }

  blanks = blanks_to_keep(folder, merge, inputs)
  save_output(folder, merge.output, none, write => {
    scan(inputs, everything, (sensor, found) => {
      write(sensor, :readings(blanks.keep(sensor, found)))
    })

    copy_hours(inputs, (sensor, hours) => write(sensor, :hours(hours)))
  })
}

// Writes the input's readings from the boundary on, and hours in place of the earlier ones. If
// that's too large for the job, this fails with what it needs.
fn save_condensed(folder: LockedFolder, merge: Merge, input: Snapshot, job: Job) -> Description? {
  // Only condensing leaves out a raw reading for its time, and only before the boundary.
  claim before scan(scanned, query, _) {
    identical(scanned, input)
      and query.sensor is none
      and every at: Time { query.period.has(at) == not is_before(at, job.boundary) }
  }

  claim before condense_hours(_, around, _, _, _) {
    around.files.map(held => held.entry) == merge.inputs() + job.neighbors
      and around.deletions.all == input.deletions.all
  }

  claim if succeeds {
    scan returned _ and save_output(number: merge.output) returned result
  }

  around = hold_all(folder, merge.inputs() + job.neighbors, input.deletions)
  blanks = blanks_to_keep(folder, merge, input)
  period = Period.all_time().since(job.boundary) else panic("the boundary itself is left")
  recent = Query { ..everything, period }
  var taken_in = 0
  save_output(folder, merge.output, job.max_bytes, write => {
    scan(input, recent, (sensor, found) => write(sensor, :readings(blanks.keep(sensor, found))))
    taken_in = condense_hours(input, around, blanks, job.hours, (sensor, hours) => {
      write(sensor, :hours(hours))
    })
  }) catch TooLarge { bytes } {
    fail Need { bytes, frees: taken_in * reading_bytes }
  }
}

// Writes the input without the values that the correctors have replaced. If that would free
// nothing, this fails before it writes.
fn save_reclaimed(
  folder: LockedFolder,
  merge: Merge,
  input: Snapshot,
  reclaim: Reclaim,
) -> Description? {
  claim before scan(scanned, query, _) { identical(scanned, input) and query.is_everything() }

  // A value is left out as corrected only by the files that the ledger named.
  claim before Corrected.keep(corrected, _, _) {
    any find_corrected(_, searched, others) returned found {
      identical(found, corrected) and identical(searched, input) and others == reclaim.correctors
    }
  }

  claim if succeeds {
    scan returned _ and save_output(number: merge.output) returned result
  }

  blanks = blanks_to_keep(folder, merge, input)
  corrected = find_corrected(folder, input, reclaim.correctors)
  if corrected.is_empty() and not blanks.leaves_out_any(input) { fail NothingToFree {} }
  save_output(folder, merge.output, none, write => {
    scan(input, everything, (sensor, found) => {
      write(sensor, :readings(corrected.keep(sensor, blanks.keep(sensor, found))))
    })

    copy_hours(input, (sensor, hours) => write(sensor, :hours(hours)))
  })
}

fn hold_all(folder: LockedFolder, files: [Entry], deletions: DeletionIndex) -> Snapshot {
  claim if succeeds {
    result.files.map(held => held.entry) == files and result.deletions.all == deletions.all
  }

  Snapshot { files: files.map(file => folder.hold(file)), deletions }
}

fn blanks_to_keep(folder: LockedFolder, merge: Merge, inputs: Snapshot) -> NeededBlanks {
  if not merge.inputs().any(file => may_have_blanks(file, merge.deletions)) { return :all }
  find_needed_blanks(folder, inputs, merge.overlapping)
}
