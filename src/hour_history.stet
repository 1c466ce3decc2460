// The proof that a summary's hours are made of just the readings that were sent and still count,
// however far condensing has got. It adds the condensed hours to history.stet, and follows the same
// steps. Nothing here runs.
import ./answers { is_answer, is_hidden }
import ./batches { Batch }
import ./catalog { Entry, FileNumber }
import ./history {
  History, Spare, a_merge_accounts_for_what_it_drops, during, stored_in,
  what_is_stored_answers_for_what_was_sent,
}
import ./ledger { Merge }
import ./periods { Period, Time, hour_micros, is_before }
import ./readings { BatchNumber, Deletion, Reading, is_covered }

// A condensed hour, with the readings that its totals were made from. It's in a listed file, or on
// its way to a merge's output.
pub spec data Kept { file: Entry, hour: Period, readings: List<Reading> }
pub spec data Pending { merge: Merge, hour: Period, readings: List<Reading> }

pub spec data HourHistory { raw: History, kept: List<Kept>, pending: List<Pending> }

spec fn is_hour(period: Period) -> Bool {
  period.first % hour_micros == 0 and period.last == period.first + hour_micros - 1
}

// Whether the deletion removes an hour from a file with this mark. See `stored_hours`.
spec fn erases(deletion: Deletion, sensor: Str, hour: Period, mark: BatchNumber) -> Bool {
  deletion.batch > mark and deletion.period.has(hour.first) and deletion.applies_to(sensor)
}

spec fn is_erased(deletions: [Deletion], sensor: Str, hour: Period, mark: BatchNumber) -> Bool {
  any deletion in deletions { erases(deletion, sensor, hour, mark) }
}

// The readings are the hour's current ones, of all that were ever sent.
pub spec fn is_right(raw: History, hour: Period, readings: [Reading]) -> Bool {
  is_answer(readings, during(raw.sent, hour), raw.sensor, raw.deleted)
}

spec fn is_all_hidden(raw: History, hour: Period) -> Bool {
  every reading in raw.sent {
    if hour.has(reading.time) { is_hidden(reading, raw.sensor, raw.deleted) }
  }
}

// A condensed hour is right until it's erased, and the list remembers what erased it.
spec fn stands(raw: History, hour: Period, readings: [Reading], mark: BatchNumber) -> Bool {
  is_hour(hour)
    and is_before(hour.last, raw.list.boundary)
    and mark <= raw.list.last_batch
    and (every deletion in raw.deleted {
      if erases(deletion, raw.sensor, hour, mark) {
        deletion.selection is none
          and deletion.period.covers(hour)
          and is_covered(deletion, raw.list.deletions)
      }
    })
    and if is_erased(raw.deleted, raw.sensor, hour, mark) {
      is_all_hidden(raw, hour)
    } else {
      is_right(raw, hour, readings)
    }
}

pub spec fn HourHistory.is_sound(self) -> Bool {
  @raw.is_sound()
    and @has_lost_nothing()
    and @has_right_hours()
    and @has_right_pending()
    and every merge in @raw.merges { @can_finish(merge) }
}

spec fn HourHistory.is_kept(self, at: Time) -> Bool {
  any each in @kept { each.hour.has(at) }
}

spec fn HourHistory.has_lost_nothing(self) -> Bool {
  every reading in @raw.sent { @raw.accounts_for(reading) or @is_kept(reading.time) }
}

spec fn HourHistory.has_right_hours(self) -> Bool {
  every each in @kept {
    @raw.list.files.has(each.file)
      and each.file.period.has(each.hour.first)
      and stands(@raw, each.hour, each.readings, each.file.clean_through)
  }
}

spec fn HourHistory.has_right_pending(self) -> Bool {
  every each in @pending {
    @raw.merges.has(each.merge)
      and (any input in each.merge.inputs() { input.period.overlaps(each.hour) })
      and stands(@raw, each.hour, each.readings, each.merge.clean_through)
  }
}

// Whatever the merge will leave out is deleted and covers nothing, or is in an hour that outlives
// its inputs.
spec fn HourHistory.can_finish(self, merge: Merge) -> Bool {
  (every each in @kept {
    if merge.inputs().has(each.file) {
      is_all_hidden(@raw, each.hour)
        or any copied in @pending { copied.merge == merge and copied.hour == each.hour }
    }
  })
    and every each in @raw.stored {
      if merge.inputs().has(each.file) and is_before(each.reading.time, merge.boundary()) {
        @raw.may_leave_out(merge, each.reading)
          or @is_kept(each.reading.time)
          or any made in @pending { made.merge == merge and made.hour.has(each.reading.time) }
      }
    }
}

// A summary takes a condensed hour if there's one that no listed deletion erases (`summarize`).
pub proof fn a_condensed_hour_is_right(now: HourHistory, each: Kept) {
  require now.is_sound() and now.kept.has(each)
  require not is_erased(now.raw.list.deletions, now.raw.sensor, each.hour, each.file.clean_through)
  claim is_right(now.raw, each.hour, each.readings)
}

// There's no condensed hour for a summary to take.
spec fn HourHistory.lacks(self, hour: Period) -> Bool {
  every each in @kept {
    if each.hour == hour {
      is_erased(@raw.list.deletions, @raw.sensor, hour, each.file.clean_through)
    }
  }
}

// The files are all that have anything in the hour, apart from wholly deleted ones.
spec fn are_enough(files: [Entry], raw: History, hour: Period) -> Bool {
  every file in raw.list.files {
    if file.period.overlaps(hour) { files.has(file) or raw.list.emptied_files().has(file) }
  }
}

// Otherwise it adds up the raw readings, and so does condensing (`condense_hours`). They're all
// still there, though some files may have been condensed.
pub proof fn a_raw_hour_is_right(
  now: HourHistory,
  hour: Period,
  files: [Entry],
  answer: [Reading],
) {
  require now.is_sound() and is_hour(hour) and now.lacks(hour) and are_enough(files, now.raw, hour)
  require is_answer(
    answer,
    during(now.raw.readings_in(files), hour),
    now.raw.sensor,
    now.raw.list.deletions,
  )
  claim is_right(now.raw, hour, answer)

  raw = now.raw
  found = during(raw.readings_in(files), hour)

  // If the hour was ever condensed, it has been erased since, and all of its readings with it.
  prove every each in now.kept {
    if each.hour.overlaps(hour) { each.hour == hour and is_all_hidden(raw, hour) }
  }

  prove every each in raw.stored {
    if hour.has(each.reading.time) {
      found.has(each.reading) or is_hidden(each.reading, raw.sensor, raw.deleted)
    }
  }

  what_is_stored_answers_for_what_was_sent(raw, hour, found, answer)
}

pub proof fn an_empty_folder_is_sound(raw: History) {
  require raw.is_sound() and raw.sent == [] and raw.merges == []
  claim HourHistory { raw, kept: [], pending: [] }.is_sound()
}

// Each step takes `raw` from history.stet's step of the same name, which shows that it's sound.

// The batch changes no part of an hour before the boundary, and no limit reaches one. See
// `Draft.reach`.
spec fn keeps_to(boundary: Time?, readings: [Reading], deletions: [Deletion]) -> Bool {
  (every reading in readings { not is_before(reading.time, boundary) })
    and every deletion in deletions {
      ((deletion.selection is none and deletion.period.first % hour_micros == 0)
          or not is_before(deletion.period.first, boundary))
        and if boundary is some(end) {
          (deletion.period.last + 1) % hour_micros == 0 or deletion.period.last + 1 >= end
        }
    }
}

pub proof fn saving_keeps_it_sound(
  was: HourHistory,
  batch: Batch,
  readings: [Reading],
  file: Entry?,
  raw: History,
) {
  require was.is_sound() and raw.is_sound() and was.raw.list.accepts(batch.number)
  require keeps_to(was.raw.list.boundary, readings, batch.deletions)
  require every reading in readings { reading.batch == batch.number and file is not none }
  require raw == History {
    ..was.raw,
    sent: was.raw.sent + readings,
    deleted: was.raw.deleted + batch.deletions,
    list: was.raw.list.after(:saved(batch.number, file, batch.deletions, batch.boundary)),
    stored: was.raw.stored + stored_in(file, readings),
  }

  claim HourHistory { ..was, raw }.is_sound()

  now = HourHistory { ..was, raw }
  prove remembers(was.raw, raw, batch.deletions)
  prove every each in was.kept {
    stands(raw, each.hour, each.readings, each.file.clean_through)
  } by {
    a_batch_leaves_an_hour_standing(
      was.raw, raw, batch, readings, each.hour, each.readings, each.file.clean_through,
    )
  }

  prove every each in was.pending {
    stands(raw, each.hour, each.readings, each.merge.clean_through)
  } by {
    a_batch_leaves_an_hour_standing(
      was.raw, raw, batch, readings, each.hour, each.readings, each.merge.clean_through,
    )
  }

  prove every merge in raw.merges { now.can_finish(merge) }
}

// `holder` is a listed file that keeps the hour's deletions from being forgotten.
spec fn is_held_by(holder: Entry, raw: History, hour: Period, mark: BatchNumber) -> Bool {
  raw.list.files.has(holder) and holder.period.overlaps(hour) and holder.clean_through <= mark
}

spec fn remembers(was: History, now: History, added: [Deletion]) -> Bool {
  every deletion in was.deleted + added {
    every file in now.list.files {
      if file.awaits(deletion)
          and (is_covered(deletion, was.list.deletions) or added.has(deletion)) {
        is_covered(deletion, now.list.deletions)
      }
    }
  }
}

proof fn a_batch_leaves_an_hour_standing(
  was: History,
  now: History,
  batch: Batch,
  added: [Reading],
  hour: Period,
  readings: [Reading],
  mark: BatchNumber,
) {
  require stands(was, hour, readings, mark)
  require any holder in now.list.files { is_held_by(holder, now, hour, mark) }
  require keeps_to(was.list.boundary, added, batch.deletions)
    and remembers(was, now, batch.deletions)
  require now.sensor == was.sensor
    and now.sent == was.sent + added
    and now.deleted == was.deleted + batch.deletions
  require now.list.last_batch == batch.number and batch.number > was.list.last_batch
  require is_before(hour.last, now.list.boundary)
  require every reading in was.sent { reading.batch <= was.list.last_batch }
  claim stands(now, hour, readings, mark)

  // The batch deletes all of the hour or none of it, and adds nothing to it.
  prove every deletion in batch.deletions {
    if deletion.period.overlaps(hour) {
      deletion.selection is none and deletion.period.covers(hour)
    }
  }
}

// See `condense_hours` and `copy_hours`. `made` has the hours that the merge will write.
pub proof fn starting_a_merge_keeps_it_sound(
  was: HourHistory,
  merge: Merge,
  made: List<Pending>,
  spare: List<Spare>,
  files: [Entry],
  raw: History,
) {
  require was.is_sound() and raw.is_sound() and merge.is_from(was.raw.list)
  require raw
    == History { ..was.raw, merges: was.raw.merges + [merge], spare: was.raw.spare + spare }
  require every each in made {
    each.merge == merge and (was.is_copied(each) or was.is_added_up(each, files))
  }

  // It writes each hour of its inputs that isn't erased.
  require every each in was.kept {
    if merge.inputs().has(each.file) {
      is_erased(merge.deletions, raw.sensor, each.hour, each.file.clean_through)
        or any copied in made { copied.hour == each.hour }
    }
  }

  // It also writes an hour, if only an empty one, for each reading or needed blank that it gives
  // up, unless there already is one.
  require every each in was.raw.stored {
    if merge.inputs().has(each.file) and is_before(each.reading.time, merge.boundary()) {
      raw.may_leave_out(merge, each.reading)
        or was.is_kept(each.reading.time)
        or any added in made { added.hour.has(each.reading.time) }
    }
  }

  claim HourHistory { ..was, raw, pending: was.pending + made }.is_sound()

  now = HourHistory { ..was, raw, pending: was.pending + made }
  prove every each in made { is_right(was.raw, each.hour, each.readings) } by {
    if was.is_added_up(each, files) { a_raw_hour_is_right(was, each.hour, files, each.readings) }
  }

  prove now.has_right_hours()
  prove now.can_finish(merge)
  prove every other in was.raw.merges { now.can_finish(other) }
}

spec fn HourHistory.is_copied(self, made: Pending) -> Bool {
  any each in @kept {
    made.merge.inputs().has(each.file)
      and each.hour == made.hour
      and each.readings == made.readings
      and not is_erased(made.merge.deletions, @raw.sensor, each.hour, each.file.clean_through)
  }
}

spec fn HourHistory.is_added_up(self, made: Pending, files: [Entry]) -> Bool {
  is_hour(made.hour)
    and is_before(made.hour.last, made.merge.boundary())
    and (any input in made.merge.inputs() { input.period.overlaps(made.hour) })
    and @lacks(made.hour)
    and are_enough(files, @raw, made.hour)
    and is_answer(
      made.readings,
      during(@raw.readings_in(files), made.hour),
      @raw.sensor,
      made.merge.deletions,
    )
}

// `written` has the merge's pending hours, now in its output.
pub proof fn publishing_a_merge_keeps_it_sound(
  was: HourHistory,
  merge: Merge,
  numbers: List<FileNumber>,
  found: [Reading],
  merged: [Reading],
  file: Entry?,
  written: List<Kept>,
  raw: History,
) {
  require was.is_sound() and raw.is_sound() and was.raw.merges.has(merge)
  require numbers == merge.inputs().map(input => input.number)
  require was.raw.is_output(merge, found, merged) and (merged == [] or file is not none)
  require raw
    == was.raw.after_merge(merge, merged, file, was.raw.list.after(:merged(numbers, file)))
  require every each in written {
    file == each.file
      and each.file.clean_through == merge.clean_through
      and each.file.period.has(each.hour.first)
      and was.pending.has(Pending { merge, hour: each.hour, readings: each.readings })
  }

  require every each in was.pending {
    if each.merge == merge {
      any kept in written { kept.hour == each.hour }
    }
  }

  require if file is some(entry) { not was.raw.list.files.has(entry) }
  claim HourHistory {
    raw,
    kept: was.kept.filter(each => not merge.inputs().has(each.file)) + written,
    pending: was.pending.filter(each => raw.merges.has(each.merge)),
  }.is_sound()

  stayed = was.kept.filter(each => not merge.inputs().has(each.file))
  now = HourHistory {
    raw,
    kept: stayed + written,
    pending: was.pending.filter(each => raw.merges.has(each.merge)),
  }

  prove every listed in was.raw.list.files {
    numbers.has(listed.number) == merge.inputs().has(listed)
  }

  prove remembers(was.raw, raw, [])

  prove every each in now.kept {
    raw.list.files.has(each.file)
      and each.file.period.has(each.hour.first)
      and stands(was.raw, each.hour, each.readings, each.file.clean_through)
  }

  prove every each in now.kept {
    stands(raw, each.hour, each.readings, each.file.clean_through)
  }

  prove every each in now.pending {
    stands(raw, each.hour, each.readings, each.merge.clean_through)
  }

  // No hour goes with the inputs, unless all of it is deleted.
  prove every each in was.kept {
    is_all_hidden(raw, each.hour) or any other in now.kept { other.hour == each.hour }
  }

  prove every reading in raw.sent {
    if was.is_kept(reading.time) {
      is_hidden(reading, raw.sensor, raw.deleted) or now.is_kept(reading.time)
    }
  }

  prove every each in was.raw.stored {
    if was.is_kept(each.reading.time) {
      is_hidden(each.reading, raw.sensor, raw.deleted) or now.is_kept(each.reading.time)
    }
  }

  prove every reading in raw.sent {
    if not now.is_kept(reading.time) { raw.accounts_for(reading) }
  } by {
    a_merge_accounts_for_what_it_drops(was.raw, merge, found, merged, file, raw.list, reading)
  }

  // The other merges have other inputs, so they lose nothing.
  prove every other in raw.merges {
    was.can_finish(other)
      and every input in other.inputs() { file != input and not merge.inputs().has(input) }
  }

  prove every other in raw.merges { now.can_finish(other) } by {
    prove every each in raw.stored {
      if other.inputs().has(each.file) { was.raw.stored.has(each) }
    }

    prove every each in now.kept {
      if other.inputs().has(each.file) { was.kept.has(each) }
    }

    prove every each in was.pending {
      if each.merge == other { now.pending.has(each) }
    }

    prove every each in was.raw.spare {
      if each.merge == other { raw.spare.has(each) }
    }
  }
}

pub proof fn dropping_emptied_files_keeps_it_sound(
  was: HourHistory,
  files: List<Entry>,
  numbers: List<FileNumber>,
  raw: History,
) {
  require was.is_sound() and raw.is_sound() and numbers == files.map(file => file.number)
  require every file in files { was.raw.list.emptied_files().has(file) }
  require raw == History {
    ..was.raw,
    list: was.raw.list.after(:merged(numbers, none)),
    stored: was.raw.stored.filter(each => not files.has(each.file)),
  }

  claim HourHistory {
    ..was,
    raw,
    kept: was.kept.filter(each => not files.has(each.file)),
  }.is_sound()

  now = HourHistory { ..was, raw, kept: was.kept.filter(each => not files.has(each.file)) }
  prove every listed in was.raw.list.files { numbers.has(listed.number) == files.has(listed) }
  prove every each in now.kept {
    stands(raw, each.hour, each.readings, each.file.clean_through)
  } by {
    prove is_held_by(each.file, raw, each.hour, each.file.clean_through)
  }

  prove every each in now.pending {
    stands(raw, each.hour, each.readings, each.merge.clean_through)
  }

  prove every each in was.kept {
    if files.has(each.file) { is_all_hidden(raw, each.hour) }
  }

  prove every reading in raw.sent {
    if was.is_kept(reading.time) {
      is_hidden(reading, raw.sensor, raw.deleted) or now.is_kept(reading.time)
    }
  }

  prove every each in was.raw.stored {
    if files.has(each.file) { is_hidden(each.reading, raw.sensor, raw.deleted) }
  }

  prove every merge in raw.merges { now.can_finish(merge) }
}

// A merge that's abandoned, or lost in a crash, has condensed nothing.
pub proof fn dropping_merges_keeps_it_sound(was: HourHistory, raw: History) {
  require was.is_sound() and raw.is_sound() and raw == History { ..was.raw, merges: raw.merges }
  require every merge in raw.merges { was.raw.merges.has(merge) }
  claim HourHistory {
    ..was,
    raw,
    pending: was.pending.filter(each => raw.merges.has(each.merge)),
  }.is_sound()
}
