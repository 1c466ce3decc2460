// The proof that a search answers from everything that was ever sent, though files are merged and
// the list forgets deletions. hour_history.stet adds what's before the boundary. Nothing here runs.
//
// It follows one sensor, which may be any. `is_sound` holds of an empty folder, each of the
// worker's steps keeps it, and it makes a search right. The steps use the real `Catalog.after`, and
// each names the functions whose claims say that the worker does what the step requires.
import ./answers { comes_from, is_answer, is_buried, is_deleted, is_hidden, is_scan }
import ./batches { Batch }
import ./catalog { Catalog, Entry, FileNumber }
import ./ledger { Merge }
import ./periods { Period, is_before }
import ./readings { Deletion, Reading, has_as_new, is_covered }

pub type SensorName = Text where it.size <= Size.max_items()  // as every real Text is

// One reading in a listed file.
pub spec data Stored { file: Entry, reading: Reading }

// A blank or a corrected value that a merge under way has found that it can leave out.
pub spec data Spare { merge: Merge, reading: Reading }

// `sent` and `deleted` have all that was ever saved, which the program doesn't keep.
pub spec data History {
  sensor: SensorName,
  sent: List<Reading>,
  deleted: List<Deletion>,
  list: Catalog,
  stored: List<Stored>,
  merges: List<Merge>,
  spare: List<Spare>,
}

pub spec fn History.is_sound(self) -> Bool {
  @has_only_what_was_sent()
    and @has_lost_nothing()
    and @remembers_deletions()
    and @has_numbers_in_order()
    and (every each in @spare { @can_drop(each) })
    and every merge in @merges { @can_finish(merge) }
}

spec fn History.has_only_what_was_sent(self) -> Bool {
  (every each in @stored {
    comes_from(each.reading, @sent, @sensor, @deleted)
      and @list.files.has(each.file)
      and each.file.period.has(each.reading.time)
  }) and every deletion in @list.deletions { @deleted.has(deletion) }
}

spec fn History.has_lost_nothing(self) -> Bool {
  every reading in @sent {
    is_before(reading.time, @list.boundary) or @accounts_for(reading)
  }
}

// The reading or a correction to it was deleted, and no file has an older value that could show.
pub spec fn History.is_gone(self, reading: Reading) -> Bool {
  is_buried(reading, @sent, @sensor, @deleted) and every each in @stored {
    if is_older(each.reading, reading) { is_deleted(each.reading, @sensor, @deleted) }
  }
}

spec fn is_older(one: Reading, other: Reading) -> Bool {
  one.time == other.time and one.batch < other.batch
}

// The reading is gone, or a file has it, a correction to it or a blank in its place.
pub spec fn History.accounts_for(self, reading: Reading) -> Bool {
  @is_gone(reading) or any each in @stored {
    each.reading.time == reading.time and each.reading.batch >= reading.batch
  }
}

// While a file has a deleted reading, the list has a deletion that does as much, and the file isn't
// marked as clean.
spec fn History.remembers_deletions(self) -> Bool {
  every each in @stored {
    every deletion in @deleted {
      if deletion.removes(@sensor, each.reading) {
        is_covered(deletion, @list.deletions) and each.file.clean_through < deletion.batch
      }
    }
  }
}

spec fn History.has_numbers_in_order(self) -> Bool {
  (every deletion in @deleted { deletion.batch <= @list.last_batch })
    and (every reading in @sent { reading.batch <= @list.last_batch })
    and (every file in @list.files { file.clean_through <= @list.last_batch })
    and (every each in @stored { each.reading.batch <= each.file.clean_through })
    and every file in @list.files {
      every other in @list.files {
        if file.number == other.number { file == other }
      }
    }
}

spec fn History.can_drop(self, spare: Spare) -> Bool {
  @covers_nothing(spare) or @is_corrected(spare)
}

spec fn History.is_corrected(self, spare: Spare) -> Bool {
  spare.merge.plan is not :condense(_) and any later in @sent { is_older(spare.reading, later) }
}

// Outside of the merge's inputs, no file has a value that the blank covers.
spec fn History.covers_nothing(self, spare: Spare) -> Bool {
  is_buried(spare.reading, @sent, @sensor, @deleted) and every each in @stored {
    if is_older(each.reading, spare.reading) and not spare.merge.inputs().has(each.file) {
      is_deleted(each.reading, @sensor, @deleted)
    }
  }
}

// A merge under way knows of each deletion in its inputs, apart from those that came after it
// began.
spec fn History.can_finish(self, merge: Merge) -> Bool {
  merge.clean_through <= @list.last_batch
    and (if merge.plan is :condense(job) { @list.boundary is some(end) and job.boundary <= end })
    and (every file in merge.inputs() {
      @list.files.has(file) and file.clean_through <= merge.clean_through
    })
    and (every deletion in merge.deletions { @deleted.has(deletion) })
    and every each in @stored {
      every deletion in @deleted {
        if merge.inputs().has(each.file) and deletion.removes(@sensor, each.reading) {
          is_covered(deletion, merge.deletions) or merge.clean_through < deletion.batch
        }
      }
    }
}

pub spec fn History.readings_in(self, files: [Entry]) -> [Reading] {
  claim every each in @stored {
    if files.has(each.file) { result.has(each.reading) }
  }

  claim every reading in result {
    any each in @stored { files.has(each.file) and each.reading == reading }
  }

  @stored.filter(each => files.has(each.file)).map(each => each.reading)
}

pub spec fn during(readings: [Reading], period: Period) -> [Reading] {
  readings.filter(reading => period.has(reading.time))
}

// A merge that condenses gives up the raw readings before its boundary.
pub spec fn left_raw(readings: [Reading], merge: Merge) -> [Reading] {
  readings.filter(reading => not is_before(reading.time, merge.boundary()))
}

pub spec fn stored_in(file: Entry?, readings: [Reading]) -> [Stored] {
  claim every each in result { file == each.file and readings.has(each.reading) }
  claim every reading in readings {
    if file is some(entry) { result.has(Stored { file: entry, reading }) }
  }

  entry = file else return []
  readings.map(reading => Stored { file: entry, reading })
}

// The file has a number that isn't listed, the given mark, and a period with all of the readings.
spec fn is_new_file(file: Entry?, readings: [Reading], clean_through: Int, list: Catalog) -> Bool {
  (every reading in readings { file is some(entry) and entry.period.has(reading.time) })
    and if file is some(entry) {
      entry.clean_through == clean_through
        and every other in list.files { other.number != entry.number }
    }
}

// A search reads the files of its period from the boundary on, and applies the deletions that are
// still listed (`Folder.snapshot`, `scan`). That gives just what it would if nothing had ever been
// merged, and no deletion forgotten.
pub proof fn a_search_answers_from_all_that_was_sent(
  now: History,
  asked: Period,
  period: Period,
  files: [Entry],
  answer: [Reading],
) {
  require now.is_sound()
  require asked.since(now.list.boundary) == period and files == now.list.files_for(:search, asked)
  require is_answer(answer, during(now.readings_in(files), period), now.sensor, now.list.deletions)
  claim is_answer(answer, during(now.sent, period), now.sensor, now.deleted)

  found = during(now.readings_in(files), period)
  what_is_stored_answers_for_what_was_sent(now, period, found, answer)
}

// `found` has all that the files hold for the period, but perhaps not what's hidden.
pub proof fn what_is_stored_answers_for_what_was_sent(
  now: History,
  period: Period,
  found: [Reading],
  answer: [Reading],
) {
  require now.is_sound() and is_answer(answer, found, now.sensor, now.list.deletions)
  require every reading in now.sent {
    if period.has(reading.time) { now.accounts_for(reading) }
  }

  require every reading in found {
    period.has(reading.time) and any each in now.stored { each.reading == reading }
  }

  require every each in now.stored {
    if period.has(each.reading.time) {
      found.has(each.reading) or is_hidden(each.reading, now.sensor, now.deleted)
    }
  }

  claim is_answer(answer, during(now.sent, period), now.sensor, now.deleted)

  sent = during(now.sent, period)
  prove every reading in found {
    comes_from(reading, sent, now.sensor, now.deleted)
      and is_deleted(reading, now.sensor, now.deleted)
        == is_deleted(reading, now.sensor, now.list.deletions)
  }

  prove every reading in answer {
    sent.has(reading) and not is_deleted(reading, now.sensor, now.deleted)
  }

  prove every reading in answer {
    every each in now.stored { not is_older(reading, each.reading) }
  }

  prove every reading in answer {
    every other in sent { not is_older(reading, other) }
  }

  prove every reading in found {
    has_as_new(answer, reading) or is_buried(reading, sent, now.sensor, now.deleted)
  }

  prove every reading in sent {
    has_as_new(answer, reading) or is_buried(reading, sent, now.sensor, now.deleted)
  }
}

pub proof fn an_empty_folder_is_sound(sensor: SensorName) {
  claim History {
    sensor,
    sent: [],
    deleted: [],
    list: Catalog.empty(),
    stored: [],
    merges: [],
    spare: [],
  }.is_sound()
}

// See `Batch`, `intake.save` and `State.start_save`. `readings` are the batch's for the sensor.
pub proof fn saving_keeps_it_sound(
  was: History,
  batch: Batch,
  readings: [Reading],
  file: Entry?,
  list: Catalog,
) {
  require was.is_sound() and was.list.accepts(batch.number)
  require readings == []
    or any series in batch.series { series.sensor == was.sensor and series.readings == readings }
  require is_new_file(file, readings, batch.number, was.list)
  require list == was.list.after(:saved(batch.number, file, batch.deletions, batch.boundary))
  claim History {
    ..was,
    sent: was.sent + readings,
    deleted: was.deleted + batch.deletions,
    list,
    stored: was.stored + stored_in(file, readings),
  }.is_sound()
}

// The blank stands for one of the inputs' readings, and covers no value in the files that overlap
// them. See `find_needed_blanks`.
spec fn History.looks_spare(self, merge: Merge, blank: Reading) -> Bool {
  (any each in @stored {
    merge.inputs().has(each.file)
      and each.reading.blank() == blank
      and is_deleted(each.reading, @sensor, merge.deletions)
  })
    and every each in @stored {
      if merge.overlapping.has(each.file) and is_older(each.reading, blank) {
        is_deleted(each.reading, @sensor, merge.deletions)
      }
    }
}

// One of the merge's correctors has a later value or blank for its time. See `find_corrected`.
spec fn History.looks_corrected(self, merge: Merge, reading: Reading) -> Bool {
  merge.plan is :reclaim(reclaim) and any each in @stored {
    reclaim.correctors.has(each.file) and is_older(reading, each.reading)
  }
}

// See `State.start_merge`.
pub proof fn starting_a_merge_keeps_it_sound(was: History, merge: Merge, spare: List<Spare>) {
  require was.is_sound() and merge.is_from(was.list)
  require every each in spare {
    each.merge == merge
      and (was.looks_spare(merge, each.reading) or was.looks_corrected(merge, each.reading))
  }

  claim History { ..was, merges: was.merges + [merge], spare: was.spare + spare }.is_sound()

  prove every each in was.stored {
    if was.list.emptied_files().has(each.file) { is_hidden(each.reading, was.sensor, was.deleted) }
  }

  prove every each in spare { was.can_drop(each) }
}

// The merge writes what it scanned, less what it found to be spare.
pub spec fn History.is_output(self, merge: Merge, found: [Reading], merged: [Reading]) -> Bool {
  is_scan(found, left_raw(@readings_in(merge.inputs()), merge), @sensor, merge.deletions)
    and (every reading in merged { found.has(reading) })
    and every reading in found { merged.has(reading) or @spare.has(Spare { merge, reading }) }
}

// The merge needs nothing in its output to stand for the reading.
pub spec fn History.may_leave_out(self, merge: Merge, reading: Reading) -> Bool {
  is_hidden(reading, @sensor, @deleted) or any each in @spare {
    each.merge == merge
      and each.reading.time == reading.time
      and each.reading.batch >= reading.batch
  }
}

pub spec fn are_apart(one: Merge, other: Merge) -> Bool {
  not one.inputs().any(input => other.inputs().has(input))
}

pub spec fn History.after_merge(
  self,
  merge: Merge,
  merged: [Reading],
  file: Entry?,
  list: Catalog,
) -> History {
  History {
    ..self,
    list,
    stored: @stored.filter(each => not merge.inputs().has(each.file)) + stored_in(file, merged),
    merges: @merges.filter(other => are_apart(other, merge)),
    spare: @spare.filter(each => are_apart(each.merge, merge)),
  }
}

// A merge loses track of no reading, unless it has to be condensed.
pub proof fn a_merge_accounts_for_what_it_drops(
  was: History,
  merge: Merge,
  found: [Reading],
  merged: [Reading],
  file: Entry?,
  list: Catalog,
  reading: Reading,
) {
  require was.is_sound() and was.merges.has(merge) and was.is_output(merge, found, merged)
  require merged == [] or file is not none
  require was.sent.has(reading) and every other in was.sent {
    if other.time == reading.time { was.accounts_for(other) }
  }

  require every each in was.stored {
    if merge.inputs().has(each.file)
        and each.reading.time == reading.time
        and is_before(reading.time, merge.boundary()) {
      was.may_leave_out(merge, each.reading)
    }
  }

  claim was.after_merge(merge, merged, file, list).accounts_for(reading)

  now = was.after_merge(merge, merged, file, list)

  prove every other in found {
    not is_before(other.time, merge.boundary())
      and (other.is_blank() or any each in was.stored { each.reading == other })
  }

  // These cases show why it holds. A reading that's gone stays gone, since a merge adds no value.
  // Any other follows the file that holds it, or its correction.
  if was.is_gone(reading) or is_hidden(reading, was.sensor, was.deleted) {
    prove now.is_gone(reading)
  } else if was.stored.first_where(
    each => each.reading.time == reading.time and each.reading.batch >= reading.batch
  ) is some(holder) {
    prove not is_hidden(holder.reading, was.sensor, was.deleted)
    if not merge.inputs().has(holder.file) {
      prove now.stored.has(holder)
    } else if is_before(reading.time, merge.boundary()) {
      prove was.may_leave_out(merge, holder.reading)
      prove now.is_gone(reading)
    } else {
      prove left_raw(was.readings_in(merge.inputs()), merge).has(holder.reading)
      prove has_as_new(found, reading)
      if found.first_where(other => other.time == reading.time and other.batch >= reading.batch)
          is some(newest) {
        if merged.has(newest) {
          prove any each in now.stored { each.reading == newest }
        } else if was.sent.first_where(other => is_older(newest, other)) is some(later) {
          // The correction isn't in the inputs, so whatever accounts for it stays as it is.
          prove was.accounts_for(later)
          prove every other in found { not is_older(newest, other) and not is_older(other, newest) }
          if was.is_gone(later) or is_hidden(later, was.sensor, was.deleted) {
            prove now.is_gone(reading)
          } else if was.stored.first_where(
            each => each.reading.time == later.time and each.reading.batch >= later.batch
          ) is some(corrector) {
            prove not is_hidden(corrector.reading, was.sensor, was.deleted)
            prove not has_as_new(found, corrector.reading)
            prove now.stored.has(corrector)
          }
        } else {
          // The blank was spare, so its older values were all in the inputs, and go with them.
          prove was.covers_nothing(Spare { merge, reading: newest })
          prove every other in found { not is_older(other, reading) }
          prove now.is_gone(reading)
        }
      }
    }
  }
}

proof fn coming_from_carries_over(
  reading: Reading,
  inputs: [Reading],
  was: History,
  deletions: [Deletion],
) {
  require comes_from(reading, inputs, was.sensor, deletions)
  require every input in inputs { comes_from(input, was.sent, was.sensor, was.deleted) }
  require every deletion in deletions { was.deleted.has(deletion) }
  claim comes_from(reading, was.sent, was.sensor, was.deleted)
}

// See `merging.run_lane` and what it calls. Batches may have been saved since the merge began, and
// other merges published. Those that are still under way have other inputs.
pub proof fn publishing_a_merge_keeps_it_sound(
  was: History,
  merge: Merge,
  numbers: List<FileNumber>,
  found: [Reading],
  merged: [Reading],
  file: Entry?,
  list: Catalog,
) {
  require was.is_sound() and was.merges.has(merge)
  require numbers == merge.inputs().map(input => input.number)
  require was.is_output(merge, found, merged)
  require is_new_file(file, merged, merge.clean_through, was.list)
  require list == was.list.after(:merged(numbers, file))
  claim was.after_merge(merge, merged, file, list).is_sound()

  now = was.after_merge(merge, merged, file, list)
  prove was.can_finish(merge)
  prove every listed in was.list.files { numbers.has(listed.number) == merge.inputs().has(listed) }
  prove every each in now.stored {
    (was.stored.has(each) and not merge.inputs().has(each.file))
      or (file == each.file and merged.has(each.reading))
  }

  prove every each in now.stored { list.files.has(each.file) }

  inputs = left_raw(was.readings_in(merge.inputs()), merge)
  prove every reading in inputs {
    any each in was.stored { merge.inputs().has(each.file) and each.reading == reading }
  }

  prove every reading in merged { comes_from(reading, inputs, was.sensor, merge.deletions) }
  prove every reading in merged {
    any each in was.stored {
      merge.inputs().has(each.file)
        and each.reading.time == reading.time
        and each.reading.batch == reading.batch
        and (reading.is_blank() or each.reading == reading)
    }
  }

  prove every reading in merged { comes_from(reading, was.sent, was.sensor, was.deleted) } by {
    coming_from_carries_over(reading, inputs, was, merge.deletions)
  }

  // Only a deletion that came after the merge began can remove anything in its output.
  prove every reading in merged {
    every deletion in was.deleted {
      if deletion.removes(was.sensor, reading) {
        is_covered(deletion, was.list.deletions) and merge.clean_through < deletion.batch
      }
    }
  }

  prove now.has_only_what_was_sent()
  prove every reading in was.sent {
    if not is_before(reading.time, was.list.boundary) { now.accounts_for(reading) }
  } by {
    a_merge_accounts_for_what_it_drops(was, merge, found, merged, file, list, reading)
  }

  prove now.has_lost_nothing()
  prove every each in now.stored {
    every deletion in was.deleted {
      if deletion.removes(was.sensor, each.reading) {
        is_covered(deletion, was.list.deletions) and each.file.awaits(deletion)
      }
    }
  }

  prove now.remembers_deletions()
  prove now.has_numbers_in_order()
  prove every each in now.spare { was.can_drop(each) and are_apart(each.merge, merge) }
  prove every each in now.spare { now.can_drop(each) }
  prove every other in now.merges { was.can_finish(other) }
  prove every other in now.merges {
    every input in other.inputs() { list.files.has(input) and file != input }
  }

  prove every other in now.merges { now.can_finish(other) }
}

// See `merging.drop_emptied_files`, `State.files_to_drop` and `State.start_merge`.
pub proof fn dropping_emptied_files_keeps_it_sound(
  was: History,
  files: List<Entry>,
  numbers: List<FileNumber>,
  list: Catalog,
) {
  require was.is_sound() and numbers == files.map(file => file.number)
  require every file in files { was.list.emptied_files().has(file) }
  require every merge in was.merges {
    every input in merge.inputs() { not files.has(input) }
  }

  require list == was.list.after(:merged(numbers, none))
  claim History {
    ..was,
    list,
    stored: was.stored.filter(each => not files.has(each.file)),
  }.is_sound()
}

// A merge that's abandoned, or lost in a crash, has changed nothing.
pub proof fn dropping_merges_keeps_it_sound(was: History, merges: List<Merge>) {
  require was.is_sound() and every merge in merges { was.merges.has(merge) }
  claim History { ..was, merges }.is_sound()
}
