// The proof that a search answers from everything that was ever sent, though files are merged and
// the list forgets deletions. hour_history.stet adds what's before the boundary. Nothing here runs.
//
// It follows one sensor, which may be any. `is_sound` holds of an empty folder, each of the
// worker's steps keeps it, and it makes a search right. The steps use the real `Catalog.after`, and
// each names the functions whose claims say that the worker does what the step requires.
import ./batches { Batch }
import ./catalog { Catalog, Entry, FileNumber }
import ./combiner { is_answer, is_deleted }
import ./ledger { Merge }
import ./periods { Period, is_before }
import ./readings { Deletion, Reading, covers }

pub type SensorName = Text where it.size <= Size.max_items()  // as every real Text is

// One reading in a listed file.
pub spec data Stored { file: Entry, reading: Reading }

// `sent` and `deleted` have all that was ever saved, which the program doesn't keep.
pub spec data History {
  sensor: SensorName,
  sent: List<Reading>,
  deleted: List<Deletion>,
  list: Catalog,
  stored: List<Stored>,
  merges: List<Merge>,
}

pub spec fn History.is_sound(self) -> Bool {
  @has_only_what_was_sent()
    and @has_lost_nothing()
    and @remembers_deletions()
    and @has_numbers_in_order()
    and every merge in @merges { @can_finish(merge) }
}

spec fn History.has_only_what_was_sent(self) -> Bool {
  (every each in @stored {
    @sent.has(each.reading)
      and @list.files.has(each.file)
      and each.file.period.has(each.reading.time)
  }) and every deletion in @list.deletions { @deleted.has(deletion) }
}

spec fn History.has_lost_nothing(self) -> Bool {
  every reading in @sent {
    is_before(reading.time, @list.boundary) or @accounts_for(reading)
  }
}

// The reading was deleted, or a file has it or a correction to it.
pub spec fn History.accounts_for(self, reading: Reading) -> Bool {
  is_deleted(reading, @sensor, @deleted) or any each in @stored {
    each.reading.time == reading.time and each.reading.batch >= reading.batch
  }
}

// While a file has a deleted reading, the deletion is listed and the file isn't marked as clean.
spec fn History.remembers_deletions(self) -> Bool {
  every each in @stored {
    every deletion in @deleted {
      if deletion.hides(@sensor, each.reading) {
        @list.deletions.has(deletion) and each.file.clean_through < deletion.batch
      }
    }
  }
}

spec fn History.has_numbers_in_order(self) -> Bool {
  (every deletion in @deleted { deletion.batch <= @list.last_batch })
    and (every file in @list.files { file.clean_through <= @list.last_batch })
    and (every each in @stored { each.reading.batch <= each.file.clean_through })
    and every file in @list.files {
      every other in @list.files {
        if file.number == other.number { file == other }
      }
    }
}

// A merge under way knows of each deletion in its inputs, apart from those that came after it
// began.
spec fn History.can_finish(self, merge: Merge) -> Bool {
  merge.clean_through <= @list.last_batch
    and (if merge.job is some(job) { @list.boundary is some(end) and job.boundary <= end })
    and (every file in merge.inputs {
      @list.files.has(file) and file.clean_through <= merge.clean_through
    })
    and (every deletion in merge.deletions { @deleted.has(deletion) })
    and every each in @stored {
      every deletion in @deleted {
        if merge.inputs.has(each.file) and deletion.hides(@sensor, each.reading) {
          merge.deletions.has(deletion) or merge.clean_through < deletion.batch
        }
      }
    }
}

pub spec fn History.readings_in(self, files: [Entry]) -> [Reading] {
  claim every each in @stored {
    if files.has(each.file) { result.has(each.reading) }
  }

  claim every reading in result {
    any each in @stored { files.has(each.file) and each.reading == reading }
  }

  @stored.filter(each => files.has(each.file)).map(each => each.reading)
}

pub spec fn during(readings: [Reading], period: Period) -> [Reading] {
  readings.filter(reading => period.has(reading.time))
}

// A merge that condenses gives up the raw readings before its boundary.
pub spec fn left_raw(readings: [Reading], merge: Merge) -> [Reading] {
  readings.filter(reading => not is_before(reading.time, merge.job?.boundary))
}

pub spec fn stored_in(file: Entry?, readings: [Reading]) -> [Stored] {
  claim every each in result { file == each.file and readings.has(each.reading) }
  claim every reading in readings {
    if file is some(entry) { result.has(Stored { file: entry, reading }) }
  }

  entry = file else return []
  readings.map(reading => Stored { file: entry, reading })
}

// The file has a number that isn't listed, the given mark, and a period with all of the readings.
spec fn is_new_file(file: Entry?, readings: [Reading], clean_through: Int, list: Catalog) -> Bool {
  (every reading in readings { file is some(entry) and entry.period.has(reading.time) })
    and if file is some(entry) {
      entry.clean_through == clean_through
        and every other in list.files { other.number != entry.number }
    }
}

// A search reads the files of its period from the boundary on, and applies the deletions that are
// still listed (`Folder.snapshot`, `scan`). That gives just what it would if nothing had ever been
// merged, and no deletion forgotten.
pub proof fn a_search_answers_from_all_that_was_sent(
  now: History,
  asked: Period,
  period: Period,
  files: [Entry],
  answer: [Reading],
) {
  require now.is_sound()
  require asked.since(now.list.boundary) == period and files == now.list.files_for(:search, asked)
  require is_answer(answer, during(now.readings_in(files), period), now.sensor, now.list.deletions)
  claim is_answer(answer, during(now.sent, period), now.sensor, now.deleted)

  found = during(now.readings_in(files), period)
  prove every each in now.stored {
    if period.has(each.reading.time) { found.has(each.reading) }
  }

  prove every reading in found {
    now.sent.has(reading)
      and is_deleted(reading, now.sensor, now.deleted)
        == is_deleted(reading, now.sensor, now.list.deletions)
  }
}

pub proof fn an_empty_folder_is_sound(sensor: SensorName) {
  claim History {
    sensor,
    sent: [],
    deleted: [],
    list: Catalog.empty(),
    stored: [],
    merges: [],
  }.is_sound()
}

// See `Batch`, `intake.save` and `State.start_save`. `readings` are the batch's for the sensor.
pub proof fn saving_keeps_it_sound(
  was: History,
  batch: Batch,
  readings: [Reading],
  file: Entry?,
  list: Catalog,
) {
  require was.is_sound() and was.list.accepts(batch.number)
  require readings == []
    or any series in batch.series { series.sensor == was.sensor and series.readings == readings }
  require is_new_file(file, readings, batch.number, was.list)
  require list == was.list.after(:saved(batch.number, file, batch.deletions, batch.boundary))
  claim History {
    ..was,
    sent: was.sent + readings,
    deleted: was.deleted + batch.deletions,
    list,
    stored: was.stored + stored_in(file, readings),
  }.is_sound()
}

// See `State.start_merge`.
pub proof fn starting_a_merge_keeps_it_sound(was: History, merge: Merge) {
  require was.is_sound() and merge.is_from(was.list)
  claim History { ..was, merges: was.merges + [merge] }.is_sound()
}

// See `merging.run_lane` and what it calls. Batches may have been saved since the merge began, and
// other merges published. Those that are still under way have other inputs.
pub proof fn publishing_a_merge_keeps_it_sound(
  was: History,
  merge: Merge,
  numbers: List<FileNumber>,
  merged: [Reading],
  file: Entry?,
  list: Catalog,
) {
  require was.is_sound() and was.merges.has(merge)
  require numbers == merge.inputs.map(input => input.number)
  require is_answer(
    merged,
    left_raw(was.readings_in(merge.inputs), merge),
    was.sensor,
    merge.deletions,
  )
  require is_new_file(file, merged, merge.clean_through, was.list)
  require list == was.list.after(:merged(numbers, file))
  claim History {
    ..was,
    list,
    stored: was.stored.filter(each => not merge.inputs.has(each.file)) + stored_in(file, merged),
    merges: was.merges.filter(other => not other.inputs.any(input => merge.inputs.has(input))),
  }.is_sound()

  kept = was.stored.filter(each => not merge.inputs.has(each.file))
  added = stored_in(file, merged)
  others = was.merges.filter(other => not other.inputs.any(input => merge.inputs.has(input)))
  now = History { ..was, list, stored: kept + added, merges: others }
  prove was.can_finish(merge)
  prove every listed in was.list.files { numbers.has(listed.number) == merge.inputs.has(listed) }
  prove every each in kept { list.files.has(each.file) }

  prove every reading in merged {
    not is_deleted(reading, was.sensor, merge.deletions)
      and any each in was.stored { merge.inputs.has(each.file) and each.reading == reading }
  }

  prove every each in was.stored {
    if merge.inputs.has(each.file) and not is_before(each.reading.time, merge.job?.boundary) {
      is_deleted(each.reading, was.sensor, merge.deletions) or covers(merged, each.reading)
    }
  }

  // Only a deletion that came after the merge began can hide anything in its output.
  prove every reading in merged {
    every deletion in was.deleted {
      if deletion.hides(was.sensor, reading) {
        was.list.deletions.has(deletion) and merge.clean_through < deletion.batch
      }
    }
  }

  prove now.has_only_what_was_sent()
  prove now.has_lost_nothing()
  prove every each in now.stored {
    every deletion in was.deleted {
      if deletion.hides(was.sensor, each.reading) {
        was.list.deletions.has(deletion) and each.file.awaits(deletion)
      }
    }
  }

  prove now.remembers_deletions()
  prove every other in others { was.can_finish(other) }
  prove every other in others {
    every input in other.inputs { list.files.has(input) and file != input }
  }

  prove every other in others { now.can_finish(other) }
}

// See `merging.drop_emptied_files`, `State.files_to_drop` and `State.start_merge`.
pub proof fn dropping_emptied_files_keeps_it_sound(
  was: History,
  files: List<Entry>,
  numbers: List<FileNumber>,
  list: Catalog,
) {
  require was.is_sound() and numbers == files.map(file => file.number)
  require every file in files { was.list.emptied_files().has(file) }
  require every merge in was.merges {
    every input in merge.inputs { not files.has(input) }
  }

  require list == was.list.after(:merged(numbers, none))
  claim History {
    ..was,
    list,
    stored: was.stored.filter(each => not files.has(each.file)),
  }.is_sound()
}

// A merge that's abandoned, or lost in a crash, has changed nothing.
pub proof fn dropping_merges_keeps_it_sound(was: History, merges: List<Merge>) {
  require was.is_sound() and every merge in merges { was.merges.has(merge) }
  claim History { ..was, merges }.is_sound()
}
