// The file list: which files are current, and which deletions a reader still has to apply to them.
// Publishing a new list is the only thing that changes what a search sees.
import json { Json }
import ./deletion_index { DeletionIndex }
import ./periods { Period, Time, is_before, later }
import ./readings { BatchNumber, Deletion, Reading, is_covered }

// A number that has been listed is never used again, so a reader with an old list can't open the
// wrong file.
pub type FileNumber = Int where it >= 1

// How many of a file's readings are condensed hours, and when the others begin, if it has any.
pub data Condensed { hours: Size, first_raw: Time? }

// A condensed hour counts as one reading, at the hour's start.
pub data Entry {
  number: FileNumber,
  bytes: Size,
  readings: Size,
  period: Period,
  // The file has nothing that this batch, or an earlier one, deleted.
  clean_through: BatchNumber,
  condensed: Condensed? = none,
  // How many of `readings` are blanks or empty hours. A build that would misread those refuses a
  // list that has this, so it's left out when there are none.
  blanks: Size? = none,
}

pub fn Entry.first_raw(self) -> Time? {
  if @condensed is some(part) { part.first_raw } else { @period.first }
}

// Whether the file may still hold readings that the deletion removes.
pub fn Entry.awaits(self, deletion: Deletion) -> Bool {
  claim every at: Time {
    if @period.has(at) and deletion.period.has(at) and deletion.batch > @clean_through { result }
  }

  @clean_through < deletion.batch and @period.overlaps(deletion.period)
}

// Whether the deletion hides all of the file's readings, so that it can go without being read.
pub fn Entry.is_emptied_by(self, deletion: Deletion) -> Bool {
  claim every sensor: Text {
    every reading: Reading {
      if result and @period.has(reading.time) and reading.batch <= @clean_through {
        deletion.hides(sensor, reading)
      }
    }
  }

  deletion.sensor is none
    and deletion.selection is none
    and @clean_through < deletion.batch
    and deletion.period.has(@period.first)
    and deletion.period.has(@period.last)
}

pub data Catalog {
  last_batch: BatchNumber,
  next_file: FileNumber,
  files: List<Entry>,
  deletions: List<Deletion>,
  // Only the totals of the hours before this are wanted, whatever the files still hold.
  boundary: Time? = none,
}

pub Catalog is Json { is_saved = true }

pub fn Catalog.empty() -> Catalog {
  Catalog { last_batch: 0, next_file: 1, files: [], deletions: [] }
}

// Returns the files that a search of the period has to read.
pub fn Catalog.files_in(self, period: Period) -> List<Entry> {
  claim every file in result { @files.has(file) }
  claim every file in @files {
    every at: Time {
      if file.period.has(at) and period.has(at) { result.has(file) }
    }
  }

  @files.filter(file => file.period.overlaps(period))
}

// A search sees nothing before the boundary, and a summary sees all of its period.
pub type View = search | summary

pub fn Catalog.files_for(self, view: View, period: Period) -> List<Entry> {
  claim every file in @files {
    every at: Time {
      if file.period.has(at)
          and period.has(at)
          and (view is :summary or not is_before(at, @boundary)) {
        result.has(file)
      }
    }
  }

  match view {
    :search => @files_in(period.since(@boundary) else return [])
    :summary => @files_in(period)
  }
}

// What a sender or a search is told when it reaches before the boundary.
pub fn condensed_notice(boundary: Time) -> Text {
  "readings before {periods.format_time(boundary)} are condensed"
}

// Returns the files whose whole period lies inside one later `delete *`.
pub fn Catalog.emptied_files(self) -> List<Entry> {
  claim every file in result {
    @files.has(file) and any deletion in @deletions { file.is_emptied_by(deletion) }
  }

  claim every file in @files {
    every deletion in @deletions {
      if deletion.sensor is none
          and deletion.selection is none
          and deletion.batch > file.clean_through
          and deletion.period.covers(file.period) {
        result.has(file)
      }
    }
  }

  of_every_sensor = @deletions.filter(deletion => deletion.sensor is none)
  @files.filter(file => of_every_sensor.any(deletion => file.is_emptied_by(deletion)))
}

pub type Change =
  | saved(batch: BatchNumber, file: Entry?, deletions: List<Deletion>, boundary: Time?)
  | merged(inputs: List<FileNumber>, output: Entry?)

// Whether a batch with this number may be saved. Saving one twice could undo a later deletion.
pub fn Catalog.accepts(self, batch: BatchNumber) -> Bool { batch > @last_batch }

pub fn Catalog.after(self, change: Change) -> Catalog {
  require if change is :saved(batch, _, _, _) { @accepts(batch) }
  claim result.last_batch >= @last_batch and result.next_file >= @next_file
  claim if change is :saved(batch, _, _, _) { result.last_batch == batch }

  // Only a batch moves the boundary, and never back.
  claim every at: Time {
    is_before(at, result.boundary)
      == (is_before(at, @boundary) or (change is :saved(_, _, _, until) and is_before(at, until)))
  }

  // The list gains the new file, and loses a merge's inputs and nothing else.
  claim every file: Entry {
    result.files.has(file) == match change {
      :saved(_, added, _, _) => @files.has(file) or added == file
      :merged(inputs, added) => (@files.has(file) and not inputs.has(file.number)) or added == file
    }
  }

  claim result.files.sum(file => file.bytes)
    == @files.sum(file => file.bytes) + match change {
      :saved(_, added, _, _) => added?.bytes else 0
      :merged(inputs, added) => (added?.bytes else 0)
        - @files.filter(file => inputs.has(file.number)).sum(file => file.bytes)
    }

  // A deletion is listed while any listed file could hold what it deleted, until a later batch has
  // one that does all that it does.
  claim every deletion: Deletion {
    is_known = match change {
      :saved(_, _, new, _) =>
        new.has(deletion) or (@deletions.has(deletion) and not is_covered(deletion, new))
      :merged(_, _) => @deletions.has(deletion)
    }

    result.deletions.has(deletion)
      == (is_known and any file in result.files { file.awaits(deletion) })
  }

  // So nothing that a listed file awaits is ever left undone.
  claim every deletion: Deletion {
    if (is_covered(deletion, @deletions) or (change is :saved(_, _, new, _) and new.has(deletion)))
        and any file in result.files { file.awaits(deletion) } {
      is_covered(deletion, result.deletions)
    }
  }

  var next = copy self
  match change {
    :saved(batch, file, deletions, boundary) => {
      next.boundary = later(next.boundary, boundary)
      next.last_batch = batch
      add_deletions(edit next.deletions, deletions)
      next.add_file(file)
    }
    :merged(inputs, output) => {
      next.files.retain(file => not inputs.has(file.number))
      next.add_file(output)
    }
  }

  spec known = next.deletions
  next.deletions.retain(deletion => next.files.any(file => file.awaits(deletion)))
  proof a_cover_is_awaited_too(known, next.files, next.deletions)
  next
}

// A sender may repeat its filters in every batch, and only the latest have to be kept.
fn add_deletions(edit listed: List<Deletion>, new: [Deletion]) {
  claim every deletion: Deletion {
    listed.has(deletion)
      == (new.has(deletion) or ((old listed).has(deletion) and not is_covered(deletion, new)))
  }

  claim every deletion: Deletion {
    if is_covered(deletion, old listed) or new.has(deletion) { is_covered(deletion, listed) }
  }

  if not listed.is_empty() and not new.is_empty() {
    index = DeletionIndex(new)
    listed.retain(deletion => not index.covers(deletion))
  }

  listed.extend(new)
}

proof fn a_cover_is_awaited_too(known: [Deletion], files: [Entry], kept: [Deletion]) {
  require every each in known {
    if any file in files { file.awaits(each) } { kept.has(each) }
  }

  claim every deletion: Deletion {
    if is_covered(deletion, known) and any file in files { file.awaits(deletion) } {
      is_covered(deletion, kept)
    }
  }
}

fn Catalog.add_file(edit self, file: Entry?) {
  entry = file else return
  @files.push(entry)
  @next_file = max(@next_file, entry.number + 1)
}
