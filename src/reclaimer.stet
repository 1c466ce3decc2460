// Chooses the next file to look through for corrected values, when a batch needs their space.
//
// The list can't tell a file that corrects another from one that only shares its period, so that
// takes reading them. A file that had nothing to free isn't read again until that could change.
import ./catalog { Catalog, Entry, FileNumber }
import ./readings { BatchNumber }

// Rewrites a file without its spare blanks and the values that the correctors have replaced, if it
// has any.
pub data Reclaim { file: Entry, correctors: List<Entry> }

// Each of these files had nothing to free, as of that batch.
pub type Reclaimer { checked: Map<FileNumber, BatchNumber> = Map() }

pub fn Reclaimer.new() -> Reclaimer { Reclaimer {} }

// The file has been checked since any that overlaps it was written.
pub spec fn Reclaimer.has_checked(self, file: Entry, list: Catalog) -> Bool {
  every other in list.files {
    if other != file and other.period.overlaps(file.period) {
      other.clean_through <= (@checked.get(file.number) else 0)
    }
  }
}

// The list has the files in the order that they were written, so this takes the one that has had
// the longest to gather corrections.
pub fn Reclaimer.choose(self, list: Catalog, busy: Set<FileNumber>, room: Size) -> Reclaim? {
  claim if result is some(Reclaim { file, .. }) {
    list.files.has(file) and not busy.has(file.number) and file.bytes <= room
  }

  claim if result is some(reclaim) {
    every other in reclaim.correctors { list.files.has(other) }
  }

  claim if result is none {
    every file in list.files {
      busy.has(file.number) or file.bytes > room or @has_checked(file, list)
    }
  }

  for file in list.files {
    if busy.has(file.number) or file.bytes > room { continue }
    checked = @checked.get(file.number)
    since = checked else 0
    correctors = list.files.filter(other => {
      other.clean_through > since and other.period.overlaps(file.period) and other != file
    })

    if not correctors.is_empty() or (checked is none and file.blanks is not none) {
      return Reclaim { file, correctors }
    }
  }

  none
}

pub fn Reclaimer.note_checked(edit self, number: FileNumber, through: BatchNumber) {
  @checked[number] = through
}

// Call this with the list after a merge, which may have taken away what another file's blanks
// covered.
pub fn Reclaimer.note_merged(edit self, list: Catalog) {
  unchanged = Set.of(list.files.filter(file => file.blanks is none).map(file => file.number))
  @checked.retain((number, _) => unchanged.has(number))
}
