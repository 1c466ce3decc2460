// The folder that holds the file list and the data files. Every file operation on it is in this
// module. This file has the names in it and what any reader does, and the parts have what only the
// worker does.
part folder/locking, folder/saving, folder/removing, folder/recovery

import file_changes { SaveBatch, SaveOptions }
import file_details
import io
import tasks
import ./catalog { Catalog, Entry, FileNumber, View }
import ./deletion_index { DeletionIndex }
import ./list_file { Flaw }
import ./periods { Period, Time }
import ./readings { BatchNumber }
import ./sorted_file { Damaged, ends_as_data_file }
import ./throttle

const data_suffix = ".readings"
const marker_prefix = "last-batch."
const list_name = "files.json"

pub type Folder { path: Path }

pub type Trouble =
  | in_use(folder: Text)
  | replaced(folder: Text)
  | no_list(folder: Text)
  | bad_list(file: Text, Flaw)
  | old_list(file: Text, listed: BatchNumber, saved: BatchNumber)
  | missing_file(file: Text)

Trouble is Shown {
  fn text(self) -> LogLine {
    match self {
      :in_use(folder) => "{folder}: another worker is using this folder"
      :replaced(folder) => "{folder}: this is no longer the folder that the worker started on"
      :no_list(folder) => "{folder}: batches were saved here, but there's no files.json"
      :bad_list(file, reason) => "{file}: the file list is damaged: {reason}"
      :old_list(file, listed, saved) =>
        "{file}: the file list is out of date: it ends at batch {listed}, but {saved} was saved"
      :missing_file(file) => "{file}: the file is listed, but it's missing"
    }
  }
}

pub fn Folder.new(path: Path) -> Folder { Folder { path } }

pub fn file_name(number: FileNumber) -> Text { "{number.zero_pad(8)}{data_suffix}" }

fn file_number(name: Str) -> FileNumber? {
  number = try FileNumber.of(try (try name.strip_suffix(data_suffix)).to_int())
  if file_name(number) == name { number } else { none }
}

fn marked_batch(name: Str) -> BatchNumber? {
  number = try BatchNumber.of(try (try name.strip_prefix(marker_prefix)).to_int())
  if marker_name(number) == name { number } else { none }
}

fn marker_name(batch: BatchNumber) -> Text { "{marker_prefix}{batch}" }
fn Folder.list_path(self) -> Path { "{@path}/{list_name}" }
fn Folder.data_path(self, number: FileNumber) -> Path { "{@path}/{file_name(number)}" }

// Returns a data file's path as failures give it.
fn Folder.shown_path(self, number: FileNumber) -> Text { @data_path(number).display() }

// Returns the current list, and refuses one that was restored from an old copy.
pub fn Folder.read_list(self) -> Catalog {
  claim if succeeds {
    last Folder.read_marker returned saved and saved <= result.last_batch
  }

  // The marker moves after the list does, so it has to be read first.
  saved = @read_marker()
  list = @read_any_list()
  @check_not_behind(list, saved)
  list
}

fn Folder.check_not_behind(self, list: Catalog, saved: BatchNumber) {
  if list.last_batch < saved {
    fail Trouble.old_list(@list_path().display(), list.last_batch, saved)
  }
}

fn Folder.read_any_list(self) -> Catalog {
  list_file.decode(io.read(@list_path())) catch Flaw(reason) {
    fail Trouble.bad_list(@list_path().display(), reason)
  }
}

// The marker is an empty file whose name has the last batch that was saved. Without it, a list
// that's one batch old would look just like a crash between saving a file and listing it.
fn Folder.read_marker(self) -> BatchNumber {
  names = io.list_names(@path) catch io.Error { reason: :missing, .. } { return 0 }
  names.filter_map(name => marked_batch(name)).max() else 0
}

// A data file that can't be removed until this is dropped. Only `try_hold` makes one, and a scan
// reads nothing else.
pub type Held { pub readonly entry: Entry, pub readonly file: io.File }

// Opens a data file and holds it, by a shared lock. Returns none if it's gone.
fn Folder.try_hold(self, entry: Entry) -> Held? {
  claim if succeeds and result is some(held) {
    held.entry == entry and held.file.name == @shown_path(entry.number)
  }

  // The file was still there once it had been locked, and nothing has let go of the lock.
  claim if succeeds and result is some(held) {
    (last io.File.lock(locked, _, true) returned _ and locked.name == held.file.name)
      and (last io.exists(found) returned true and found == @data_path(entry.number))
  }

  claim before io.exists(_) { io.File.lock returned _ }
  claim never uses files except [files.read, io.File.lock]

  path = @data_path(entry.number)
  file = io.open(path) catch io.Error { reason: :missing, .. } { return none }
  file.lock(shared: true)

  // Its checksums wouldn't show that the wrong file was restored under this name.
  if file.size() != entry.bytes { fail Damaged { file: file.name } }

  // It may have been removed between the open and the lock.
  if io.exists(path) { Held { entry, file } } else { none }
}

// The files, deletions and boundary of one list. They stay as they are, whatever the worker does
// next.
pub data Snapshot { files: List<Held>, deletions: DeletionIndex, boundary: Time? = none }

// Holds the current files that the view needs for the period.
pub fn Folder.snapshot(self, view: View, period: Period) -> Snapshot {
  // The files, the deletions and the boundary come from the same list.
  claim if succeeds {
    last Folder.read_list returned list
      and result.files.map(file => file.entry) == list.files_for(view, period)
      and result.deletions.all == list.deletions
      and result.boundary == list.boundary
  }

  var held = Map<Entry, Held>(), gone = Set<FileNumber>()
  loop {
    invariant every entry, file in held { file.entry == entry }

    list = @read_list()
    wanted = list.files_for(view, period)

    // A file is removed only after a list without it is published. So if one is gone, there's a
    // newer list, and the files that both lists have needn't be opened again.
    for entry in reverse wanted {
      number = entry.number
      if gone.has(number) { fail Trouble.missing_file(@shown_path(number)) }
      if held.has(entry) { continue }
      if @try_hold(entry) is some(file) { held[entry] = file } else { gone.add(number) }
    }

    if wanted.all(entry => held.has(entry)) {
      files = take_each(held, wanted)
      return Snapshot { files, deletions: DeletionIndex(list.deletions), boundary: list.boundary }
    }
  }
}

fn take_each(take held: Map<Entry, Held>, entries: [Entry]) -> List<Held> {
  proved require every entry, file in held { file.entry == entry }
  claim result.map(file => file.entry) == entries

  var files = List<Held>()
  for entry in entries { files.push(held.swap_remove(entry) else panic("it's held")) }

  files
}
