// The folder that holds the file list and the data files. Every file operation on it is here.
import file_changes { SaveBatch, SaveOptions }
import file_details
import io
import tasks
import ./catalog { Catalog, Entry, FileNumber, View }
import ./deletion_index { DeletionIndex }
import ./list_file { Flaw }
import ./periods { Period, Time }
import ./readings { BatchNumber }
import ./sorted_file { Damaged, ends_as_data_file }
import ./throttle

const data_suffix = ".readings"
const marker_prefix = "last-batch."
const list_name = "files.json"

pub type Folder { path: Path }

// The folder that a worker started on. Its path may come to lead to another, so every change goes
// through `opened`, and can't reach that one.
pub type LockedFolder { folder: Folder, opened: io.Folder, lock: io.Lock }

pub type Trouble =
  | in_use(folder: Text)
  | replaced(folder: Text)
  | no_list(folder: Text)
  | bad_list(file: Text, Flaw)
  | old_list(file: Text, listed: BatchNumber, saved: BatchNumber)
  | missing_file(file: Text)

Trouble is Shown {
  fn text(self) -> LogLine {
    match self {
      :in_use(folder) => "{folder}: another worker is using this folder"
      :replaced(folder) => "{folder}: this is no longer the folder that the worker started on"
      :no_list(folder) => "{folder}: batches were saved here, but there's no files.json"
      :bad_list(file, reason) => "{file}: the file list is damaged: {reason}"
      :old_list(file, listed, saved) =>
        "{file}: the file list is out of date: it ends at batch {listed}, but {saved} was saved"
      :missing_file(file) => "{file}: the file is listed, but it's missing"
    }
  }
}

pub fn Folder.new(path: Path) -> Folder { Folder { path } }

pub fn file_name(number: FileNumber) -> Text { "{number.zero_pad(8)}{data_suffix}" }

fn file_number(name: Str) -> FileNumber? {
  number = try FileNumber.of(try (try name.strip_suffix(data_suffix)).to_int())
  if file_name(number) == name { number } else { none }
}

fn marked_batch(name: Str) -> BatchNumber? {
  number = try BatchNumber.of(try (try name.strip_prefix(marker_prefix)).to_int())
  if marker_name(number) == name { number } else { none }
}

fn marker_name(batch: BatchNumber) -> Text { "{marker_prefix}{batch}" }
fn Folder.list_path(self) -> Path { "{@path}/{list_name}" }
fn Folder.data_path(self, number: FileNumber) -> Path { "{@path}/{file_name(number)}" }

// Returns a data file's path as failures give it.
fn Folder.shown_path(self, number: FileNumber) -> Text { @data_path(number).display() }
pub fn LockedFolder.shown_path(self, number: FileNumber) -> Text { @folder.shown_path(number) }

// Returns the current list, and refuses one that was restored from an old copy.
pub fn Folder.read_list(self) -> Catalog {
  claim if succeeds {
    last Folder.read_marker returned saved and saved <= result.last_batch
  }

  // The marker moves after the list does, so it has to be read first.
  saved = @read_marker()
  list = @read_any_list()
  @check_not_behind(list, saved)
  list
}

fn Folder.check_not_behind(self, list: Catalog, saved: BatchNumber) {
  if list.last_batch < saved {
    fail Trouble.old_list(@list_path().display(), list.last_batch, saved)
  }
}

fn Folder.read_any_list(self) -> Catalog {
  list_file.decode(io.read(@list_path())) catch Flaw(reason) {
    fail Trouble.bad_list(@list_path().display(), reason)
  }
}

// The marker is an empty file whose name has the last batch that was saved. Without it, a list
// that's one batch old would look just like a crash between saving a file and listing it.
fn Folder.read_marker(self) -> BatchNumber {
  names = io.list_names(@path) catch io.Error { reason: :missing, .. } { return 0 }
  names.filter_map(name => marked_batch(name)).max() else 0
}

// Makes the folder if it's missing, and keeps other workers out until the result is dropped.
pub fn Folder.lock(self) -> LockedFolder {
  claim if succeeds {
    last io.Folder.lock(locked, _, false) returned _ and identical(locked, result.opened)
  }

  opened = io.Folder.open_or_create(@path)
  lock = opened.lock(0s) catch io.Error { reason: :busy, .. } {
    fail Trouble.in_use(@path.display())
  }

  LockedFolder { folder: self, opened, lock }
}

// Fails if the path no longer leads to this folder. What was read by that path may then have come
// from another, and what's saved here won't be found.
pub fn LockedFolder.check_in_place(self) {
  claim if succeeds {
    last io.stat(path) returned some(there)
      and path == @folder.path
      and last io.Folder.stat(opened, "") returned some(own)
      and identical(opened, @opened)
      and (there.device, there.inode) == (own.device, own.inode)
  }

  if not (@opened.stat() is some(own) and io.stat(@folder.path)?.is_same_file(own) == true) {
    fail Trouble.replaced(@folder.path.display())
  }
}

// Call this once a list that ends at batch `to` is durable, so that the marker is never ahead of
// it.
pub fn LockedFolder.move_marker(self, from: BatchNumber, to: BatchNumber) {
  // It's durable when this returns, so no power cut takes it back behind an acknowledgment.
  claim if succeeds { io.Folder.sync(_, "") returned _ }
  claim before io.Folder.sync(_, _) {
    io.Folder.rename returned _ or io.Folder.open_to_write returned _
  }

  claim never uses files except [io.Folder.rename, io.Folder.open_to_write, io.Folder.sync]
  claim before io.Folder.rename(_, source, target, _, _) {
    source == marker_name(from) and target == marker_name(to)
  }

  @opened.rename(
    marker_name(from),
    marker_name(to),
    durable: false,
  ) catch io.Error { reason: :missing, .. } {
    _ = @opened.open_to_write(marker_name(to), durable: false)
  }

  // The file is empty, so only its name has to be synced.
  @opened.sync()
}

// Replaces the list in one step. It's durable when this returns.
pub fn LockedFolder.publish(self, list: Catalog) {
  claim if succeeds { io.Folder.save_with(durable: true) returned _ }
  claim before io.Folder.save_with(_, name, _, _, _) {
    last file_details.resolve_inside_text(_, asked, _) returned found
      and asked == list_name
      and found == name
  }

  claim before list_file.encode(encoded) { encoded == list }

  // A search follows a link by the list's name, and an open folder wouldn't.
  name = file_details.resolve_inside_text(@folder.path, list_name, :follow)
  @check_in_place()
  @opened.save_with(name, write => throttle.pace(write, add => add(list_file.encode(list))))
}

// A stranger has the name that a new data file was to have, so it needs another number.
pub data NameTaken {}

// Saves a data file with the bytes that `fill` passes on. It's durable when this returns.
pub fn LockedFolder.save_file<E>(
  self,
  number: FileNumber,
  fill: fn(fn([u8]) fails io.Error | tasks.CancelReason) fails E | io.Error | tasks.CancelReason,
) {
  claim if succeeds {
    SaveBatch.stage returned _ and file_changes.save_many returned _
  }

  // It replaces nothing, even if that takes the name while the file is being written.
  claim before SaveBatch.stage(_, folder, name, options, _) {
    identical(folder, @opened) and name == file_name(number) and options.overwrite is :nothing
  }

  @check_in_place()

  // The save would only find this out once it had written the whole file.
  if @opened.exists(file_name(number)) { fail NameTaken {} }

  options = SaveOptions { mode: 0o666, overwrite: :nothing }
  file_changes.save_many((edit saves) => {
    saves.stage(@opened, file_name(number), options, add => throttle.pace(add, fill))
  }) catch io.Error { reason: :exists, .. } {
    fail NameTaken {}
  }
}

// A data file that can't be removed until this is dropped. Only `try_hold` makes one, and a scan
// reads nothing else.
pub type Held { pub readonly entry: Entry, pub readonly file: io.File }

// Opens a data file and holds it, by a shared lock. Returns none if it's gone.
fn Folder.try_hold(self, entry: Entry) -> Held? {
  claim if succeeds and result is some(held) {
    held.entry == entry and held.file.name == @shown_path(entry.number)
  }

  // The file was still there once it had been locked, and nothing has let go of the lock.
  claim if succeeds and result is some(held) {
    (last io.File.lock(locked, _, true) returned _ and locked.name == held.file.name)
      and (last io.exists(found) returned true and found == @data_path(entry.number))
  }

  claim before io.exists(_) { io.File.lock returned _ }
  claim never uses files except [files.read, io.File.lock]

  path = @data_path(entry.number)
  file = io.open(path) catch io.Error { reason: :missing, .. } { return none }
  file.lock(shared: true)

  // Its checksums wouldn't show that the wrong file was restored under this name.
  if file.size() != entry.bytes { fail Damaged { file: file.name } }

  // It may have been removed between the open and the lock.
  if io.exists(path) { Held { entry, file } } else { none }
}

// Holds a file that's known to be listed.
pub fn LockedFolder.hold(self, entry: Entry) -> Held {
  claim if succeeds { result.entry == entry }

  held = @folder.try_hold(entry)
  @check_in_place()
  held else fail Trouble.missing_file(@shown_path(entry.number))
}

// The files, deletions and boundary of one list. They stay as they are, whatever the worker does
// next.
pub data Snapshot { files: List<Held>, deletions: DeletionIndex, boundary: Time? = none }

// Holds the current files that the view needs for the period.
pub fn Folder.snapshot(self, view: View, period: Period) -> Snapshot {
  // The files, the deletions and the boundary come from the same list.
  claim if succeeds {
    last Folder.read_list returned list
      and result.files.map(file => file.entry) == list.files_for(view, period)
      and result.deletions.all == list.deletions
      and result.boundary == list.boundary
  }

  var held = Map<Entry, Held>(), gone = Set<FileNumber>()
  loop {
    invariant every entry, file in held { file.entry == entry }

    list = @read_list()
    wanted = list.files_for(view, period)

    // A file is removed only after a list without it is published. So if one is gone, there's a
    // newer list, and the files that both lists have needn't be opened again.
    for entry in reverse wanted {
      number = entry.number
      if gone.has(number) { fail Trouble.missing_file(@shown_path(number)) }
      if held.has(entry) { continue }
      if @try_hold(entry) is some(file) { held[entry] = file } else { gone.add(number) }
    }

    if wanted.all(entry => held.has(entry)) {
      files = take_each(held, wanted)
      return Snapshot { files, deletions: DeletionIndex(list.deletions), boundary: list.boundary }
    }
  }
}

fn take_each(take held: Map<Entry, Held>, entries: [Entry]) -> List<Held> {
  proved require every entry, file in held { file.entry == entry }
  claim result.map(file => file.entry) == entries

  var files = List<Held>()
  for entry in entries { files.push(held.swap_remove(entry) else panic("it's held")) }

  files
}

// Whether what has this name is a plain file that ends as a data file does.
fn Folder.has_data_file(self, number: FileNumber) -> Bool {
  claim never uses files except [files.read]

  path = @data_path(number)
  io.stat_no_follow(path)?.kind == :file and ends_as_data_file(io.open(path))
}

// Anything else with such a name is a stranger. A file that can't be read may be either. If the
// list is past its number, it's taken for an old data file, so that the allowance isn't exceeded.
fn Folder.is_stranger(self, number: FileNumber, list: Catalog) -> Bool {
  not (@has_data_file(number) catch io.Error { reason: :denied | :other | :missing, .. } {
    number < list.next_file
  })
}

fn report_stranger(number: FileNumber) {
  Log.line("telemerge: {file_name(number)} isn't a data file, so it's left alone")
}

// A file is `stuck` if the disk can't read its end, or if this user may not remove it or write it.
// Without the right to write, it can't be locked, so a reader may be there.
pub type Removal = gone | held | stuck | stranger

// Removes a file that isn't listed, if that's safe, and names one that will stay.
pub fn LockedFolder.try_remove(self, number: FileNumber) -> Removal {
  claim before LockedFolder.remove_unless_held(_, removed) { removed == number }
  claim if succeeds and result is not :stuck { LockedFolder.remove_unless_held returned result }

  // No file's mode or owner stops the worker.
  claim never fails io.Error { reason: :denied, .. }

  removal = @remove_unless_held(number) catch io.Error { reason: :denied | :read_only, .. } {
    Removal.stuck
  }

  match removal {
    :gone | :held => {}
    :stuck =>
      Log.line("telemerge: {file_name(number)} is no longer needed, but it can't be removed")
    :stranger => report_stranger(number)
  }

  removal
}

// The lock is kept until the file is gone, so a reader can't take hold of it in between.
fn LockedFolder.remove_unless_held(self, number: FileNumber) -> Removal {
  claim before io.Folder.remove(_, removed, _) {
    removed == file_name(number)
      and (last io.File.lock(locked, _, false) returned _
        and locked.name == @opened.name_of(removed))
      and not io.File.unlock called
  }

  // A stranger may have taken the name since the file was listed, so every removal looks first.
  claim before io.Folder.remove(_, removed, _) {
    (last io.Folder.stat(_, found) returned some(stat) and found == removed and stat.kind is :file)
      and (last ends_as_data_file(checked) returned true
        and checked.name == @opened.name_of(removed))
  }

  claim never uses files except [
    files.read,
    io.Folder.open_to_write,
    io.File.lock,
    io.File.unlock,
    io.Folder.remove,
  ]

  claim if succeeds and result is :gone {
    io.Folder.remove returned _
      or io.Folder.stat returned none
      or io.Folder.open_to_write failed io.Error { reason: :missing, .. }
  }

  // A file stops counting toward the space only if it's gone, or it isn't a data file.
  claim if succeeds and result is :stranger {
    ends_as_data_file returned false
      or any io.Folder.stat(_, _) returned some(stat) { stat.kind is not :file }
  }

  claim if succeeds and result is :held { io.File.lock failed io.Error { reason: :busy, .. } }

  name = file_name(number)
  stat = @opened.stat(name) else return :gone
  if stat.kind is not :file { return :stranger }
  file = @opened.open_to_write(
    name,
    create: false,
    durable: false,
  ) catch io.Error { reason: :missing, .. } {
    return :gone
  }

  file.lock(0s) catch io.Error { reason: :busy, .. } { return :held }
  is_data = ends_as_data_file(file) catch io.Error { reason: :other, .. } { return :stuck }
  if not is_data { return :stranger }

  // This is durable, so a power cut can't bring back a file whose space has been given to another.
  @opened.remove(name)
  file.unlock()
  :gone
}

// `unlisted` has each data file that was replaced, or was saved and never published, and the space
// that it still takes. That's 0 unless a reader holds it, or it's one of the `stuck`.
pub data Recovered { list: Catalog, unlisted: Map<FileNumber, Size>, stuck: Set<FileNumber> }

// Picks up after the last worker, however it ended.
pub fn LockedFolder.recover(self) -> Recovered {
  // Nothing is taken for a leftover unless the list has the last batch that was marked as saved.
  claim if succeeds {
    last Folder.read_marker returned saved and saved <= result.list.last_batch
  }

  claim if succeeds {
    every file in result.list.files { not result.unlisted.has(file.number) }
  }

  // A restart changes nothing in the list, and only a folder that has none gets an empty one.
  claim before LockedFolder.publish(_, list) {
    Folder.read_any_list returned list
      or (list == Catalog.empty() and Folder.read_any_list failed io.Error { reason: :missing, .. })
  }

  claim if succeeds { LockedFolder.make_durable(list: result.list) returned _ }
  claim before LockedFolder.move_marker(_, _, to) {
    last LockedFolder.make_durable(_, list) returned _ and list.last_batch == to
  }

  claim before LockedFolder.try_remove(_, number) {
    last LockedFolder.make_durable(_, list) returned _
      and every file in list.files { file.number != number }
  }

  // No stranger is handed on, so none counts toward the space.
  claim if succeeds {
    every number, _ in result.unlisted { Folder.is_stranger(number: number) returned false }
  }

  @check_in_place()
  _ = file_changes.remove_temps(@folder.path)
  var on_disk = Map<FileNumber, Size>()
  for entry in @opened.list() {
    if file_number(entry.name) is some(number) { on_disk[number] = entry.stat.size }
  }

  // A list that's lost, or restored from an old copy, mustn't make good files look like leftovers.
  saved = @folder.read_marker()
  list = @folder.read_any_list() catch io.Error { reason: :missing, .. } {
    empty = Catalog.empty()
    if saved > 0 or on_disk.any((number, _) => not @folder.is_stranger(number, empty)) {
      fail Trouble.no_list(@folder.path.display())
    }

    empty
  }

  @folder.check_not_behind(list, saved)
  for file in list.files {
    if not on_disk.has(file.number) { fail Trouble.missing_file(@shown_path(file.number)) }
  }

  listed = Set.of(list.files.map(file => file.number))
  on_disk.retain((number, _) => not listed.has(number))
  @make_durable(list)

  // These go before any other work, since they may be what filled the disk or the allowance.
  var unlisted = Map<FileNumber, Size>(), stuck = Set<FileNumber>()
  for number, bytes in on_disk {
    if @folder.is_stranger(number, list) {
      report_stranger(number)
      continue
    }

    removal = @try_remove(number)
    if removal is :stranger { continue }
    unlisted[number] = if removal is :gone { 0 } else { bytes }
    if removal is :stuck { stuck.add(number) }
  }

  if saved < list.last_batch { @move_marker(saved, list.last_batch) }
  Recovered { list, unlisted, stuck }
}

// The last worker may have been killed after its list appeared, and before that was durable. Saving
// it again is surest, and gives it a checksum, but a full disk mustn't keep old files from going.
fn LockedFolder.make_durable(self, list: Catalog) {
  claim if succeeds {
    LockedFolder.publish(list: list) returned _
      or (io.Folder.sync(_, list_name) returned _ and io.Folder.sync(_, "") returned _)
  }

  @publish(list) catch e {
    if e is not io.Error { reason: :full, .. } or not @opened.exists(list_name) { fail e }
    @opened.sync(list_name)
    @opened.sync()
  }
}
