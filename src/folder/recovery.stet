// Checks the folder as a worker starts, and clears away what the last one left.
part of folder

// `unlisted` has each data file that was replaced, or was saved and never published, and the space
// that it still takes. That's 0 unless a reader holds it, or it's one of the `stuck`.
pub data Recovered { list: Catalog, unlisted: Map<FileNumber, Size>, stuck: Set<FileNumber> }

// Picks up after the last worker, however it ended.
pub fn LockedFolder.recover(self) -> Recovered {
  // Nothing is taken for a leftover unless the list has the last batch that was marked as saved.
  claim if succeeds {
    last Folder.read_marker returned saved and saved <= result.list.last_batch
  }

  claim if succeeds {
    every file in result.list.files { not result.unlisted.has(file.number) }
  }

  // A restart changes nothing in the list, and only a folder that has none gets an empty one.
  claim before LockedFolder.publish(_, list) {
    Folder.read_any_list returned list
      or (list == Catalog.empty() and Folder.read_any_list failed io.Error { reason: :missing, .. })
  }

  claim if succeeds { LockedFolder.make_durable(list: result.list) returned _ }
  claim before LockedFolder.move_marker(_, _, to) {
    last LockedFolder.make_durable(_, list) returned _ and list.last_batch == to
  }

  claim before LockedFolder.try_remove(_, number) {
    last LockedFolder.make_durable(_, list) returned _
      and every file in list.files { file.number != number }
  }

  // No stranger is handed on, so none counts toward the space.
  claim if succeeds {
    every number, _ in result.unlisted { Folder.is_stranger(number: number) returned false }
  }

  @check_in_place()
  _ = file_changes.remove_temps(@folder.path)
  var on_disk = Map<FileNumber, Size>()
  for entry in @opened.list() {
    if file_number(entry.name) is some(number) { on_disk[number] = entry.stat.size }
  }

  // A list that's lost, or restored from an old copy, mustn't make good files look like leftovers.
  saved = @folder.read_marker()
  list = @folder.read_any_list() catch io.Error { reason: :missing, .. } {
    empty = Catalog.empty()
    if saved > 0 or on_disk.any((number, _) => not @folder.is_stranger(number, empty)) {
      fail Trouble.no_list(@folder.path.display())
    }

    empty
  }

  @folder.check_not_behind(list, saved)
  for file in list.files {
    if not on_disk.has(file.number) { fail Trouble.missing_file(@shown_path(file.number)) }
  }

  listed = Set.of(list.files.map(file => file.number))
  on_disk.retain((number, _) => not listed.has(number))
  @make_durable(list)

  // These go before any other work, since they may be what filled the disk or the allowance.
  var unlisted = Map<FileNumber, Size>(), stuck = Set<FileNumber>()
  for number, bytes in on_disk {
    if @folder.is_stranger(number, list) {
      report_stranger(number)
      continue
    }

    removal = @try_remove(number)
    if removal is :stranger { continue }
    unlisted[number] = if removal is :gone { 0 } else { bytes }
    if removal is :stuck { stuck.add(number) }
  }

  if saved < list.last_batch { @move_marker(saved, list.last_batch) }
  Recovered { list, unlisted, stuck }
}

// The last worker may have been killed after its list appeared, and before that was durable. Saving
// it again is surest, and gives it a checksum, but a full disk mustn't keep old files from going.
fn LockedFolder.make_durable(self, list: Catalog) {
  claim if succeeds {
    LockedFolder.publish(list: list) returned _
      or (io.Folder.sync(_, list_name) returned _ and io.Folder.sync(_, "") returned _)
  }

  @publish(list) catch e {
    if e is not io.Error { reason: :full, .. } or not @opened.exists(list_name) { fail e }
    @opened.sync(list_name)
    @opened.sync()
  }
}

// Whether what has this name is a plain file that ends as a data file does.
fn Folder.has_data_file(self, number: FileNumber) -> Bool {
  claim never uses files except [files.read]

  path = @data_path(number)
  io.stat_no_follow(path)?.kind == :file and ends_as_data_file(io.open(path))
}

// Anything else with such a name is a stranger. A file that can't be read may be either. If the
// list is past its number, it's taken for an old data file, so that the allowance isn't exceeded.
fn Folder.is_stranger(self, number: FileNumber, list: Catalog) -> Bool {
  not (@has_data_file(number) catch io.Error { reason: :denied | :other | :missing, .. } {
    number < list.next_file
  })
}
