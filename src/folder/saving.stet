// Saves the list, its marker and the data files, so that they survive a power cut.
part of folder

// Call this once a list that ends at batch `to` is durable, so that the marker is never ahead of
// it.
pub fn LockedFolder.move_marker(self, from: BatchNumber, to: BatchNumber) {
  // It's durable when this returns, so no power cut takes it back behind an acknowledgment.
  claim if succeeds { io.Folder.sync(_, "") returned _ }
  claim before io.Folder.sync(_, _) {
    io.Folder.rename returned _ or io.Folder.open_to_write returned _
  }

  claim never uses files except [io.Folder.rename, io.Folder.open_to_write, io.Folder.sync]
  claim before io.Folder.rename(_, source, target, _, _) {
    source == marker_name(from) and target == marker_name(to)
  }

  @opened.rename(
    marker_name(from),
    marker_name(to),
    durable: false,
  ) catch io.Error { reason: :missing, .. } {
    _ = @opened.open_to_write(marker_name(to), durable: false)
  }

  // The file is empty, so only its name has to be synced.
  @opened.sync()
}

// Replaces the list in one step. It's durable when this returns.
pub fn LockedFolder.publish(self, list: Catalog) {
  claim if succeeds { io.Folder.save_with(durable: true) returned _ }
  claim before io.Folder.save_with(_, name, _, _, _) {
    last file_details.resolve_inside_text(_, asked, _) returned found
      and asked == list_name
      and found == name
  }

  claim before list_file.encode(encoded) { encoded == list }

  // A search follows a link by the list's name, and an open folder wouldn't.
  name = file_details.resolve_inside_text(@folder.path, list_name, :follow)
  @check_in_place()
  @opened.save_with(name, write => throttle.pace(write, add => add(list_file.encode(list))))
}

// A stranger has the name that a new data file was to have, so it needs another number.
pub data NameTaken {}

// Saves a data file with the bytes that `fill` passes on. It's durable when this returns.
pub fn LockedFolder.save_file<E>(
  self,
  number: FileNumber,
  fill: fn(fn([u8]) fails io.Error | tasks.CancelReason) fails E | io.Error | tasks.CancelReason,
) {
  claim if succeeds {
    SaveBatch.stage returned _ and file_changes.save_many returned _
  }

  // It replaces nothing, even if that takes the name while the file is being written.
  claim before SaveBatch.stage(_, folder, name, options, _) {
    identical(folder, @opened) and name == file_name(number) and options.overwrite is :nothing
  }

  @check_in_place()

  // The save would only find this out once it had written the whole file.
  if @opened.exists(file_name(number)) { fail NameTaken {} }

  options = SaveOptions { mode: 0o666, overwrite: :nothing }
  file_changes.save_many((edit saves) => {
    saves.stage(@opened, file_name(number), options, add => throttle.pace(add, fill))
  }) catch io.Error { reason: :exists, .. } {
    fail NameTaken {}
  }
}
