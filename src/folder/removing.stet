// Removes an old data file, unless a reader holds it or a stranger has its name.
part of folder

fn report_stranger(number: FileNumber) {
  Log.line("telemerge: {file_name(number)} isn't a data file, so it's left alone")
}

// A file is `stuck` if the disk can't read its end, or if this user may not remove it or write it.
// Without the right to write, it can't be locked, so a reader may be there.
pub type Removal = gone | held | stuck | stranger

// Removes a file that isn't listed, if that's safe, and names one that will stay.
pub fn LockedFolder.try_remove(self, number: FileNumber) -> Removal {
  claim before LockedFolder.remove_unless_held(_, removed) { removed == number }
  claim if succeeds and result is not :stuck { LockedFolder.remove_unless_held returned result }

  // No file's mode or owner stops the worker.
  claim never fails io.Error { reason: :denied, .. }

  removal = @remove_unless_held(number) catch io.Error { reason: :denied | :read_only, .. } {
    Removal.stuck
  }

  match removal {
    :gone | :held => {}
    :stuck =>
      Log.line("telemerge: {file_name(number)} is no longer needed, but it can't be removed")
    :stranger => report_stranger(number)
  }

  removal
}

// The lock is kept until the file is gone, so a reader can't take hold of it in between.
fn LockedFolder.remove_unless_held(self, number: FileNumber) -> Removal {
  claim before io.Folder.remove(_, removed, _) {
    removed == file_name(number)
      and (last io.File.lock(locked, _, false) returned _
        and locked.name == @opened.name_of(removed))
      and not io.File.unlock called
  }

  // A stranger may have taken the name since the file was listed, so every removal looks first.
  claim before io.Folder.remove(_, removed, _) {
    (last io.Folder.stat(_, found) returned some(stat) and found == removed and stat.kind is :file)
      and (last ends_as_data_file(checked) returned true
        and checked.name == @opened.name_of(removed))
  }

  claim never uses files except [
    files.read,
    io.Folder.open_to_write,
    io.File.lock,
    io.File.unlock,
    io.Folder.remove,
  ]

  claim if succeeds and result is :gone {
    io.Folder.remove returned _
      or io.Folder.stat returned none
      or io.Folder.open_to_write failed io.Error { reason: :missing, .. }
  }

  // A file stops counting toward the space only if it's gone, or it isn't a data file.
  claim if succeeds and result is :stranger {
    ends_as_data_file returned false
      or any io.Folder.stat(_, _) returned some(stat) { stat.kind is not :file }
  }

  claim if succeeds and result is :held { io.File.lock failed io.Error { reason: :busy, .. } }

  name = file_name(number)
  stat = @opened.stat(name) else return :gone
  if stat.kind is not :file { return :stranger }
  file = @opened.open_to_write(
    name,
    create: false,
    durable: false,
  ) catch io.Error { reason: :missing, .. } {
    return :gone
  }

  file.lock(0s) catch io.Error { reason: :busy, .. } { return :held }
  is_data = ends_as_data_file(file) catch io.Error { reason: :other, .. } { return :stuck }
  if not is_data { return :stranger }

  // This is durable, so a power cut can't bring back a file whose space has been given to another.
  @opened.remove(name)
  file.unlock()
  :gone
}
