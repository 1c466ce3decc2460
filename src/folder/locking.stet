// Keeps other workers out of the folder, and this one out of any folder that replaces it.
part of folder

// The folder that a worker started on. Its path may come to lead to another, so every change goes
// through `opened`, and can't reach that one.
pub type LockedFolder { folder: Folder, opened: io.Folder, lock: io.Lock }

// Makes the folder if it's missing, and keeps other workers out until the result is dropped.
pub fn Folder.lock(self) -> LockedFolder {
  claim if succeeds {
    last io.Folder.lock(locked, _, false) returned _ and identical(locked, result.opened)
  }

  opened = io.Folder.open_or_create(@path)
  lock = opened.lock(0s) catch io.Error { reason: :busy, .. } {
    fail Trouble.in_use(@path.display())
  }

  LockedFolder { folder: self, opened, lock }
}

// Fails if the path no longer leads to this folder. What was read by that path may then have come
// from another, and what's saved here won't be found.
pub fn LockedFolder.check_in_place(self) {
  claim if succeeds {
    last io.stat(path) returned some(there)
      and path == @folder.path
      and last io.Folder.stat(opened, "") returned some(own)
      and identical(opened, @opened)
      and (there.device, there.inode) == (own.device, own.inode)
  }

  if not (@opened.stat() is some(own) and io.stat(@folder.path)?.is_same_file(own) == true) {
    fail Trouble.replaced(@folder.path.display())
  }
}

pub fn LockedFolder.shown_path(self, number: FileNumber) -> Text { @folder.shown_path(number) }

// Holds a file that's known to be listed.
pub fn LockedFolder.hold(self, entry: Entry) -> Held {
  claim if succeeds { result.entry == entry }

  held = @folder.try_hold(entry)
  @check_in_place()
  held else fail Trouble.missing_file(@shown_path(entry.number))
}
