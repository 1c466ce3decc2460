// Removes the files that are no longer listed, as soon as no reader holds them.
import tasks
import ./folder { LockedFolder }
import ./ledger { Ledger, changed }

// Nothing tells the worker when a reader lets go, so it tries again this often.
const retry_interval = 1s

// Runs until the worker is finished. A file that's stuck, or still held then, is left for the next
// worker.
pub fn run(folder: LockedFolder) {
  // Only a retired file is removed, and its space is given back only once it's gone, or a stranger
  // has its name.
  claim before LockedFolder.try_remove(_, number) {
    last Ledger.retired_files returned numbers and numbers.has(number)
  }

  claim before Ledger.note_removed(number) {
    last LockedFolder.try_remove(_, removed) returned :gone | :stranger and removed == number
  }

  while not tasks.is_canceled() {
    _ = changed.wait_until(retry_interval, () => Ledger.has_unswept() or Ledger.check_finished())
    for number in Ledger.retired_files() {
      folder.check_in_place()
      match folder.try_remove(number) {
        :gone | :stranger => Ledger.note_removed(number)
        :held => Ledger.note_kept(number, :held)
        :stuck => Ledger.note_kept(number, :stuck)
      }
    }

    if Ledger.check_finished() { return }
  }
}
