// The one way to change the file list. Saves and merges take turns here, so that each list builds
// on the one before it.
import semaphore
import ./catalog { Change }
import ./folder { LockedFolder }
import ./ledger { Ledger }

pub shared port PublishingTurn = semaphore.Semaphore

// If this fails, the disk may have either list, so the worker has to stop and read it again.
pub fn publish(folder: LockedFolder, change: Change) {
  claim if succeeds {
    any LockedFolder.publish(_, list) returned _ {
      if change is :saved(batch, file, _, _) {
        list.last_batch == batch and (if file is some(entry) { list.files.has(entry) })
      }
    }
  }

  // The disk and the ledger both get the current list with just this change.
  claim before LockedFolder.publish(_, list) {
    last Ledger.current_list returned current and list == current.after(change)
  }

  claim before Ledger.record(recorded) { recorded == change }

  // Replaced files are only handed to the sweeper once a list without them is durable.
  claim before Ledger.record(_) {
    last LockedFolder.publish(_, list) returned _
      and (if change is :merged(inputs, output) {
        every file in list.files { output == file or not inputs.has(file.number) }
      })
  }

  semaphore.with_permit(PublishingTurn, () => {
    folder.publish(Ledger.current_list().after(change))
    Ledger.record(change)
  })
}
