// The one way to change the file list. Saves and merges take turns here, so that each list builds
// on the one before it.
import semaphore
import ./catalog { Change }
import ./folder { Folder }
import ./ledger { Ledger }

pub shared port PublishingTurn = semaphore.Semaphore

// If this fails, the disk may have either list, so the worker has to stop and read it again.
pub fn publish(folder: Folder, change: Change) {
  semaphore.with_permit(PublishingTurn, () => {
    folder.publish(Ledger.current_list().after(change))
    Ledger.record(change)
  })
}
