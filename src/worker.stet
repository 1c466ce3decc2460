// Runs intake and merging side by side. If any task fails, they all stop.
//
// There's no shutdown to get right: the folder is in order at every moment, so a signal may simply
// end the process.
import semaphore
import tasks
import ./folder { Folder }
import ./intake
import ./ledger { Ledger, State }
import ./merging
import ./planner { Planner }
import ./publishing { PublishingTurn }

pub data Settings { max_file_bytes: Size }

// Returns whether every batch was saved.
pub fn run(folder: Folder, settings: Settings) -> Bool {
  _lock = folder.lock()
  state = State.new(Planner.new(settings.max_file_bytes), folder.recover())
  with Ledger = state, PublishingTurn = semaphore.Semaphore.new(1) {
    (saved_all, _, _) = tasks.all(
      () => intake.run(folder),
      () => merging.run_lane(folder, :quick),
      () => merging.run_lane(folder, :general),
    )

    saved_all
  }
}
