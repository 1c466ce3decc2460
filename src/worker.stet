// Runs intake, merging and sweeping side by side. If any task fails, they all stop.
//
// There's no shutdown to get right: the folder is in order at every moment, so a signal may simply
// end the process.
import semaphore
import tasks
import ./easing { BacklogLimit }
import ./folder { Folder, LockedFolder, Recovered }
import ./intake
import ./ledger { Ledger, State }
import ./merging
import ./planner { Planner }
import ./publishing { PublishingTurn }
import ./sweeping
import ./throttle { BytesPerSecond, RateLimit, Throttle }

pub data Settings {
  max_file_bytes: Size,
  allowance: Size,
  rate: BytesPerSecond?,
  backlog_limit: BacklogLimit,
}

// Returns whether every batch was saved, and every file that a merge needed could be read.
pub fn run(folder: Folder, settings: Settings) -> Bool {
  // Each of these claims what it prints, so only `acknowledge` can say that a batch was saved.
  claim never uses Stdout except [intake.announce, intake.acknowledge, intake.refuse]

  // Nothing is read or changed until other workers are kept out.
  claim before run_tasks(_, _) { Folder.lock returned _ }
  claim Folder.lock.calls.size <= 1

  // The limits that are kept are those that were set.
  claim before RateLimit.new(rate, _) { rate == settings.rate }
  claim before State.new(_, backlog_limit, allowance, _, _, _) {
    backlog_limit == settings.backlog_limit and allowance == settings.allowance
  }

  locked = folder.lock()
  with Throttle = RateLimit.new(settings.rate, Clock.monotonic()) {
    run_tasks(locked, settings) catch e {
      // A folder that's replaced can cause all sorts of failures, so it's named in their place.
      locked.check_in_place()
      fail e
    }
  }
}

fn run_tasks(folder: LockedFolder, settings: Settings) -> Bool {
  Recovered { list, unlisted, stuck } = folder.recover()

  // Room for one file is kept free for merging, so that mustn't be most of the allowance.
  planner = Planner.new(min(settings.max_file_bytes, settings.allowance / 4))
  state = State.new(planner, settings.backlog_limit, settings.allowance, list, unlisted, stuck)
  with Ledger = state, PublishingTurn = semaphore.Semaphore.new(1) {
    (saved_all, _, _, _, _) = tasks.all(
      () => intake.run(folder),
      () => merging.run_lane(folder, :quick),
      () => merging.run_lane(folder, :general),
      () => merging.drop_emptied_files(folder),
      () => sweeping.run(folder),
    )

    saved_all and not Ledger.has_unreadable()
  }
}
