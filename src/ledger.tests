import ./periods { Period }

test "no merge begins once the worker has finished, even if a reader then makes room for one" {
  period = Period { first: 0, last: 9 }
  file = Entry { number: 2, bytes: 100, readings: 2, period, clean_through: 1 }
  list = Catalog.empty()
    .after(:saved(1, file, [], none))
    .after(:saved(2, none, [Deletion { sensor: "az", period, batch: 2 }], none))
  var state = State.new(Planner.new(50), 4, 250, list, Map.of_pairs([(1, 100)]), Set())
  state.note_kept(1, :held)
  state.end_input()

  has_finished = each(false, true)
  if has_finished { expect state.check_finished() }
  state.note_removed(1)
  expect (state.start_merge(:general) is none) == has_finished
}

test "a job's neighbor isn't removed until the job has ended" {
  period = Period { first: 0, last: 9 }
  file = Entry { number: 1, bytes: 100, readings: 2, period, clean_through: 1 }
  list = Catalog.empty()
    .after(:saved(1, file, [], none))
    .after(:saved(2, Entry { ..file, number: 2 }, [], 3_600_000_000))
  var state = State.new(Planner.new(1000), 4, 5000, list, Map(), Set())
  merge = state.start_merge(:general) else panic("a file is due")
  expect merge.plan is :condense(job) and job.neighbors == [list.files[1]]

  state.record(:merged([2], none))
  expect state.retired_files() == [] and not state.has_unswept()
  state.abandon(merge, :name_taken)
  expect state.retired_files() == [2] and state.has_unswept() and state.space.for_merging == 0
}

test "a save doesn't count on the room that a file is growing into" {
  file = Entry {
    number: 1,
    bytes: 100,
    readings: 2,
    period: Period { first: 0, last: 9 },
    clean_through: 1,
  }

  list = Catalog.empty().after(:saved(1, file, [], 3_600_000_000))
  var state = State.new(Planner.new(400), 4, 600, list, Map(), Set())
  first_try = state.start_merge(:general) else panic("a file is due")
  state.abandon(first_try, :too_large(Need { bytes: 130, frees: 0 }))
  expect state.start_merge(:general)?.plan is some(:condense(job)) and job.max_bytes == 130

  // Once the file has grown, 70 more bytes leave just the 400 that merging needs.
  expect state.start_save(71) is :not_yet and state.start_save(70) is :admitted(_)
}

test "a file with nothing to free is checked again only if one that overlaps it has changed" {
  period = Period { first: 0, last: 9 }
  file = Entry { number: 1, bytes: 100, readings: 2, period, clean_through: 1 }
  other = Entry { ..file, number: 2, bytes: 500, clean_through: 2 }
  list = Catalog.empty().after(:saved(1, file, [], none)).after(:saved(2, other, [], none))
  var state = State.new(Planner.new(1), 4, 700, list, Map(), Set())
  expect state.start_merge(:general) is none and state.start_save(100) is :not_yet
  merge = state.start_merge(:general) else panic("the batch has asked for room")
  expect merge.plan == :reclaim(Reclaim { file, correctors: [other] })

  // The other file may have gone before it was read.
  is_merged_away = each(false, true)
  if is_merged_away {
    state.record(:merged([2], none))
    state.note_removed(2)
  }

  state.abandon(merge, :nothing_to_free)
  expect state.reclaimer.choose(list, Set(), 100)?.file == if is_merged_away { file } else { none }
  expect state.start_save(1000) is :no_room
}
