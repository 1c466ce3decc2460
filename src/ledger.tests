import ./periods { Period }

test "no merge begins once the worker has finished, even if a reader then makes room for one" {
  period = Period { first: 0, last: 9 }
  file = Entry { number: 2, bytes: 100, readings: 2, period, clean_through: 1 }
  list = Catalog.empty()
    .after(:saved(1, file, [], none))
    .after(:saved(2, none, [Deletion { sensor: "az", period, batch: 2 }], none))
  var state = State.new(Planner.new(50), 4, 250, list, Map.of_pairs([(1, 100)]), Set())
  state.note_kept(1, :held)
  state.end_input()

  has_finished = each(false, true)
  if has_finished { expect state.check_finished() }
  state.note_removed(1)
  expect (state.start_merge(:general) is none) == has_finished
}
