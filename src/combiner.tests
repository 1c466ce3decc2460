import ./readings { Level, without_blanks }

// With only a few times, blocks and deletions often meet.
type Tick = Int where 0 <= it <= 7
type Step = save(List<Tick>) | delete(Tick, Tick) | delete_above(Tick, Tick, Tick)

test "overlapping blocks give what their batches did, one after another" (steps: List<Step>) {
  var blocks = List<List<Reading>>(), deletions = List<Deletion>(), model = Map<Int, Reading>()
  for batch, step in steps {
    match step {
      :save(ticks) => {
        block = Set.of(ticks)
          .keys()
          .sorted()
          .map(time => Reading { time, batch, value: F64((batch * 5 + time) % 8).bits() })
        for reading in block { model[reading.time] = reading }
        if not block.is_empty() { blocks.push(block) }
      }
      :delete(a, b) => {
        period = Period { first: min(a, b), last: max(a, b) }
        deletions.push(Deletion { sensor: "az", period, batch })
        model.retain((time, _) => time < min(a, b) or time > max(a, b))
      }
      :delete_above(a, b, level) => {
        period = Period { first: min(a, b), last: max(a, b) }
        deletions.push(Deletion {
          sensor: "az",
          period,
          batch,
          selection: :above(Level(F64(level))),
        })

        model.retain(
          (time, reading) => time < min(a, b)
            or time > max(a, b)
            or F64.from_bits(reading.value) <= F64(level)
        )
      }
    }
  }

  var combiner = Combiner.new("az", DeletionIndex(deletions)), found = List<Reading>()
  for block in blocks.sorted_by(block => block[0].time) {
    found += combiner.add(block[0].time, block)
  }

  expect without_blanks(found + combiner.finish())
    == model.values().sorted_by(reading => reading.time)
}

test "a reading is let go as soon as no later block can replace it" {
  block = [1, 2, 3].map(time => Reading { time, batch: 1, value: 0 })
  var combiner = Combiner.new("az", DeletionIndex([]))
  expect combiner.add(1, block) == []
  expect combiner.add(3, [Reading { time: 3, batch: 2, value: 0 }]) == block[..2]
}
