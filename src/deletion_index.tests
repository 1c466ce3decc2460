import ./readings { Level, Selection }

type Tick = Int where 0 <= it <= 15
type Sensor = az | el
data Line { sensor: Sensor?, first: Tick, length: Tick, batch: Tick, shape: Shape, level: Tick }

fn Line.deletion(self) -> Deletion {
  Deletion {
    sensor: @sensor.map(sensor => copy sensor.name),
    period: Period { first: @first, last: @first + @length / 4 },
    batch: @batch,
    selection: match @shape {
      :plain => none
      :above => Selection.above(Level(F64(@level)))
      :below => Selection.below(Level(F64(@level)))
      :at => Selection.at([@first, @first + @level])
    },
  }
}

test "a tree of many levels answers as a look at each deletion would" (
  lines: [Line; 40],
  asked: Line,
) {
  deletions = lines.map(line => line.deletion())
  members = List.filled_by(40, i => Member { deletion: deletions[i], position: Size(i) })
  (tree, other) = (Tree.new(members), asked.deletion())
  sent = each(Sent.in_batch(asked.batch), :below_deletions(asked.batch * 3))
  for question in [
    Question.takes(asked.first, F64(asked.level).bits(), sent),
    :reaches(asked.first, sent),
    :overlaps(other.period),
  ] {
    expect tree.has(question) == members.any(each => each.answers(question))
  }

  expect DeletionIndex(deletions).covers(other) == deletions.any(each => each.covers(other))
}

test "a reading is hidden or blanked just as the deletions would, one by one" (
  lines: [Line; 40],
  asked: Line,
) {
  deletions = lines.map(line => line.deletion())
  reading = Reading { time: asked.first, batch: asked.batch, value: F64(asked.level).bits() }
  left: Reading? = if deletions.any(each => each.hides("az", reading)) {
    none
  } else if deletions.any(each => each.blanks("az", reading)) {
    reading.blank()
  } else {
    reading
  }

  index = DeletionIndex(deletions)
  expect index.near("az", asked.deletion().period).leaves(reading, :in_batch(asked.batch)) == left
}
