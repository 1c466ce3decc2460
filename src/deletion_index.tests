import ./readings { Level, Selection }

type Tick = Int where 0 <= it <= 15
type Sensor = az | el
data Line { sensor: Sensor?, first: Tick, length: Tick, batch: Tick, kind: Kind, level: Tick }

fn Line.deletion(self) -> Deletion {
  Deletion {
    sensor: @sensor.map(sensor => copy sensor.name),
    period: Period { first: @first, last: @first + @length / 4 },
    batch: @batch,
    selection: match @kind {
      :plain => none
      :above => Selection.above(Level(F64(@level)))
      :below => Selection.below(Level(F64(@level)))
      :at => Selection.at([@first, @first + @level])
    },
  }
}

test "a tree of many levels answers as a look at each deletion would" (
  lines: [Line; 40],
  asked: Line,
) {
  deletions = lines.map(line => line.deletion())
  (tree, other) = (Tree.new(deletions), asked.deletion())
  for question in [
    Question.takes("az", asked.first, F64(asked.level).bits(), asked.batch),
    :takes_all("az", asked.first, asked.batch),
    :near("az", other.period),
  ] {
    expect tree.has(question) == deletions.any(each => answers(each, question))
  }

  expect DeletionIndex(deletions).covers(other) == deletions.any(each => each.covers(other))
}
