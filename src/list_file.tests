import ./catalog { Entry }
import ./periods { Period }
import ./readings { Deletion, Level }

const members = `"last_batch":3,"next_file":2,`
  + `"files":[{"number":1,"bytes":100,"readings":2,"period":{"first":10,"last":19},"clean_through":1}],`
  + `"deletions":[{"sensor":"az","period":{"first":5,"last":15},"batch":3}]}`

fn sample() -> Catalog {
  period = Period { first: 10, last: 19 }
  Catalog {
    last_batch: 3,
    next_file: 2,
    files: [Entry { number: 1, bytes: 100, readings: 2, period, clean_through: 1 }],
    deletions: [Deletion { sensor: "az", period: Period { first: 5, last: 15 }, batch: 3 }],
  }
}

test "a list reads back, unless it contradicts itself" (list: Catalog) {
  numbers = list.files.map(file => file.number)
  batches = list.files.map(file => file.clean_through) + list.deletions.map(each => each.batch)
  if numbers.any(number => numbers.count(other => other == number) > 1) {
    expect decode(encode(list)) fails :listed_twice
  } else if batches.any(batch => batch > list.last_batch) {
    expect decode(encode(list)) fails :unsaved_batch
  } else {
    expect decode(encode(list)) == list
  }
}

test "a list is saved as JSON with a checksum, and is read with or without one" {
  expect encode(sample()) == `{"checksum":"4ee2f487",` + members + "\n"
  expect decode("\{" + members) == sample()
}

test "a limit is saved as a number, and reads back to the last bit" {
  (value, text) =
    each((900.0, "900"), (-40.5, "-40.5"), (0.1, "0.1"), (5e-324, "5e-324"), (-0.0, "-0.0"))
  var list = sample()
  list.deletions[0].selection = :below(Level(value))
  expect encode(list).contains(`"batch":3,"limit":{"below":` + text + "}}")
  expect decode(encode(list)) == list
}

test "a change to any bit is noticed, and so is a list that's cut short" {
  whole = encode(sample()).into_bytes()
  for at in 0..whole.size {
    expect decode(whole[..at]) fails Flaw
    for bit in 0..8 {
      var changed = copy whole
      changed[at] ^= u8(1 << bit)
      expect decode(changed) fails Flaw
    }
  }
}

test "a deletion's times are saved as numbers, and are refused if they're out of order" {
  var list = sample()
  list.deletions[0].selection = :at([5, 9, 15])
  expect encode(list).contains(`"batch":3,"limit":{"at":[5,9,15]}}`)
    and decode(encode(list)) == list
  expect decode(
    "\{" + members.replace(`"batch":3}]`, `"batch":3,"limit":{"at":[9,5]}}]`)
  ) fails :bad_json(_)
}
