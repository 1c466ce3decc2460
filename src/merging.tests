import system { FakeDisk }
import ./folder { Folder }
import ./readings { Reading }
import ./throttle { RateLimit, Throttle }

with Fs, Disk, FileInfo, FileControl = FakeDisk.new()

test "an input that the disk can't read is set aside, and no output is left" {
  var encoder = Encoder.new(), contents = List<u8>()
  encoder.add("az", [Reading { time: 1, batch: 1, value: 0 }], edit contents)
  Description { bytes, readings, period, .. } =
    encoder.finish(edit contents) else panic("it has a reading")
  folder = Folder("d").lock()
  io.save("d/00000001.readings", contents)
  input = Entry { number: 1, bytes, readings, period, clean_through: 1 }
  merge = Merge {
    plan: :ordinary([input]),
    overlapping: [],
    output: 2,
    deletions: [],
    clean_through: 1,
  }

  Disk.read_at.answer_next(:failed(:other))
  with Throttle = RateLimit.new(none, Clock.monotonic()) {
    expect write_output(folder, merge) fails Unreadable { number: 1 }
    expect io.list_names("d") == ["00000001.readings"]
    expect write_output(folder, merge) == Entry { ..input, number: 2 }
  }
}

test "a blank is kept if a file that may have had its time is gone, as when it's merged away" {
  var encoder = Encoder.new(), contents = List<u8>()
  encoder.add("az", [1, 5].map(time => Reading { time, batch: 2, value: 0 }.blank()), edit contents)
  Description { bytes, readings, period, blanks, .. } =
    encoder.finish(edit contents) else panic("it has blanks")
  folder = Folder("d").lock()
  io.save("d/00000002.readings", contents)
  input = Entry { number: 2, bytes, readings, period, clean_through: 2, blanks }
  gone = Entry { ..input, number: 1, period: Period { first: 0, last: 1 } }
  merge = Merge {
    plan: :ordinary([input]),
    overlapping: [gone],
    output: 3,
    deletions: [],
    clean_through: 2,
  }

  with Throttle = RateLimit.new(none, Clock.monotonic()) {
    output = write_output(folder, merge) else panic("a blank is left")
    expect output.blanks == 1 and output.period == Period { first: 1, last: 1 }
    expect write_output(folder, Merge { ..merge, overlapping: [], output: 4 }) is none
  }
}
