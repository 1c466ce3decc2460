import system { FakeDisk }
import ./readings { Reading }
import ./throttle { Limit, Throttle }

with Fs, Disk, FileInfo, FileControl = FakeDisk.new()

test "an input that the disk can't read is set aside, and no output is left" {
  var encoder = Encoder.new(), contents = List<u8>()
  encoder.add("az", [Reading { time: 1, batch: 1, value: 0 }], edit contents)
  Summary { bytes, readings, period, .. } =
    encoder.finish(edit contents) else panic("it has a reading")
  io.make_folders("d")
  io.save("d/00000001.readings", contents)
  input = Entry { number: 1, bytes, readings, period, clean_through: 1 }
  merge = Merge { inputs: [input], overlapping: [], output: 2, deletions: [], clean_through: 1 }

  Disk.read_at.answer_next(:failed(:other))
  with Throttle = Limit.new(none, Clock.monotonic()) {
    expect write_output(Folder("d"), merge) fails Unreadable { number: 1 }
    expect io.list_names("d") == ["00000001.readings"]
    expect write_output(Folder("d"), merge) == Entry { ..input, number: 2 }
  }
}
