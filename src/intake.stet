// Reads batches from standard input, saves each as a sorted file, and answers on standard output.
import io
import tasks
import ./batches { Arrival, Batch, Parser }
import ./catalog { Entry, FileNumber, condensed_notice }
import ./folder { LockedFolder, NameTaken }
import ./ledger { Admission, Ledger, changed }
import ./publishing { publish }
import ./readings { BatchNumber }
import ./sorted_file { Description, Encoder, spans }

const reminder_interval = 1m

// Runs until the input ends, and returns whether every batch was saved.
pub fn run(folder: LockedFolder) -> Bool {
  var parser = Parser.new(), saved_all = true, boundary = Ledger.current_list().boundary
  announce(Ledger.current_list().last_batch)
  io.each_stdin_line(line => {
    if parser.add_line(line, boundary) is some(arrival) {
      if not answer(folder, arrival) { saved_all = false }
      boundary = Ledger.current_list().boundary
    }
  })

  if parser.finish() is some(arrival) and not answer(folder, arrival) { saved_all = false }
  Ledger.end_input()
  saved_all
}

// Returns whether the batch was saved.
fn answer(folder: LockedFolder, arrival: Arrival) -> Bool {
  claim before acknowledge(number) {
    any publish(_, change) returned _ { change is :saved(saved, _, _, _) and saved == number }
  }

  // The marker is never ahead of the list, or behind an acknowledgment.
  claim before LockedFolder.move_marker(_, _, number) {
    any publish(_, change) returned _ { change is :saved(saved, _, _, _) and saved == number }
  }

  claim before acknowledge(number) { LockedFolder.move_marker(to: number) returned _ }

  // Once the batch was saved, the folder's path still led to it.
  claim before acknowledge(_) {
    after LockedFolder.move_marker(_, _, _) returned _ { LockedFolder.check_in_place returned _ }
  }

  // The sender is told the truth either way, about the batch that it sent.
  claim before save(_, batch) { arrival is :whole(sent) and identical(sent, batch) }
  claim before refuse(_, _) { not publish called }
  claim if succeeds {
    result == (acknowledge returned _) and result != (refuse returned _)
  }

  // A whole batch with a new number is only refused for lack of room.
  claim before refuse(_, _) {
    if arrival is :whole(batch) {
      (any Ledger.current_list returned list { batch.number <= list.last_batch })
        or Ledger.start_save returned :no_room
    }
  }

  folder.check_in_place()
  list = Ledger.current_list()
  match arrival {
    :malformed(number, mistake) => {
      refuse(number, "line {mistake.line_number}: {mistake.problem.message}")
      false
    }
    :whole(Batch { number, .. }) | :too_early(number, _) if not list.accepts(number) => {
      refuse(number, "the number has to be above {list.last_batch}, which is already saved")
      false
    }
    :too_early(number, boundary) => {
      refuse(number, condensed_notice(boundary))
      false
    }
    :whole(batch) => {
      save(folder, batch) catch NoRoom(_) {
        refuse(batch.number, "there's no room within --space")
        return false
      }

      folder.move_marker(list.last_batch, batch.number)
      folder.check_in_place()
      acknowledge(batch.number)
      true
    }
  }
}

data NoRoom {}

// A batch with no readings has no file, so it's never held back or short of room.
fn save(folder: LockedFolder, batch: Batch) {
  // Nothing is written until the ledger has let it in.
  claim before LockedFolder.save_file(_, number, _) { Ledger.start_save returned :admitted(number) }

  // A file is never listed before it's durable.
  claim before publish(_, change) {
    if change is :saved(_, some(entry), _, _) {
      any LockedFolder.save_file(_, number, _) returned _ { number == entry.number }
    }
  }

  // The file is listed with a period that has all of its readings, and as clean through this batch.
  claim before publish(_, change) {
    change is :saved(number, file, deletions, boundary)
      and number == batch.number
      and deletions == batch.deletions
      and boundary == batch.boundary
      and (if file is some(entry) { entry.clean_through == batch.number })
      and every series in batch.series {
        every reading in series.readings { file is some(entry) and entry.period.has(reading.time) }
      }
  }

  (contents, description) = encode(batch)
  var entry: Entry? = none
  if description is some(Description { bytes, readings, period, .. }) {
    number = save_contents(folder, contents, bytes)
    entry = Entry { number, bytes, readings, period, clean_through: batch.number }
  }

  publish(folder, :saved(batch.number, entry, batch.deletions, batch.boundary))
}

// Saves a batch's file under the first number whose name is free, and returns that.
fn save_contents(folder: LockedFolder, contents: [u8], bytes: Size) -> FileNumber {
  claim before Ledger.cancel_save { LockedFolder.save_file failed _ }

  loop {
    number = wait_for_admission(bytes)
    folder.save_file(number, add => add(contents)) catch NameTaken(_) {
      Ledger.cancel_save()
      continue
    }

    return number
  }
}

// No input is read meanwhile, so the sender is held back too.
fn wait_for_admission(bytes: Size) -> FileNumber {
  if Ledger.intake_pace() is :pause(milliseconds) {
    _ = changed.wait_until(milliseconds * 1ms, () => Ledger.intake_pace() is :full_speed)
  }

  var admission = Admission.not_yet
  loop {
    _ = changed.wait_until(reminder_interval, () => {
      admission = Ledger.start_save(bytes)
      admission is not :not_yet
    })

    if tasks.cancel_reason() is some(reason) { fail reason }
    match admission {
      :admitted(number) => return number
      :no_room => fail NoRoom {}
      :not_yet => Log.line("telemerge: intake is waiting for merges, or for readers of old files")
    }
  }
}

fn encode(batch: Batch) -> (List<u8>, Description?) {
  claim every series in batch.series { spans(result.1, series.readings) }

  var encoder = Encoder.new(), contents = List<u8>()
  for done, series in batch.series {
    invariant every i in 0..done {
      every reading in batch.series[i].readings { encoder.given.has(reading) }
    }

    encoder.add(series.sensor, series.readings, edit contents)
  }

  description = encoder.finish(edit contents)
  (contents, description)
}

fn announce(last_batch: BatchNumber) {
  claim if succeeds { io.printed() == "ready {last_batch}\n".bytes }

  io.write_stdout("ready {last_batch}\n")
}

fn acknowledge(number: BatchNumber) {
  claim if succeeds { io.printed() == "saved {number}\n".bytes }

  io.write_stdout("saved {number}\n")
}

fn refuse(number: BatchNumber?, reason: Str) {
  claim if succeeds { io.printed() is some(line) and line.starts_with("refused ") }

  name = if number is some(known) { "{known}" } else { "?" }
  io.write_stdout("refused {name} {reason}\n")
}
