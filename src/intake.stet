// Reads batches from standard input, saves each as a sorted file, and answers on standard output.
import io
import ./batches { Arrival, Batch, Parser }
import ./catalog { Catalog, Entry }
import ./folder { Folder }
import ./readings { BatchNumber }
import ./sorted_file { Encoder, Summary }

// Runs until the input ends, and returns whether every batch was saved.
pub fn run(folder: Folder) -> Bool {
  _lock = folder.lock()
  var list = folder.recover(), parser = Parser.new(), saved_all = true
  io.write_stdout("ready {list.last_batch}\n")
  io.each_stdin_line(line => {
    if parser.add_line(line) is some(arrival) and not answer(folder, edit list, arrival) {
      saved_all = false
    }
  })

  if parser.finish() is some(arrival) and not answer(folder, edit list, arrival) {
    saved_all = false
  }

  saved_all
}

// Returns whether the batch was saved.
fn answer(folder: Folder, edit list: Catalog, arrival: Arrival) -> Bool {
  match arrival {
    :malformed(number, mistake) => {
      refuse(number, "line {mistake.line_number}: {mistake.problem.message}")
      false
    }
    :whole(batch) if not list.accepts(batch.number) => {
      refuse(batch.number, "the number has to be above {list.last_batch}, which is already saved")
      false
    }
    :whole(batch) => {
      save(folder, edit list, batch)
      acknowledge(batch.number)
      true
    }
  }
}

fn save(folder: Folder, edit list: Catalog, batch: Batch) {
  (contents, summary) = encode(batch)
  var entry: Entry? = none
  if summary is some(Summary { bytes, readings, period }) {
    folder.save_file(list.next_file, add => add(contents))
    entry = Entry { number: list.next_file, bytes, readings, period, clean_through: batch.number }
  }

  list = list.after(:saved(batch.number, entry, batch.deletions))
  folder.publish(list)
}

fn encode(batch: Batch) -> (List<u8>, Summary?) {
  var encoder = Encoder.new(), contents = List<u8>()
  for series in batch.series { encoder.add(series.sensor, series.readings, edit contents) }
  summary = encoder.finish(edit contents)
  (contents, summary)
}

fn acknowledge(number: BatchNumber) { io.write_stdout("saved {number}\n") }

fn refuse(number: BatchNumber?, reason: Str) {
  name = if number is some(known) { "{known}" } else { "?" }
  io.write_stdout("refused {name} {reason}\n")
}
