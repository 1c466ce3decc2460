// telemerge work FOLDER [--file-size SIZE] [--space SIZE] [--rate SIZE] [--backlog N]
// telemerge search FOLDER [--sensor NAME] [--from TIME] [--until TIME]
// telemerge summary FOLDER --every HOURS [--sensor NAME] [--from TIME] [--until TIME]
// telemerge files FOLDER
import big
import cli
import file_changes
import io
import settings
import system
import ./batches { is_sensor_name }
import ./catalog { condensed_notice }
import ./easing { BacklogLimit }
import ./folder { Folder, LockedFolder, file_name }
import ./intake
import ./ledger { Ledger }
import ./merging
import ./periods { Period, Time, format_time, is_whole_hour, parse_time }
import ./publishing
import ./readings { without_blanks }
import ./scanning { Query }
import ./summaries { StepHours, Steps }
import ./sweeping
import ./throttle { BytesPerSecond }
import ./worker

// So the claims in `answer` cover every acknowledgment, and those in `remove_unless_held` cover
// every removal but that of a half-written file.
claim never uses intake.acknowledge except [intake.answer]
claim never uses LockedFolder.remove_unless_held except [LockedFolder.try_remove]
claim never uses LockedFolder.try_remove except [sweeping.run, LockedFolder.recover]

// Both of these refuse a list that's out of date.
claim never uses Folder.read_any_list except [Folder.read_list, LockedFolder.recover]

// The list only changes by `publish`, so the steps in history.stet are all that there are.
claim never uses LockedFolder.publish except [publishing.publish, LockedFolder.recover]
claim never uses Ledger.record except [publishing.publish]

claim never uses publishing.publish except [
  intake.save,
  merging.run_lane,
  merging.drop_emptied_files,
]

// Both of these wait their turns to write. Only the list is ever saved over another file.
claim never uses io.Folder.save_with except [LockedFolder.publish]
claim never uses file_changes.SaveBatch.stage except [LockedFolder.save_file]

// A data file is only saved under a number that the ledger gave out.
claim never uses LockedFolder.save_file except [intake.save, merging.run_lane]

// Space is given back only where it's claimed that the file is gone, or that its save has failed.
claim never uses Ledger.cancel_save except [intake.save_contents]
claim never uses Ledger.note_removed except [sweeping.run]
claim never uses Ledger.abandon except [merging.run_lane]

// Only the worker that has locked the folder changes it.
claim never uses LockedFolder.recover except [worker.run]

// A name may come to lead to another folder, so files are changed only through the one that was
// opened and locked. `remove_temps` has no such form, and takes nothing that's in use.
claim never uses io.Folder.open_or_create except [Folder.lock]

claim never uses files except [
  files.read,
  io.Folder.open_or_create,
  io.Folder.lock,
  io.Folder.save_with,
  io.Folder.sync,
  io.File.lock,
  file_changes.save_many,
  file_changes.SaveBatch.stage,
  file_changes.remove_temps,
  LockedFolder.move_marker,
  LockedFolder.remove_unless_held,
]

// Keeps sensor readings in sorted files, and merges them in the background.
type Command =
  // save the batches on standard input, and merge files
  | work(folder: cli.File, WorkOptions)
  // print readings, by sensor and then by time
  | search(folder: cli.File, SearchOptions)
  // print the count, least, greatest and mean of each step
  | summary(folder: cli.File, SummaryOptions)
  // print the current file list
  | files(folder: cli.File)

Command is cli.Cli

data WorkOptions {
  file_size: SizeText = "256M",  // the largest file that merging builds
  space: SizeText?,              // how much the data files may take, counting merges under way
  rate: SizeText?,               // how much saving and merging together may write each second
  backlog: BacklogLimit = 32,    // intake stops at this many files due for merging
}

WorkOptions is cli.Cli {
  file_size as "--file-size SIZE", space as "--space SIZE", rate as "--rate SIZE"
}

type SizeText = Text where parse_size(it) is not none, "must be a size above 0, such as 500K or 20G"

fn parse_size(text: Str) -> Size? {
  size = try Size.of(try settings.SizeBase.binary.parse_size(text))
  if size > 0 { size } else { none }
}

fn to_size(text: SizeText) -> Size { parse_size(text) else panic("a SizeText is a size") }

fn WorkOptions.to_settings(self) -> worker.Settings {
  worker.Settings {
    max_file_bytes: to_size(@file_size),
    allowance: @space.map(to_size) else system.no_limit,
    rate: @rate.map(text => BytesPerSecond(to_size(text))),
    backlog_limit: @backlog,
  }
}

data SearchOptions {
  sensor: SensorName?,  // only this sensor
  from: TimeText?,      // only at or after this time, such as 2027-01-09T03:00:00Z
  until: TimeText?,     // only before this time
}

SearchOptions is cli.Cli {
  sensor as "--sensor NAME", from as "--from TIME", until as "--until TIME"
}

type SensorName = Text where is_sensor_name(it), "must be one sensor's whole name"
type TimeText = Text where parse_time(it) is not none, "must be a time like 2027-01-09T03:00:00Z"

fn to_time(text: TimeText) -> Time { parse_time(text) else panic("a TimeText is a time") }

data SummaryOptions {
  step: HoursText,      // the length of a step, counted from --from or else from the year 0000
  sensor: SensorName?,  // only this sensor
  from: HourText?,      // only at or after this whole UTC hour
  until: HourText?,     // only before this whole UTC hour
}

SummaryOptions is cli.Cli {
  step as "--every HOURS", sensor as "--sensor NAME", from as "--from TIME", until as "--until TIME"
}

type HourText = TimeText where is_whole_hour(to_time(it)), "must be a whole UTC hour"
type HoursText = Text where parse_hours(it) is not none, "must be a whole number from 1 up"

fn parse_hours(text: Str) -> StepHours? {
  number = try big.Integer.parse_decimal(text, system.no_limit)
  if number.sign() < 1 { return none }

  // Any number that's too large for an Int makes one step of all time, just as the largest does.
  StepHours.of(number.to_int() else Int.max_value())
}

fn SummaryOptions.steps(self) -> Steps {
  Steps {
    origin: @from.map(text => to_time(text)) else Period.all_time().first,
    hours: parse_hours(@step) else panic("an HoursText is a number of hours"),
  }
}

const finished_with_problems: u8 = 1
const could_not_finish: u8 = 3

fn print_readings(folder: Folder, query: Query, has_from: Bool) {
  claim before scanning.scan(scanned, asked, _) {
    asked.sensor == query.sensor
      and any Folder.snapshot(_, view, period) returned held {
        view is :search
          and period == query.period
          and identical(held, scanned)
          and query.period.since(held.boundary) == asked.period
      }
  }

  snapshot = folder.snapshot(:search, query.period)
  if snapshot.boundary is some(boundary) and (query.period.first < boundary or not has_from) {
    io.print_error(condensed_notice(boundary))
  }

  period = query.period.since(snapshot.boundary) else return
  io.with_stdout(add => scanning.scan(snapshot, Query { ..query, period }, (sensor, readings) => {
    for reading in without_blanks(readings) {
      add("{sensor} {format_time(reading.time)} {F64.from_bits(reading.value)}\n")
    }
  }))
}

fn print_summary(folder: Folder, query: Query, steps: Steps) {
  claim before summaries.summarize(scanned, asked, _, _) {
    asked == query
      and any Folder.snapshot(_, view, period) returned held {
        view is :summary and period == query.period and identical(held, scanned)
      }
  }

  snapshot = folder.snapshot(:summary, query.period)
  io.with_stdout(add => summaries.summarize(snapshot, query, steps, (sensor, start, totals) => {
    add("{sensor} {format_time(start)} {totals.columns()}\n")
  }))
}

fn print_files(folder: Folder) {
  list = folder.read_list()
  io.with_stdout(add => {
    for file in list.files.sorted_by(file => (file.period.first, file.number)) {
      period = "{format_time(file.period.first)} {format_time(file.period.last)}"
      readings = file.readings - (file.blanks else 0)
      add("{file_name(file.number)} {period} {readings} {file.bytes}\n")
    }
  })
}

fn report_empty_period() -> u8 {
  cli.report(cli.invalid("telemerge", "--until has to be after --from"))
}

fn run(command: Command) -> u8 {
  match command {
    :work(folder, work) => {
      if not worker.run(Folder(folder.path()), work.to_settings()) { return finished_with_problems }
    }
    :search(folder, search) => {
      period = Period.between(search.from.map(to_time), search.until.map(to_time))
        else return report_empty_period()

      query = Query { sensor: search.sensor, period }
      print_readings(Folder(folder.path()), query, search.from is not none)
    }
    :summary(folder, summary) => {
      from = summary.from.map(text => to_time(text))
      period = Period.between(from, summary.until.map(text => to_time(text)))
        else return report_empty_period()

      query = Query { sensor: summary.sensor, period }
      print_summary(Folder(folder.path()), query, summary.steps())
    }
    :files(folder) => print_files(Folder(folder.path()))
  }

  0
}

fn main() -> u8 {
  command = cli.read<Command>("telemerge") catch e { return cli.report(e) }
  run(command) catch e { io.report(could_not_finish, "telemerge: {e}") }
}
