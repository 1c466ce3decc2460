// telemerge work FOLDER
// telemerge files FOLDER
import cli
import io
import ./folder { Folder, file_name }
import ./intake
import ./periods { format_time }

// Keeps sensor readings in sorted files, and merges them in the background.
type Command =
  | work(folder: cli.File)   // save the batches on standard input
  | files(folder: cli.File)  // print the current file list

Command is cli.Cli

const some_batch_refused: u8 = 1
const could_not_finish: u8 = 3

fn print_files(folder: Folder) {
  list = folder.read_list()
  io.with_stdout(add => {
    for file in list.files.sorted_by(file => (file.period.first, file.number)) {
      period = "{format_time(file.period.first)} {format_time(file.period.last)}"
      add("{file_name(file.number)} {period} {file.readings} {file.bytes}\n")
    }
  })
}

fn run(command: Command) -> u8 {
  match command {
    :work(folder) => if not intake.run(Folder(folder.path())) { return some_batch_refused }
    :files(folder) => print_files(Folder(folder.path()))
  }

  0
}

fn main() -> u8 {
  command = cli.read<Command>("telemerge") catch e { return cli.report(e) }
  run(command) catch e { io.report(could_not_finish, "telemerge: {e}") }
}
