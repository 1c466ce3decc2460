// What the worker's tasks know in common: the published list, and the work that's under way.
import tasks
import ./catalog { Catalog, Change, Entry, FileNumber }
import ./planner { Lane, Planner }
import ./readings { BatchNumber, Deletion }

// Woken by every change that a task could be waiting for.
pub const changed = tasks.Notify.new()

// `deletions` are those of the list that the merge began from, whose last batch was
// `clean_through`.
pub data Merge {
  inputs: List<Entry>,
  output: FileNumber,
  deletions: List<Deletion>,
  clean_through: BatchNumber,
}

pub shared port Ledger = State {
  current_list,
  new_file_number,
  start_merge,
  record,
  end_input,
  is_finished,
}

pub type State {
  planner: Planner,
  list: Catalog,
  next_file: FileNumber,
  merging: List<Entry> = [],
  is_input_over: Bool = false,
}

pub fn State.new(planner: Planner, list: Catalog) -> State {
  State { planner, list, next_file: list.next_file }
}

fn State.current_list(self) -> Catalog { @list }

fn State.new_file_number(edit self) -> FileNumber {
  @next_file += 1
  @next_file - 1
}

fn State.next_inputs(self, lane: Lane) -> List<Entry>? {
  busy = Set.of(@merging.map(file => file.number))
  @planner.choose(@list, busy, lane, Int.max_value())
}

fn State.start_merge(edit self, lane: Lane) -> Merge? {
  inputs = try @next_inputs(lane)
  @merging.extend(inputs)
  output = @new_file_number()
  Merge { inputs, output, deletions: @list.deletions, clean_through: @list.last_batch }
}

// Notes a change whose list has been published.
fn State.record(edit self, change: Change) {
  @list = @list.after(change)
  if change is :merged(inputs, _) { @merging.retain(file => not inputs.has(file.number)) }
  changed.wake_all()
}

fn State.end_input(edit self) {
  @is_input_over = true
  changed.wake_all()
}

// The worker ends once its input has, and no merge is left to do.
fn State.is_finished(self) -> Bool {
  @is_input_over and @merging.is_empty() and @next_inputs(:general) is none
}
