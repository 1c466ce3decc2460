// What the worker's tasks know in common: the published list, and the work that's under way.
import tasks
import ./catalog { Catalog, Change, Entry, FileNumber }
import ./easing { BacklogLimit, Pace }
import ./planner { Lane, Planner }
import ./readings { BatchNumber, Deletion }

// Woken by every change that a task could be waiting for.
pub const changed = tasks.Notify.new()

// `deletions` are those of the list that the merge began from, whose last batch was
// `clean_through`.
pub data Merge {
  inputs: List<Entry>,
  output: FileNumber,
  deletions: List<Deletion>,
  clean_through: BatchNumber,
}

// A file that's on the disk, and isn't listed. `is_held` is set once a reader has been found there.
data Retired { number: FileNumber, bytes: Size, is_held: Bool = false }

pub shared port Ledger = State {
  current_list,
  intake_pace,
  new_file_number,
  start_merge,
  abandon,
  has_unreadable,
  record,
  retired_files,
  has_unswept,
  note_held,
  note_removed,
  end_input,
  is_finished,
}

pub type State {
  planner: Planner,
  backlog_limit: BacklogLimit,
  list: Catalog,
  next_file: FileNumber,
  merging: List<Entry> = [],
  unreadable: Set<FileNumber> = Set(),
  retired: List<Retired>,
  is_input_over: Bool = false,
}

pub fn State.new(
  planner: Planner,
  backlog_limit: BacklogLimit,
  list: Catalog,
  unlisted: Map<FileNumber, Size>,
) -> State {
  retired = unlisted.map((number, bytes) => Retired { number, bytes })
  var next_file = list.next_file
  for file in retired { next_file = max(next_file, file.number + 1) }
  State { planner, backlog_limit, list, next_file, retired }
}

fn State.current_list(self) -> Catalog { @list }

// Unreadable files aren't counted, since waiting would never merge them.
fn State.intake_pace(self) -> Pace {
  easing.pace(@planner.backlog(@list, @unreadable), @backlog_limit)
}

fn State.new_file_number(edit self) -> FileNumber {
  @next_file += 1
  @next_file - 1
}

fn State.next_inputs(self, lane: Lane) -> List<Entry>? {
  busy = Set.of(@merging.map(file => file.number)).union(@unreadable)
  @planner.choose(@list, busy, lane, Int.max_value())
}

fn State.start_merge(edit self, lane: Lane) -> Merge? {
  inputs = try @next_inputs(lane)
  @merging.extend(inputs)
  output = @new_file_number()
  Merge { inputs, output, deletions: @list.deletions, clean_through: @list.last_batch }
}

// Gives up a merge because of one bad input. That file stays listed, for someone to restore, and
// the others are free to be merged without it.
fn State.abandon(edit self, merge: Merge, unreadable: FileNumber) {
  @merging.retain(file => not merge.inputs.has(file))
  @unreadable.add(unreadable)
  changed.wake_all()
}

fn State.has_unreadable(self) -> Bool { not @unreadable.is_empty() }

// Notes a change whose list has been published.
fn State.record(edit self, change: Change) {
  @list = @list.after(change)
  if change is :merged(inputs, _) {
    for file in @merging.filter(file => inputs.has(file.number)) {
      @retired.push(Retired { number: file.number, bytes: file.bytes })
    }

    @merging.retain(file => not inputs.has(file.number))
  }

  changed.wake_all()
}

fn State.retired_files(self) -> List<FileNumber> { @retired.map(file => file.number) }

fn State.has_unswept(self) -> Bool { @retired.any(file => not file.is_held) }

fn State.note_held(edit self, number: FileNumber) {
  for edit file in @retired {
    if file.number == number { file.is_held = true }
  }

  changed.wake_all()
}

fn State.note_removed(edit self, number: FileNumber) {
  @retired.retain(file => file.number != number)
  changed.wake_all()
}

fn State.end_input(edit self) {
  @is_input_over = true
  changed.wake_all()
}

// The worker ends once its input has, and nothing is left to merge or to remove.
fn State.is_finished(self) -> Bool {
  @is_input_over and @merging.is_empty() and not @has_unswept() and @next_inputs(:general) is none
}
