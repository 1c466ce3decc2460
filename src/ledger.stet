// What the worker's tasks know in common: the published list, and the work that's under way.
import tasks
import ./catalog { Catalog, Change, Entry, FileNumber }
import ./condenser { Condenser, Job, Need }
import ./easing { BacklogLimit, Pace }
import ./periods { Time }
import ./planner { Lane, Planner, pile_size, total_bytes }
import ./readings { BatchNumber, Deletion }
import ./reclaimer { Reclaim, Reclaimer }
import ./space { Space }

// Woken by every change that a task could be waiting for.
pub const changed = tasks.Notify.new()

// The three kinds of merge. An ordinary one joins its files, or erases what was deleted from one.
// The others rewrite one file, to condense it or to reclaim the space of its corrected values.
pub type Plan = ordinary(inputs: List<Entry>) | condense(Job) | reclaim(Reclaim)

pub fn Plan.inputs(self) -> List<Entry> {
  match self {
    :ordinary(inputs) => inputs
    :condense(job) => [job.file]
    :reclaim(reclaim) => [reclaim.file]
  }
}

// `deletions` are those of the list that the merge began from, whose last batch was
// `clean_through`, and `overlapping` has its other files that could share a time with an input.
pub data Merge {
  plan: Plan,
  overlapping: List<Entry>,
  output: FileNumber,
  deletions: List<Deletion>,
  clean_through: BatchNumber,
}

pub fn Merge.inputs(self) -> List<Entry> { @plan.inputs() }

// A merge that condenses gives up the raw readings before this time, and the others give up none.
pub spec fn Merge.boundary(self) -> Time? {
  if @plan is :condense(job) { job.boundary } else { none }
}

pub spec fn Merge.is_from(self, list: Catalog) -> Bool {
  @deletions == list.deletions
    and @clean_through == list.last_batch
    and (if @plan is :condense(job) { list.boundary == job.boundary })
    and (if @plan is :reclaim(reclaim) {
      every file in reclaim.correctors { list.files.has(file) }
    })
    and (every file in @inputs() { list.files.has(file) })
    and every file in list.files {
      every input in @inputs() {
        if input.period.overlaps(file.period) {
          @inputs().has(file) or @overlapping.has(file) or list.emptied_files().has(file)
        }
      }
    }
}

// Why a merge was given up.
pub type Setback = name_taken | unreadable(FileNumber) | too_large(Need) | nothing_to_free

pub type Admission = admitted(FileNumber) | not_yet | no_room

pub type CannotStart = over_allowance(stored: i128) | number_too_high(FileNumber)

CannotStart is Shown {
  fn text(self) -> LogLine {
    match self {
      :over_allowance(stored) => "the data files take {stored} bytes, which is more than --space"
      :number_too_high(number) => "{number} is too high for a file's number"
    }
  }
}

// Only a slip by hand gets this high, and counting on from it could overflow.
const max_starting_number = 1 << 62

// Why a file couldn't be removed. This worker tries a held one again, and never a stuck one.
pub type Obstacle = held | stuck

// A file that's on the disk, and isn't listed.
data Retired { number: FileNumber, bytes: Size, obstacle: Obstacle? = none }

// A batch's file, from when it's admitted until it's listed.
data Saving { number: FileNumber, bytes: Size }

// allow(slow-guard): `record` checks the list in one pass, which costs less than saving it did.
pub shared port Ledger = State {
  current_list,
  intake_pace,
  start_save,
  cancel_save,
  start_merge,
  abandon,
  files_to_drop,
  has_unreadable,
  record,
  retired_files,
  has_unswept,
  note_kept,
  note_removed,
  end_input,
  check_finished,
}

pub type State {
  planner: Planner,
  backlog_limit: BacklogLimit,
  space: Space,
  list: Catalog,
  // Every task that wakes asks for these, and finding them compares each file with each deletion.
  emptied: List<Entry>,
  next_file: FileNumber,
  saving: Saving? = none,
  merging: List<Entry> = [],
  condenser: Condenser = Condenser.new(),
  // Only the general lane condenses, so two files never get the same hour.
  job: Job? = none,
  reclaimer: Reclaimer = Reclaimer.new(),
  // A waiting batch asks for one file at a time, so none is rewritten once it would fit.
  is_room_wanted: Bool = false,
  unreadable: Set<FileNumber> = Set(),
  retired: List<Retired>,
  is_input_over: Bool = false,
  is_finished: Bool = false,
}
  // The space that's booked is just what the listed, retired and unfinished files need.
  claim @space.stored == @list.files.sum(file => file.bytes) + @retired.sum(file => file.bytes)
  claim @space.for_saving == (@saving?.bytes else 0)
  claim @space.for_merging == @merging.sum(file => file.bytes) + (@job?.growth() else 0)
  claim @emptied == @list.emptied_files()
  // A file that's waiting to be removed isn't listed.
  claim every gone in @retired {
    every file in @list.files { file.number != gone.number }
  }
  // A new file's number has never been listed, and it can't overwrite a file that's there.
  claim @list.next_file <= @next_file
  claim every file in @list.files { file.number < @next_file }
  claim every file in @retired { file.number < @next_file }
  claim every method { @space.allowance == old @space.allowance }
  claim every method except [note_removed] { @space.stored >= old @space.stored }

pub fn State.new(
  planner: Planner,
  backlog_limit: BacklogLimit,
  allowance: Size,
  list: Catalog,
  unlisted: Map<FileNumber, Size>,
  stuck: Set<FileNumber>,
) -> State {
  proved require every file in list.files { not unlisted.has(file.number) }
  claim if succeeds { result.list == list and result.space.allowance == allowance }
  claim if succeeds {
    result.space.stored == list.files.sum(file => file.bytes) + unlisted.values().sum()
  }

  // Whatever numbers are in the folder, the worker has more left than it could ever use.
  claim never panics
  claim if succeeds { result.next_file + 1_000_000_000_000_000 <= Int.max_value() }

  retired = unlisted.map((number, bytes) => {
    Retired { number, bytes, obstacle: if stuck.has(number) { :stuck } else { none } }
  })

  // A new file never takes the name of one that's there, even if the list was mended by hand.
  var next_file = not_too_high(list.next_file)
  for file in list.files { next_file = max(next_file, not_too_high(file.number) + 1) }
  for file in retired { next_file = max(next_file, not_too_high(file.number) + 1) }
  stored = list.files.sum(file => i128(file.bytes)) + retired.sum(file => i128(file.bytes))
  space = Space.of(allowance, stored) else fail CannotStart.over_allowance(stored)
  State { planner, backlog_limit, space, list, emptied: list.emptied_files(), next_file, retired }
}

fn not_too_high(number: FileNumber) -> FileNumber {
  if number > max_starting_number { fail CannotStart.number_too_high(number) }
  number
}

fn State.current_list(self) -> Catalog { @list }

// Unreadable files aren't counted, since waiting would never merge them.
fn State.intake_pace(self) -> Pace {
  easing.pace(@planner.backlog(@list, @unreadable), @backlog_limit)
}

// Reserves space for a batch's file. The batch waits if merging is too far behind, or if there's no
// room but there may soon be.
fn State.start_save(edit self, bytes: Size) -> Admission {
  require @saving is none
  claim @list == old @list
  claim if result is :admitted(number) {
    @saving == Saving { number, bytes } and number == old @next_file and @next_file > number
  }

  // A save leaves room to rewrite any listed file or its own, and to merge any pile.
  claim if result is :admitted(_) {
    left = @space.allowance - @space.stored - bytes
    left >= bytes
      and left >= @planner.max_file_bytes
      and every file in @list.files { left >= file.bytes }
  }

  // Intake waits at the backlog's limit, for as long as merging can do anything about it.
  claim if old (@planner.backlog(@list, @unreadable) >= @backlog_limit and @has_merging_to_do()) {
    result is :not_yet
  }

  // Below that limit, a batch that leaves that much room is let in at once.
  claim if old (@planner.backlog(@list, @unreadable) < @backlog_limit
      and bytes + max(bytes, @planner.max_file_bytes) <= @space.room()
      and every file in @list.files { bytes + file.bytes <= @space.room() }) {
    result is :admitted(_)
  }

  // No batch waits for a file that's stuck.
  claim if result is :not_yet {
    @has_merging_to_do() or any file in @retired { file.obstacle != :stuck }
  }

  // No batch is refused while a wholly deleted file still takes up room.
  claim if result is :no_room { @list.emptied_files() == [] }

  // Nor while a file that there's room to rewrite could have corrected values.
  claim if result is :no_room {
    every file in @list.files {
      @unreadable.has(file.number)
        or file.bytes > @space.room()
        or @reclaimer.has_checked(file, @list)
    }
  }

  if @intake_pace() is :stop and @may_free_space() { return :not_yet }

  // The largest file has to be able to be rewritten, or deleting from it could never free anything.
  // Room that a file is growing into won't come back.
  largest = @list.files.map(file => file.bytes).max() else 0
  headroom = max(@planner.max_file_bytes, max(largest, bytes)) + max(@job?.growth() else 0, 0)
  if not @space.try_start_save(bytes, headroom) {
    if not @has_merging_to_do() and not @has_unswept() { @ask_for_room() }
    return if @may_free_space() { :not_yet } else { :no_room }
  }

  number = @next_file
  @next_file += 1
  @saving = Saving { number, bytes }
  @is_room_wanted = false
  :admitted(number)
}

fn State.ask_for_room(edit self) {
  @is_room_wanted = @reclaimer.choose(@list, @busy_files(), @space.room()) is not none
  if @is_room_wanted { changed.wake_all() }
}

// Gives back the space of a batch's file that couldn't be given its name.
fn State.cancel_save(edit self) {
  claim @saving is none and @list == old @list

  @space.cancel_save()
  @saving = none
  changed.wake_all()
}

fn State.may_free_space(self) -> Bool { not @retired_files().is_empty() or @has_merging_to_do() }

fn State.has_merging_to_do(self) -> Bool {
  not @merging.is_empty()
    or not @emptied.is_empty()
    or @next_inputs(:general) is not none
    or @next_job() is not none
    or @next_reclaim() is not none
}

// Returns the wholly deleted files that no merge has. None will take them, so they needn't be
// marked as busy while they're dropped.
fn State.files_to_drop(self) -> List<Entry> {
  claim every file: Entry {
    result.has(file) == (@list.emptied_files().has(file) and not @merging.has(file))
  }

  @emptied.filter(file => not @merging.has(file))
}

fn State.busy_files(self) -> Set<FileNumber> {
  Set.of((@merging + @emptied).map(file => file.number)).union(@unreadable)
}

fn State.next_inputs(self, lane: Lane) -> List<Entry>? {
  @planner.choose(@list, @busy_files(), lane, @space.room())
}

fn State.next_job(self) -> Job? {
  if @job is not none { return none }
  @condenser.choose(@list, @busy_files(), @unreadable, @emptied, @space.room())
}

fn State.next_reclaim(self) -> Reclaim? {
  if not @is_room_wanted { return none }
  @reclaimer.choose(@list, @busy_files(), @space.room())
}

// Piles come first, since intake waits for them. Condensing comes before the planner's other
// merges, since it also erases what was deleted. Reclaiming is a last resort.
fn State.next_plan(self, lane: Lane) -> Plan? {
  planned = @next_inputs(lane)
  if lane is :quick { return :ordinary(try planned) }
  if planned is some(pile) and pile.size >= pile_size { return :ordinary(pile) }
  if @next_job() is some(job) { return :condense(job) }
  if planned is some(inputs) { return :ordinary(inputs) }
  :reclaim(try @next_reclaim())
}

fn State.start_merge(edit self, lane: Lane) -> Merge? {
  claim @list == old @list
  claim if result is some(merge) {
    @merging == old @merging + merge.inputs()
      and merge.output == old @next_file
      and @next_file > merge.output
  }

  claim if result is some(merge) {
    merge.is_from(@list) and every file in merge.inputs() {
      not (old @merging).any(busy => busy.number == file.number)
    }
  }

  claim if result is some(merge) {
    every file in merge.inputs() { not @list.emptied_files().has(file) }
  }

  // A job books all that it may write, and knows of every file that could share its hours.
  claim if result?.plan is some(:condense(job)) {
    @space.for_merging == old @space.for_merging + job.max_bytes and every file in @list.files {
      if file.period.overlaps(job.hours) {
        file == job.file or job.neighbors.has(file) or @list.emptied_files().has(file)
      }
    }
  }

  // Nothing is reclaimed unless a batch has asked, and it has to ask again for the next file.
  claim if result?.plan is some(:reclaim(_)) { old @is_room_wanted and not @is_room_wanted }

  if @is_finished { return none }
  plan = try @next_plan(lane)
  match plan {
    :ordinary(files) => @space.start_merge(total_bytes(files))
    :condense(job) => {
      @space.start_merge(job.max_bytes)
      @job = job
      @condenser.note_started(job.file.number)
    }
    :reclaim(reclaim) => @space.start_merge(reclaim.file.bytes)
  }

  if lane is :general { @is_room_wanted = false }
  inputs = plan.inputs()
  @merging.extend(inputs)
  output = @next_file
  @next_file += 1
  overlapping = @list.files.filter(file => {
    inputs.any(input => input.period.overlaps(file.period))
      and not inputs.has(file)
      and not @emptied.has(file)
  })

  Merge { plan, overlapping, output, deletions: @list.deletions, clean_through: @list.last_batch }
}

// Gives up a merge. If that's because of a bad input, the file stays listed, for someone to
// restore, and the others are free to be merged without it.
fn State.abandon(edit self, merge: Merge, setback: Setback) {
  claim @list == old @list and @retired == old @retired
  claim every file: Entry {
    @merging.has(file)
      == ((old @merging).has(file) and not merge.inputs().any(input => input.number == file.number))
  }

  reserved = free_inputs(edit @merging, edit @job, merge.inputs().map(file => file.number))
  @space.finish_merge(reserved, 0)
  if setback is :unreadable(number) { @unreadable.add(number) }
  match merge.plan {
    :ordinary(_) => {}
    :condense(job) => if setback is :too_large(need) {
      @condenser.note_need(job.file.number, need)
    } else {
      @condenser.forget(job.file.number)
    }
    // A file that was merged away meanwhile may not have been read.
    :reclaim(reclaim) => if setback is :nothing_to_free
        and merge.overlapping.all(file => @list.files.has(file)) {
      @reclaimer.note_checked(reclaim.file.number, merge.clean_through)
    }
  }

  changed.wake_all()
}

// Takes a merge's inputs out of `merging`, and returns the space that was reserved for them.
fn free_inputs(edit merging: List<Entry>, edit job: Job?, numbers: [FileNumber]) -> Int {
  claim merging.sum(file => file.bytes) + (job?.growth() else 0) + result
    == (old merging).sum(file => file.bytes) + ((old job)?.growth() else 0)

  inputs = merging.filter(file => numbers.has(file.number))
  merging.retain(file => not numbers.has(file.number))
  ended = if job is some(running) and numbers.has(running.file.number) { job.take() } else { none }
  total_bytes(inputs) + (ended?.growth() else 0)
}

fn State.has_unreadable(self) -> Bool { not @unreadable.is_empty() }

// Notes a change whose list has been published.
fn State.record(edit self, change: Change) {
  require @expects(change)
  claim @list == (old @list).after(change)

  // Other merges keep their inputs.
  claim every file in old @merging {
    @merging.has(file) != (change is :merged(numbers, _) and numbers.has(file.number))
  }

  match change {
    :saved(_, file, deletions, boundary) => {
      if not deletions.is_empty() or boundary != @list.boundary { @condenser.try_again() }
      @space.finish_save(file?.bytes else 0)
      @saving = none
    }
    :merged(numbers, output) => {
      if @job is some(job) and numbers.has(job.file.number) { @condenser.try_again() }
      for number in numbers { @condenser.forget(number) }
      reserved = free_inputs(edit @merging, edit @job, numbers)
      @space.finish_merge(reserved, output?.bytes else 0)
      replaced = @list.files.filter(file => numbers.has(file.number))
      retired = replaced.map(file => Retired { number: file.number, bytes: file.bytes })
      prove retired.sum(file => file.bytes) == replaced.sum(file => file.bytes)
      @retired += retired
    }
  }

  @list = @list.after(change)
  @emptied = @list.emptied_files()
  if change is :merged(_, _) { @reclaimer.note_merged(@list) }
  changed.wake_all()
}

// Whether a change's new file is one that was booked, and has a number of its own.
fn State.expects(self, change: Change) -> Bool {
  match change {
    :saved(_, file, _, _) =>
      file?.number == @saving?.number and file?.bytes == @saving?.bytes and @is_unused(file)
    :merged(_, output) => @is_unused(output)
  }
}

fn State.is_unused(self, new_file: Entry?) -> Bool {
  number = new_file?.number else return true
  number < @next_file
    and @list.files.all(file => file.number != number)
    and @retired.all(file => file.number != number)
}

// Returns the files that the sweeper may remove now.
fn State.retired_files(self) -> List<FileNumber> {
  claim every file in @list.files { not result.has(file.number) }

  @retired
    .filter(file => file.obstacle != :stuck and not @is_neighbor(file.number))
    .map(file => file.number)
}

fn State.has_unswept(self) -> Bool {
  @retired.any(file => file.obstacle is none and not @is_neighbor(file.number))
}

// Such a file may be merged away before the job has taken hold of it.
fn State.is_neighbor(self, number: FileNumber) -> Bool {
  @job is some(job) and job.neighbors.any(file => file.number == number)
}

fn State.note_kept(edit self, number: FileNumber, obstacle: Obstacle) {
  for edit file in @retired {
    if file.number == number { file.obstacle = obstacle }
  }

  changed.wake_all()
}

fn State.note_removed(edit self, number: FileNumber) {
  claim any file in old @retired {
    file.number == number and @space.stored == old @space.stored - file.bytes
  }

  position = @retired.find_where(file => file.number == number) else panic("it was retired")
  @space.release(@retired.remove(position).bytes)
  changed.wake_all()
}

fn State.end_input(edit self) {
  @is_input_over = true
  changed.wake_all()
}

// The worker ends once its input has, and nothing is left to merge or to remove. The answer then
// stays true, even if a reader lets go and makes room for a merge, since some tasks may have ended.
fn State.check_finished(edit self) -> Bool {
  if @is_input_over and not @is_finished and not @has_unswept() and not @has_merging_to_do() {
    @is_finished = true
    changed.wake_all()
  }

  @is_finished
}
