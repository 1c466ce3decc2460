// Chooses the next file to condense, and how much room to book for it.
//
// What a file will become isn't known until it has been read, and sparse readings can make it grow.
// So the first try gets no more room than the file takes now. If that's too little, it finds out
// how much is needed, and the file waits until there's that much.
import ./catalog { Catalog, Entry, FileNumber }
import ./periods { Period, Time, hour_micros, hour_of }

// Rewrites a file without its raw readings before the boundary, in at most `max_bytes`. All of
// those are in `hours`, and the neighbors are the other files that may have something there.
pub data Job { file: Entry, boundary: Time, hours: Period, neighbors: List<Entry>, max_bytes: Size }

// How much more than the file's size is booked for it. This may be negative.
pub fn Job.growth(self) -> Int { @max_bytes - @file.bytes }

// What a file would become, and how much its neighbors could then drop.
pub data Need { bytes: Size, frees: Int }

pub type Condenser {
  needs: Map<FileNumber, Need> = Map(),
  // The files that have been tried since the last change that could have lowered their needs.
  tried: Set<FileNumber> = Set(),
}

pub fn Condenser.new() -> Condenser { Condenser {} }

// `busy` files can't be rewritten, and `unreadable` ones can't be neighbors either.
pub fn Condenser.choose(
  self,
  list: Catalog,
  busy: Set<FileNumber>,
  unreadable: Set<FileNumber>,
  emptied: [Entry],
  room: Size,
) -> Job? {
  claim if result is some(job) {
    list.boundary == job.boundary
      and job.max_bytes <= room
      and list.files.has(job.file)
      and not busy.has(job.file.number)
  }

  claim if result is some(job) { leaves_room(job.max_bytes - job.file.bytes, list, room) }
  claim if result is some(job) { hours_due(job.file, job.boundary) == job.hours }

  // No file that has anything in those hours is left out, unless all of it is deleted.
  claim if result is some(job) {
    every file in list.files {
      if file.period.overlaps(job.hours) {
        file == job.file or job.neighbors.has(file) or emptied.has(file)
      }
    }
  }

  boundary = try list.boundary
  damaged = list.files.filter(file => unreadable.has(file.number) and not emptied.has(file))

  // A file with late readings ends later than those that it reaches back into, so it comes after
  // them, and just drops its share of their hours.
  for file in list.files.sorted_by(file => (@needs.has(file.number), file.period.last)) {
    hours = hours_due(file, boundary) else continue
    if busy.has(file.number) or damaged.any(other => other.period.overlaps(hours)) { continue }
    max_bytes = @booking(file, list, room) else continue
    neighbors = list.files.filter(other => {
      other != file and other.period.overlaps(hours) and not emptied.has(other)
    })

    return Job { file, boundary, hours, neighbors, max_bytes }
  }

  none
}

// Returns the whole hours before the boundary in which the file may have raw readings.
fn hours_due(file: Entry, boundary: Time) -> Period? {
  claim every at: Time {
    if file.first_raw() is some(start) and start <= at <= file.period.last and at < boundary {
      result is some(hours) and hours.has(at)
    }
  }

  claim if result is some(hours) {
    hours.last < boundary
      and hours.first % hour_micros == 0
      and if boundary % hour_micros == 0 { (hours.last + 1) % hour_micros == 0 }
  }

  first = try file.first_raw()
  last = min(hour_of(file.period.last) + hour_micros, boundary) - 1
  if first > last { none } else { Period { first: hour_of(first), last } }
}

// A file that grows leaves room to rewrite any that's listed.
spec fn leaves_room(growth: Int, list: Catalog, room: Int) -> Bool {
  growth <= 0 or every file in list.files { file.bytes <= room - growth }
}

// Returns how much room to give the file, or none if it has to wait for more.
fn Condenser.booking(self, file: Entry, list: Catalog, room: Size) -> Size? {
  claim if result is some(bytes) { bytes <= room }
  claim if result is some(bytes) { leaves_room(bytes - file.bytes, list, room) }

  if @needs.get(file.number) is some(need) {
    if need.fits(file, list, room) { return need.bytes }
    if @tried.has(file.number) { return none }
  }

  min(file.bytes, room)
}

// Deleting from a file frees nothing unless there's room to rewrite it, so growth mustn't take
// that.
fn Need.fits(self, file: Entry, list: Catalog, room: Size) -> Bool {
  growth = @bytes - file.bytes
  if growth <= 0 { return @bytes <= room }
  left = room - growth
  @bytes <= room
    and list.files.all(other => other.bytes <= left)
    and (@bytes <= left or growth <= @frees)
}

pub fn Condenser.note_started(edit self, number: FileNumber) { @tried.add(number) }
pub fn Condenser.note_need(edit self, number: FileNumber, need: Need) { @needs[number] = need }

// Call this for a file that's gone, or whose try ended before it found anything out.
pub fn Condenser.forget(edit self, number: FileNumber) {
  _ = @needs.swap_remove(number)
  _ = @tried.swap_remove(number)
}

// Call this when a deletion, a new boundary or a neighbor's hours may have lowered the needs.
pub fn Condenser.try_again(edit self) { @tried.clear() }
