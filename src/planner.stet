// Chooses which files to merge, by their sizes and by how they overlap in time.
//
// Files are merged with others of about their own size, so a reading is rewritten once or twice for
// each level that it climbs, and a little file never costs a rewrite of a large one.
import ./catalog { Catalog, Entry, FileNumber }
import ./periods { Period }

// This many files in a tier are due to be merged. It's also the ratio of one level's sizes to the
// next's.
pub const pile_size = 4

// When merging is behind, one merge takes up to this many files, which saves it a level.
const max_inputs = pile_size * pile_size

// Two merges run at once. The quick one only takes little files, so those don't pile up behind a
// long merge.
pub type Lane = quick | general

// Level 0 is the full files, which are over a quarter of the largest size, and never make a pile. A
// late file overlaps a full one. Mixing it with current files would stretch them over that old
// period too, and every search of the period would have to open them.
data Tier { level: Size, is_late: Bool }

pub type Planner { pub readonly max_file_bytes: Size }

pub fn Planner.new(max_file_bytes: Size) -> Planner { Planner { max_file_bytes } }

pub fn total_bytes(files: [Entry]) -> Int { files.sum(file => Int(file.bytes)) }

// Returns the inputs of the next merge, if one is due.
pub fn Planner.choose(
  self,
  list: Catalog,
  busy: Set<FileNumber>,
  lane: Lane,
  room: Int,
) -> List<Entry>? {
  claim if result is some(inputs) {
    total_bytes(inputs) <= room
      and every file in inputs { list.files.has(file) and not busy.has(file.number) }
  }

  tiers = @tiers(list.files, busy)
  limit = min(room, @max_file_bytes)
  match lane {
    :quick => find_pile(tiers, min(limit, @max_file_bytes / max_inputs))
    // Piles come first, since intake waits for them. Searches skip deleted readings meanwhile.
    :general =>
      find_pile(tiers, limit) else find_deleted(list, busy, room) else find_overlap(tiers, limit)
  }
}

// Returns how many files are in piles, whether or not their merges have begun.
pub fn Planner.backlog(self, list: Catalog, left_out: Set<FileNumber>) -> Size {
  @tiers(list.files, left_out)
    .sum(((tier, files)) => if is_pile(tier, files) { files.size } else { 0 })
}

fn Planner.level(self, file: Entry) -> Size {
  var level: Size = 0, ceiling = @max_file_bytes / pile_size
  while file.bytes <= ceiling and ceiling > 0 {
    level += 1
    ceiling /= pile_size
  }

  level
}

// Returns the tiers from the smallest files to the largest, each in order of time.
fn Planner.tiers(self, files: [Entry], left_out: Set<FileNumber>) -> List<(Tier, List<Entry>)> {
  claim every group in result {
    every file in group.1 { files.has(file) and not left_out.has(file.number) }
  }

  full = files.filter(file => @level(file) == 0)
  var tiers = Map<Tier, List<Entry>>()
  for file in files.sorted_by(file => file.period.first) {
    invariant every _, members in tiers {
      every member in members { files.has(member) and not left_out.has(member.number) }
    }

    if left_out.has(file.number) { continue }
    level = @level(file)
    is_late = level > 0 and full.any(other => other.period.overlaps(file.period))
    tiers.get_or_insert(Tier { level, is_late }, []).push(file)
  }

  tiers.map((tier, members) => (tier, copy members)).sorted_by(((tier, _)) => -tier.level)
}

spec fn are_in_a_tier(files: [Entry], tiers: [(Tier, List<Entry>)]) -> Bool {
  every file in files {
    any group in tiers { group.1.has(file) }
  }
}

fn is_pile(tier: Tier, files: [Entry]) -> Bool { tier.level > 0 and files.size >= pile_size }

// A file is rewritten by itself to erase deleted readings, which frees their space.
fn find_deleted(list: Catalog, busy: Set<FileNumber>, room: Int) -> List<Entry>? {
  found = try list.files.first_where(file => {
    not busy.has(file.number)
      and file.bytes <= room
      and list.deletions.any(each => file.awaits(each))
  })

  [found]
}

fn find_pile(tiers: [(Tier, List<Entry>)], limit: Int) -> List<Entry>? {
  claim if result is some(inputs) {
    total_bytes(inputs) <= limit and are_in_a_tier(inputs, tiers)
  }

  for (tier, files) in tiers {
    var count = min(files.size, max_inputs)
    while count > 0 and total_bytes(files[..count]) > limit { count -= 1 }
    if is_pile(tier, files[..count]) { return copy files[..count] }
  }

  none
}

// Two neighbors that cover much the same time don't wait for a pile, since a search of that time
// has to read both.
fn find_overlap(tiers: [(Tier, List<Entry>)], limit: Int) -> List<Entry>? {
  claim if result is some(inputs) {
    total_bytes(inputs) <= limit and are_in_a_tier(inputs, tiers)
  }

  for (_, files) in tiers {
    for at in 1..files.size {
      pair = files[at - 1..at + 1]
      if mostly_overlap(pair[0].period, pair[1].period) and total_bytes(pair) <= limit {
        return copy pair
      }
    }
  }

  none
}

// Whether they share at least half of the shorter one.
fn mostly_overlap(a: Period, b: Period) -> Bool {
  shared = min(a.last, b.last) - max(a.first, b.first)
  shared * 2 >= min(a.last - a.first, b.last - b.first)
}
