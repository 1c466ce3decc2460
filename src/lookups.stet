// Lets a merge look at single blocks, in its inputs and in the files that overlap them, to find out
// what it can leave out.
import io
import ./catalog { Entry }
import ./combiner { apply_deletions }
import ./deletion_index { DeletionIndex }
import ./folder { LockedFolder, Snapshot, Trouble }
import ./readings { Reading }
import ./scanning { Location, Locations, everything, give_way, locate }
import ./sorted_file { Damaged, read_block }

// One file that's held, and where each sensor's raw readings are in it.
pub data Opened { snapshot: Snapshot, blocks: Locations }

// Returns none if the file is gone or can't be read.
pub fn try_open(folder: LockedFolder, file: Entry, deletions: DeletionIndex) -> Opened? {
  {
    snapshot = Snapshot { files: [folder.hold(file)], deletions }
    blocks = locate(snapshot.files, everything, :raw)
    Opened { snapshot, blocks }
  } catch Damaged(_) | Trouble(_) | io.Error(_) {
    none
  }
}

// Returns a block's readings, with the snapshot's deletions applied.
pub fn read_current(snapshot: Snapshot, sensor: Str, location: Location) -> List<Reading> {
  give_way()
  apply_deletions(
    read_block(snapshot.files[location.file].file, location.block),
    sensor,
    snapshot.deletions,
  )
}
