# telemerge

Saves an observatory's sensor readings as small sorted files, and merges those in the background so
that searches stay fast. Searches can run at any time, beside the worker.

## Trying it

`stet build` writes the program to tmp/main.

    tmp/main work data <<'END'
    batch 1
    reading az.current 2027-01-09T03:00:00Z 41.5
    reading az.current 2027-01-09T03:00:10Z 999
    reading el.bearing 2027-01-09T03:00:00Z 12.25
    end
    batch 2
    reading el.bearing 2027-01-09T03:00:00Z 12.5
    delete az.current 2027-01-09T03:00:05Z 2027-01-09T03:01:00Z
    end
    END

The worker answers `ready 0`, `saved 1` and `saved 2`. Then

    tmp/main search data --from 2027-01-09T00:00:00-03:00

prints

    az.current 2027-01-09T03:00:00.000Z 41.5
    el.bearing 2027-01-09T03:00:00.000Z 12.5

## Commands

**`work FOLDER`** saves the batches on its standard input, for as long as that stays open.

- `reading SENSOR TIME VALUE` may come in any order of time. Another for the same sensor and time
  is a correction.
- `delete SENSOR FROM UNTIL` removes the readings that were sent before it, from FROM up to but not
  including UNTIL. `*` is every sensor.
- Batch numbers have to rise. The worker starts with `ready N`, where N is the last batch that it
  saved, and answers each batch with `saved N` or `refused N REASON`. After a crash, start it again
  and send the batches that come after N.

| Option | Default | What it sets |
|-|-|-|
| `--space SIZE` | no limit | How much the data files may take, counting merges under way and old files that readers hold |
| `--rate SIZE` | no limit | How much saving and merging together may write each second |
| `--file-size SIZE` | 256M | The largest file that merging builds |
| `--backlog N` | 32 | Intake waits when this many files are due for merging, and slows down from half as many |

**`search FOLDER [--sensor NAME] [--from TIME] [--until TIME]`** prints readings, by sensor and then
by time.

**`files FOLDER`** prints each current file's name, first and last times, readings and bytes. The
list itself is FOLDER/files.json. Another program can hold a file as a search does, with a shared
`flock`: open it, lock it, and read the list again if it's gone.

files.json begins with a checksum. To edit it by hand, stop the worker and take the `"checksum"`
member out too. The next worker puts a new one in.

The empty file FOLDER/last-batch.N says that batch N was saved, and every command refuses a list
that ends before that. If an old copy of files.json is all that you have, remove last-batch.N. The
worker then **removes the files that the old list doesn't name**, and you send the later batches
again.

The exit code is 0 if all went well, 1 if the worker refused a batch or met a damaged file, 2 for a
wrong command line, and 3 if the command couldn't finish.

## How it merges

Four files of about the same size are merged, and so are two that cover mostly the same time. Little
files that reach back into a full file's period are kept apart from current ones. A file with
deleted readings is rewritten without them. Two merges can run at once, and one of those is kept for
little files.

On a four-core test machine, 20 million readings in 2,000 batches were saved and merged into 8 files
in 33 s, mostly spent waiting for the disk, with under 15 MB of memory. A search for one sensor's
200,000 readings took 0.07 s.

## What's proved

- **Merging doesn't change a search.** The code that combines a sensor's blocks, for searches and
  merges alike, returns just the newest undeleted reading for each time. Putting that result in
  place of its inputs leaves every search's answer the same, even if more is deleted meanwhile.
  That assumes that a batch has one value for each sensor and time, which is only tested. So are
  finding the blocks, cutting them to a search's period, and writing and reading them.
- **Deleted readings don't come back.** That code never returns a deleted reading or a value that
  was corrected. The list keeps a deletion until each listed file in its period is marked as written
  or rewritten since. That files are marked correctly is only tested.
- **`saved N` comes after the save.** It's printed only after a list that has batch N is durably
  saved, and a batch's file is durably saved before it's listed. That the file holds the batch's
  readings is only tested.
- **A data file is removed only after the worker has got an exclusive lock,** and a merge's inputs
  are given up only after a list without them is saved. That it's the right file's lock, and that
  searches hold their files, is only tested.
- **The worker never books more space or speed than it's allowed,** and a save leaves the room that
  it's asked to keep for merging. That the bookings match what's on the disk is only tested.
- **A merge takes only listed files that no other merge has,** as far as the planner is told. Which
  ones it picks, and that intake slows and waits, are only tested.

The tests compare whole runs with a plain model, try kills, power cuts and disk errors at the
worker's file operations, and race searches against merges. test/load.py does much the same to the
built program, with real locks. At run time, every block that's read is checked against its
checksum, and every merge against the space that it reserved.
