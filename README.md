# telemerge

Saves an observatory's sensor readings as small sorted files, and merges those in the background so
that searches stay fast. Searches can run at any time, beside the worker. It also summarizes
readings by the hour, and can condense old ones to just what those summaries need.

## Trying it

`stet build` writes the program to tmp/main.

    tmp/main work data <<'END'
    batch 1
    reading az.current 2027-01-09T03:00:00Z 41.5
    reading az.current 2027-01-09T03:00:10Z 999
    reading el.bearing 2027-01-09T03:00:00Z 12.25
    end
    batch 2
    reading el.bearing 2027-01-09T03:00:00Z 12.5
    delete az.current 2027-01-09T03:00:05Z 2027-01-09T03:01:00Z
    end
    END

The worker answers `ready 0`, `saved 1` and `saved 2`. Then

    tmp/main search data --from 2027-01-09T00:00:00-03:00

prints

    az.current 2027-01-09T03:00:00.000Z 41.5
    el.bearing 2027-01-09T03:00:00.000Z 12.5

## Commands

**`work FOLDER`** saves the batches on its standard input, for as long as that stays open.

- `reading SENSOR TIME VALUE` may come in any order of time. Another for the same sensor and time
  is a correction.
- `delete SENSOR FROM UNTIL` removes the readings that were sent before it, from FROM up to but not
  including UNTIL. `*` is every sensor.
- `delete SENSOR FROM UNTIL above LIMIT` removes just those of them whose value is above LIMIT, and
  `below LIMIT` those below it. A value that equals LIMIT stays. It needs one sensor's name, and raw
  readings, so send it before you condense.
- `condense UNTIL` gives up every sensor's raw readings before UNTIL, and keeps each hour's totals.
  **That can't be undone.** See "Condensing" below.
- Batch numbers have to rise. The worker starts with `ready N`, where N is the last batch that it
  saved, and answers each batch with `saved N` or `refused N REASON`. After a crash, start it again
  and send the batches that come after N.
- A refused batch doesn't stop later ones, and numbers may have gaps. So **`ready N` doesn't say
  that every lower batch was saved.** A refused batch that's sent again, under a new number, **takes
  effect after the later ones,** and can undo what they corrected or deleted.

| Option | Default | What it sets |
|-|-|-|
| `--space SIZE` | no limit | How much the data files may take, counting merges under way and old files that can't be removed yet |
| `--rate SIZE` | no limit | How much saving and merging together may write each second |
| `--file-size SIZE` | 256M | The largest file that merging builds |
| `--backlog N` | 32 | Intake waits when this many files are due for merging, and slows down from half as many |

**`search FOLDER [--sensor NAME] [--from TIME] [--until TIME]`** prints readings, by sensor and then
by time.

**`summary FOLDER --every HOURS [--sensor NAME] [--from TIME] [--until TIME]`** prints `SENSOR START
COUNT LEAST GREATEST MEAN` for each sensor and step that has readings. Both times have to be whole
UTC hours. Steps are counted from `--from`, or else from the start of the year 0000, so `--every 24`
gives UTC days. `--until` cuts the last step short. MEAN is exact, but for one rounding.

**`files FOLDER`** prints each current file's name, first and last times, readings and bytes. The
list itself is FOLDER/files.json. Another program can hold a file as a search does, with a shared
`flock`: open it, lock it, and read the list again if it's gone.

files.json begins with a checksum. To edit it by hand, stop the worker and take the `"checksum"`
member out too. The next worker puts a new one in.

The empty file FOLDER/last-batch.N says that batch N was saved, and every command refuses a list
that ends before that. To go back to an old copy of files.json, make sure that the files that it
names are there, and remove last-batch.N. The worker then **removes the files that the old list
doesn't name**, and you send the later batches again.

A data file that's restored read-only, or as another user's, is searched and merged as usual, but
can't be removed afterward. The worker names it on standard error and goes on, and it counts toward
`--space`. Make it writable, and the next worker removes it.

The worker removes an unlisted file only if it has a data file's name, such as 20270109.readings,
and also ends as a data file does. Anything else with such a name is a *stranger*, which it names at
each start and leaves alone. That has two limits: **a copy of a real data file under such a name is
still removed,** and a damaged file that you've given up may have to be removed by hand.

**Stop the worker before you copy its folder to replace it.** Once FOLDER no longer leads to the
folder that a worker started on, that worker leaves the replacement alone. When it next has work, it
says so and exits with 3. That has two limits. It looks at FOLDER just before it says `saved N`, so
if the replacement comes in the instant between, batch N may be only in the old folder, as is any
batch that was saved after the copy. And a replacement in the instant that a worker starts may be
cleared of half-written temporary files that nobody is using.

Changes by hand are trusted. **Giving up a damaged file, a wrong period in the list, or restoring
the wrong file can show corrected values again,** in summaries too.

The exit code is 0 if all went well, 1 if the worker refused a batch or met a file that's damaged or
that it may not read, 2 for a wrong command line, and 3 if the command couldn't finish.

## Condensing

**Condensing can't be undone.** Before you send it, send any late readings and corrections for that
time, delete its spikes, and save the output of a search if you may want the raw readings again.

UNTIL has to be a whole UTC hour, no later than the machine's clock. The latest so far is the
*boundary*, which takes effect with its batch. Summaries stay the same to the last digit, but

- a search prints nothing before the boundary. If it reaches back that far, it says
  `readings before BOUNDARY are condensed` on standard error, and still exits with 0.
- a batch with a `reading` before the boundary is refused in those words. So is one with a `delete`
  that begins or ends inside a condensed hour, or that has a limit and begins before the boundary.
  Whole hours can still be deleted, without a limit.
- `files` counts a sensor's condensed hour as one reading.

The worker frees the space in the background, and finishes before it exits, unless a reader or a
damaged file holds it up. With a reading every 10 seconds, about 0.5% is left. Sparse readings may
free nothing. When `--space` is full, send `condense` in a batch by itself, and the next batch waits
for the room.

Files are rewritten one at a time. The first file with a share of an hour gets the totals of all of
it, and the others then drop their shares. Condensing and `summary` both hold one sensor's hours in
memory, at about 2.5 MB a year.

## How it merges

Four files of about the same size are merged, and so are two that cover mostly the same time. Little
files that reach back into a full file's period are kept apart from current ones. A file with
deleted readings is rewritten without them, when no four files are waiting. Two merges can run at
once, and one of those is kept for little files.

A file whose whole period lies inside one later `delete *` is simply dropped, which needs no room.
So when `--space` is full, send a batch that has just a `delete *` for the oldest months.

A corrected value keeps its space until its file is merged with the correction's, or until a batch
doesn't fit in `--space`. The batch then waits while files are rewritten without such values, oldest
first, until it fits. As with a deletion, that needs room for a second copy of the file. Files with
nothing to free are only read, and the worker remembers that for the next batch.

A `delete` with a limit is one entry in the list, however many spikes it matches in earlier batches.
It takes the place of any earlier one that it includes, so a standing filter doesn't pile up there.
A spike may be a correction whose old value is in another file. The rewrite then leaves a *blank* in
its place, which keeps that value from showing again, and an hour that has nothing else is condensed
as an empty one.

## Timings

These are from a four-core test machine. The two years are of three sensors, 19 million readings in
454 MB. slow/deletes.sh repeats the last four.

| Work | Time | Memory |
|-|-|-|
| Saving 20 million readings in 2,000 batches, and merging them into 8 files | 12 s, mostly waiting for the disk | 8 MB |
| Searching those for one sensor's 200,000 | 0.01 s | 4 MB |
| Saving two million readings and correcting each, under `--space 100M` | 1 s | 6 MB |
| Summarizing two years | 0.3 s | 10 MB |
| Condensing them to 2 MB | 0.5 s | 10 MB |
| Deleting three million of them by value | 1 s | 5 MB |
| Correcting half a million of them to spikes, which the same batch deletes | 1 s | 50 MB |
| A day's 1,440 batches, each with six filters over the two years, with or without a damaged file | 9 s, and 0.4 s for a summary meanwhile | |
| The same, with each filter kept to its own minute | 1 s, and 0.2 s | |
| Half a million spikes deleted in their own batch, in a year of 1,000 sensors | 1.3 s, with a summary meanwhile | |
| A million readings and 100,000 plain deletes in one batch | 0.3 s | |

**A `delete` has every file in its period rewritten, even if it matches nothing.** So a standing
filter over the whole history keeps the worker writing, which is what slows those 1,440 batches.

## What's proved

Each rule is proved, apart from what it says is only tested. Three gaps apply to all of them.

- The proofs assume that only one worker changes the folder. Its lock sees to that, which is up to
  the system, and is tested.
- Reading the options and a batch's lines is only tested. So are printing a search or a summary, and
  that files.json and the data files are written with the right bytes and read back the same.
- Nothing is proved about how long the work takes, or that a wait ends.

### Searches and deletions

- **Merging doesn't change a search, and deleted readings don't come back.** For each time from the
  boundary on, a search gives the newest reading that was ever saved, or nothing if that one is
  deleted. src/history.stet proves this of a model of the worker, which uses the real file list and
  takes any series of saves, merges and crashes, with deletions arriving at any moment. The next
  six rules are what the model needs of the real worker. They're proved one function at a time, and
  no single proof joins them to it.
- **A `delete` with a limit removes just the readings that it names:** its sensor's, in its period
  and past the limit. In the model, it also uncovers no value that they had replaced, because a
  blank stays while another file has an older value. A real merge is told of every file that could
  have one. Finding the older values in those files is only tested.
- **In the model, freeing corrected values changes no answer:** a rewrite may leave out any value
  for which a listed file has a later one. A batch is refused for lack of room only once each
  readable file that there's room to rewrite is marked as compared with those that overlap it. The
  comparing, the marking, leaving out just what was found, and that nothing is rewritten in vain,
  are only tested.
- **A file is dropped unread only if all of it is deleted,** and no merge is using it. No batch is
  refused for lack of room while such a file is listed. That the file then goes, and that the batch
  is saved, are only tested.
- **A file's listed period covers the readings that were written to it,** and the list never takes a
  file to be free of a deletion that came after its save or merge began. While a file awaits a
  deletion, the list keeps it, or a later one that does all that it does. A merge scans all of its
  inputs, apart from the time that it condenses, and replaces just those files. That it writes what
  it scanned, and that the period covers condensed hours too, are only tested.
- **A search or a merge reads the right readings.** A search takes its files and its deletions from
  one list, and has every file of its period from the boundary on. It reads each block that the
  files' indexes give for its sensor and period. From those it gets the newest reading for each
  time, in order, or nothing or a blank if that's deleted. That blanks aren't printed, and the order
  of the sensors, are only tested.
- **A batch has one value for each sensor and time.** A `delete` removes the batch's earlier lines
  that it names, and no others. If a limit leaves a time empty, that time is deleted from earlier
  batches too. That the last line for a time is the one that wins is only tested.

### Summaries and condensing

- **In the model, condensing and merging don't change which readings a summary counts.** Each hour,
  condensed or not, is made of just the readings that weren't corrected or deleted, even if
  condensing is cut short or a deletion arrives meanwhile (src/hour_history.stet). The real code is
  proved to open every file that could share the hours. **The rest of it is only tested:** which
  hours condensing writes, including empty ones, which hours and readings `summary` counts, and
  refusing a batch that would change part of a condensed hour or apply a limit to one.
- **The count, least and greatest of a set of readings are right, and two totals are joined without
  rounding.** The step that's worked out for an hour is the one that it's in. Gathering readings
  into hours and hours into steps, adding up their values, and so MEAN, are only tested.
- **The boundary moves only with a saved batch, and never back.** `condense` takes just the whole
  hours that aren't after the clock.

### Saving and removing

- **`saved N` comes after the save.** It's printed only once a list that has batch N, and
  last-batch.N, are safely on the disk. A data file is safely there before it's listed.
- **A worker changes only the folder that it locked,** apart from clearing temporary files as it
  starts. It says `saved N` only if FOLDER still led there after the save. That it stops at its
  other work too, and says why, is only tested.
- **`refused` means that the batch wasn't listed.** A batch that was read without a mistake is
  refused only if its number is too low, or if it was found to reach before the boundary or to have
  no room.
- **A restart doesn't change the list.** It saves only the list that it read, or an empty one if
  there's none, and removes no file that the list has.
- **A file that's being read isn't removed.** A reader locks a file, and checks that it's still
  there, before it reads. The worker removes a data file only under an exclusive lock, and only once
  a list without it is saved. That the two locks keep each other out is up to the system, and is
  tested.
- **A removal checks for a stranger first, and a new data file replaces nothing.** A data file is
  removed only after it was found to be a plain file that ends as one does. The check of its end,
  and naming strangers, are only tested. The check and the removal are two steps, so a stranger that
  took an old file's name in the instant between them would be lost.
- **Being denied the right to remove a file doesn't stop the worker,** and no batch waits for a file
  that's marked as one that can't be removed. Marking it, and setting aside a listed file that can't
  be read, are only tested.

### Space, speed and backlog

- **The worker never books more than `--space`.** It books the listed files, the old ones that are
  waiting to be removed, and the room for each save and merge under way. An old file's space is
  given back only once it's gone, or a stranger has its name. Measuring the old files at a start,
  that a file has the size that was booked, and that condensing stops writing at its limit, are only
  tested.
- **A save leaves room to rewrite the largest file,** and to build the largest that merging may. For
  condensing, less is proved: a file grows only if there would still be room to rewrite any file at
  its present size.
- **The worker never books writes faster than `--rate`.** That each write waits for its turn, and
  that writers share the rate equally, are only tested.
- **A batch with readings waits at `--backlog`** while there's merging to do. Below that, it's let
  in if it leaves the room that a save has to. Counting the backlog, telling whether there's merging
  to do, the pauses before the limit, and that merging then catches up, are only tested.
- **A merge takes only listed files that no other merge has.** Which ones it picks, and that a
  backlog comes first, are only tested.

## What's checked as it runs

- Every block and index that's read is checked against its checksum, and every file that's read
  against the size, count and period that it's listed with. A wrong file that matches all three
  isn't noticed.
- files.json is checked against its checksum, if it has one, and against last-batch.N. It's proved
  that no command goes on with a list that's behind the N that it read. Finding N is only tested.
- Once a file is listed, the worker checks that it's within the space that was booked for it, and
  that no other file has its number.

## What's tested

The tests compare whole runs with a plain model, try kills, power cuts and disk errors at the
worker's file operations, and race searches against merges. They pause a search and the worker at
each file operation, change each bit of a list, put old lists back, change files' modes and plant
strangers. They replace the folder at each of the worker's file operations, and test/replace.py does
so on a real disk. That saves and merges take turns to publish, and that a restart picks up where
the last worker ended, even on a full disk, rest on these tests. test/load.py does much the same to
the built program, with real locks. test/condense.py checks its summaries against exact fractions,
and that condensing leaves under 2% of a full folder. test/spikes.py deletes by value from
overlapping files, with real kills. test/recalibrate.py corrects two million readings within
`--space`. test/deletes.py checks that deletions cost about the same however they're sent. Modes and
owners are only tried on a simulated disk.
