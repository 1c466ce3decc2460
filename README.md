# telemerge

telemerge keeps an observatory's sensor readings in a folder, so that the crew can search years of
them quickly. It saves readings as small sorted files as they arrive, and merges those into larger
ones in the background. It also takes late readings, corrections and deletions, summarizes readings
by the hour, and can shrink old readings to just what those summaries need.

## Trying it

`stet build` writes the program to tmp/main. This saves three readings in the folder `data`, and
then corrects one of them and deletes another.

    tmp/main work data <<'END'
    batch 1
    reading az.current 2027-01-09T03:00:00Z 41.5
    reading az.current 2027-01-09T03:00:10Z 999
    reading el.bearing 2027-01-09T03:00:00Z 12.25
    end
    batch 2
    reading el.bearing 2027-01-09T03:00:00Z 12.5
    delete az.current 2027-01-09T03:00:05Z 2027-01-09T03:01:00Z
    end
    END

The program answers `ready 0`, `saved 1` and `saved 2`. Then

    tmp/main search data --from 2027-01-09T00:00:00-03:00

prints

    az.current 2027-01-09T03:00:00.000Z 41.5
    el.bearing 2027-01-09T03:00:00.000Z 12.5

## Saving readings

**`work FOLDER`** starts the *worker*, which saves and merges for as long as its standard input
stays open. Only one worker can use a folder at a time. It reads *batches*, each of which begins
with `batch NUMBER`, ends with `end`, and is saved whole or not at all. A batch has these lines.

- `reading SENSOR TIME VALUE` adds a reading, in any order of time. Another for the same sensor and
  time is a *correction*, which replaces it.
- `delete SENSOR FROM UNTIL` removes the readings that were sent before it, from FROM up to but not
  including UNTIL. `*` means every sensor.
- `delete SENSOR FROM UNTIL above LIMIT` removes just those of them whose value is above LIMIT, and
  `below LIMIT` those below it. A value that equals LIMIT stays. This *delete by value* is for
  spikes, and has to name one sensor. If a spike was a correction, its time is left with no reading.
- `condense UNTIL` gives up every sensor's readings before UNTIL, and keeps each hour's totals.
  **That can't be undone,** so read "Condensing old readings" first.

Batch numbers have to rise, and may have gaps. The worker starts by saying `ready N`, where N is the
last batch that it saved, and answers each batch with `saved N` or `refused N REASON`. After a
crash, start it again and send the batches that come after N.

A refused batch doesn't stop later ones, so **`ready N` doesn't say that every lower batch was
saved.** A refused batch that's sent again, under a new number, **takes effect after the later
ones,** and can undo what they corrected or deleted.

| Option | Default | What it sets |
|-|-|-|
| `--space SIZE` | no limit | How much the files of readings may take, counting merges under way and old files that can't be removed yet |
| `--rate SIZE` | no limit | How much saving and merging together may write each second |
| `--file-size SIZE` | 256M | The largest file that merging builds |
| `--backlog N` | 32 | Saving waits when this many files are due for merging, and slows down from half as many |

## Searching and summarizing

These commands can run at any time, beside the worker.

**`search FOLDER [--sensor NAME] [--from TIME] [--until TIME]`** prints readings, by sensor and then
by time.

**`summary FOLDER --every HOURS [--sensor NAME] [--from TIME] [--until TIME]`** cuts time into steps
of that many hours, and prints `SENSOR START COUNT LEAST GREATEST MEAN` for each sensor and step
that has readings. Both times have to be whole UTC hours. Steps are counted from `--from`, or else
from the start of the year 0000, so `--every 24` gives UTC days. `--until` cuts the last step short.
MEAN is the exact mean, rounded once.

**`files FOLDER`** prints the name, first and last times, readings and bytes of each current *data
file*, which is a file of readings. They come from the *list*, FOLDER/files.json, which the worker
replaces after each change.

Every command exits with 0 if all went well, 2 for a wrong command line, and 3 if it couldn't
finish. The worker exits with 1 if it refused a batch, or met a file that's damaged or that it may
not read.

## Condensing old readings

**Condensing can't be undone.** Before you send `condense`, send any late readings and corrections
for that time, delete its spikes, and save the output of a search if you may want the readings
again.

UNTIL has to be a whole UTC hour, no later than the machine's clock. The latest so far is the
*boundary*, which takes effect with its batch. Summaries stay the same to the last digit, but three
things change.

- A search prints nothing before the boundary. If it reaches back that far, it says
  `readings before BOUNDARY are condensed` on standard error, and still exits with 0.
- A batch with a `reading` before the boundary is refused in those words. So is one with a `delete`
  that begins or ends inside a condensed hour, or with a delete by value that begins before the
  boundary. A plain `delete` can still remove whole hours.
- `files` counts a sensor's condensed hour as one reading.

The worker frees the space in the background, one file at a time, and finishes before it exits,
unless a reader or a damaged file holds it up. With a reading every 10 seconds, about 0.5% is left.
Sparse readings may free nothing. They can even make a file grow, which is done only if it leaves
room to rewrite any listed file. Condensing and `summary` both hold one sensor's hours in memory, at
about 2.5 MB a year.

## Merging and disk space

Four files of about the same size are merged, and so are two that cover mostly the same time. A file
with deleted readings is rewritten without them, when no four files are waiting. Two merges can run
at once, and one of those is kept for little files. A replaced file is removed once no search is
reading it. Another program can hold a file in the same way, with a shared `flock`: open it, lock
it, and read the list again if it's gone.

A corrected value keeps its space until its file is merged with the correction's, or until a batch
doesn't fit in `--space`. The batch then waits while files are rewritten without such values, oldest
first. Any rewrite needs room for the new file beside the old one.

**When `--space` is full,** send one of these in a batch by itself, and the next batch waits for the
room.

- Send a `delete *` for the oldest months. A file whose whole period lies inside one later
  `delete *` is simply dropped, which needs no room.
- Send a `condense`, which needs room only for what each file becomes.

## Known limits

- A search that's piped into a worker on the same folder can wait for good under `--space`. Save its
  output first.
- **A `delete` rewrites every file in its period, even if it matches nothing,** and a misspelled
  sensor gets no hint. So a delete by value that's repeated in every batch, over the whole history,
  keeps the worker writing.
- An option that's given twice takes its last value.
- A backup from before a delete by value can pass for the rewritten file, and show the spikes again.
- New data files get the usual mode, and not that of the files that they replace.
- Take the checksum out of files.json before reformatting it.

## Repairs by hand

The program checks each part of a data file that it reads against a checksum, and the file against
the size, count and period in the list. A wrong file that matches all three isn't noticed. Changes
by hand are trusted, so **giving up a damaged file, a wrong period in the list, or restoring the
wrong file can show corrected values again,** in summaries too.

**To edit the list,** stop the worker, and take the `"checksum"` member out too. The next worker
puts a new one in.

**If a data file is damaged,** the worker names it and goes on without merging it, and a search that
needs it fails. Restore it from a backup, or give it up by taking it out of the list.

**If a data file is restored read-only,** or as another user's, it's searched and merged as usual,
but can't be removed afterward. The worker names it on standard error and goes on, and it counts
toward `--space`. Make it writable, and the next worker removes it.

**To go back to an old copy of the list,** make sure that the files that it names are there, and
remove FOLDER/last-batch.N. That empty file says that batch N was saved, and every command refuses a
list that ends before it. The worker then **removes the files that the old list doesn't name,** and
you send the later batches again.

**If you keep other files in the folder,** the worker leaves them alone, unless one has a data
file's name, such as 20270109.readings, and also ends as a data file does. Anything else with such a
name is a *stranger*, which the worker names at each start. So **a copy of a real data file under
such a name is removed,** and a damaged file that you've given up may have to be removed by hand.

**Stop the worker before you copy its folder to replace it.** Once FOLDER no longer leads to the
folder that a worker started on, that worker leaves the replacement alone. When it next has work, it
says so and exits with 3. Any batch that was saved after the copy is only in the old folder, and so
may be batch N, if the replacement comes in the instant before `saved N`. A replacement in the
instant that a worker starts may be cleared of half-written temporary files that nobody is using.

## What's proved, and what's only tested

The compiler checks a proof for every possible input, while a test tries only some. The proofs
assume that the system's locks work, and that only one worker changes the folder. They say nothing
about how long work takes, or that a wait ends. Reading the options and a batch's lines, printing
searches and summaries, and the bytes in the files are only tested.

Two rules are proved of a description of the worker's steps, in src/history.stet and
src/hour_history.stet, for any series of saves, deletions, merges and crashes. That the program
takes those steps is partly proved, as below, and otherwise tested. No proof joins the two.

- From the boundary on, a search gives the newest reading that was saved for each time, or nothing
  if that one is deleted. So merging changes no search, and deleted or corrected values stay away.
  A `delete`, by value or not, empties just the times whose readings it names.
- Each hour of a summary, condensed or not, is made of just the readings that weren't corrected or
  deleted, even if condensing is cut short.

The table's middle column is proved of the program itself.

| Subject | This is proved | This is only tested |
|-|-|-|
| Batches | A batch keeps one value for each sensor and time, and its deletes remove just the lines above them that they name. | The last line for a time is the one that wins. |
| Saving | `saved N` comes only once the batch is safely on the disk, and FOLDER still led there. A refused batch isn't listed. A restart doesn't change the list, or remove a listed file. | Saves and merges take turns to change the list, and a restart picks up where the last worker ended. |
| Searches | A search holds every file that one list has for its period, from the boundary on. For each time that it reads, it finds the newest reading, and whether a listed deletion removes it. | Just the readings that are left are printed, in order of sensor. |
| Merges | A merge reads all of its files' readings, apart from those that it condenses, and replaces just those files. A file is dropped unread only if all of it is deleted. | A merge writes what it read, and leaves out an old value or a deleted spike only when that's safe. The right files are picked. |
| Summaries | The count, least and greatest of a set of readings are right, and totals are joined without rounding. | The right readings and hours are counted, and MEAN is right. |
| Condensing | The boundary moves only with a saved batch, and never back. | The right hours are written, and a batch that would change part of one is refused. |
| Removing | A data file is removed only once a list without it is saved, under a lock that keeps readers out, and after a check that it's no stranger. A new data file replaces nothing. | That check tells strangers from data files. The check and the removal are two steps, so a stranger that came in the instant between them would be lost. |
| `--space` | The worker never reserves more than this for its files, and a save leaves room to rewrite the largest. | The files take no more than was reserved, and a batch is refused only when no more can be freed. |
| `--rate` | The worker never schedules writes faster than this. | Each write waits for its turn, and writers get equal shares. |
| `--backlog` | A batch with readings waits at this limit, while there's merging to do. | The backlog is counted rightly, and merging catches up. |

The tests in src/ run the program on a simulated machine. They compare whole runs with a slow, plain
version of the rules, try kills, power cuts and disk errors at the worker's file operations, and
race searches against merges. The scripts in test/ run the built program on millions of readings,
with real locks and kills. Power cuts, modes and owners are only simulated. `stet prove` checks the
proofs, and `stet test --scripts` runs the tests.

## Timings

These are from a four-core test machine. The two years are of three sensors, 19 million readings in
454 MB. slow/deletes.sh repeats the last four.

| Work | Time | Memory |
|-|-|-|
| Saving 20 million readings in 2,000 batches, and merging them into 8 files | 12 s, mostly waiting for the disk | 8 MB |
| Searching those for one sensor's 200,000 | 0.01 s | 4 MB |
| Saving two million readings and correcting each, under `--space 100M` | 1 s | 6 MB |
| Summarizing two years | 0.3 s | 10 MB |
| Condensing them to 2 MB | 0.5 s | 10 MB |
| Deleting three million of them by value | 1 s | 5 MB |
| Correcting half a million of them to spikes, which the same batch deletes | 1 s | 50 MB |
| A day's 1,440 batches, each with six deletes by value over the two years, with or without a damaged file | 9 s, and 0.4 s for a summary meanwhile | |
| The same, with each delete kept to its own minute | 1 s, and 0.2 s | |
| Half a million spikes deleted in their own batch, in a year of 1,000 sensors | 1.3 s, with a summary meanwhile | |
| A million readings and 100,000 plain deletes in one batch | 0.3 s | |
