# Reviews

## 2027-01-09, at 95243f9

### What I tried
- About 2,200 random histories through the built program, against a model with exact fractions:
  corrections, each kind of `delete`, `condense`, extreme values and limits, times around 1970,
  tight `--space`, `--rate` and `--backlog`, kills and restarts. Every search and summary was right.
- Odd times, numbers, names and paths, CR LF, the largest batch number, strangers and links.
- Files that were damaged, cut short, emptied or removed, and then restored. Signals during a save,
  a full output, a second worker, a stalled search, and a search piped into the worker.
- A folder replaced while in use, 1,500 files, 53 million readings, and batches of a million.
- Not tried: power cuts, and files' modes and owners.

### Bugs, worst first

**1. An acknowledged batch is lost, without warning, if the folder is replaced under a worker.**
This could happen in a move to a larger disk, if the old worker is left running.

1. `mkdir old; ln -s old cur`. Start `work cur`, keep its input open, and send batch 1 with
   `reading a 2026-01-01T00:00:00Z 1`.
2. `cp -a old new; ln -sfn new cur`. Start a second `work cur`, which says `ready 1`. Send it batch
   2 with `reading a 2026-01-01T00:00:10Z 2`, and it says `saved 2`.
3. Send the first worker batch 3 with `reading a 2026-01-01T00:00:20Z 3`. Close both inputs.

Right: batch 2 is still in `new`, since it was acknowledged (SPEC.md), and "only one worker can use
a folder at a time" (NOTES.md). The first worker could keep to `old`, or stop with an error.

Seen: the first worker says `saved 3`, and both exit with 0. `search cur` prints the values 1 and 3,
but not 2, and exits with 0. The next worker says `ready 3` and removes batch 2's file. With `mv`
and no link, the reading is lost too. With just one worker, and a copy that's one batch behind moved
into place, it says `saved 3`, and then neither a search nor a worker can open the folder.

**2. Spikes that are deleted in their own batch cost minutes on a folder with many sensors, and so
does a summary meanwhile.**

1. Send a year: 365 daily batches from 2026-01-01, with `s0` to `s999` reading 40 every 10 minutes.
   That makes 11 files and 1.2 GB.
2. Send one late batch from a stuck sensor: a million readings of `el.bearing`, all 999, every 30
   seconds from 2026-01-01T00:00:00Z, and then `delete el.bearing FROM UNTIL above 900` for all of
   that time. None is a correction, since the folder has no such sensor.
3. Once it's saved, run `summary FOLDER --every 24`.

Right: seconds. With the `delete` in the next batch, the worker is done in 2.9 s, with the same
result, and that summary takes 2.4 s. README.md gives 5 s for half a million in the line's own
batch.

Seen: the worker took 3 min 47 s and the summary 4 min 5 s, and files.json grew to 97 MB. Half a
million, a minute apart, took 81 s and 74 s. The answers were right.

**3. Condensing can take the room that saves leave for merging.** I saw no further harm from it.

With `--space 200K`, send batches 1 to 5. Batch N has the sensors `sN.0` to `sN.329`, each reading 1
at 2026-03-01T03:00:00Z and at 04:00:00Z. That leaves 66,650 bytes free. Then send
`condense 2026-03-01T04:00:00Z`.

Right: at least 51,200 bytes stay free. NOTES.md lets a file grow "only if it leaves the room that
saves leave for merging", which here is a quarter of `--space`.

Seen: two files grow from 27,630 to 39,070 bytes, which leaves 43,770.

### For the owner to decide
I saw each of these. The documents allow them, but they could hurt.

- **A search that's piped into the worker can hang for good under `--space`.** I recalibrated
  100,000 readings (2.4 MB) by `search | awk | work --space 4M`, in batches of 1,000. After 30
  batches the worker waited for the search's old files, and the search for the worker, until I ended
  it at 75 s. It does say that it's waiting. With `--space 1G` it finishes.
- **Restoring the wrong file can bring deleted spikes back.** A file that was rewritten with blanks
  has the same size, count and period as before. So its backup from before the `delete`, put back
  under the new name, is accepted, and the search shows 999 again.
- **Giving up a file shows the values that its blanks covered,** as well as those that it corrected.
- **A spike that was a correction takes the good value with it.** Send 40, then 999 for the same
  time, then `above 900`, and that time has nothing.
- **A refused batch that's sent again brings its spikes in after the `delete` that was meant for
  them.**
- **A `delete` for a name with an invisible character, such as U+200B, is saved and removes
  nothing.** If `condense` follows, the spikes are in the totals for good.
- **A copy of a data file that's kept as 20270109.readings is removed** at the next start, without a
  word.
- **A summary of more files than may be open at once fails,** with exit code 3. I saw it with 1,500
  files and a hard limit of 1,024. A soft limit is no trouble.

## 2027-01-09, at 7ce5412

The code hasn't changed since the review above, so its three bugs stand. I looked where it didn't,
and found no lost reading and no wrong answer.

### What I tried
- Modes and owners on a real disk, with root's privileges dropped: read-only, unreadable, immutable
  and others' files, a sticky folder, hard links, and links that lead out of the folder.
- About 700 runs with one system call made to fail or to kill the worker, each followed by a
  restart. Searches and summaries with failing calls too, and a sync that took 130 s.
- 200 random histories with kills, and files that were damaged and later restored, while 88,000
  searches and summaries ran beside the worker. Each matched an exact model, or named the damage.
- A files.json of 1.15 GB, 60,000 batches through one worker (memory stayed at 5 MB), closed
  standard streams, extreme options, and nearly every Unicode character in a name in the list.
- Senders that use `delete` routinely, and the same readings sent twice.
- Not tried: a real power cut or a really full disk. In a trace of a save, the syncs were in order.

### Bugs, worst first

**1. A `delete` with a limit that's repeated in every batch makes intake and summaries take
minutes,** even if it matches nothing. A sender might add such lines as a standing filter for
spikes, and then have a day to catch up on.

1. Send two years: 730 daily batches from 2026-01-01, with `az`, `el` and `dome` reading 40 every 10
   seconds. That makes 10 files and 454 MB.
2. Send the next day as 1,440 batches of a minute each, without pausing. End each with
   `delete SENSOR 2026-01-01T00:00:00Z UNTIL above 900` and the same with `below -900`, for each of
   the three sensors, where UNTIL is the end of that minute.
3. Once the last is saved, run `summary FOLDER --every 24`.

Right: seconds. The lines remove nothing, and the last batch's six say all that the others do of the
two years. With each FROM at its own minute, the batches are saved in 1.4 s, and the same summary
takes 0.4 s. README.md gives 1.6 s for one such line on a folder of this size.

Seen: saving took 2 min 19 s, the summary 2 min 11 s, and the worker 4 min 29 s in all. The answers
were right. If a file in the period is damaged, the slowness outlasts the worker. With one year, and
its last file cut short before step 2, a summary that didn't need that file took 72 s after the
worker had exited, against 0.2 s before.

**2. Many plain `delete` lines in a large batch take 25 to 100 times as long as in a batch of their
own.** This is the crew's way from before there were limits, with a line for each spike. Unlike bug
2 above, it needs no limit and no other files.

In a new folder, send one batch with a million readings of `el.bearing`, every 10 seconds from
2026-01-01T00:00:00Z. End it with a one-second `delete` for every tenth reading.

Right: about a second, which is what it takes with the deletes in a second batch, for the same
result.

Seen: 1 min 41 s. With 20,000 deletes it took 29 s, and with 5,000, 7.6 s.

### For the owner to decide
I saw each of these. The documents allow them, but they could hurt.

- **Values that were corrected can keep their space, so that sending readings again fills
  `--space`.** With `--space 100M`, I sent two million readings (48 MB) in 200 batches, and then a
  correction for each. 73 of those 200 batches were refused for lack of room. The folder stayed at
  79 MB, since two files aren't merged if together they're over `--file-size`, even where one
  replaces the other.
- **A `delete` that matches nothing still rewrites every file in its period,** even if the folder
  has no such sensor. One such line on 227 MB kept the worker writing for 108 s at `--rate 2M`.
- **`--sensor a --sensor b` prints only b's readings,** without a word about a.
- **Merging doesn't keep a data file's mode.** After `chmod 600` on all of the folder's files, the
  next merge put their readings in a file with mode 644, while files.json kept its 600.
