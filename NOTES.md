# Notes

## Open questions
None.

## Rules that must always hold
1. Merging and freeing space change no search and no summary, and condensing changes no summary by a
   single digit, even across a crash. None of them loses a reading that I didn't delete or condense.
2. Once its batch is saved, a reading that I deleted, with or without a limit, or a value that I
   corrected is never in a search or a summary again, unless I change the folder by hand.
3. A `delete` with a limit removes no reading of another sensor, outside its period, or on the good
   side of its limit.
4. Nothing is condensed unless I send `condense`, and the boundary never moves back.
5. A batch that was acknowledged survives a crash, a power cut and any other worker. One that wasn't
   is there whole or not at all.
6. The file list is always whole and current, and every file that it names is there.
7. A file that I'm reading is never removed, whoever owns it.
8. The worker never removes or overwrites a stranger.
9. Saving, merging, condensing and freeing space together stay within `--space` and `--rate`,
   however sparse the readings are.
10. Little files don't pile up without limit: intake slows, and then waits, until merging catches
    up.

## Other rules
- The disk allowance is both an amount of space and a rate. Neither is limited unless it's set.
- Batches come on standard input, numbered by the sender. One whose number isn't above the last
  saved one is refused, even if it's the same batch again. Numbers may have gaps.
- A refused batch doesn't stop later ones.
- A reading that's sent after a deletion is kept, even inside the deleted period.
- One mistake refuses a whole batch. If its number can't be read, the answer is `refused ?`.
- A batch's lines take effect in order. It's held in memory until its `end`.
- A sensor's name is one word, with no `*` or control character.
- Times are RFC 3339 with a zone, to the microsecond, and are printed in UTC. A finer one is
  refused. A reading at 9999-12-31T23:59:59.999999Z can't be deleted, since no UNTIL is later.
- A leap second counts as the second after it, so of a sensor's readings for those two, the one
  that's sent later replaces the other.
- Values are finite 64-bit floats, so `41.50` is printed as `41.5`, and `-0` as `0`.
- A search sees one list from start to finish. That may include a batch that's about to be
  acknowledged, which a power cut could still undo.
- A search that needs a damaged or missing file fails, perhaps after printing some readings. It
  needs an open file for each data file in its period.
- A file that's damaged stays listed and is left out of merges until the worker restarts, while
  intake goes on. Restore it from a backup, or stop the worker and take it out of files.json, and
  the next worker removes it, unless its end is damaged. A listed file that the worker may not read
  is treated the same way. A merge that finds a file missing stops the worker.
- An old file that the worker can't safely remove stays. That includes one that it may not write,
  since it then can't lock readers out. It's named once on standard error, and counts toward
  `--space`, but no batch waits for it. It doesn't change the exit code, and the next start tries
  again.
- The worker won't start if files.json is lost, damaged or out of date, if a listed file is missing,
  if a data file's number is above 2^62, or if the listed files and the old ones that it can't
  remove yet take more than `--space`. Only one worker can use a folder at a time.
- A worker whose folder has been replaced notices at its next batch, merge or removal, even a batch
  that it would refuse. One that has no more work exits as usual. The batch that it was saving may
  be in the old folder, unacknowledged.
- A search fails on a files.json that's damaged or lacks a saved batch, and so does `files`. One
  that only lacks a merge is noticed when a file that it names is found missing.
- Changes by hand are trusted: a files.json with no checksum, and a restored file that has the size,
  count and period that it's listed with.
- A files.json with no checksum gets one when the worker next starts. Builds from before there was a
  checksum can't read a list until it's taken out.
- An unlisted file is removed only if it both has a data file's name and ends as a data file does:
  with an index that matches its checksum. Anything else with such a name is a stranger, including a
  subfolder or a link. Files with other names are left alone.
- A stranger is named once on standard error at each start, and doesn't count toward `--space`. It
  doesn't stop the worker or change its exit code, and new files skip its number.
- An unlisted file that the worker may not read is judged by its number. Below the list's
  `next_file` it's an old file, and counts toward `--space`. Otherwise it's a stranger. Either way
  it stays, and is named.
- A read-only files.json stops the worker, with exit code 3.
- Any other disk error, such as a full disk, stops the worker. It's safe to start again, and it
  needs no room to start and remove its old files.
- At the end of its input, the worker finishes the merges that are due, and then exits. A signal
  ends it at once, and loses nothing that was acknowledged.
- Saves leave room under `--space` for merging: `--file-size`, which is cut to a quarter of
  `--space`, or the largest file if that's more. files.json isn't counted.
- A batch that doesn't fit waits while merging, condensing, corrected values or a reader might free
  some space, and is then refused. A batch that has no readings needs no room and isn't slowed.
  Nothing is ever deleted or condensed to make room.
- A batch doesn't get the room that its own corrections, `delete` or `condense` would free.
- Apart from ordinary merges, corrected values are freed only while a batch waits for room. A file
  is rewritten even for one such value, or for a blank that's no longer needed, and even if the
  batch then still doesn't fit. A value whose correction is in a block that can't be read stays.
- A file whose whole period lies inside one later `delete *` needs no room in order to go, and goes
  even if it's damaged. A batch that needs its space waits for it. Any other deletion frees a file's
  space only if there's room for a second copy of the file, so a lowered `--space` may have to be
  raised again first.
- `--rate` counts the bytes of data files and lists, and not reads. Each save or merge that's
  writing gets an equal part. It's an average, since the system is handed up to 256K at once.
- Intake pauses for up to a second before each batch as the backlog grows. While it waits, it says
  so on standard error once a minute.
- In a size, K, M and G are powers of 1,024.
- A summary's MEAN is the exact mean, rounded once to the nearest 64-bit float. HOURS has no upper
  limit. A summary says nothing of the boundary.
- MEAN stays exact even where a condensed hour then takes more than 2% of its former size. That
  takes values that are spread over hundreds of powers of ten, and such an hour can take about 5%.
- A batch that reaches before the boundary is refused even if a later line of its own deletes that
  reading. The refusal names the boundary that its first such line met.
- `condense` is checked against the clock as its line is read, even if it's before the boundary.
- A search needs no file that's wholly before the boundary. Its notice has no `telemerge:` in front.
- `files` takes a condensed hour for one reading at the hour's start. Until the worker has caught
  up, it also counts the raw readings that are still on the disk.
- Condensing rewrites one file at a time, and needs room only for what that file becomes. Sparse
  readings can make a file a little larger. That's done only if it leaves room to rewrite any listed
  file. Until there's room, the file stays as it is, and searches and summaries are the same.
- A file that shares an hour before the boundary with a damaged file's period isn't condensed until
  that one is restored, given up or wholly deleted.
- Once a `condense` is saved, builds from before there was one can't read files.json.
- A `delete` with a limit goes by the value that a reading has at that line. A spike that was
  corrected stays corrected, and deleting a spike that was a correction leaves nothing at its time.
- A spike that's deleted by its value leaves a blank of the same size if another file has an older
  value for its time, or can't be read. The blank goes at the first rewrite that finds neither.
  Likewise, an hour may be condensed as an empty one, which stays until that hour is deleted.
  `files` counts the bytes of both, but neither as a reading, so a file may have 0 readings.
- Builds from before there were limits can't read files.json while it has a deletion with a limit,
  or a file with a blank or an empty hour. Nor can those from before `"at"`, while it has the times
  of several spikes that their own batch deleted.
