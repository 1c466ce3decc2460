# Notes

## Open questions
None.

## Rules that must always hold
1. Merging and freeing space change no search and no summary, and condensing changes no summary by a
   single digit, even across a crash. None of them loses a reading that I didn't delete or condense.
2. Once its batch is saved, a reading that I deleted, by value or not, or a value that I corrected is
   never in a search or a summary again, unless I change the folder by hand.
3. A delete by value removes no reading of another sensor, outside its period, or on the good side of
   its limit.
4. Nothing is condensed unless I send `condense`, and the boundary never moves back.
5. A batch that was acknowledged survives a crash, a power cut and any other worker. One that wasn't
   is there whole or not at all.
6. The file list is always whole and current, and every file that it names is there.
7. A file that I'm reading is never removed, whoever owns it.
8. The worker never removes or overwrites a stranger.
9. Saving, merging, condensing and freeing space together stay within `--space` and `--rate`,
   however sparse the readings are.
10. Little files don't pile up without limit: intake slows, and then waits, until merging catches
    up.

## Other rules
README.md gives the rest, and explains the terms.

### Batches
- A batch whose number isn't above the last saved one is refused, even if it's the same batch again.
- One mistake refuses a whole batch. If its number can't be read, the answer is `refused ?`.
- A batch's lines take effect in order. It's held in memory until its `end`.
- A reading that's sent after a deletion is kept, even inside the deleted period.
- A sensor's name is one word, with no `*` or control character.
- Times are RFC 3339 with a zone, to the microsecond, and are printed in UTC. A finer one is
  refused. A reading at 9999-12-31T23:59:59.999999Z can't be deleted, since no UNTIL is later.
- A leap second counts as the second after it, so of a sensor's readings for those two, the one
  that's sent later replaces the other.
- Values are finite 64-bit floats, so `41.50` is printed as `41.5`, and `-0` as `0`.
- At the end of its input, the worker finishes the merges that are due, and then exits. A signal
  ends it at once.

### Deleting by value
- A delete by value goes by the value that a reading has at that line, so a spike that was corrected
  stays corrected.
- It's one entry in the list, however many spikes it matches in earlier batches, and takes the place
  of any earlier entry that it includes.
- When a spike is erased from its file, it leaves a *blank* of the same size if another file has an
  older value for its time, or can't be read. The blank goes at the first rewrite that finds
  neither. Likewise, an hour may be condensed as an empty one, which stays until that hour is
  deleted. `files` counts the bytes of both, but neither as a reading, so a file may have 0
  readings.

### Searches and summaries
- A search sees one list from start to finish. That may include a batch that's about to be
  acknowledged, which a power cut could still undo.
- A search that needs a damaged or missing file may print some readings before it fails. It needs an
  open file for each data file in its period, but none that's wholly before the boundary.
- A search fails on a files.json that's damaged, and so does `files`. One that only lacks a merge is
  noticed when a file that it names is found missing.
- A search's notice of the boundary has no `telemerge:` in front, and a summary gives none.
- MEAN is rounded to the nearest 64-bit float. HOURS has no upper limit.

### Condensing
- `condense` is checked against the clock as its line is read, even if it's before the boundary.
- A batch that reaches before the boundary is refused even if a later line of its own deletes that
  reading. The refusal names the boundary that its first such line met.
- `files` puts a condensed hour at the hour's start. Until the worker has caught up, it also counts
  the raw readings that are still on the disk.
- Until there's room to condense a file, it stays as it is, and searches and summaries are the same.
- A file that shares an hour before the boundary with a damaged file's period isn't condensed until
  that one is restored, given up or wholly deleted.
- MEAN stays exact even where a condensed hour then takes more than 2% of its former size. That
  takes values that are spread over hundreds of powers of ten, and such an hour can take about 5%.

### Space and pace
- In a size, K, M and G are powers of 1,024.
- Saves leave room under `--space` for merging: `--file-size`, which is cut to a quarter of
  `--space`, or the largest file if that's more. files.json isn't counted.
- A batch that doesn't fit waits while merging, condensing, corrected values or a reader might free
  some space, and is then refused. A batch that has no readings needs no room and isn't slowed.
  Nothing is ever deleted or condensed to make room.
- A batch doesn't get the room that its own corrections, `delete` or `condense` would free.
- While a batch waits for room, files are rewritten only until it fits. A file is rewritten even for
  one corrected value, or for a blank that's no longer needed, and even if the batch then still
  doesn't fit. A value whose correction is in a block that can't be read stays. A file with nothing
  to free is only read, and the worker remembers that for the next batch.
- A file that a `delete *` drops goes even if it's damaged. Any other deletion frees a file's space
  only if there's room for a second copy of the file, so a lowered `--space` may have to be raised
  again first.
- Little files that reach back into a full file's period are merged apart from current ones.
- `--rate` counts the bytes of data files and lists, and not reads. It's an average, since the
  system is handed up to 256K at once.
- Intake pauses for up to a second before each batch as the backlog grows. While it waits, it says
  so on standard error once a minute.

### Trouble in the folder
- The worker won't start if files.json is lost, damaged or read-only, if a listed file is missing,
  if a data file's number is above 2^62, or if the listed files and the old ones that it can't
  remove yet take more than `--space`.
- A file that's damaged, or that the worker may not read, stays listed and is left out of merges
  until the worker restarts. Once it's given up, the next worker removes it, unless its end is
  damaged. A merge that finds a file missing stops the worker.
- An old file that the worker can't safely remove stays. That includes one that it may not write,
  since it then can't lock readers out. It's named once, no batch waits for it, and it doesn't
  change the exit code.
- A file ends as a data file does if it has an index that matches its checksum. A subfolder or a
  link with a data file's name is a stranger too.
- A stranger doesn't count toward `--space`, stop the worker or change its exit code, and new files
  skip its number.
- An unlisted file that the worker may not read is judged by its number. Below the list's
  `next_file` it's an old file, and counts toward `--space`. Otherwise it's a stranger. Either way
  it stays, and is named.
- A worker whose folder has been replaced notices at its next batch, merge or removal, even a batch
  that it would refuse. One that has no more work exits as usual. The batch that it was saving may
  be in the old folder, unacknowledged.
- Any other disk error, such as a full disk, stops the worker. It's safe to start again, and it
  needs no room to start and remove its old files.
- An older build can't read a files.json that has something newer than itself: a checksum, a
  boundary, a delete by value, a file with a blank or an empty hour, or the times (`"at"`) of
  several spikes that their own batch deleted.
