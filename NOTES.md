# Notes

## Open questions
- **Is the "disk allowance" a speed or an amount of space?** The spec doesn't say, so there's an
  option for each. Saving and merging share both, and neither is limited unless it's set.
- **Should a reading that arrives after a deletion, inside the deleted period, be kept?** It is
  kept. That lets the crew delete a faulty period and send the right values, and a mistyped
  deletion can't swallow next year's readings. But a late reading from a sensor that was faulty
  shows up until the period is deleted again.
- **Where do batches come from?** From standard input, numbered by the sender. The numbers are what
  keeps a batch that's sent twice from bringing deleted readings back.

## Rules that must always hold
1. Merging never changes which readings a search returns.
2. A reading that I deleted never comes back, and nor does a value that I corrected.
3. A batch that was acknowledged survives a crash or a power cut. One that wasn't is there whole or
   not at all.
4. A file that I'm reading is never removed.
5. The file list is always whole and current, and every file that it names is there.
6. Saving and merging together stay within the disk allowance.
7. Little files don't pile up without limit: intake slows, and then waits, until merging catches up.
