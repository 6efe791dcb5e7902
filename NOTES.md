# Notes

## Open questions about the spec
None.

## Rules that must always hold
1. At each speed, the ladder stops at the first rung whose total fits, or reports that none does.
2. Going down a rung never raises any stream's quality.
3. A total includes every stream and its overhead exactly once.
4. A replayed call never uses more than the connection has, and is never cut off while a rung fits.
5. The thresholds that I save are the ones that were replayed, for the ladder that's saved with them.
6. What I saved comes back as I left it, and a file that the program didn't understand, or that
   something else has changed, is never overwritten without asking.
7. Dead air is exactly the seconds in which the person receives nothing.
8. Removing a step that's marked useless never raises any other rung's total, in any meeting.
9. The program never quits on `q` without asking while it knows that an existing file differs from what
   a save would write, apart from layout.

## Other rules
- A speed is one person's download, and a meeting is what that person receives. Their own camera and
  microphone aren't counted.
- Overhead is a fixed number of kbit/s for each copy of a stream, entered for each frame or packet rate.
  A dropped stream has none.
- There are four kinds of stream, each with three levels of detail and three rates. Their names, such
  as 360p, are fixed labels. Only the costs that are entered decide the totals.
- A step is a ceiling. One that asks for more than a stream already has does nothing.
- A total that equals the speed fits.
- A lower quality may be given a higher cost. The ladder then never stops at a rung that costs at least
  as much as one above it, and that rung has no thresholds.
- A step is useless exactly when, in every meeting, its own rung costs no less than the one above, and
  removing that step alone would raise no lower rung's total. So of two useless steps, one can become
  needed once the other is removed, and it then loses its mark.
- If the selected step saves nothing on its own rung in the selected meeting, but pays off lower down
  there, its explanation gives the first rung that would rise without it, and by how much.
- Waste is the speed less the total, below full quality. What's left at full quality is spare, and with
  no call nothing counts as waste.
- `up_at_kbps` is the total plus the margin, rounded up. The lowest rung has no margin and no wait.
- A replay may wait before it climbs, so it can be below the first rung that fits.
- In a replay, a jump of several rungs is one change, and so is being cut off or coming back. A second is
  held down if the plain ladder would have been on a higher rung.
- Dead air is counted with the thresholds. It's a second with no call, or on a rung where every stream is
  off or absent from the meeting. A stream that costs nothing is still received.
- A rung with every stream off still fits, so it has thresholds, and a call on it waits before it climbs.
- The made-up speeds depend only on the peak speed and the seed, so ladders can be compared on them.
- Numbers are whole. A cost or the peak speed is at most 4,294,967,295 kbit/s, a count 65,535, and the
  margin and the wait 255. A comma may only separate thousands.
- There's always at least one meeting, and each has a different name that isn't blank. A typed name
  isn't made different by spaces around it, or by how its accents are encoded. Names in a file only have
  to differ in their bytes.
- A long name is cut to 16 columns, and the Meetings page has the selected one in full. If two names would
  then have the same letters and digits, every meeting is shown with its number.
- The Speeds page may leave out a column that has no room, and then says so.
- The list of steps to add offers the common limits on a count. A file that's edited by hand can have any.
- Nothing is saved until `s`. With unsaved changes, `q` and Ctrl-C ask first. Ctrl-C at "Save your
  changes?", a closed terminal or a signal discards them.
- `y` at "Replace it?" replaces whatever is in the file by then, even a change made while it was asking.
- The plan is also unsaved if its file opened with thresholds that don't match, or a save found that
  something else had changed or removed the file. That lasts until a save succeeds, and undo doesn't
  clear it. A new file's untouched sample isn't unsaved.
- The file is only looked at when it's opened and at a save, so `q` doesn't notice a change since then.
  A file is compared by what it means, so a detail or rate that's left out matches `high`.
- A file that isn't a valid plan is refused with exit code 1. One whose thresholds don't match its plan
  opens with a notice, and the next save mends it.
