# Notes

## Rules that must always hold
1. At each speed, the ladder stops at the first rung whose total fits, or reports that none does.
2. Going down a rung never raises any stream's quality, by the order that I've set.
3. A total includes every stream and its overhead exactly once.
4. A replayed call never uses more than the connection has, and is never cut off while a rung fits.
5. The thresholds that I save are the ones that were replayed, for the ladder that's saved with them.
6. What I saved comes back as I left it, whatever I've named the levels. A file that the program didn't
   understand, or that something else has changed, is never overwritten without asking.
7. Dead air is exactly the seconds in which the person receives nothing.
8. Removing a step that's marked useless never raises any other rung's total, in any meeting.
9. Apart from a new file's untouched sample, `q` never quits without asking unless the file, as it finds it
   then, holds the plan on my screen with its thresholds.
10. A step or a cost stays with the level that it was made for, whatever is added, renamed, moved or
    removed around it. So adding or renaming a level changes no total.
11. The settling time never adds or removes a second of dead air.
12. An app that follows README.md's rules is on the replay's rung in every second.

## Other rules
- A speed is one person's download, and a meeting is what that person receives. Their own camera and
  microphone aren't counted.
- Overhead is a fixed number of kbit/s for each copy of a stream, entered for each frame or packet rate.
  A dropped stream has none.
- There are four kinds of stream. Each has a list of details and a list of rates, with one to eight
  levels in each, best first. Only the order says which is better, and full quality is the first of each.
- A level is added as a copy, just below its original. Removing one removes the steps that name it, after
  a question that says how many. A list's only level can't be removed. Each of these is one change to undo.
- A level's name is one to ten columns wide, isn't blank, and has no control character. A name with only
  spaces and invisible characters is blank. Line separators and marks that change the direction of text
  count as control characters.
- A typed level's name loses the spaces around it. Within one list, typed or in a file, names aren't made
  different by spaces around them, or by how their accents are encoded.
- If a stream has a detail and a rate of the same name, a step to either says which it is, as in
  "Speaker to low (rate)".
- A step is a ceiling, by the order that its list has now. One that asks for more than a stream already has
  does nothing, and stays in the ladder.
- A total that equals the speed fits.
- A lower quality may be given a higher cost. The ladder then never stops at a rung that costs at least
  as much as one above it, and that rung has no thresholds.
- A step is useless exactly when, in every meeting, its own rung costs no less than the one above, and
  removing that step alone would raise no lower rung's total. So of two useless steps, one can become
  needed once the other is removed, and it then loses its mark.
- If the selected step saves nothing on its own rung in the selected meeting, but pays off lower down
  there, its explanation gives the first rung that would rise without it, and by how much.
- Waste is the speed less the total, below full quality. What's left at full quality is spare, and with
  no call nothing counts as waste.
- `up_at_kbps` is the total plus the margin, rounded up. The lowest rung has no margin and no wait.
- A replay may wait or settle before it climbs, so it can be below the first rung that fits.
- After a change, a call stays on its rung for the settling time, as long as that rung fits and it receives
  something there, even a stream that costs nothing. With 10, a change at 0:36 puts a climb off until 0:46,
  so 0 and 1 put nothing off. Starting the call isn't a change.
- A settling call whose rung stops fitting, that receives nothing on its rung, or that's cut off, moves as it
  would with no settling time. So with a wait of 0 it can come back above the lowest rung. Each such change,
  coming back included, starts the settling time again.
- A climb that was put off isn't owed, and happens only if it's still called for when the time is up. The
  wait runs alongside the settling time.
- The settling time changes no total, no threshold and nothing that the plain ladder does.
- In a replay, a jump of several rungs is one change, and so is being cut off or coming back. A second is
  held down if the plain ladder would have been on a higher rung.
- Dead air is counted with the thresholds. It's a second with no call, or on a rung where every stream is
  off or absent from the meeting. A stream that costs nothing is still received.
- A rung with every stream off still fits, so it has thresholds, and a call on it needs the margin and the
  wait before it climbs.
- The made-up speeds depend only on the peak speed and the seed, so ladders can be compared on them.
- Numbers are whole. A cost or the peak speed is at most 4,294,967,295 kbit/s, a count 65,535, and the
  margin, the wait and the settling time 255. A comma may only separate thousands.
- There's always at least one meeting, and each has a different name that isn't blank. A typed name
  isn't made different by spaces around it, or by how its accents are encoded. Names in a file only have
  to differ in their bytes.
- A long name is cut to 16 columns, and the Meetings page has the selected one in full. If two names would
  then have the same letters and digits, every meeting is shown with its number.
- The Speeds page may leave out a column that has no room. It then says so, and lists what's received at
  the selected speed. On the Call page, what doesn't fit in a tile's title is listed below the sketch.
- The sketch draws a list's first level at its best, the last of several at its worst, and all the others
  alike, in between.
- The list of steps to add offers every level but the first of each list, and the common limits on a count.
  A file that's edited by hand can have any.
- Nothing is saved until `s`. With unsaved changes, `q` and Ctrl-C ask first. Ctrl-C at "Save your
  changes?", a closed terminal or a signal discards them.
- `y` at "Replace it?" replaces whatever is in the file by then, even a change made while it was asking.
- The plan is also unsaved if its file opened in the old form or with thresholds that don't match, a
  save failed for any reason, or a save, `q` or Ctrl-C found the file changed, gone or unreadable. That lasts
  until a save succeeds, even if the file is put back, and undo doesn't clear it.
- Otherwise a new file's untouched sample isn't unsaved, and quits at once while there's no file.
- A file has changed if its bytes aren't those that were last opened or saved, even if only in layout. `q` and
  Ctrl-C only look if the plan isn't unsaved already, so only the first question gives the file as its reason.
- As it's opened, a file is judged by what it means, so a detail or rate that's left out matches the first in
  its list, and a settling time that's left out matches 0. A save always writes the settling time.
- A file that isn't a valid plan is refused with exit code 1. One whose thresholds don't match its plan
  opens with a notice, and the next save mends it.
- A file isn't valid if a list breaks the rules above, a cost is missing or left over, or a step names a
  level that its list lacks. The message names the stream, and the level if there is one. Steps and costs
  have to spell a name exactly as its list does.
- In either form, a wrong whole number or a wrong name anywhere in `thresholds` only makes them out of date.
  A stream's name in `receives` is a field's, so an unknown one is refused. 1.0 and 1e3 aren't whole numbers.
- A file in the old form, with high, medium and low and no lists, opens with the sample's names for them. A
  notice says that the next save writes names in their place, and also if the thresholds were out of date.
