# Notes

## Rules that must always hold
1. At each speed, the ladder stops at the first rung whose total fits, or reports that none does.
2. Going down a rung never raises any stream's quality, by the order that I've set.
3. A total includes every stream and its overhead exactly once.
4. A replayed call never uses more than the connection has, and is never cut off while a rung fits.
5. The thresholds that I save are the ones that were replayed, for the ladder that's saved with them.
6. What I saved comes back as I left it, whatever I've named the levels. A file that the program didn't
   understand, or that something else has changed, is never overwritten without asking.
7. Dead air is exactly the seconds in which the person receives nothing.
8. Removing a step that's marked useless never raises any other rung's total, in any meeting.
9. Apart from a new file's untouched sample, `q` never quits without asking unless the file, as it finds it
   then, holds the plan on my screen with its thresholds.
10. A step or a cost stays with the level that it was made for, whatever is added, renamed, moved or
    removed around it. So adding or renaming a level changes no total.
11. The settling time never adds or removes a second of dead air.
12. An app that follows README.md's rules is on the replay's rung in every second.

## Other rules
SPEC.md and README.md have the rest.

**The ladder**
- A lower quality may be given a higher cost. The ladder never stops at a rung that costs at least as much as
  one above it.
- A step that does nothing stays in the ladder. Of two useless steps, one can become needed once the other is
  removed, and it then loses its mark.
- If the selected step saves nothing on its own rung in the selected meeting, but pays off lower down there,
  its explanation gives the first rung that would rise without it, and by how much.
- The list of steps to add offers every level but the first of each list, and the common limits on a count.
  A file that's edited by hand can have any.
- The made-up speeds depend only on the peak speed and the seed, so ladders can be compared on them.

**Editing**
- Numbers are whole. A cost or the peak speed is at most 4,294,967,295 kbit/s, a count 65,535, and the margin
  and the wait 255. A comma may only separate thousands.
- A list's only level can't be removed. The question before a level is removed says how many steps name it.
  Adding a level, or removing one with its steps, is one change to undo.
- A level's name is blank if it has only spaces and invisible characters. Line separators and marks that change
  the direction of text count as control characters. A typed name loses the spaces around it. Typed or in a
  file, two names aren't made different by spaces around them, or by how their accents are encoded.
- There's always at least one meeting, and each has a different name that isn't blank. A typed name is compared
  as a level's is, but names in a file only have to differ in their bytes.

**The screen**
- If a stream has a detail and a rate of the same name, a step to either says which it is, as in
  "Speaker to low (rate)".
- A meeting's long name is cut to 16 columns, and the Meetings page has the selected one in full. If two names
  would then have the same letters and digits, every meeting is shown with its number.
- The Speeds page may leave out a column that has no room. It then says so, and lists what's received at the
  selected speed. On the Call page, what doesn't fit in a tile's title is listed below the sketch.
- The sketch gives its middle look to every level but a list's first and last.

**The file**
- A plan that's unsaved because of its file stays so through an undo, and even if the file is put back. Only the
  first "Save your changes?" gives the file as its reason, since `q` and Ctrl-C don't look at it once the plan is
  unsaved. A new file's untouched sample isn't unsaved, and quits at once while there's no file. A closed
  terminal or a signal discards unsaved changes.
- A file has changed if its bytes aren't those that were last opened or saved, even if only in layout. A save
  then asks "Replace it?", and `y` replaces whatever is there by then, even a change made while it was asking.
- As it's opened, a file is judged by what it means. So in `receives`, a detail or rate that's left out matches
  the first in its list. A save always writes the settling time, even if the file had left it out.
- A refusal for a list, a cost or a step's level names the stream, and the level if there is one. Steps and
  costs have to spell a name exactly as its list does.
- In `thresholds`, a stream's name in `receives` is a field's, so an unknown one is refused. 1.0 and 1e3 aren't
  whole numbers.
- A file in the old form opens with a notice that the next save writes names in place of high, medium and low.
  The notice also says if its thresholds were out of date.
