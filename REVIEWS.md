# Reviews

## 2027-01-09, a second look (6da4bfa)
**One bug found.**

### A save that finds the file gone with its folder leaves the plan marked as saved
- **Input:** Run `mkdir w; tmp/main w/plan.json`. Type `7`, `m`, `40`, Enter and `s`. In another terminal, run
  `rm -r w`. Press `s` again, and then `q`.
- **Right answer:** The plan shows as unsaved, and `q` asks "Save your changes?". NOTES.md says that a plan is
  unsaved once "a save found that something else had changed or removed the file", until a save succeeds, and
  that undo doesn't clear it. That's what happens if only `w/plan.json` is removed.
- **What it did:** `s` said `Not saved: "w/plan.json": no such file or folder`, until the next key. "unsaved"
  never showed, and `q` quit at once with exit code 0, so the only copy of the plan was lost. Ctrl-C doesn't ask
  either. An edit before that save shows "unsaved", but `u` clears it.

`q` also quits at once after a save finds that the folder was renamed or replaced by a file, or that the file was
replaced by a folder, a pipe or a link to itself. This differs from item 4 of the review below, in which no save
has looked at the file. The plan could still have been rescued: after `mkdir w`, `s` and `y` write it.

### For the owner to decide
The four items in the review below still stand. There's one more, which loses nothing:

- **Some damage to `thresholds` gets a good plan refused,** with exit code 1, though a save would mend it. That
  happens with a `down_below_kbps` of -1, and with an unknown name in the `receives` of a file in the old form.
  An `up_at_kbps` of -1, or an unknown name in today's form, only gives the notice. Should they all open?

### What was tried
All of it was on the built program, in a terminal, and nothing else went wrong.
- **What the pages say:** 200 random plans at 80 by 24, against a separate model. That covered each step's marks
  and explanation, the ranges, the waste, the bill, the tiles' titles, the thresholds and the replay's line for a
  second. The only differences were long lines that end in "…", as the review below found.
- **What the keys do:** 160 runs of 400 edits, moves, saves and undos, with up to 300 keys sent at once. Each saved
  exactly the plan that a separate model gave. 10,000 edits took 5 s, and so did undoing them.
- **Replays:** the chart's marks against the counts of changes in 200, and the counts in the ticket's cases 1 to 5.
  Playing to the end, and through a save, a resize and a question.
- **Saving:** three runs at the same instant, 60 times, where one always won and the others were asked. A change
  that kept the file's size and time, a limit on a file's size, its mode, and odd paths. A save leaves another
  hard link to the file with the old plan.
- **Files by hand:** README.md's example, two cuts in one step, fractions, nulls, missing and extra streams,
  reordered lists and fields, and a file that's half in the old form.
- **The terminal:** Ctrl-Z while typing a name, four signals, a hang-up, no terminal, no color, and pastes
  outside a question.

## 2027-01-09, after the settling time (d35cb97)
**No bug found.**

### For the owner to decide
NOTES.md names each of these, so none counts as a bug, but each could hurt. The replays start from the sample.

1. **Settling holds a call on its worst rung after an outage.** Coming back is a change, and unless the wait
   is 0 it lands on the lowest rung. With a settling time of 10, Lecture on the Train comes back at 0:40 with
   only a muffled voice, and stays so until 0:50, though rung 9 fits. With 0 it has pictures at 0:44.
   If the ladder ends with "Voices off", that time is silence: dead air goes from 80 s to 186 s with a settling
   time of 30, and to 255 s with 255. Should a call settle after it comes back, or while it receives nothing?
2. **Changes still come in bursts,** since only a step up is put off. This is the open question in NOTES.md.
   With 10, Lecture on Home Wi-Fi goes up at 0:22 and down at 0:23, as it does with 0. Over the sample's 20
   replays, 94 of 317 changes come less than 10 s after the one before, and 11 come in the very next second
   (22 with a settling time of 0).
3. **`y` at "Replace it?" also replaces a save that's made while it's asking.** Open one file in two runs, and
   change and save it in each, so that the second asks. Change and save it again in the first, and then press `y`
   in the second. The first run's work is gone from the file, and its `q` quits without asking.
4. **`q` doesn't look at the file.** Save, remove the file, and press `q`. It quits at once, and the only copy of
   the plan is lost. Closing the terminal, or pressing Ctrl-C twice, loses unsaved changes too.

### What was tried
All of it was on the built program, in a terminal.
- **Replays:** the counts of 520, against a separate model of README.md's four rules, fed with the speeds on the
  screen. They had 13 mixes of margin, wait and settling time from 0 to 255, with and without a silent rung.
- **Editing:** 40 runs of 1,500 random actions, at sizes from 1 by 1 to 400 by 100. Nothing panicked, the saved
  thresholds matched a separate calculation, and undoing everything and saving gave the first file, byte for byte.
- **Typing:** 256, 2.5, signs, commas, pasted lines and keys typed ahead of a save. Names with accents, emoji,
  quotes, escapes and invisible characters.
- **Files:** empty, cut short, doubled, nested, in UTF-16, with a byte-order mark, with a repeated or unknown
  field, with edited thresholds, and in both earlier forms. Links, a missing folder, a file or folder that was
  replaced or removed while open, and two runs on one file.
- **Limits:** every number at its largest, with eight ten-column levels in each list. At 80 by 24 a long line
  can end in "…", even within a number. With 5,000 steps and 20 meetings, a 67 MB file, opening it, saving it and
  each key that was timed took under 0.3 s.
