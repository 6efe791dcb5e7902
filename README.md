# What a Call Gives Up
When a connection slows, a calling app has to give something up: it shrinks the pictures, shows fewer frames
or drops the video. This full-screen terminal program helps an engineer choose the order. It shows what
people would see and hear at every speed, points out choices that accomplish nothing, and saves the speeds
at which an app should lower its quality and raise it again. Its own messages call it `ladder`.

## The words it uses
- A **speed** is one person's download, in kbit/s. What their own camera and microphone send isn't counted.
- A **stream** is something that the person receives. There are four kinds: voices, the speaker's video,
  thumbnails of the other people, and a shared screen. A **meeting** says how many of each they receive.
- A stream's **detail** is the size of its picture, such as 720p, or the richness of a voice. Its **rate** is
  how often a frame or a packet of sound arrives, such as 30 fps. Each detail or rate is a **level**.
- You enter the **cost** of one copy of a stream at each detail and rate, and its **overhead** at each rate.
  Both are in kbit/s, and are paid for each copy that's received.
- A **step** puts a ceiling on one stream's detail, rate or number of copies, as "Thumbnails to 90p" and
  "Speaker off" do. It does nothing to a stream that's already that low. The **ladder** is your steps, in order.
- A **rung** is what's left after some of the steps. Rung 0 is full quality, and rung 3 is what's left after
  the first three. Its **total** is all that it costs in a meeting, and it **fits** a speed that's at least
  that total. At each speed, the ladder stops at the first rung that fits.
- **Waste** is the part of the speed that's left unused below full quality. What's left at full quality is
  spare, and nothing counts as waste when no rung fits.
- A call that always took the first rung that fits, which is the **plain** ladder, would change with every
  twitch of its connection. So it steps down at once, but is careful about stepping up. It needs a speed
  that's above the better rung's total by a percentage, the **margin**. That speed has to last for some
  seconds, the **wait**. And after any change it puts off stepping up for some seconds, the **settling time**.
- A rung's two **thresholds** are the speed below which a call leaves it, and the speed at which it comes back.
- A **replay** runs a call through 300 seconds of a made-up connection. The call is **held down** while the
  plain ladder would be on a higher rung, and **dead air** is time in which it receives nothing.
- The **plan** is all that you enter.

## A first session
Use a terminal that's at least 80 by 24. Build the program, and start it with a file that isn't there yet:

    stet build
    tmp/main plan.json

1. You start from a sample, whose costs are made up. The Ladder page has each rung's total in four meetings.
   It marks step 5, "Thumbnails to 15 fps", as `useless`, because step 2 has already taken them to 7 fps.
2. Press ↓ five times to select that step, and Shift-K three times to move it up. It's now step 2, and takes
   the Team meeting from 2,744 kbit/s to 2,396. No step is marked as useless any more.
3. Press `4` for the Speeds page, and → for the Team meeting. Each row is a range of speeds, with what's
   received there and the most that's wasted. Below the table it says "The most is 899 kbit/s."
4. Press `6` for the Replay page. On Home Wi-Fi, the plain ladder changes the call's quality 101 times, and a
   call that follows the thresholds changes it 5 times. Space plays the replay.
5. Press `s` to save, and `q` to quit.

Now look up the Team meeting's first thresholds in the file:

    $ grep -A 4 '"meeting": "Team"' plan.json
          "meeting": "Team",
          "rungs": [
            {
              "rung": 0,
              "down_below_kbps": 3644,
              "up_at_kbps": 4191,

So that call leaves full quality below 3,644 kbit/s. It comes back at 4,191, which adds the margin of 15%.

## Pages and keys
To go to a page, press its number or Tab. On every page, `u` undoes a change, `s` saves and `q` quits.

| Page | What it shows | Keys |
|-|-|-|
| 1 Ladder | Each rung's total in each meeting. `=` marks a step that saves nothing on its own rung there, `▲` one that costs more, and `useless` one that saves nothing in any meeting, even lower down | ↑↓ rung, ←→ meeting, Shift-K and Shift-J move a step, `a` adds one, `x` removes it |
| 2 Costs | Each stream's details and rates, its cost at each quality, and its overhead | Arrows, Enter to change a cost. For the marked cost's detail, `a` adds a copy, `r` renames, `x` removes, and Shift-K and Shift-J move it up and down. For its rate, Shift-A, Shift-R, Shift-X, Shift-H and Shift-L |
| 3 Meetings | How many of each stream one person receives | Arrows, Enter to change one, `a` copies, `r` renames, `x` removes |
| 4 Speeds | What's received at every speed, and the capacity that's left unused | ↑↓ speed, ←→ meeting |
| 5 Call | A moving sketch of the call at one speed, and its bill | ↑↓ speed, ←→ meeting, Enter to type a speed |
| 6 Replay | The quality changes on five made-up connections, with the thresholds and without, the time held down and the dead air | ↑↓ connection, ←→ meeting, Space plays, `,` and `.` step, `m` margin, `w` wait, `t` settling time, `p` peak speed, `n` new seed |
| 7 Thresholds | The speeds that will be saved | ←→ meeting, `m` margin, `w` wait, `t` settling time |

Nothing is saved until you press `s`, and `q` asks first if the plan is unsaved. The plan is unsaved while it
differs from the one that you opened or last saved. It's also unsaved, until a save succeeds, after any of these:
- Its file opened in the old form, or with thresholds that are out of date. Both are described below.
- A save failed, or found that something else had changed the file.
- `q` looked at the file, as it does before it quits without asking, and found that it had gone, couldn't be
  read or had changed.

Ctrl-C does what `q` does, but at the question it discards your changes.

## Levels
Each stream has a list of details and a list of rates, with one to eight levels in each, best first. Only
the order says which is better, and full quality is the first of each. A name is one to ten columns wide,
isn't blank, has no control character, and differs from the others in its list.

A new level is a copy, just below its original. To add one at the top, such as 1080p, add it below the
first and move it up. Steps and costs stay with their levels, and removing a level removes its steps too,
after asking.

## The saved file
The file is JSON. `plan` has all that you entered, and it's all that you need to write by hand:

```json
{
  "plan": {
    "steps": [
      {"stream": "speaker", "cut": {"rate": "24 fps"}},
      {"stream": "speaker", "cut": {"detail": "540p"}},
      {"stream": "thumbnails", "cut": {"keep": 0}}
    ],
    "costs": {
      "voices": {
        "details": ["rich"], "rates": ["20 ms"],
        "media": {"rich": {"20 ms": 40}}, "overhead": {"20 ms": 16}
      },
      "speaker": {
        "details": ["1080p", "540p"],
        "rates": ["30 fps", "24 fps"],
        "media": {
          "1080p": {"30 fps": 3000, "24 fps": 2500},
          "540p": {"30 fps": 1000, "24 fps": 850}
        },
        "overhead": {"30 fps": 80, "24 fps": 65}
      },
      "thumbnails": {
        "details": ["180p"], "rates": ["15 fps"],
        "media": {"180p": {"15 fps": 100}}, "overhead": {"15 fps": 8}
      },
      "screen": {
        "details": ["1080p"], "rates": ["5 fps"],
        "media": {"1080p": {"5 fps": 900}}, "overhead": {"5 fps": 30}
      }
    },
    "meetings": [
      {"name": "Team", "counts": {"voices": 3, "speaker": 1, "thumbnails": 6, "screen": 0}}
    ],
    "caution": {"margin_percent": 15, "wait_seconds": 4, "settle_seconds": 10},
    "conditions": {"peak_kbps": 5000, "seed": 1}
  }
}
```

`details` and `rates` give the order. `media` has a cost for each detail at each rate, and `overhead` one
for each rate. A step's `cut` names a level, or says how many copies to `keep`. A file is refused, with
exit code 1, if it isn't in this form, a list breaks the rules for levels, a cost is missing or left over, or a
step names a level that its list lacks. `settle_seconds`, the settling time, is a whole number from 0 to 255,
and is 0 if it's left out.

A file in the old form, from before levels had names, has `high`, `medium` and `low`, and still opens. The next
save writes the sample's names in their place, so an app that reads those words has to change with it.

A save adds `thresholds`, with an entry for each meeting, which lists the `rungs` that its ladder ever stops
at, highest first. Each has `down_below_kbps`, `up_at_kbps` and what a person `receives` of each stream, as in
`"speaker": {"count": 1, "detail": "540p", "rate": "24 fps"}`. A calling app that does this each second behaves as the replay did:
1. It starts on the first rung, and goes down while the speed is below its rung's `down_below_kbps`.
   Below the last rung there's no call.
2. With no call, it comes back to the last rung as soon as the speed reaches that rung's `up_at_kbps`.
3. It goes up while the speed has been at least the next rung's `up_at_kbps` in this second, and in
   the `plan.caution.wait_seconds` before it.
4. After a change it settles for `plan.caution.settle_seconds`: with 10, a change at 0:36 has it settling
   up to 0:45, and free at 0:46. While it's settling, it skips rules 1 to 3 in any second that it begins on
   a rung whose `down_below_kbps` the speed still reaches, and whose `receives` has a stream with a `count`
   above 0. A skipped second still counts toward rule 3's wait, and a skipped climb isn't owed.

A change is any second but the first that ends on another rung than it began on, or in which the call is cut
off or comes back. Each one starts the settling time again.

**Settling only puts off a step up.** A call whose rung stops fitting still goes down at once, and one that
was cut off still comes back at once, by rules 1 to 3. Otherwise it would use more than the connection has,
or have no call while a rung fits. **Nor does it prolong a silence.** A call on a rung where every `count` is 0
climbs by rule 3, with its margin and its wait. A stream that costs nothing is still received, so go by the
counts, and not by a `down_below_kbps` of 0. All those changes can come sooner than the settling time.

If you edit `thresholds`, in either form, a wrong whole number or a wrong name only makes them out of date: the
file opens with a notice, and the next save mends it. A number there can be read if it's from
-9,223,372,036,854,775,808 to 9,223,372,036,854,775,807. One beyond that is refused, as is a missing or unknown
field, or a value of the wrong kind, such as 1.5.

## What's proved
These hold for any ladder, levels, costs, meeting, margin, wait, settling time and speeds. They're about the
program's calculations and decisions, and not its screens. They don't rule out a panic or a hang.

**The ladder**
- At each speed, the ladder stops at the first rung whose total fits, and reports that none does only
  if none does. A faster connection never gets a lower rung.
- Going down a rung never raises any stream's count, detail or rate, by the order of its lists. A step
  changes only what it names.
- A rung's total includes every stream and its overhead exactly once, for each copy that's received. So a
  rung with every stream off costs nothing.

**Levels**
- Adding, renaming, moving or removing a level does just that to its list. Each cost and step that's kept stays
  with its level, and a copy has its original's costs.
- Removing a level leaves no step that names it, and takes away as many steps as did name it.
- Adding or renaming a level changes no rung's total, in any meeting.
- Of the sketch's three looks, a list's first level gets the best, the last of several gets the worst, and a
  lower level never gets a better one than a higher.

**Waste and useless steps**
- The range of speeds that's given for each rung is exactly where the ladder stops at it, and the ranges
  leave no gap.
- Below full quality, waste is the speed less the rung's total. The most waste that's given for a rung, or
  for a meeting, is exact.
- The speed in "Anything better needs…" is the slowest that gets a higher rung.
- A step's saving or extra cost is the difference of its two totals, and the reason that's given for
  saving nothing is true.
- A step is called useless exactly when, in every meeting, its rung costs no less than the one above, and
  removing it alone would raise no lower rung's total. So removing it raises no other rung's total.
- The rung where a step is said to pay off is the first whose total would rise without it, and the
  saving is that rise.

**Thresholds and replays**
- Each rung that the ladder ever stops at has thresholds, highest first, and no other rung has. They are
  its total, and its total plus the margin, rounded up. The lowest has no margin.
- A replayed call never uses more than the connection has, and is cut off only if no rung fits.
- It steps down only when its rung no longer fits, and then to the first that does. So it gets worse
  only when the connection does.
- It climbs to a rung only once the speed has covered that rung's total and margin for the whole wait, or
  since the call began if that's shorter. So a rung that didn't fit isn't back within the wait. The lowest rung
  is the exception, and needs no margin or wait.
- For the settling time after a change, it keeps its rung as long as that fits and it receives something
  there. So a second change within that time only ever leaves a rung that doesn't fit, leaves one where nothing
  is received, or brings back a call that was cut off.
- Otherwise it climbs as soon and as far as the margin and the wait allow.
- The settling time never adds or removes a second of dead air.
- A settling time of 0 or 1 puts nothing off. With no margin, wait or settling time, a call does what the
  plain ladder does.
- The settling time changes no total, no threshold and nothing that the plain ladder does.
- The counts of changes, with the thresholds and without, and of seconds held down are exact.
- Dead air is exactly the seconds, with the thresholds, in which no stream is received, whatever it costs.

**The file**
- What's saved has the plan, and those thresholds for every meeting. Each rung `receives` what the ladder gives
  there, whose total is its `down_below_kbps`. Steps, costs and `receives` have their levels' names.
- A model of an app that follows the four rules above is on the replay's rung in every second. The model is
  in src/calling_app.stet.
- A save writes the current plan with its thresholds, and nothing else writes a file. What it writes
  reads back as the same plan, whatever the levels are named.
- If a file in today's form is otherwise valid, it's refused exactly when a list breaks the rules, a cost is
  missing or left over, or a step's level isn't listed. Otherwise it's read as the plan that it spells out.

**Saving and quitting**
- A save is marked as done only once its write has succeeded. Unless it was told to overwrite, that
  write is on condition that the file is still as it was last seen.
- A plan that has just been read counts as unsaved exactly when its file is in the old form, or has
  other thresholds than a save would write. A plan also counts as unsaved once a save fails, for whatever
  reason, or finds that the file has changed.
- A request to quit is granted exactly when the plan counts as saved, and a look at the file finds it as it
  was last opened or saved. Otherwise it opens "Save your changes?", and the plan counts as unsaved.

## What's only tested
- **Screens and keys.** Only tests show that a page asks about the right plan and meeting, and gives the answer in
  the right words and place. The same goes for the bill, the charts, the drawing of the sketch, the made-up
  connections, and the words of notices and refusals.
- **Editing.** Undo is only tested, as is editing anything but the lists of levels. So is that a key changes the
  marked level, and that removing a level keeps all the other steps in their order.
- **Names and numbers.** The ranges of numbers, and the names of meetings and levels, are checked as they're typed
  or read. What makes a name acceptable is only tested.
- **Opening a file.** Only tests show that the program starts with the plan in your file, uses the sample only if
  there's no file, and refuses a file that isn't a plan. They also cover reading a file that's in the old form, has
  no settling time, or has thresholds that were edited by hand.
- **Losing no work.** Apart from a new file's untouched sample, the file has the plan on your screen whenever `q`
  doesn't ask. That promise as a whole is only tested, because these parts of it are: an edit makes the plan
  unsaved, it stays unsaved for as long as it should, and `q` and Ctrl-C make the request to quit. It's also only
  tested that a save is told to overwrite only after you answer `y`.
- **The disk.** The proofs stop where the library reads and writes the file. Tests show that it's the right file,
  that a change by something else is noticed, that looking at it doesn't hang, and that a save is all or nothing.
  They use another writer, two runs at once, a pipe, a failing disk and a power cut. A change that another program
  makes in the instant before the write, or just after `q` has looked, can be missed.

## The code
The program is in src/, and starts in main.stet.
- The rules are in levels, quality, costs, plan, level_edits, ladder, findings, thresholds, connections and replay,
  which know nothing of the screen. sample has the plan that a new file starts with.
- The interface's state is in app. Its part unsaved says when the plan is unsaved and how a run ends. fields has
  what can be typed, and cost_mark has the Costs page's lines and its mark.
- view, dialogs and pages/ draw the screen, with the help of sheet, picture, timeline and words.
- plan_file reads and writes the file, and saved says what it means. Its form is in named_file, and its old form
  is in old_file. written_thresholds reads the thresholds of both.
- The files whose names end in `_proofs`, and calling_app, have only specs and proofs.

A module's tests are beside it, and share the helpers in fixtures.tests and driver.tests. calling_app_model.tests has
a calling app that they can run. The tests in src/runs/ run the whole program on a simulated machine, and the scripts
in test/ run the built program on a real terminal and disk. To check a change, run `stet prove --thorough`, and then
`stet test --thorough --scripts`.
