# What a Call Gives Up
A full-screen terminal program for deciding what a video call gives up as its connection slows. You
arrange a ladder of steps, such as "Thumbnails to 90p" or "Speaker off", and enter what each stream
costs. It shows what people would see and hear at every speed in several kinds of meeting, finds
wasted capacity and useless steps, replays made-up connections, and saves the thresholds for stepping
down and back up.

    stet build
    tmp/main plan.json

If the file isn't there yet, you start from a sample, whose costs are made up. Its step 5 is useless:
select it and press Shift-K three times to give it something to do. The terminal should be at least
80 by 24.

## Pages and keys
A page's number or Tab goes to it. `u` undoes a change, `s` saves and `q` quits. It asks first
if the plan is unsaved: you've changed it, the file's thresholds are out of date, or a save found that
something else had changed the file.

| Page | What it shows | Keys |
|-|-|-|
| 1 Ladder | Each rung's total in each meeting. `=` marks a step that saves nothing on its own rung there, `▲` one that costs more, and `useless` one that saves nothing in any meeting, even lower down | ↑↓ rung, ←→ meeting, Shift-K and Shift-J move a step, `a` adds one, `x` removes it |
| 2 Costs | Each stream's cost at each quality, and its overhead | Arrows, Enter to change one |
| 3 Meetings | How many of each stream one person receives | Arrows, Enter to change one, `a` copies, `r` renames, `x` removes |
| 4 Speeds | What's received at every speed, and the capacity that's left unused | ↑↓ speed, ←→ meeting |
| 5 Call | A moving sketch of the call at one speed, and its bill | ↑↓ speed, ←→ meeting, Enter to type a speed |
| 6 Replay | The quality changes on five made-up connections, with the thresholds and without, and the dead air, which is time with nothing received | ↑↓ connection, ←→ meeting, Space plays, `,` and `.` step, `m` margin, `w` wait, `p` peak speed, `n` new seed |
| 7 Thresholds | The speeds that will be saved | ←→ meeting, `m` margin, `w` wait |

## The saved file
The file is JSON. `plan` has all that you entered. `thresholds` has an entry for each meeting, which
lists the `rungs` that its ladder ever stops at, highest first. Each has `down_below_kbps`, `up_at_kbps`
and what a person `receives`. A calling app that does this each second behaves as the replay did:
1. It starts on the first rung, and goes down while the speed is below its rung's `down_below_kbps`.
   Below the last rung there's no call.
2. With no call, it comes back to the last rung as soon as the speed reaches that rung's `up_at_kbps`.
3. It goes up while the speed has been at least the next rung's `up_at_kbps` in this second, and in
   the `plan.caution.wait_seconds` before it.

## What's proved
For any ladder, costs, meeting, margin, wait and speeds:

**The ladder**
- At each speed, the ladder stops at the first rung whose total fits, and reports that none does only
  if none does. A faster connection never gets a lower rung.
- Going down a rung never raises any stream's count, detail or rate. A step changes only what it names.
- A rung's total includes every stream and its overhead exactly once.

**Waste and useless steps**
- The bands of speeds agree with the ladder and leave no gap.
- Below full quality, waste is the speed less the rung's total. The most that's given for a band, or
  for a meeting, is wasted at some speed, and no speed there wastes more. The speed that anything better
  needs is the slowest that gets more.
- A step's saving or extra cost is the difference of its two totals, and the reason that's given for
  saving nothing is true.
- A step is called useless exactly when, in every meeting, its rung costs no less than the one above, and
  removing it alone would raise no lower rung's total. So removing it raises no other rung's total.
- The rung where a step is said to pay off is the first whose total would rise without it, and the
  saving is that rise.

**Thresholds and replays**
- Each rung that the ladder ever stops at has thresholds, highest first, and no other rung has. They are
  its total, and its total plus the margin, rounded up. The lowest has no margin.
- A replayed call never uses more than the connection has, and is cut off only if no rung fits. A rung
  with every stream off costs nothing, so it always fits.
- It steps down only when its rung no longer fits, and then to the first that does. So it gets worse
  only when the connection does.
- It climbs only with its margin and its wait, except when it comes back to the lowest rung, and it's
  never left below a rung that it has earned. So a rung that didn't fit isn't back within the wait,
  unless it's the lowest. With no margin and no wait, it does what the plain ladder does.
- The counts of changes, with the thresholds and without, and of seconds held down are exact.
- Dead air is exactly the seconds, with the thresholds, in which no stream is received, whatever it costs.

**The file**
- It has the plan, and those thresholds for every meeting. Each rung `receives` what the ladder gives
  there, whose total is its `down_below_kbps`.
- An app that follows the three rules above is on the replay's rung in every second.
- A save writes the current plan with its thresholds, and nothing else writes a file. What it writes
  reads back as the same plan.
- A save is marked as done only once its write has succeeded. Unless it was told to overwrite, that
  write is on condition that the file is still as it was last seen.
- The plan that's read from a file counts as unsaved exactly when its thresholds aren't those that a save
  would write. When a save finds that the file has changed, the plan counts as unsaved, as would any other.
- Asking to quit with an unsaved plan opens the question, and doesn't quit.

## Where the proofs stop
- They're about calls that return, and don't rule out a panic.
- They stop before the screens and keys. That a page asks about the right plan and meeting, and shows
  the answer in the right words and place, is only tested. So are the lines of the bill, that `q` and
  Ctrl-C go through the question about unsaved changes, that only a save clears what's known of the file,
  and that a save is told to overwrite only after you answer `y`.
- The calling app in the proof is a model of the three rules, in src/calling_app.stet.
- They stop at the library's calls to read and write the file. That it's the right file, that a change
  by something else is noticed, and that a save is all or nothing are only tested: with another writer,
  two runs at once, a failing disk and a power cut. A change that another program makes in the instant
  before the write can be missed.

## What else is only tested
Editing and undo, the charts and the sketch, the made-up connections, opening a file with the plan and
thresholds that it holds, refusing one that isn't a plan, and the notice that its thresholds are out of date.
Numbers' ranges and meetings' names are checked at run time, as they're typed or read.

## The code
In src/, quality, costs, plan, ladder, findings, thresholds, connections and replay have the rules, and
know nothing of the screen. app has the interface's state, and view and pages/ draw it. saved and
plan_file read and write the file.
