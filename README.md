# What a Call Gives Up
A full-screen terminal program for deciding what a video call gives up as its connection slows. You
arrange a ladder of steps, such as "Thumbnails to 90p" or "Speaker off", and enter what each stream
costs. It shows what people would see and hear at every speed in several kinds of meeting, finds
wasted capacity and useless steps, replays made-up connections, and saves the thresholds for stepping
down and back up.

    stet build
    tmp/main plan.json

If the file isn't there yet, you start from a sample, whose costs are made up. Its step 5 is useless:
select it and press Shift-K three times to give it something to do. The terminal should be at least
80 by 24.

## Pages and keys
A page's number or Tab goes to it. `u` undoes a change, `s` saves and `q` quits.

| Page | What it shows | Keys |
|-|-|-|
| 1 Ladder | Each rung's total in each meeting. `=` marks a step that saves nothing there, `▲` one that costs more, and `useless` one that saves nothing in any meeting | ↑↓ rung, ←→ meeting, Shift-K and Shift-J move a step, `a` adds one, `x` removes it |
| 2 Costs | Each stream's cost at each quality, and its overhead | Arrows, Enter to change one |
| 3 Meetings | How many of each stream one person receives | Arrows, Enter to change one, `a` copies, `r` renames, `x` removes |
| 4 Speeds | What's received at every speed, and the capacity that's left unused | ↑↓ speed, ←→ meeting |
| 5 Call | A moving sketch of the call at one speed, and its bill | ↑↓ speed, ←→ meeting, Enter to type a speed |
| 6 Replay | The quality changes on five made-up connections, with the thresholds and without | ↑↓ connection, ←→ meeting, Space plays, `,` and `.` step, `m` margin, `w` wait, `p` peak speed, `n` new seed |
| 7 Thresholds | The speeds that will be saved | ←→ meeting, `m` margin, `w` wait |

## The saved file
The file is JSON. `plan` has all that you entered. `thresholds` has an entry for each meeting, which
lists the `rungs` that its ladder ever stops at, highest first. Each has `down_below_kbps`, `up_at_kbps`
and what a person `receives`. A calling app that does this each second behaves as the replay did:
1. It starts on the first rung, and goes down while the speed is below its rung's `down_below_kbps`.
   Below the last rung there's no call.
2. With no call, it comes back to the last rung as soon as the speed reaches that rung's `up_at_kbps`.
3. It goes up while the speed has been at least the next rung's `up_at_kbps` in this second, and in
   the `plan.caution.wait_seconds` before it.

## What's proved
For any ladder, costs and meeting:
- At each speed, the ladder stops at the first rung whose total fits, and reports that none does only
  if none does. A faster connection never gets a lower rung.
- Going down a rung never raises any stream's count, detail or rate. A step changes only what it names.
- A rung's total includes every stream and its overhead exactly once.
- The bands of speeds agree with the ladder and leave no gap. A step's saving is the difference of its
  two totals, and it's called useless exactly when it saves nothing in any meeting.
- A replayed call never uses more than the connection has, and is cut off only if no rung fits.
- A saved rung's `down_below_kbps` is the total of what it `receives`, and its `up_at_kbps` is no lower.
- The JSON that's written means exactly the plan and thresholds that it was written from.

## What's only tested
The screens and keys, the waste figures, the made-up connections, the counts of changes, when a call
steps back up, and reading and writing the file itself, which is also tried with a failing disk, a power
cut and two runs at once. So is the rule that an app which follows the saved thresholds behaves as the
replay did. Numbers' ranges and meetings' names are checked as they're typed or read.

## The code
In src/, quality, costs, plan, ladder, findings, thresholds, connections and replay have the rules, and
know nothing of the screen. app has the interface's state, and view and pages/ draw it. saved and
plan_file read and write the file.
