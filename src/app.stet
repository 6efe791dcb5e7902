// The state of the interface, and what the engineer can do to it. There are no ports here.
part unsaved

import ./connections
import ./cost_mark { CostMark }
import ./costs { Total, max_total }
import ./fields { Field, parse_number }
import ./ladder { Rung, rungs_for }
import ./level_edits { Place, steps_naming, with_swap, without_level }
import ./levels { Level, max_levels }
import ./plan { Meeting, Plan }
import ./quality { Step }

pub table Page | title: Str {
  ladder       | "Ladder"
  costs        | "Costs"
  meetings     | "Meetings"
  speeds       | "Speeds"
  call         | "Call"
  replay       | "Replay"
  thresholds   | "Thresholds"
}

pub type Dialog =
  | new_step(selected: Size)
  | entry(Field)
  | remove_level(Place)
  | speed
  | unsaved(FileTrouble?)
  | overwrite(SaveRequest)

pub data App {
  plan: Plan,
  // The plan as it was before each change, oldest first.
  history: List<Frozen<Plan>> = [],
  page: Page = :ladder,
  rung: Size = 0,
  meeting: Size = 0,
  cost_mark: CostMark = CostMark {},
  count_column: Size = 0,
  connection: Size = 0,
  second: Size = 0,
  is_playing: Bool = false,
  threshold_row: Size = 0,
  // The speed that's being looked at, in kbit/s.
  speed: Total = 1500,
  dialog: Dialog? = none,
  // What has been typed into the dialog so far.
  typed: Text = "",
  // A message that's shown until the next key.
  notice: Text = "",
  // Only unsaved.stet sets these four. Main carries out the requests, and stops at an ending.
  save_state: SaveState,
  save_request: SaveRequest? = none,
  quit_request: Ending? = none,
  ending: Ending? = none,
}

pub fn App.new(plan: Plan, notice: Str = "") -> App {
  App { plan, save_state: :kept(plan), notice }
}

// The view calls this before it draws a page, so nothing that edits the plan or moves a selection
// has to. The mark waits for its own page, since further undos may bring its line back. The other
// rows are only passed to a sheet, which keeps to the rows that it has.
pub fn App.keep_selection_in_range(edit self) {
  @rung = min(@rung, @plan.steps.size)
  @meeting = min(@meeting, @plan.meetings.size - 1)
  if @page is :costs { @cost_mark = @cost_mark.within(@plan.costs) }
}

pub fn App.current_meeting(self) -> read Meeting { @plan.meetings[@meeting] }

pub fn App.rungs(self) -> List<Rung> { rungs_for(@plan, @current_meeting()) }

pub fn App.turn_page(edit self, by: Int) {
  @page = Page.all[(Int(@page) + by).floor_mod(Page.all.size)]
}

pub fn App.turn_meeting(edit self, by: Int) {
  @meeting = (@meeting + by).floor_mod(@plan.meetings.size)
}

// Every change to the plan goes through here, so that it can be undone.
fn App.change<E>(edit self, apply: fn(edit Plan) fails E) {
  before = @plan
  apply(edit @plan)
  if @plan != before { @history.push(Frozen.of(before)) }
}

pub fn App.undo(edit self) {
  before = @history.pop() else return @notice.add("There's nothing to undo.")
  @plan = before
}

// Adds a step below the selected rung, and selects it.
// allow(slow-guard): each step's level is checked once, and the plan is copied for undo anyway.
pub fn App.add_step(edit self, step: Step) {
  at = @rung
  @change(plan => plan.steps.insert(at, step))
  @rung += 1
}

pub fn App.remove_step(edit self) {
  if @rung == 0 {
    return @notice.add("Full quality isn't a step, so it can't be removed.")
  }

  at = @rung - 1
  @change(plan => { _ = plan.steps.remove(at) })
}

// Swaps the selected step with the one above (-1) or below (1), and keeps it selected.
pub fn App.move_step(edit self, by: Int) {
  from = @rung - 1
  to = from + by
  if min(from, to) < 0 or max(from, to) >= @plan.steps.size { return }
  @change(plan => plan.steps.swap(from, to))
  @rung = to + 1
}

// allow(slow-guard): the names are compared once for each edit, and there are few of them.
pub fn App.remove_meeting(edit self) {
  if @plan.meetings.size == 1 { return @notice.add("There has to be at least one meeting.") }
  at = @meeting
  @change(plan => { _ = plan.meetings.remove(at) })
}

pub fn App.ask_to_copy_level(edit self, place: Place) {
  if place.list_in(@plan).size == max_levels {
    return @notice.add("A stream can have at most {max_levels} {place.side.name}s.")
  }

  @ask_for(:name_of_level_copy(place))
}

// Swaps a level with the one above (-1) or below (1), and keeps it marked.
pub fn App.move_level(edit self, place: Place, by: Int) {
  to = Int(place.level) + by
  if not 0 <= to < place.list_in(@plan).size { return }
  @change(plan => plan = with_swap(plan, place, Level(to)))
  @mark_level(place, to)
}

pub fn App.ask_to_remove_level(edit self, place: Place) {
  if place.list_in(@plan).size == 1 {
    return @notice.add("A stream has to have at least one {place.side.name}.")
  }

  if steps_naming(@plan, place) > 0 { @dialog = :remove_level(place) } else { @remove_level(place) }
}

pub fn App.remove_level(edit self, place: Place) {
  @dialog = none
  @change(plan => plan = without_level(plan, place))
  if place.level == place.list_in(@plan).size { @mark_level(place, place.level - 1) }
}

fn App.mark_level(edit self, place: Place, level: Int) {
  @cost_mark.move_to(@plan.costs, Place { ..place, level: Level(level) })
}

// After the largest seed comes 0.
pub fn App.next_seed(edit self) {
  @change(plan => plan.conditions.seed = plan.conditions.seed +% 1)
}

pub fn App.ask_for(edit self, field: Field) {
  @dialog = :entry(field)
  @typed.clear()
}

// Gives the field what was typed.
pub fn App.enter(edit self, field: Field, typed: Str) {
  meeting = @meeting
  @change(plan => field.set(edit plan, meeting, typed))
  if field is :name_of_meeting_copy { @meeting += 1 }
  if field is :name_of_level_copy(place) { @mark_level(place, place.level + 1) }
}

pub fn App.ask_for_speed(edit self) {
  @dialog = :speed
  @typed.clear()
}

pub fn App.enter_speed(edit self, typed: Str) { @speed = parse_number(typed, max_total) }

pub fn App.speed_up(edit self) {
  @speed = min((@speed + 1).round_up(stride_at(@speed)), max_total)
}

pub fn App.slow_down(edit self) {
  if @speed == 0 { return }
  below = @speed - 1
  @speed = below - below % stride_at(below)
}

// The arrows visit the speeds that have two significant digits.
fn stride_at(speed: Int) -> Int {
  var stride = 1
  while speed / stride >= 100 { stride *= 10 }
  stride
}

const last_second = connections.seconds - 1

pub fn App.toggle_playing(edit self) {
  @is_playing = not @is_playing
  if @is_playing and @second == last_second { @second = 0 }
}

// Moves through the replay, and stops at either end.
pub fn App.move_second(edit self, by: Int) {
  @second = (@second + by).clamp(0, last_second)
  if @second == last_second { @is_playing = false }
}
