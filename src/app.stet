// The state of the interface, and what the engineer can do to it. There are no ports here.
import ./ladder { Rung, rungs_for }
import ./plan { Meeting, Plan }

pub data App { plan: Plan, rung: Size = 0, meeting: Size = 0 }

pub fn App.current_meeting(self) -> read Meeting { @plan.meetings[@meeting] }

pub fn App.rungs(self) -> List<Rung> { rungs_for(@plan, @current_meeting()) }

pub fn App.turn_meeting(edit self, by: Int) {
  @meeting = (@meeting + by).floor_mod(@plan.meetings.size)
}
