// All that the engineer enters.
import ./costs { Costs }
import ./quality { Count, PerStream, Step }

// A kind of meeting, by how many of each stream one person in it receives.
pub data Meeting { name: Text, counts: PerStream<Count> }

pub type Meetings = List<Meeting> where it.size > 0, "needs at least one meeting"

// Rung 0 of the ladder is full quality, and rung n is what's left after the first n steps.
pub data Plan { steps: List<Step>, costs: Costs, meetings: Meetings }
