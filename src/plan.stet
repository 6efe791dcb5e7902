// All that the engineer enters.
import ./connections { Conditions }
import ./costs { Costs }
import ./quality { Count, PerStream, Step }

pub type Name = Text where not it.is_blank(), "can't be blank"

// A kind of meeting, by how many of each stream one person in it receives.
pub data Meeting { name: Name, counts: PerStream<Count> }

pub type Meetings = List<Meeting>
  where it.size > 0 and has_distinct_names(it),
    "needs at least one meeting, and a different name for each"

fn has_distinct_names(meetings: [Meeting]) -> Bool {
  Set.of(meetings.map(meeting => meeting.name)).size == meetings.size
}

pub type Percent = u8

// How cautious a call is about stepping back up. A file may leave the settling time out.
pub data Caution { margin_percent: Percent, wait_seconds: u8, settle_seconds: u8 = 0 }

// Rung 0 of the ladder is full quality, and rung n is what's left after the first n steps.
pub data Plan {
  steps: List<Step>,
  costs: Costs,
  meetings: Meetings,
  caution: Caution,
  conditions: Conditions,
} where every step in steps { costs.of(step.stream).has_level_for(step.cut) }
