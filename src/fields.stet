// The parts of a plan that are entered by typing, and what each one accepts.
import unicode
import ./costs { Costs, Kbps }
import ./level_edits { Place, with_copy, with_name }
import ./levels { Level, LevelName, flaw_in_name, is_same_name, is_taken }
import ./plan { Meeting, Name, Plan }
import ./quality { Count, Stream }
import ./words

pub type Field =
  | media(Stream, detail: Level, rate: Level)
  | overhead(Stream, rate: Level)
  | level_name(Place)
  | name_of_level_copy(Place)
  | margin
  | wait
  | settle
  | peak
  // These three belong to the meeting that's passed to the field's methods.
  | count(Stream)
  | meeting_name
  | name_of_meeting_copy

pub data Refused { reason: Text }

pub fn Field.title(self, costs: Costs) -> Text {
  match self {
    :media(stream, detail, rate) =>
      cost_title(costs, stream, costs.of(stream).details[detail], rate)
    :overhead(stream, rate) => cost_title(costs, stream, "overhead", rate)
    :level_name(place) => "A new name for {words.level(costs, place)}"
    :name_of_level_copy(place) => "A name for the copy of {words.level(costs, place)}"
    :margin => "Margin for stepping up, in percent"
    :wait => "Wait before stepping up, in seconds"
    :settle => "Settling time after a change, in seconds"
    :peak => "Peak speed of the made-up connections, in kbit/s"
    :count(stream) => "{words.stream_name(stream)}, how many are received"
    :meeting_name => "The meeting's name"
    :name_of_meeting_copy => "A name for the copy"
  }
}

fn cost_title(costs: Costs, stream: Stream, part: Str, rate: Level) -> Text {
  "{words.stream_name(stream)}, {part} at {costs.of(stream).rates[rate]}, in kbit/s"
}

pub fn Field.value_in(self, plan: Plan, meeting: Size) -> Text {
  value: Int = match self {
    :media(stream, detail, rate) => plan.costs.of(stream).media[detail][rate]
    :overhead(stream, rate) => plan.costs.of(stream).overhead[rate]
    :margin => plan.caution.margin_percent
    :wait => plan.caution.wait_seconds
    :settle => plan.caution.settle_seconds
    :peak => plan.conditions.peak_kbps
    :count(stream) => plan.meetings[meeting].counts.of(stream)
    :meeting_name => return plan.meetings[meeting].name
    :level_name(place) => return place.name_in(plan)
    :name_of_meeting_copy | :name_of_level_copy(_) => return ""
  }

  value.with_commas()
}

// allow(slow-guard): the names are compared once for each edit, and there are few of them.
pub fn Field.set(self, edit plan: Plan, meeting: Size, typed: Str) {
  claim if fails { plan == old plan }

  match self {
    :media(stream, detail, rate) => {
      plan.costs.of(stream).media[detail][rate] = parse_kbps(typed)
    }
    :overhead(stream, rate) => plan.costs.of(stream).overhead[rate] = parse_kbps(typed)
    :level_name(place) => {
      names = place.list_in(plan)
      others = names[..place.level] + names[place.level + 1..]
      plan = with_name(plan, place, unused_level_name(others, place, typed))
    }
    :name_of_level_copy(place) => {
      plan = with_copy(plan, place, unused_level_name(place.list_in(plan), place, typed))
    }
    :margin => plan.caution.margin_percent = u8(parse_number(typed, u8.max_value()))
    :wait => plan.caution.wait_seconds = u8(parse_number(typed, u8.max_value()))
    :settle => plan.caution.settle_seconds = u8(parse_number(typed, u8.max_value()))
    :peak => plan.conditions.peak_kbps = parse_kbps(typed)
    :count(stream) => {
      plan.meetings[meeting].counts.of(stream) = Count(parse_number(typed, u16.max_value()))
    }
    :meeting_name => if unicode.trim(typed) != plan.meetings[meeting].name {
      others = plan.meetings[..meeting] + plan.meetings[meeting + 1..]
      plan.meetings[meeting].name = unused_name(others, typed)
    }
    :name_of_meeting_copy => {
      copied = Meeting { ..plan.meetings[meeting], name: unused_name(plan.meetings, typed) }
      plan.meetings.insert(meeting + 1, copied)
    }
  }
}

fn unused_name(others: [Meeting], typed: Str) -> Name {
  name = Name.of(copy unicode.trim(typed)) else fail Refused { reason: "A name can't be blank." }
  if others.any(other => is_same_name(other.name, name)) {
    fail Refused { reason: "There's already a meeting with that name." }
  }

  name
}

fn unused_level_name(others: [LevelName], place: Place, typed: Str) -> LevelName {
  name = unicode.trim(typed)
  if flaw_in_name(name) is some(flaw) { fail Refused { reason: "A name {flaw.rule}." } }
  if is_taken(others, name) {
    fail Refused { reason: "There's already a {place.side.name} with that name." }
  }

  copy name
}

fn parse_kbps(typed: Str) -> Kbps { Kbps(parse_number(typed, u32.max_value())) }

// Commas are accepted only where they separate thousands, since "1,5" may have meant one and a
// half.
pub fn parse_number(typed: Str, most: Int) -> Int {
  text = typed.trim()
  if text.replace(",", "").to_int() is some(number)
      and 0 <= number <= most
      and (not text.has(',') or text == number.with_commas()) {
    return number
  }

  fail Refused { reason: "Enter a whole number from 0 to {most.with_commas()}." }
}
