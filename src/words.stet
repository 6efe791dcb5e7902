// How streams, qualities and steps are named for people.
import unicode
import extra/tui
import ./costs { Costs, StreamCosts }
import ./findings { Band }
import ./level_edits { Place }
import ./levels { Level, Side, is_taken }
import ./plan { Meeting, Plan }
import ./quality { Feed, Step, Stream }

pub table stream_name(stream: Stream) -> Str {
  :voices     => "Voices"
  :speaker    => "Speaker"
  :thumbnails => "Thumbnails"
  :screen     => "Screen"
}

pub fn feed(costs: StreamCosts, received: Feed) -> Text {
  quality = "{costs.details[received.detail]} {costs.rates[received.rate]}"
  match received.count {
    0 => "off"
    1 => quality
    else => "{received.count}× {quality}"
  }
}

// A line that stands by itself, so it has the stream's name, and its count even if that's 1.
pub fn feed_in_full(costs: Costs, stream: Stream, received: Feed) -> Text {
  count = if received.count == 1 { "1× " } else { "" }
  "{stream_name(stream).pad_end(10)} {count}{feed(costs.of(stream), received)}"
}

pub fn step_name(costs: Costs, step: Step) -> Text {
  change: Text = match step.cut {
    :detail(at) => "to {level_name(costs.of(step.stream), :detail, at)}"
    :rate(at) => "to {level_name(costs.of(step.stream), :rate, at)}"
    :keep(0) => "off"
    :keep(most) => "at most {most}"
  }

  "{stream_name(step.stream)} {change}"
}

// A stream can have a detail and a rate of the same name, and then this says which is meant.
fn level_name(costs: StreamCosts, side: Side, at: Level) -> Text {
  name = costs.names(side)[at]
  others = costs.names(if side is :detail { :rate } else { :detail })
  if is_taken(others, name) { "{name} ({side.name})" } else { name }
}

// As in "Speaker's detail 720p".
pub fn level(costs: Costs, place: Place) -> Text {
  owner = stream_name(place.stream)
  possessive = if owner.ends_with("s") { "'" } else { "'s" }
  "{owner}{possessive} {place.side.name} {costs.of(place.stream).names(place.side)[place.level]}"
}

// A rung is named for the step that leads to it.
pub fn rung_name(plan: Plan, rung: Size) -> Text {
  if rung == 0 { "Full quality" } else { step_name(plan.costs, plan.steps[rung - 1]) }
}

pub fn speed(kbps: Int) -> Text { "{kbps.with_commas()} kbit/s" }

pub fn speeds(band: Band) -> Text {
  ceiling = band.ceiling else return "{band.total.with_commas()} or more"
  "{band.total.with_commas()} to {(ceiling - 1).with_commas()}"
}

// Each meeting's name, cut to share a line with other things. If two might then be taken for each
// other, they're all numbered.
pub fn short_names(meetings: [Meeting]) -> List<Text> {
  names = meetings.map(meeting => tui.truncate(meeting.name, 16))
  if Set.of(names.map(name => letters_and_digits(name))).size == names.size { return names }
  List.filled_by(names.size, at => "{at + 1}. {names[at]}")
}

// The rest of a name can't be relied on to show, as with a space at its end or a control character.
fn letters_and_digits(name: Str) -> List<Char> {
  unicode.name_key(name).char_list().filter(c => unicode.is_letter(c) or unicode.is_digit(c))
}

// Points at what's selected, in a way that needs no color and doesn't change its width.
pub fn marked(text: Str, is_selected: Bool) -> Text {
  if is_selected { "▸{text}" } else { " {text}" }
}
