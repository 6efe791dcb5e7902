// The parts of a plan that are entered by typing, and what each one accepts.
import ./costs { Kbps }
import ./plan { Plan }
import ./quality { Level, Stream }
import ./words

pub type Field = media(Stream, detail: Level, rate: Level) | overhead(Stream, rate: Level)

pub data Refused { reason: Text }

pub fn Field.title(self) -> Text {
  match self {
    :media(stream, detail, rate) => cost_title(stream, words.detail_name(stream, detail), rate)
    :overhead(stream, rate) => cost_title(stream, "overhead", rate)
  }
}

fn cost_title(stream: Stream, part: Str, rate: Level) -> Text {
  "{words.stream_name(stream)}, {part} at {words.rate_name(stream, rate)}, in kbit/s"
}

pub fn Field.value_in(self, plan: Plan) -> Text {
  value: Int = match self {
    :media(stream, detail, rate) => plan.costs.of(stream).media.at(detail).at(rate)
    :overhead(stream, rate) => plan.costs.of(stream).overhead.at(rate)
  }

  value.with_commas()
}

pub fn Field.set(self, edit plan: Plan, typed: Str) {
  claim if fails { plan == old plan }

  match self {
    :media(stream, detail, rate) =>
      plan.costs.of(stream).media.at(detail).at(rate) = parse_kbps(typed)
    :overhead(stream, rate) => plan.costs.of(stream).overhead.at(rate) = parse_kbps(typed)
  }
}

pub fn parse_kbps(typed: Str) -> Kbps { Kbps(parse_number(typed, u32.max_value())) }

// Commas are accepted only where they separate thousands, since "1,5" may have meant one and a
// half.
fn parse_number(typed: Str, most: Int) -> Int {
  text = typed.trim()
  if text.replace(",", "").to_int() is some(number)
      and 0 <= number <= most
      and (not text.has(',') or text == number.with_commas()) {
    return number
  }

  fail Refused { reason: "Enter a whole number from 0 to {most.with_commas()}." }
}
