// Helpers that the tests share.
import json
import ./connections { Conditions }
import ./costs { Kbps, StreamCosts, Total }
import ./ladder { Rung }
import ./levels { Level, LevelName, LevelNames, Side, is_taken }
import ./plan { Caution, Meetings, Plan }
import ./quality { Cut, PerStream, Step, Stream, full_quality }
import ./sample
import ./saved { Saved }

// The sample, as the program saves it.
pub const sample_file: Text = Saved(sample.starting_plan).to_json()

pub fn sample_file_with_margin(margin_percent: u8) -> Text {
  var plan = sample.starting_plan
  plan.caution.margin_percent = margin_percent
  Saved(plan).to_json()
}

// A file that's written by hand needn't have any.
pub fn sample_file_without_thresholds() -> Text { Saved { plan: sample.starting_plan }.to_json() }

// The sample, as the program saved it when every level was high, medium or low.
pub const old_sample: Text = json.pretty(old_sample_lines.utf8_lossy()) + "\n"
const old_sample_lines: [u8] = embed "old_sample.json"

// The sample, as the program saved it just before plans had a settling time.
pub const sample_before_settling: Text = json.pretty(before_settling_lines.utf8_lossy()) + "\n"
const before_settling_lines: [u8] = embed "sample_before_settling.json"

// Trims each line, and shortens each run of spaces in it to one.
pub fn squeezed(text: Str) -> Text {
  text.lines().map(line => line.words().list().join(" ")).join("\n")
}

// Rungs for a test that only looks at their totals.
pub fn rungs_costing(totals: [Total]) -> List<Rung> {
  call = full_quality(PerStream { voices: 1, speaker: 0, thumbnails: 0, screen: 0 })
  totals.map(total => Rung { call, total })
}

// A plan's lists, costs and steps have to agree, which drawn ones seldom would. So tests draw this,
// and make a plan of it.
pub data DrawnPlan {
  steps: List<Step>,
  costs: PerStream<DrawnCosts>,
  meetings: Meetings,
  caution: Caution,
  conditions: Conditions,
}

// A list has one level more than its `last`.
pub data DrawnNames { last: Level, names: List<Text> }

pub data DrawnCosts {
  details: DrawnNames,
  rates: DrawnNames,
  media: [[Kbps; 8]; 8],
  overhead: [Kbps; 8],
}

pub fn DrawnPlan.plan(self) -> Plan {
  costs = @costs.map((_, drawn) => {
    (details, rates) = (drawn.details.list(), drawn.rates.list())
    StreamCosts {
      details,
      rates,
      media: drawn.media[..details.size].map(row => copy row[..rates.size]),
      overhead: copy drawn.overhead[..rates.size],
    }
  })

  steps = @steps.map(step => Step { ..step, cut: listed_cut(costs.of(step.stream), step.cut) })
  Plan { steps, costs, meetings: @meetings, caution: @caution, conditions: @conditions }
}

// These make up for drawn names that can't be used. Each could be mistaken for something else.
const spare_names: List<Text> = [
  "low",
  "high",
  "a\"b\\",
  "overhead",
  "高清高清高",
  " 360p",
  "e\u{301}",
  "0",
]

fn DrawnNames.list(self) -> LevelNames {
  var names = List<LevelName>()
  for text in @names + spare_names {
    if LevelName.of(text) is some(name) and not is_taken(names, name) { names.push(name) }
  }

  copy names[..@last + 1]
}

// Brings a drawn cut's level within its list.
pub fn listed_cut(costs: StreamCosts, cut: Cut) -> Cut {
  match cut {
    :detail(level) => :detail(Level(level % costs.details.size))
    :rate(level) => :rate(Level(level % costs.rates.size))
    :keep(_) => cut
  }
}

pub fn listed(plan: Plan, stream: Stream, side: Side, level: Level) -> Level {
  Level(level % plan.costs.of(stream).names(side).size)
}

// Each stream is absent or present, free or paid for, and kept or dropped at any point.
pub data Silences {
  is_present: PerStream<Bool>,
  is_free: PerStream<Bool>,
  dropped: List<Stream>,
  peak_kbps: u16,
}

pub fn Silences.plan(self) -> Plan {
  var plan = sample.starting_plan
  plan.steps = @dropped.map(stream => Step { stream, cut: :keep(0) })
  plan.conditions.peak_kbps = @peak_kbps
  for stream in Stream.all {
    plan.meetings[0].counts.of(stream) = if @is_present.of(stream) { 1 } else { 0 }
    if @is_free.of(stream) {
      plan.costs.of(stream).media[0][0] = 0
      plan.costs.of(stream).overhead[0] = 0
    }
  }

  plan
}

// The sample with eight details and eight rates for every stream, each with its own name of ten
// columns, such as "d3 speaker" or "r3 高清高1". No two costs are the same.
pub fn plan_with_full_lists() -> Plan {
  costs = sample.starting_plan.costs.map((stream, _) => {
    cost_at = 72 * Int(stream)
    StreamCosts {
      details: List.filled_by(8, at => LevelName("d{at} {stream.name.pad_end(7, '.')[..7]}")),
      rates: List.filled_by(8, at => LevelName("r{at} 高清高{Int(stream)}")),
      media: List.filled_by(8, row => List.filled_by(8, at => Kbps(cost_at + 72 - 8 * row - at))),
      overhead: List.filled_by(8, at => Kbps(cost_at + 8 - at)),
    }
  })

  Plan { ..sample.starting_plan, costs }
}
