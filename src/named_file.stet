// The form of the file, which README.md shows. Wherever the plan has a level's place in its list,
// the file has its name.
import json { Json }
import system
import ./connections { Conditions }
import ./costs { Costs, Kbps, StreamCosts, Total }
import ./levels { Level, LevelName, LevelNames, Side, flaw_in_name, is_taken, max_levels }
import ./plan { Caution, Meetings, Plan }
import ./quality { Call, Count, Cut, Feed, PerStream, Step, Stream }
import ./saved { MeetingThresholds, Saved, SavedRung }

// A file that's written by hand can leave the thresholds out.
pub data NamedFile { plan: NamedPlan, thresholds: List<NamedThresholds> = [] }
pub NamedFile is Json { is_saved = true }

pub data NamedPlan {
  steps: List<NamedStep>,
  costs: PerStream<NamedCosts>,
  meetings: Meetings,
  caution: Caution,
  conditions: Conditions,
}

pub type NamedCut = detail(Text) | rate(Text) | keep(Count)
pub data NamedStep { stream: Stream, cut: NamedCut }

// Costs go by name, so that they stay with their levels when a list is reordered by hand.
pub data NamedCosts {
  details: List<Text>,
  rates: List<Text>,
  media: Map<Text, Map<Text, Kbps>>,
  overhead: Map<Text, Kbps>,
}

pub data NamedThresholds { meeting: Text, rungs: List<NamedRung> }

pub data NamedRung {
  rung: Size,
  down_below_kbps: Total,
  up_at_kbps: Int,
  receives: PerStream<NamedFeed>,
}

// A level that's left out is the first in its list.
pub data NamedFeed { count: Count, detail: Text? = none, rate: Text? = none }

// Writing

pub fn NamedFile.new(saved: Saved) -> NamedFile {
  NamedFile {
    plan: NamedPlan(saved.plan),
    thresholds: saved.thresholds.map(entry => NamedThresholds(saved.plan.costs, entry)),
  }
}

fn NamedPlan.new(plan: Plan) -> NamedPlan {
  NamedPlan {
    steps: plan.steps.map(step => NamedStep(plan.costs, step)),
    costs: plan.costs.map((_, costs) => NamedCosts(costs)),
    meetings: plan.meetings,
    caution: plan.caution,
    conditions: plan.conditions,
  }
}

fn NamedStep.new(costs: Costs, step: Step) -> NamedStep {
  NamedStep {
    stream: step.stream,
    cut: match step.cut {
      :detail(level) => :detail(costs.of(step.stream).details[level])
      :rate(level) => :rate(costs.of(step.stream).rates[level])
      :keep(most) => :keep(most)
    },
  }
}

fn NamedCosts.new(costs: StreamCosts) -> NamedCosts {
  NamedCosts {
    details: costs.details.map(name => Text(name)),
    rates: costs.rates.map(name => Text(name)),
    media: by_name(costs.details, costs.media.map(row => by_name(costs.rates, row))),
    overhead: by_name(costs.rates, costs.overhead),
  }
}

fn by_name<T: Copy>(names: LevelNames, items: [T]) -> Map<Text, T> {
  var named = Map<Text, T>()
  for at, name in names { named[name] = items[at] }
  named
}

fn NamedThresholds.new(costs: Costs, entry: MeetingThresholds) -> NamedThresholds {
  NamedThresholds { meeting: entry.meeting, rungs: entry.rungs.map(rung => NamedRung(costs, rung)) }
}

fn NamedRung.new(costs: Costs, saved: SavedRung) -> NamedRung {
  NamedRung {
    rung: saved.rung,
    down_below_kbps: saved.down_below_kbps,
    up_at_kbps: saved.up_at_kbps,
    receives: saved.receives.map((stream, feed) => NamedFeed {
      count: feed.count,
      detail: costs.of(stream).details[feed.detail],
      rate: costs.of(stream).rates[feed.rate],
    }),
  }
}

// Reading

// Why a file's levels, or what refers to them, can't be used.
pub data Flaw { stream: Stream, problem: Text }

Flaw is Shown {
  fn text(self) -> LogLine { system.unquoted_line("{@stream.name}: {@problem}") }
}

// Thresholds that name a level that the plan lacks are only out of date, so they're left out.
pub fn NamedFile.to_saved(self) -> Saved {
  plan = @plan.to_plan()
  thresholds = @thresholds.map(entry => entry.to_thresholds(plan.costs)) catch _ { [] }
  Saved { plan, thresholds }
}

fn NamedPlan.to_plan(self) -> Plan {
  costs = @costs.map((stream, named) => named.to_costs(stream))
  Plan {
    steps: @steps.map(step => step.to_step(costs)),
    costs,
    meetings: @meetings,
    caution: @caution,
    conditions: @conditions,
  }
}

fn NamedStep.to_step(self, costs: Costs) -> Step {
  cut: Cut = match @cut {
    :detail(name) => :detail(level_named(costs, @stream, :detail, name))
    :rate(name) => :rate(level_named(costs, @stream, :rate, name))
    :keep(most) => :keep(most)
  }

  Step { stream: @stream, cut }
}

fn level_named(costs: Costs, stream: Stream, side: Side, name: Str) -> Level {
  at = costs.of(stream).names(side).find_where(listed => listed[..] == name) else fail Flaw {
    stream,
    problem: "a step names \"{name}\", which isn't one of its {side.name}s",
  }

  Level(at)
}

fn NamedCosts.to_costs(self, stream: Stream) -> StreamCosts {
  details = checked_names(stream, :detail, @details)
  rates = checked_names(stream, :rate, @rates)
  rows = in_order(stream, details, @media, "a cost for")
  StreamCosts {
    details,
    rates,
    media: List.filled_by(
      rows.size,
      at => in_order(stream, rates, rows[at], "the cost of \"{details[at]}\" at"),
    ),
    overhead: in_order(stream, rates, @overhead, "the overhead at"),
  }
}

fn checked_names(stream: Stream, side: Side, names: [Text]) -> LevelNames {
  if names.is_empty() {
    fail Flaw { stream, problem: "it needs at least one {side.name}" }
  }

  var checked = List<LevelName>()
  for name in names {
    level = "the {side.name} \"{name}\""
    if flaw_in_name(name) is some(flaw) {
      fail Flaw { stream, problem: "the name of {level} {flaw.rule}" }
    }

    if is_taken(checked, name) { fail Flaw { stream, problem: "{level} is listed twice" } }
    if checked.size == max_levels {
      fail Flaw { stream, problem: "there's no room for {level}, as a list holds {max_levels}" }
    }

    checked.push(name)
  }

  checked
}

// `subject` comes before a level's name in a refusal.
fn in_order<T: Copy>(
  stream: Stream,
  names: LevelNames,
  named: Map<Text, T>,
  subject: Str,
) -> List<T> {
  for name, _ in named {
    if not names.any(listed => listed[..] == name) {
      fail Flaw { stream, problem: "{subject} \"{name}\" is left over, as that level isn't listed" }
    }
  }

  names.map(name => {
    copy (named.get(name) else fail Flaw { stream, problem: "{subject} \"{name}\" is missing" })
  })
}

fn NamedThresholds.to_thresholds(self, costs: Costs) -> MeetingThresholds {
  MeetingThresholds { meeting: @meeting, rungs: @rungs.map(rung => rung.to_rung(costs)) }
}

fn NamedRung.to_rung(self, costs: Costs) -> SavedRung {
  SavedRung {
    rung: @rung,
    down_below_kbps: @down_below_kbps,
    up_at_kbps: @up_at_kbps,
    receives: @receives.map((stream, feed) => Feed {
      count: feed.count,
      detail: if feed.detail is some(name) { level_named(costs, stream, :detail, name) } else { 0 },
      rate: if feed.rate is some(name) { level_named(costs, stream, :rate, name) } else { 0 },
    }),
  }
}
