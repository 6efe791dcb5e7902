// The form of the file, which README.md shows. Wherever the plan has a level's place in its list,
// the file has its name.
part named_file_proofs

import json { Json }
import system
import ./connections { Conditions }
import ./costs { Costs, Kbps, StreamCosts }
import ./levels { Level, LevelName, LevelNames, Side, flaw_in_name, is_same_name, max_levels }
import ./plan { Caution, Meetings, Plan }
import ./quality { Count, Cut, Feed, PerStream, Step, Stream }
import ./saved { MeetingThresholds, Saved, SavedRung }
import ./written_thresholds { FoundFeed, WrittenRung, WrittenThresholds, read_thresholds }

// A file that's written by hand can leave the thresholds out.
pub data NamedFile { plan: NamedPlan, thresholds: List<NamedThresholds> = [] }
pub NamedFile is Json { is_saved = true }

pub data NamedPlan {
  steps: List<NamedStep>,
  costs: PerStream<NamedCosts>,
  meetings: Meetings,
  caution: Caution,
  conditions: Conditions,
}

pub type NamedCut = detail(Text) | rate(Text) | keep(Count)
pub data NamedStep { stream: Stream, cut: NamedCut }

// Costs go by name, so that they stay with their levels when a list is reordered by hand.
pub data NamedCosts {
  details: List<Text>,
  rates: List<Text>,
  media: Map<Text, Map<Text, Kbps>>,
  overhead: Map<Text, Kbps>,
}

pub type NamedThresholds = WrittenThresholds<NamedFeed>
pub type NamedRung = WrittenRung<NamedFeed>

// A level that's left out is the first in its list.
pub data NamedFeed { count: Int, detail: Text? = none, rate: Text? = none }

// Writing

pub fn NamedFile.new(saved: Saved) -> NamedFile {
  claim result.stands_for(saved)

  NamedFile {
    plan: NamedPlan(saved.plan),
    thresholds: saved.thresholds.map(entry => named_thresholds(saved.plan.costs, entry)),
  }
}

fn NamedPlan.new(plan: Plan) -> NamedPlan {
  claim result.stands_for(plan)

  NamedPlan {
    steps: plan.steps.map(step => NamedStep(plan.costs, step)),
    costs: plan.costs.map((_, costs) => NamedCosts(costs)),
    meetings: plan.meetings,
    caution: plan.caution,
    conditions: plan.conditions,
  }
}

fn NamedStep.new(costs: Costs, step: Step) -> NamedStep {
  claim result.stands_for(costs, step)

  NamedStep {
    stream: step.stream,
    cut: match step.cut {
      :detail(level) => :detail(costs.of(step.stream).details[level])
      :rate(level) => :rate(costs.of(step.stream).rates[level])
      :keep(most) => :keep(most)
    },
  }
}

fn NamedCosts.new(costs: StreamCosts) -> NamedCosts {
  claim result.stands_for(costs)

  details = costs.details.map(name => Text(name))
  rates = costs.rates.map(name => Text(name))
  NamedCosts {
    details,
    rates,
    media: by_name(details, costs.media.map(row => by_name(rates, row))),
    overhead: by_name(rates, costs.overhead),
  }
}

fn by_name<T: Copy>(names: [Text], items: [T]) -> Map<Text, T> {
  proved require items.size == names.size and names.all_distinct(name => name)

  claim has_only(result, names)
  claim every at, name in names { identical(result[name], items[at]) }

  var named = Map<Text, T>()
  for at, name in names { named[name] = items[at] }

  named
}

fn named_thresholds(costs: Costs, entry: MeetingThresholds) -> NamedThresholds {
  claim stands_for_entry(result, costs, entry)

  NamedThresholds {
    meeting: entry.meeting,
    rungs: entry.rungs.map(rung => named_rung(costs, rung)),
  }
}

fn named_rung(costs: Costs, saved: SavedRung) -> NamedRung {
  claim stands_for_rung(result, costs, saved)

  NamedRung {
    rung: saved.rung,
    down_below_kbps: saved.down_below_kbps,
    up_at_kbps: saved.up_at_kbps,
    receives: saved.receives.map((stream, feed) => NamedFeed {
      count: feed.count,
      detail: costs.of(stream).details[feed.detail],
      rate: costs.of(stream).rates[feed.rate],
    }),
  }
}

// Reading

// Why a file's levels, or what refers to them, can't be used.
pub data Flaw { stream: Stream, problem: Text }

Flaw is Shown {
  fn text(self) -> LogLine { system.unquoted_line("{@stream.name}: {@problem}") }
}

pub fn NamedFile.to_saved(self) -> Saved {
  claim succeeds == @plan.is_sound()
  claim if succeeds { @is_read_as(result) }

  plan = @plan.to_plan()
  thresholds = read_thresholds(@thresholds, (stream, feed) => feed.look_up(plan.costs.of(stream)))
  Saved { plan, thresholds }
}

fn NamedPlan.to_plan(self) -> Plan {
  claim succeeds == @is_sound()
  claim if succeeds { @stands_for(result) }

  costs = @costs.map((stream, named) => named.to_costs(stream))
  Plan {
    steps: @steps.map(step => step.to_step(costs)),
    costs,
    meetings: @meetings,
    caution: @caution,
    conditions: @conditions,
  }
}

fn NamedStep.to_step(self, costs: Costs) -> Step {
  claim if succeeds { @stands_for(costs, result) }

  cut: Cut = match @cut {
    :detail(name) => :detail(level_of_step(costs, @stream, :detail, name))
    :rate(name) => :rate(level_of_step(costs, @stream, :rate, name))
    :keep(most) => :keep(most)
  }

  Step { stream: @stream, cut }
}

fn level_of_step(costs: Costs, stream: Stream, side: Side, name: Str) -> Level {
  find_level(costs.of(stream).names(side), name) else fail Flaw {
    stream,
    problem: "a step names \"{name}\", which isn't one of its {side.name}s",
  }
}

fn find_level(names: LevelNames, name: Str) -> Level? {
  Level(try names.find_where(listed => listed[..] == name))
}

fn NamedCosts.to_costs(self, stream: Stream) -> StreamCosts {
  claim succeeds == @is_sound()
  claim if succeeds { @stands_for(result) }

  details = checked_names(stream, :detail, @details)
  rates = checked_names(stream, :rate, @rates)
  rows = in_order(stream, @details, @media, "a cost for")
  var media = List<List<Kbps>>()
  for at, row in rows {
    invariant media.size == at
    invariant every done in 0..at { has_row(@media[@details[done]], @rates, media[done]) }

    media.push(in_order(stream, @rates, row, "the cost of \"{@details[at]}\" at"))
  }

  StreamCosts {
    details,
    rates,
    media,
    overhead: in_order(stream, @rates, @overhead, "the overhead at"),
  }
}

fn checked_names(stream: Stream, side: Side, names: [Text]) -> LevelNames {
  claim succeeds == follow_the_rules(names)
  claim if succeeds { are_same(names, result) }

  check_names(stream, side, names)
  names.map(name => LevelName(name))
}

fn check_names(stream: Stream, side: Side, names: [Text]) {
  claim succeeds == follow_the_rules(names)

  if names.is_empty() {
    fail Flaw { stream, problem: "it needs at least one {side.name}" }
  }

  for at, name in names {
    if flaw_in_name(name) is some(flaw) {
      fail Flaw { stream, problem: "the name of the {side.name} \"{name}\" {flaw.rule}" }
    }

    for earlier in 0..at {
      if is_same_name(names[earlier], name) {
        fail Flaw { stream, problem: "the {side.name} \"{name}\" is listed twice" }
      }
    }

    if at == max_levels {
      problem = "there's no room for the {side.name} \"{name}\", as a list holds {max_levels}"
      fail Flaw { stream, problem }
    }
  }
}

// `subject` comes before a level's name in a refusal.
fn in_order<T: Copy>(stream: Stream, names: [Text], named: Map<Text, T>, subject: Str) -> List<T> {
  claim succeeds == has_only(named, names)
  claim if succeeds {
    result.size == names.size and every at, name in names { identical(result[at], named[name]) }
  }

  for name, _ in named {
    if not names.has(name) {
      fail Flaw { stream, problem: "{subject} \"{name}\" is left over, as that level isn't listed" }
    }
  }

  names.map(name => {
    copy (named.get(name) else fail Flaw { stream, problem: "{subject} \"{name}\" is missing" })
  })
}

fn NamedFeed.look_up(self, costs: StreamCosts) -> FoundFeed {
  claim every meant: Feed {
    if @stands_for(costs, meant) {
      result == FoundFeed { count: meant.count, detail: meant.detail, rate: meant.rate }
    }
  }

  FoundFeed {
    count: @count,
    detail: if @detail is some(name) { find_level(costs.details, name) } else { 0 },
    rate: if @rate is some(name) { find_level(costs.rates, name) } else { 0 },
  }
}
