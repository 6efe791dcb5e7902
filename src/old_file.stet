// The form that files had when every level was high, medium or low. It's only read.
import json { Json }
import ./connections { Conditions }
import ./costs { Kbps, StreamCosts }
import ./levels { Level, LevelName }
import ./plan { Caution, Meetings, Plan }
import ./quality { Count, PerStream, Step, Stream }
import ./saved { Saved }
import ./written_thresholds { FoundFeed, WrittenThresholds, read_thresholds }

pub data OldFile { plan: OldPlan, thresholds: List<WrittenThresholds<OldFeed>> = [] }
pub OldFile is Json { is_saved = true }

pub data OldPlan {
  steps: List<OldStep>,
  costs: PerStream<OldCosts>,
  meetings: Meetings,
  caution: Caution,
  conditions: Conditions,
}

pub type OldLevel = high | medium | low
pub data PerLevel<T> { high: T, medium: T, low: T }
pub type OldCut = detail(OldLevel) | rate(OldLevel) | keep(Count)
pub data OldStep { stream: Stream, cut: OldCut }
pub data OldCosts { media: PerLevel<PerLevel<Kbps>>, overhead: PerLevel<Kbps> }

pub data OldFeed {
  count: Int,
  detail: ReceivedLevel = :known(:high),
  rate: ReceivedLevel = :known(:high),
}

// Unlike a step's level, this can have any name, so that a wrong one can't get the plan refused.
pub type ReceivedLevel = known(OldLevel) | unknown

pub ReceivedLevel is Shown, FromText {
  fn text(self) -> Text {
    if self is :known(level) { level.name } else { "unknown" }
  }

  fn read(text: Str) -> ReceivedLevel? {
    if OldLevel.from_name(text) is some(level) { :known(level) } else { :unknown }
  }
}

// What the pages called high, medium and low.
table detail_names(stream: Stream) -> [Str; 3] {
  :voices     => ["rich", "clear", "muffled"]
  :speaker    => ["720p", "360p", "180p"]
  :thumbnails => ["270p", "180p", "90p"]
  :screen     => ["1080p", "720p", "540p"]
}

table rate_names(stream: Stream) -> [Str; 3] {
  :voices                 => ["20 ms", "40 ms", "60 ms"]
  :speaker or :thumbnails => ["30 fps", "15 fps", "7 fps"]
  :screen                 => ["15 fps", "5 fps", "1 fps"]
}

// Such a file has no lists of levels, and has costs for "high". It may still be damaged.
pub fn is_in_old_form(contents: [u8]) -> Bool {
  file = json.parse(contents) catch _ { return false }
  costs = Stream.all.map(stream => file.at("plan").at("costs").at(stream.name))
  costs.all(each => each.get("details") is none and each.get("rates") is none)
    and costs.any(each => each.at("overhead").at("high").has_value())
}

pub fn OldFile.to_saved(self) -> Saved {
  Saved {
    plan: Plan {
      steps: @plan.steps.map(step => step.to_step()),
      costs: @plan.costs.map((stream, costs) => costs.to_costs(stream)),
      meetings: @plan.meetings,
      caution: @plan.caution,
      conditions: @plan.conditions,
    },
    thresholds: read_thresholds(@thresholds, (_, feed) => feed.look_up()),
    is_old: true,
  }
}

fn OldLevel.to_level(self) -> Level { Level(Int(self)) }

fn PerLevel.to_list<T: Copy>(self) -> List<T> { [@high, @medium, @low] }

fn OldCosts.to_costs(self, stream: Stream) -> StreamCosts {
  StreamCosts {
    details: detail_names(stream).map(name => LevelName(copy name)),
    rates: rate_names(stream).map(name => LevelName(copy name)),
    media: @media.to_list().map(row => row.to_list()),
    overhead: @overhead.to_list(),
  }
}

fn OldStep.to_step(self) -> Step {
  Step {
    stream: @stream,
    cut: match @cut {
      :detail(level) => :detail(level.to_level())
      :rate(level) => :rate(level.to_level())
      :keep(most) => :keep(most)
    },
  }
}

fn OldFeed.look_up(self) -> FoundFeed {
  FoundFeed { count: @count, detail: @detail.to_level(), rate: @rate.to_level() }
}

fn ReceivedLevel.to_level(self) -> Level? {
  if self is :known(level) { level.to_level() } else { none }
}
