// The form that files have had from the start, in which every level is high, medium or low. It has
// types of its own, so that the plan's can change while these stay as they are.
import json { Json }
import ./connections { Conditions }
import ./costs { Kbps, StreamCosts, Total }
import ./levels { Level, LevelNames }
import ./plan { Caution, Meetings, Plan }
import ./quality { Count, Feed, PerStream, Step, Stream }
import ./saved { MeetingThresholds, Saved, SavedRung }

pub data OldFile { plan: OldPlan, thresholds: List<OldThresholds> = [] }
pub OldFile is Json { is_saved = true }

pub data OldPlan {
  steps: List<OldStep>,
  costs: PerStream<OldCosts>,
  meetings: Meetings,
  caution: Caution,
  conditions: Conditions,
}

pub type OldLevel = high | medium | low
pub data PerLevel<T> { high: T, medium: T, low: T }
pub type OldCut = detail(OldLevel) | rate(OldLevel) | keep(Count)
pub data OldStep { stream: Stream, cut: OldCut }
pub data OldCosts { media: PerLevel<PerLevel<Kbps>>, overhead: PerLevel<Kbps> }
pub data OldThresholds { meeting: Text, rungs: List<OldRung> }

pub data OldRung {
  rung: Size,
  down_below_kbps: Total,
  up_at_kbps: Int,
  receives: PerStream<OldFeed>,
}

pub data OldFeed { count: Count, detail: OldLevel = :high, rate: OldLevel = :high }

// What the pages have called high, medium and low.
const detail_names: PerStream<LevelNames> = PerStream {
  voices: ["rich", "clear", "muffled"],
  speaker: ["720p", "360p", "180p"],
  thumbnails: ["270p", "180p", "90p"],
  screen: ["1080p", "720p", "540p"],
}

const rate_names: PerStream<LevelNames> = PerStream {
  voices: ["20 ms", "40 ms", "60 ms"],
  speaker: ["30 fps", "15 fps", "7 fps"],
  thumbnails: ["30 fps", "15 fps", "7 fps"],
  screen: ["15 fps", "5 fps", "1 fps"],
}

pub fn OldFile.to_saved(self) -> Saved {
  Saved {
    plan: Plan {
      steps: @plan.steps.map(step => step.to_step()),
      costs: @plan.costs.map((stream, costs) => costs.to_costs(stream)),
      meetings: @plan.meetings,
      caution: @plan.caution,
      conditions: @plan.conditions,
    },
    thresholds: @thresholds.map(entry => MeetingThresholds {
      meeting: entry.meeting,
      rungs: entry.rungs.map(rung => rung.to_rung()),
    }),
  }
}

fn OldLevel.to_level(self) -> Level { Level(Int(self)) }

fn PerLevel.to_list<T: Copy>(self) -> List<T> { [@high, @medium, @low] }

fn OldCosts.to_costs(self, stream: Stream) -> StreamCosts {
  StreamCosts {
    details: detail_names.of(stream),
    rates: rate_names.of(stream),
    media: @media.to_list().map(row => row.to_list()),
    overhead: @overhead.to_list(),
  }
}

fn OldStep.to_step(self) -> Step {
  Step {
    stream: @stream,
    cut: match @cut {
      :detail(level) => :detail(level.to_level())
      :rate(level) => :rate(level.to_level())
      :keep(most) => :keep(most)
    },
  }
}

fn OldRung.to_rung(self) -> SavedRung {
  SavedRung {
    rung: @rung,
    down_below_kbps: @down_below_kbps,
    up_at_kbps: @up_at_kbps,
    receives: @receives.map((_, feed) => Feed {
      count: feed.count,
      detail: feed.detail.to_level(),
      rate: feed.rate.to_level(),
    }),
  }
}

pub fn OldFile.new(saved: Saved) -> OldFile {
  plan = saved.plan
  OldFile {
    plan: OldPlan {
      steps: plan.steps.map(step => OldStep(step)),
      costs: plan.costs.map((_, costs) => OldCosts {
        media: per_level(costs.media.map(row => per_level(row))),
        overhead: per_level(costs.overhead),
      }),
      meetings: plan.meetings,
      caution: plan.caution,
      conditions: plan.conditions,
    },
    thresholds: saved.thresholds.map(entry => OldThresholds {
      meeting: entry.meeting,
      rungs: entry.rungs.map(rung => OldRung(rung)),
    }),
  }
}

fn per_level<T: Copy>(items: [T]) -> PerLevel<T> {
  PerLevel { high: items[0], medium: items[1], low: items[2] }
}

fn old_level(level: Level) -> OldLevel { OldLevel.all[Int(level)] }

fn OldStep.new(step: Step) -> OldStep {
  OldStep {
    stream: step.stream,
    cut: match step.cut {
      :detail(level) => :detail(old_level(level))
      :rate(level) => :rate(old_level(level))
      :keep(most) => :keep(most)
    },
  }
}

fn OldRung.new(saved: SavedRung) -> OldRung {
  OldRung {
    rung: saved.rung,
    down_below_kbps: saved.down_below_kbps,
    up_at_kbps: saved.up_at_kbps,
    receives: saved.receives.map((_, feed) => OldFeed {
      count: feed.count,
      detail: old_level(feed.detail),
      rate: old_level(feed.rate),
    }),
  }
}
