// What it is for a file to stand for a plan and its thresholds, and the proof that such a file is
// read as them. None of this is built.
part of named_file

pub spec fn NamedFile.stands_for(self, saved: Saved) -> Bool {
  @plan.stands_for(saved.plan) and @has_thresholds(saved.plan.costs, saved.thresholds)
}

// As `stands_for`, but the thresholds needn't stand for any.
pub spec fn NamedFile.is_read_as(self, saved: Saved) -> Bool {
  @plan.stands_for(saved.plan) and not saved.is_old and every meant: List<MeetingThresholds> {
    if @has_thresholds(saved.plan.costs, meant) { saved.thresholds == meant }
  }
}

spec fn NamedFile.has_thresholds(self, costs: Costs, meant: [MeetingThresholds]) -> Bool {
  @thresholds.size == meant.size
    and every at, entry in @thresholds { stands_for_entry(entry, costs, meant[at]) }
}

pub spec fn NamedPlan.stands_for(self, plan: Plan) -> Bool {
  @steps.size == plan.steps.size
    and (every at, step in @steps { step.stands_for(plan.costs, plan.steps[at]) })
    and @costs.voices.stands_for(plan.costs.voices)
    and @costs.speaker.stands_for(plan.costs.speaker)
    and @costs.thumbnails.stands_for(plan.costs.thumbnails)
    and @costs.screen.stands_for(plan.costs.screen)
    and @meetings == plan.meetings
    and @caution == plan.caution
    and @conditions == plan.conditions
}

spec fn NamedStep.stands_for(self, costs: Costs, step: Step) -> Bool {
  @stream == step.stream and match (@cut, step.cut) {
    (:detail(name), :detail(level)) => is_name_of(name, costs.of(@stream).details, level)
    (:rate(name), :rate(level)) => is_name_of(name, costs.of(@stream).rates, level)
    (:keep(written), :keep(most)) => written == most
    else => false
  }
}

spec fn NamedCosts.stands_for(self, costs: StreamCosts) -> Bool {
  are_same(@details, costs.details)
    and are_same(@rates, costs.rates)
    and has_only(@media, @details)
    and (every at, name in @details { has_row(@media[name], @rates, costs.media[at]) })
    and has_row(@overhead, @rates, costs.overhead)
}

spec fn stands_for_entry(named: NamedThresholds, costs: Costs, entry: MeetingThresholds) -> Bool {
  named.meeting == entry.meeting
    and named.rungs.size == entry.rungs.size
    and every at, rung in named.rungs { stands_for_rung(rung, costs, entry.rungs[at]) }
}

spec fn stands_for_rung(named: NamedRung, costs: Costs, saved: SavedRung) -> Bool {
  named.rung == saved.rung
    and named.down_below_kbps == saved.down_below_kbps
    and named.up_at_kbps == saved.up_at_kbps
    and named.receives.voices.stands_for(costs.voices, saved.receives.voices)
    and named.receives.speaker.stands_for(costs.speaker, saved.receives.speaker)
    and named.receives.thumbnails.stands_for(costs.thumbnails, saved.receives.thumbnails)
    and named.receives.screen.stands_for(costs.screen, saved.receives.screen)
}

spec fn NamedFeed.stands_for(self, costs: StreamCosts, feed: Feed) -> Bool {
  @count == feed.count
    and (@detail is some(detail) and is_name_of(detail, costs.details, feed.detail))
    and (@rate is some(rate) and is_name_of(rate, costs.rates, feed.rate))
}

spec fn is_name_of(name: Str, names: [LevelName], level: Int) -> Bool {
  0 <= level < names.size and names[level][..] == name
}

spec fn are_same(written: [Text], names: [LevelName]) -> Bool {
  written.size == names.size and every at, name in written { names[at][..] == name }
}

spec fn follow_the_rules(names: [Text]) -> Bool {
  1 <= names.size <= max_levels and every at, name in names {
    flaw_in_name(name) is none and every earlier in 0..at { not is_same_name(names[earlier], name) }
  }
}

// There's an entry for each of the names, and none for any other.
spec fn has_only<T>(named: Map<Text, T>, names: [Text]) -> Bool {
  (every name in names { named.has(name) }) and every key, _ in named { names.has(key) }
}

spec fn has_row(named: Map<Text, Kbps>, rates: [Text], row: [Kbps]) -> Bool {
  has_only(named, rates)
    and row.size == rates.size
    and every at, name in rates { named[name] == row[at] }
}

// The lists follow the rules, no cost is missing or left over, and each step's level is listed.
pub spec fn NamedPlan.is_sound(self) -> Bool {
  @costs.voices.is_sound()
    and @costs.speaker.is_sound()
    and @costs.thumbnails.is_sound()
    and @costs.screen.is_sound()
    and every step in @steps {
      match step.cut {
        :detail(name) => @costs.of(step.stream).details.has(name)
        :rate(name) => @costs.of(step.stream).rates.has(name)
        :keep(_) => true
      }
    }
}

spec fn NamedCosts.is_sound(self) -> Bool {
  follow_the_rules(@details)
    and follow_the_rules(@rates)
    and has_only(@media, @details)
    and (every name in @details { has_only(@media[name], @rates) })
    and has_only(@overhead, @rates)
}

// A file that stands for a plan isn't refused.
pub proof fn is_accepted(named: NamedPlan, plan: Plan) {
  require named.stands_for(plan)

  claim named.is_sound()
}

// No file stands for two plans.
pub proof fn is_unambiguous(named: NamedPlan, one: Plan, other: Plan) {
  require named.stands_for(one) and named.stands_for(other)

  claim one == other

  costs_are_unambiguous(named.costs.voices, one.costs.voices, other.costs.voices)
  costs_are_unambiguous(named.costs.speaker, one.costs.speaker, other.costs.speaker)
  costs_are_unambiguous(named.costs.thumbnails, one.costs.thumbnails, other.costs.thumbnails)
  costs_are_unambiguous(named.costs.screen, one.costs.screen, other.costs.screen)
  prove every at in 0..named.steps.size { one.steps[at] == other.steps[at] }
}

proof fn costs_are_unambiguous(named: NamedCosts, one: StreamCosts, other: StreamCosts) {
  require named.stands_for(one) and named.stands_for(other)

  claim one == other
}

pub proof fn a_copy_stands_for_the_same(copied: NamedFile, file: NamedFile, saved: Saved) {
  require json.is_copy(copied, file) and file.stands_for(saved)

  claim copied.stands_for(saved)

  // The costs are the only part with Maps, where a copy is equal and not identical.
  prove every stream: Stream {
    copied.plan.costs.of(stream).stands_for(saved.plan.costs.of(stream))
  } by {
    copied_costs_stand_for_the_same(
      copied.plan.costs.of(stream),
      file.plan.costs.of(stream),
      saved.plan.costs.of(stream),
    )
  }
}

proof fn copied_costs_stand_for_the_same(
  copied: NamedCosts,
  named: NamedCosts,
  costs: StreamCosts,
) {
  require copied == named and named.stands_for(costs)

  claim copied.stands_for(costs)
}
