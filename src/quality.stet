// What a person receives in a call, and the steps that give some of it up.
import ./levels { Level }

pub type Stream = voices | speaker | thumbnails | screen

pub type Count = u16

pub data PerStream<T> { voices: T, speaker: T, thumbnails: T, screen: T }

pub fn PerStream.of(self, stream: Stream) -> edit T {
  match stream {
    :voices => @voices
    :speaker => @speaker
    :thumbnails => @thumbnails
    :screen => @screen
  }
}

pub fn PerStream.map<T, U, E>(self, convert: fn(Stream, T) -> U fails E) -> PerStream<U> fails E {
  PerStream {
    voices: convert(:voices, @voices),
    speaker: convert(:speaker, @speaker),
    thumbnails: convert(:thumbnails, @thumbnails),
    screen: convert(:screen, @screen),
  }
}

// The claims about a step find its stream by `of`, as the code does, so `of` has one of its own.
pub proof fn streams_are_not_mixed_up(call: Call) {
  claim call.of(:voices) == call.voices
    and call.of(:speaker) == call.speaker
    and call.of(:thumbnails) == call.thumbnails
    and call.of(:screen) == call.screen
}

// `count` copies of a stream, such as eight thumbnails. `detail` is the size of a picture or the
// richness of a voice, and `rate` is how often a frame or a packet of sound arrives.
pub data Feed { count: Count, detail: Level = 0, rate: Level = 0 }

// All that one person receives.
pub type Call = PerStream<Feed>

// A cut is a ceiling, so it does nothing to a stream that's already at or below it. To drop a
// stream, keep 0 of it.
pub type Cut = detail(Level) | rate(Level) | keep(Count)

pub data Step { stream: Stream, cut: Cut }

pub spec fn is_no_better(lower: Call, upper: Call) -> Bool {
  feed_is_no_better(lower.voices, upper.voices)
    and feed_is_no_better(lower.speaker, upper.speaker)
    and feed_is_no_better(lower.thumbnails, upper.thumbnails)
    and feed_is_no_better(lower.screen, upper.screen)
}

spec fn feed_is_no_better(lower: Feed, upper: Feed) -> Bool {
  lower.count <= upper.count
    and is_at_most(lower.detail, upper.detail)
    and is_at_most(lower.rate, upper.rate)
}

// A list has its best level first.
spec fn is_at_most(level: Level, ceiling: Level) -> Bool { level >= ceiling }

// The feed is at or below the cut's ceiling.
pub spec fn is_within(feed: Feed, cut: Cut) -> Bool {
  match cut {
    :detail(level) => is_at_most(feed.detail, level)
    :rate(level) => is_at_most(feed.rate, level)
    :keep(most) => feed.count <= most
  }
}

pub fn full_quality(counts: PerStream<Count>) -> Call {
  claim every stream: Stream {
    result.of(stream) == Feed { count: counts.of(stream), detail: 0, rate: 0 }
  }

  PerStream {
    voices: Feed { count: counts.voices },
    speaker: Feed { count: counts.speaker },
    thumbnails: Feed { count: counts.thumbnails },
    screen: Feed { count: counts.screen },
  }
}

pub fn Step.applied_to(self, call: Call) -> Call {
  claim is_no_better(result, call)
  claim every other: Stream { other == @stream or result.of(other) == call.of(other) }

  // A step gives up no more than it says, and no less.
  spec before = call.of(@stream)
  claim result.of(@stream) == match @cut {
    :keep(most) if most < before.count => Feed { ..before, count: most }
    :detail(level) if before.count > 0 and is_at_most(level, before.detail) => Feed {
      ..before,
      detail: level,
    }
    :rate(level) if before.count > 0 and is_at_most(level, before.rate) => Feed {
      ..before,
      rate: level,
    }
    else => before
  }

  var lowered = call
  lowered.of(@stream) = call.of(@stream).after(@cut)
  lowered
}

// A stream that nobody receives stays as it is, so a feed only changes if a person would notice.
fn Feed.after(self, cut: Cut) -> Feed {
  if @count == 0 { return self }
  match cut {
    :detail(level) => Feed { ..self, detail: worse(@detail, level) }
    :rate(level) => Feed { ..self, rate: worse(@rate, level) }
    :keep(most) => Feed { ..self, count: min(@count, most) }
  }
}

fn worse(a: Level, b: Level) -> Level { max(a, b) }
