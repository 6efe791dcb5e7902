// Thresholds as a file has them, in either form, and how they're read. The forms differ only in
// `F`, which is what they write for a stream that's received.
import ./costs { Total }
import ./levels { Level }
import ./quality { Count, Feed, PerStream, Stream }
import ./saved { MeetingThresholds, SavedRung }

pub data WrittenThresholds<F> { meeting: Text, rungs: List<WrittenRung<F>> }

// Any whole number and any name can be read here, so that a wrong one can't get the plan refused.
pub data WrittenRung<F> { rung: Int, down_below_kbps: Int, up_at_kbps: Int, receives: PerStream<F> }

// A stream's count as it's written, and its levels. A name that the plan lacks is none.
pub data FoundFeed { count: Int, detail: Level?, rate: Level? }

// The thresholds have a number or a name that no save could have written.
data WrongThreshold {}

// Wrong thresholds are read as an empty list. A save writes an entry for each meeting, and a plan
// always has one, so that list is always out of date.
pub fn read_thresholds<F>(
  written: [WrittenThresholds<F>],
  look_up: fn(Stream, F) -> FoundFeed,
) -> List<MeetingThresholds> {
  written.map(entry => entry.to_thresholds(look_up)) catch WrongThreshold(_) { [] }
}

fn WrittenThresholds.to_thresholds(self, look_up: fn(Stream, F) -> FoundFeed) -> MeetingThresholds {
  claim every meant: MeetingThresholds {
    if @means(look_up, meant) { succeeds and result == meant }
  }

  MeetingThresholds { meeting: @meeting, rungs: @rungs.map(rung => rung.to_rung(look_up)) }
}

fn WrittenRung.to_rung(self, look_up: fn(Stream, F) -> FoundFeed) -> SavedRung {
  claim every meant: SavedRung {
    if @means(look_up, meant) { succeeds and result == meant }
  }

  SavedRung {
    rung: Size.of(@rung) else fail WrongThreshold {},
    down_below_kbps: Total.of(@down_below_kbps) else fail WrongThreshold {},
    up_at_kbps: @up_at_kbps,
    receives: @receives.map((stream, feed) => look_up(stream, feed).to_feed()),
  }
}

fn FoundFeed.to_feed(self) -> Feed {
  Feed {
    count: Count.of(@count) else fail WrongThreshold {},
    detail: @detail else fail WrongThreshold {},
    rate: @rate else fail WrongThreshold {},
  }
}

spec fn WrittenThresholds.means(
  self,
  look_up: fn(Stream, F) -> FoundFeed,
  meant: MeetingThresholds,
) -> Bool {
  @meeting == meant.meeting
    and @rungs.size == meant.rungs.size
    and every at, rung in @rungs { rung.means(look_up, meant.rungs[at]) }
}

spec fn WrittenRung.means(self, look_up: fn(Stream, F) -> FoundFeed, meant: SavedRung) -> Bool {
  @rung == meant.rung
    and @down_below_kbps == meant.down_below_kbps
    and @up_at_kbps == meant.up_at_kbps
    and every stream: Stream {
      feed = meant.receives.of(stream)
      look_up(stream, @receives.of(stream))
        == FoundFeed { count: feed.count, detail: feed.detail, rate: feed.rate }
    }
}
