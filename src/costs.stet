// What each stream costs at each quality, and what a whole call adds up to.
import ./quality { Call, Feed, Level, PerStream, Stream }

// A number of kbit/s that the engineer enters.
pub type Kbps = u32

// A number of kbit/s that a call needs. Whatever is entered, it's within this range.
pub type Total = Int where 0 <= it <= max_total
pub const max_total = 1 << 51

pub data PerLevel<T> { high: T, medium: T, low: T }

pub fn PerLevel.at(self, level: Level) -> edit T {
  match level {
    :high => @high
    :medium => @medium
    :low => @low
  }
}

// The cost of one copy of a stream. `media` is by detail and then by rate. `overhead` is by rate
// alone, since headers are paid for by the packet.
pub data StreamCosts { media: PerLevel<PerLevel<Kbps>>, overhead: PerLevel<Kbps> }

pub type Costs = PerStream<StreamCosts>

pub fn StreamCosts.media_of(self, feed: Feed) -> Kbps { @media.at(feed.detail).at(feed.rate) }

pub fn StreamCosts.overhead_of(self, feed: Feed) -> Kbps { @overhead.at(feed.rate) }

pub fn StreamCosts.subtotal(self, feed: Feed) -> Int {
  Int(feed.count) * (Int(@media_of(feed)) + @overhead_of(feed))
}

pub fn total(costs: Costs, call: Call) -> Total {
  claim result == exact_total(costs, call)

  // Nothing that's dropped is paid for, not even its overhead.
  claim if every stream: Stream { call.of(stream).count == 0 } { result == 0 }

  Stream.all.sum(stream => costs.of(stream).subtotal(call.of(stream)))
}

// Every stream and its overhead, once each. This shares no lookups with the code that it checks.
pub spec fn exact_total(costs: Costs, call: Call) -> Int {
  exact_cost(costs.voices, call.voices)
    + exact_cost(costs.speaker, call.speaker)
    + exact_cost(costs.thumbnails, call.thumbnails)
    + exact_cost(costs.screen, call.screen)
}

spec fn exact_cost(costs: StreamCosts, feed: Feed) -> Int {
  by_rate = match feed.detail {
    :high => costs.media.high
    :medium => costs.media.medium
    :low => costs.media.low
  }

  feed.count * match feed.rate {
    :high => Int(by_rate.high) + costs.overhead.high
    :medium => Int(by_rate.medium) + costs.overhead.medium
    :low => Int(by_rate.low) + costs.overhead.low
  }
}
