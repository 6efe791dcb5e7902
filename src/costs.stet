// What each stream costs at each quality, and what a whole call adds up to.
import ./levels { LevelNames, Side }
import ./quality { Call, Cut, Feed, PerStream, Stream }

// A number of kbit/s that the engineer enters.
pub type Kbps = u32

// A number of kbit/s that a call needs. Whatever is entered, it's within this range.
pub type Total = Int where 0 <= it <= max_total
pub const max_total = 1 << 51

// A stream's levels, and the cost of one copy at each. `media` is by detail and then by rate.
// `overhead` is by rate alone, since headers are paid for by the packet.
pub data StreamCosts {
  details: LevelNames,
  rates: LevelNames,
  media: List<List<Kbps>>,
  overhead: List<Kbps>,
}
  where media.size == details.size
    and overhead.size == rates.size
    and every row in media { row.size == rates.size }

pub type Costs = PerStream<StreamCosts>

pub fn StreamCosts.names(self, side: Side) -> read LevelNames {
  match side {
    :detail => @details
    :rate => @rates
  }
}

pub fn StreamCosts.has_level_for(self, cut: Cut) -> Bool {
  match cut {
    :detail(level) => level < @details.size
    :rate(level) => level < @rates.size
    :keep(_) => true
  }
}

pub fn StreamCosts.media_of(self, feed: Feed) -> Kbps { @media[feed.detail][feed.rate] }

pub fn StreamCosts.overhead_of(self, feed: Feed) -> Kbps { @overhead[feed.rate] }

pub fn StreamCosts.subtotal(self, feed: Feed) -> Int {
  Int(feed.count) * (Int(@media_of(feed)) + @overhead_of(feed))
}

pub fn total(costs: Costs, call: Call) -> Total {
  proved require is_listed(costs, call)

  claim result == exact_total(costs, call)

  Stream.all.sum(stream => costs.of(stream).subtotal(call.of(stream)))
}

// Each of the call's levels is in its list.
pub spec fn is_listed(costs: Costs, call: Call) -> Bool {
  feed_is_listed(costs.voices, call.voices)
    and feed_is_listed(costs.speaker, call.speaker)
    and feed_is_listed(costs.thumbnails, call.thumbnails)
    and feed_is_listed(costs.screen, call.screen)
}

spec fn feed_is_listed(costs: StreamCosts, feed: Feed) -> Bool {
  feed.detail < costs.details.size and feed.rate < costs.rates.size
}

// Every stream and its overhead, once each. This shares no lookups with the code that it checks.
pub spec fn exact_total(costs: Costs, call: Call) -> Int {
  exact_cost(costs.voices, call.voices)
    + exact_cost(costs.speaker, call.speaker)
    + exact_cost(costs.thumbnails, call.thumbnails)
    + exact_cost(costs.screen, call.screen)
}

// A spec needs a value for a level that isn't listed, but `total` is never given one.
spec fn exact_cost(costs: StreamCosts, feed: Feed) -> Int {
  if not feed_is_listed(costs, feed) { return 0 }
  feed.count * (Int(costs.media[feed.detail][feed.rate]) + costs.overhead[feed.rate])
}
