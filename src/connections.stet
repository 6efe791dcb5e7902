// Made-up connections. Their speeds don't depend on the ladder or the meeting, so two ladders can
// be compared on the same ones.
import random
import ./costs { Kbps }

pub const seconds = 300

pub table Connection | title: Str {
  home               | "Home Wi-Fi"
  cafe               | "Crowded café"
  shared_line        | "Shared line"
  walk               | "Walking out of range"
  train              | "Train with tunnels"
}

// No connection is ever faster than `peak_kbps`. The same seed always gives the same speeds.
pub data Conditions { peak_kbps: Kbps, seed: u32 }

// A share of the peak speed, in thousandths.
const peak = 1000

// Returns the speed in each second, in kbit/s.
pub fn Connection.speeds(self, conditions: Conditions) -> List<Int> {
  var rng = random.new(u64(conditions.seed) * u64(Connection.all.size) + u64(Int(self)))
  trend = match self {
    :home => wander(edit rng, low: 600, high: 850, stride: 15)
    :cafe => wander(edit rng, low: 50, high: 550, stride: 45)
    :shared_line => alternate(edit rng, usual: 850, dip: 250, longest_dip: 25)
    :walk => List.filled_by(seconds, second => 850 * (2 * second - seconds).abs() / seconds)
    :train => {
      open_air = wander(edit rng, low: 150, high: 800, stride: 70)
      tunnels = alternate(edit rng, usual: 1, dip: 0, longest_dip: 10)
      List.filled_by(seconds, second => open_air[second] * tunnels[second])
    }
  }

  // Each second is up to 15% off its trend, which is why no trend goes above 850.
  var speeds = List<Int>()
  for share in trend {
    speeds.push(share * conditions.peak_kbps * between(edit rng, 850, 1150) / (peak * 1000))
  }

  speeds
}

fn wander(edit rng: random.Rng, low: Int, high: Int, stride: Int) -> List<Int> {
  var trend = List<Int>(), share = (low + high) / 2
  for _ in 0..seconds {
    share = (share + between(edit rng, -stride, stride)).clamp(low, high)
    trend.push(share)
  }

  trend
}

fn alternate(edit rng: random.Rng, usual: Int, dip: Int, longest_dip: Int) -> List<Int> {
  var trend = List<Int>()
  while trend.size < seconds {
    trend.grow_by(between(edit rng, 15, 45), usual)
    trend.grow_by(between(edit rng, 3, longest_dip), dip)
  }

  trend.truncate(seconds)
  trend
}

fn between(edit rng: random.Rng, low: Int, high: Int) -> Int { low + rng.below(high - low + 1) }
