// The plan that a new file starts with. Its costs are plausible, and not measured.
import ./connections { Conditions }
import ./costs { Costs, Kbps, PerLevel, StreamCosts }
import ./plan { Caution, Meeting, Plan }
import ./quality { Count, PerStream, Step }

pub const starting_plan = Plan {
  steps,
  costs: prices,
  meetings,
  caution: Caution { margin_percent: 15, wait_seconds: 4 },
  conditions: Conditions { peak_kbps: 5000, seed: 1 },
}

// "Thumbnails to 15 fps" comes too late to do anything, so that there's a wasted step to find.
const steps: List<Step> = [
  Step { stream: :thumbnails, cut: :detail(:medium) },
  Step { stream: :thumbnails, cut: :rate(:low) },
  Step { stream: :screen, cut: :rate(:medium) },
  Step { stream: :speaker, cut: :detail(:medium) },
  Step { stream: :thumbnails, cut: :rate(:medium) },
  Step { stream: :thumbnails, cut: :detail(:low) },
  Step { stream: :thumbnails, cut: :keep(4) },
  Step { stream: :speaker, cut: :rate(:medium) },
  Step { stream: :screen, cut: :detail(:medium) },
  Step { stream: :thumbnails, cut: :keep(0) },
  Step { stream: :speaker, cut: :detail(:low) },
  Step { stream: :screen, cut: :rate(:low) },
  Step { stream: :speaker, cut: :keep(0) },
  Step { stream: :screen, cut: :keep(0) },
  Step { stream: :voices, cut: :rate(:low) },
  Step { stream: :voices, cut: :detail(:low) },
]

const prices: Costs = PerStream {
  voices: stream_costs([40, 38, 36], [22, 21, 20], [12, 11, 10], overhead: [16, 8, 6]),
  speaker: stream_costs([1500, 1000, 650], [600, 400, 260], [200, 130, 90], overhead: [80, 50, 30]),
  thumbnails: stream_costs([300, 200, 130], [150, 100, 65], [60, 40, 25], overhead: [16, 8, 4]),
  screen: stream_costs([1800, 900, 300], [1000, 500, 160], [600, 300, 100], overhead: [60, 30, 10]),
}

const meetings: List<Meeting> = [
  meeting("One-to-one", voices: 1, speaker: 1, thumbnails: 0, screen: 0),
  meeting("Team", voices: 3, speaker: 1, thumbnails: 6, screen: 0),
  meeting("Lecture", voices: 1, speaker: 1, thumbnails: 0, screen: 1),
  meeting("All hands", voices: 3, speaker: 1, thumbnails: 12, screen: 1),
]

// Each array has a row of costs, from the highest rate to the lowest.
fn stream_costs(
  high: [Kbps; 3],
  medium: [Kbps; 3],
  low: [Kbps; 3],
  overhead: [Kbps; 3],
) -> StreamCosts {
  StreamCosts {
    media: PerLevel { high: by_rate(high), medium: by_rate(medium), low: by_rate(low) },
    overhead: by_rate(overhead),
  }
}

fn by_rate(row: [Kbps; 3]) -> PerLevel<Kbps> {
  PerLevel { high: row[0], medium: row[1], low: row[2] }
}

fn meeting(name: Str, voices: Count, speaker: Count, thumbnails: Count, screen: Count) -> Meeting {
  Meeting { name, counts: PerStream { voices, speaker, thumbnails, screen } }
}
