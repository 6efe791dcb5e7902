// The plan that a new file starts with. Its costs are plausible, and not measured.
import ./connections { Conditions }
import ./costs { Costs, StreamCosts }
import ./levels { Level, LevelNames }
import ./plan { Caution, Meeting, Plan }
import ./quality { Count, PerStream, Step, Stream }

pub const starting_plan = Plan {
  steps,
  costs: prices,
  meetings,
  caution: Caution { margin_percent: 15, wait_seconds: 4, settle_seconds: 0 },
  conditions: Conditions { peak_kbps: 5000, seed: 1 },
}

// "Thumbnails to 15 fps" comes too late to do anything, so that there's a wasted step to find.
const steps: List<Step> = [
  to_detail(:thumbnails, "180p"),
  to_rate(:thumbnails, "7 fps"),
  to_rate(:screen, "5 fps"),
  to_detail(:speaker, "360p"),
  to_rate(:thumbnails, "15 fps"),
  to_detail(:thumbnails, "90p"),
  Step { stream: :thumbnails, cut: :keep(4) },
  to_rate(:speaker, "15 fps"),
  to_detail(:screen, "720p"),
  Step { stream: :thumbnails, cut: :keep(0) },
  to_detail(:speaker, "180p"),
  to_rate(:screen, "1 fps"),
  Step { stream: :speaker, cut: :keep(0) },
  Step { stream: :screen, cut: :keep(0) },
  to_rate(:voices, "60 ms"),
  to_detail(:voices, "muffled"),
]

// The rate of a voice is named by how much sound each packet holds.
const prices: Costs = PerStream {
  voices: StreamCosts {
    details: ["rich", "clear", "muffled"],
    rates: ["20 ms", "40 ms", "60 ms"],
    media: [[40, 38, 36], [22, 21, 20], [12, 11, 10]],
    overhead: [16, 8, 6],
  },
  speaker: StreamCosts {
    details: ["720p", "360p", "180p"],
    rates: ["30 fps", "15 fps", "7 fps"],
    media: [[1500, 1000, 650], [600, 400, 260], [200, 130, 90]],
    overhead: [80, 50, 30],
  },
  thumbnails: StreamCosts {
    details: ["270p", "180p", "90p"],
    rates: ["30 fps", "15 fps", "7 fps"],
    media: [[300, 200, 130], [150, 100, 65], [60, 40, 25]],
    overhead: [16, 8, 4],
  },
  screen: StreamCosts {
    details: ["1080p", "720p", "540p"],
    rates: ["15 fps", "5 fps", "1 fps"],
    media: [[1800, 900, 300], [1000, 500, 160], [600, 300, 100]],
    overhead: [60, 30, 10],
  },
}

const meetings: List<Meeting> = [
  meeting("One-to-one", voices: 1, speaker: 1, thumbnails: 0, screen: 0),
  meeting("Team", voices: 3, speaker: 1, thumbnails: 6, screen: 0),
  meeting("Lecture", voices: 1, speaker: 1, thumbnails: 0, screen: 1),
  meeting("All hands", voices: 3, speaker: 1, thumbnails: 12, screen: 1),
]

fn to_detail(stream: Stream, name: Str) -> Step {
  Step { stream, cut: :detail(level_in(prices.of(stream).details, name)) }
}

fn to_rate(stream: Stream, name: Str) -> Step {
  Step { stream, cut: :rate(level_in(prices.of(stream).rates, name)) }
}

fn level_in(names: LevelNames, name: Str) -> Level {
  Level(names.find(name) else panic("the sample has no {name}"))
}

fn meeting(name: Str, voices: Count, speaker: Count, thumbnails: Count, screen: Count) -> Meeting {
  Meeting { name, counts: PerStream { voices, speaker, thumbnails, screen } }
}
