import ./fixtures { rungs_costing }
import ./plan { Caution }

const two_rungs = rungs_costing([400, 100])

const replayed =
  Replay(two_rungs, Caution { margin_percent: 0, wait_seconds: 1 }, [400, 200, 400, 400, 0, 100])

fn drawn(columns: Int, now: Size) -> List<Text> {
  var frame = Frame.new((columns, 4))
  draw(edit frame, replayed, now)
  frame.text().lines().map(line => copy line.trim_end())
}

test "each second shows what's used, and each change is marked" {
  expect drawn(40, 4) == [
    "█ used     █ ░█│",
    "░ unused   █▄▄█│▄",
    "plain      ·▼▲·×▲",
    "thresholds ·▼·▲×▲",
  ]
}

test "a narrow chart follows the current second" {
  expect drawn(14, 0)[2] == "plain      ·▼▲" and drawn(14, 5)[2] == "plain      ·×▲"
}
