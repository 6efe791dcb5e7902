// A chart of a replay, with a column for each second: the capacity that the call uses, the capacity
// that it doesn't, and a mark at each change of rung.
import extra/tui { Frame, Style }
import ./replay { Course, Replay }
import ./sheet

const label_width = 11
const eighths = [" ", "▁", "▂", "▃", "▄", "▅", "▆", "▇", "█"]

// Draws the seconds around `now`. The top of the chart is the replay's fastest speed.
pub fn draw(edit frame: Frame, replayed: Replay, now: Size) {
  height = frame.rows - 2
  width = min(frame.columns - label_width, replayed.speeds.size)
  if height < 1 or width < 1 { return }

  top = max(replayed.speeds.max() else panic("there's a speed for each column"), 1)
  frame.put(0, 0, "█ used", Style { color: :green })
  frame.put(0, 1, "░ unused", sheet.muted)
  frame.put(0, height, "plain", Style {})
  frame.put(0, height + 1, "thresholds", Style {})

  first = (now - width / 2).clamp(0, replayed.speeds.size - width)
  for second in first..first + width {
    column = label_width + second - first
    used = if replayed.cautious[second] is some(rung) { replayed.rungs[rung].total } else { 0 }
    if second == now {
      for row in 0..height { frame.put(column, row, "│", Style { color: :cyan }) }
    }

    draw_bar(
      edit frame,
      column,
      height,
      used: used * height * 8 / top,
      speed: replayed.speeds[second] * height * 8 / top,
      color: if second == now { :cyan } else { :green },
    )
    draw_mark(edit frame, column, height, replayed.plain, second)
    draw_mark(edit frame, column, height + 1, replayed.cautious, second)
  }
}

// `used` and `speed` are in eighths of a row.
fn draw_bar(edit frame: Frame, column: Int, height: Int, used: Int, speed: Int, color: tui.Color) {
  for level in 0..height {
    row = height - 1 - level
    if used > level * 8 {
      frame.put(column, row, eighths[min(used - level * 8, 8)], Style { color })
    } else if speed >= level * 8 + 4 {
      frame.put(column, row, "░", sheet.muted)
    }
  }
}

fn draw_mark(edit frame: Frame, column: Int, row: Int, course: Course, second: Size) {
  before = course[max(second - 1, 0)]
  match (before, course[second]) {
    (_, none) => frame.put(column, row, "×", sheet.alarm)
    (some(was), some(rung)) if rung == was => frame.put(column, row, "·", sheet.muted)
    (some(was), some(rung)) if rung > was => frame.put(column, row, "▼", sheet.warning)
    else => frame.put(column, row, "▲", Style { color: :green })
  }
}
