// The lines of the Costs page's table, and which of its costs is marked.
import ./costs { Costs }
import ./level_edits { Place }
import ./levels { Level }
import ./quality { Stream }

// A stream has a line for each level of detail, and then one with none, for its overhead.
pub data Line { stream: Stream, detail: Level? }

pub fn lines_of(costs: Costs) -> List<Line> {
  var lines = List<Line>()
  for stream in Stream.all {
    for detail in 0..costs.of(stream).details.size {
      lines.push(Line { stream, detail: Level(detail) })
    }

    lines.push(Line { stream, detail: none })
  }

  lines
}

// `row` is a place in `lines_of`, and `column` is one of that line's rates.
pub data CostMark { row: Size = 0, column: Size = 0 }

// Streams differ in how many rates they have, and an undo can take a level away.
pub fn CostMark.within(self, costs: Costs) -> CostMark {
  lines = lines_of(costs)
  row = min(@row, lines.size - 1)
  CostMark { row, column: min(@column, costs.of(lines[row].stream).rates.size - 1) }
}

// Marks another detail or rate of the marked stream.
pub fn CostMark.move_to(edit self, costs: Costs, place: Place) {
  match place.side {
    :detail => {
      @row = lines_of(costs).find(Line { stream: place.stream, detail: place.level })
        else panic("each detail has a line")
    }
    :rate => @column = place.level
  }
}
