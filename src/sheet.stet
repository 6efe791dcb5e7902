// A table with a selected row, whose columns are as wide as what they hold.
import extra/term_ui as ui
import extra/tui { Run, Style, display_width }

pub const muted = Style { dim: true }
pub const warning = Style { color: :yellow }
pub const alarm = Style { color: :red, bold: true }

pub data Heading { title: Text, align: ui.Align = :right }

// A sheet that's too wide keeps its first `pinned` columns, and scrolls the rest to show `focus`.
pub data Scrolling { pinned: Size = 1, focus: Size = 0 }

// Each row has a cell for each heading. `summary` has lines to add if a column is left out. Returns
// the row that's selected now, which is the last if `selected` is past the end.
pub fn show(
  headings: [Heading],
  rows: [List<Run>],
  selected: Size,
  scrolling: Scrolling = Scrolling {},
  height: ui.Length = :fill,
  summary: [Text] = [],
) -> Size {
  widths = column_widths(headings, rows)
  var now_selected = selected
  ui.with_size(height: height, (room, _) => {
    // The list's scroll bar takes a column.
    shown = columns_that_fit(widths, room - 1, scrolling)
    columns = shown.map(at => ui.TableColumn {
      title: headings[at].title,
      width: :fixed(widths[at]),
      align: headings[at].align,
    })

    now_selected = ui.table_list("sheet", columns, rows.size, selected, (row, column) => {
      cell = rows[row][shown[column]]
      ui.label(cell.text, style: cell.style, align: columns[column].align)
    })

    if shown.size < headings.size {
      hidden = (headings.size - shown.size).with_noun("more column", "more columns")
      ui.label("No room for {hidden}", style: muted, align: :right)
      for line in summary { ui.label(line) }
    }
  })

  now_selected
}

// The same table with no selection, which leaves the arrow keys to the page.
pub fn show_plain(headings: [Heading], rows: [List<Run>]) {
  widths = column_widths(headings, rows)
  titles = headings.map(heading => Run { text: heading.title, style: Style { bold: true } })
  for row in [titles] + rows {
    ui.row(gap: 1, () => {
      for at, cell in row {
        ui.label(cell.text, style: cell.style, align: headings[at].align, width: :fixed(widths[at]))
      }
    })
  }
}

fn column_widths(headings: [Heading], rows: [List<Run>]) -> List<Size> {
  var widths = headings.map(heading => display_width(heading.title))
  for row in rows {
    for at, cell in row { widths[at] = max(widths[at], display_width(cell.text)) }
  }

  widths
}

// Leaves out whole columns, since part of a number would read as a different number.
fn columns_that_fit(widths: [Size], room: Int, scrolling: Scrolling) -> List<Size> {
  left = room - widths[..scrolling.pinned].sum(width => width + 1)
  var first = max(scrolling.focus, scrolling.pinned), used = widths[first], end = first + 1
  while first > scrolling.pinned and used + 1 + widths[first - 1] <= left {
    first -= 1
    used += 1 + widths[first]
  }

  while end < widths.size and used + 1 + widths[end] <= left {
    used += 1 + widths[end]
    end += 1
  }

  var shown = List<Size>()
  for at in 0..end {
    if at < scrolling.pinned or at >= first { shown.push(at) }
  }

  shown
}

expect columns_that_fit([4, 5, 5, 5], 22, Scrolling {}) == [0, 1, 2, 3]
expect columns_that_fit([4, 5, 5, 5], 21, Scrolling {}) == [0, 1, 2]
expect columns_that_fit([4, 5, 5, 5], 21, Scrolling { focus: 3 }) == [0, 2, 3]
expect columns_that_fit([4, 5, 5, 5], 0, Scrolling { focus: 2 }) == [0, 2]
