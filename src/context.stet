// Shows a warning's line among its neighbors.
import extra/term_ui as ui
import extra/tui { Frame, Run, Style }
import ./warnings { Warning }

const gutter_style = Style { dim: true }
const flagged_style = Style { color: :yellow, bold: true }
const scroll_step = 3
const ellipsis = "..."  // in ASCII, since `marked` only counts columns in that

// Fills its room with lines. The one in the middle is `scroll` lines below the flagged one, and is
// wrapped.
pub fn show(lines: [Text], warning: Warning, edit scroll: Int) {
  flagged = warning.line - 1

  // The empty line after the last line break is only worth showing if it's flagged.
  last = if lines.last() == "" { max(lines.size - 2, flagged) } else { lines.size - 1 }
  if ui.is_pressed(:char('[')) { scroll = max(scroll - scroll_step, -flagged) }
  if ui.is_pressed(:char(']')) { scroll = min(scroll + scroll_step, last - flagged) }

  middle = flagged + scroll
  shown = lines[..last + 1]
  ui.with_size((columns, rows) => {
    ui.canvas((edit frame) => draw_lines(edit frame, shown, middle - frame.rows, flagged))
    ui.row(() => {
      style = style_of(middle, flagged)
      margin = gutter(shown, middle, flagged)
      ui.label(margin, style: style else gutter_style, width: :fit)
      room = (columns - margin.char_count()) * rows
      (text, column) =
        fitted(shown[middle], if middle == flagged { warning.column } else { none }, room)
      ui.styled_text(marked(text, column, style else Style {}), width: :fill)
    })

    ui.canvas((edit frame) => draw_lines(edit frame, shown, middle + 1, flagged))
  })
}

// Drops the start of a line if its column might not fit in `room` cells, and says where that column
// is then. Wrapping at words can waste half of the cells.
fn fitted(line: Str, column: Size?, room: Int) -> (Text, Size?) {
  lead = max(room / 3, 1)
  if column is some(end) and max(room / 2, lead) < end <= line.size {
    dropped = line.first_bytes(end - lead).size
    return (ellipsis + line[dropped..], ellipsis.size + end - dropped)
  }

  (line, column)
}

fn draw_lines(edit frame: Frame, lines: [Text], first: Int, flagged: Int) {
  for row in 0..frame.rows {
    at = first + row
    line = lines.get(at) else continue
    margin = gutter(lines, at, flagged)
    style = style_of(at, flagged)
    frame.put(0, row, margin, style else gutter_style)
    frame.put(margin.char_count(), row, without_tabs(line), style else Style {})
  }
}

fn style_of(at: Int, flagged: Int) -> Style? {
  if at == flagged { flagged_style } else { none }
}

fn gutter(lines: [Text], at: Int, flagged: Int) -> Text {
  mark = if at == flagged { ">" } else { " " }
  number = "{at + 1}".pad_start("{lines.size}".size)
  "{mark} {number} │ "
}

// Highlights the character in `column`. Checkers count tabs and wide characters in different ways,
// so nothing is highlighted after one of those.
fn marked(line: Str, column: Size?, style: Style) -> List<Run> {
  if column is some(end)
      and 1 <= end <= line.size
      and line.bytes[..end].all(byte => byte is ' '..='~') {
    return [
      Run { text: line[..end - 1], style },
      Run { text: line[end - 1..end], style: Style { ..style, reverse: true } },
      Run { text: without_tabs(line[end..]), style },
    ]
  }

  [Run { text: without_tabs(line), style }]
}

fn without_tabs(text: Str) -> Text { text.replace("\t", "    ") }
