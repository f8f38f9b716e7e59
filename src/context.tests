fn frame_after(keys: Str, text: Str, warning: Warning) -> Frame {
  lines = text.split('\n').map(line => Text(line))
  var session = ui.Session.new((20, 5)), scroll = 0
  session.send_keys(keys)
  session.render((edit provider) => with ui.View = edit provider {
    show(lines, warning, edit scroll)
  })
}

fn rows(frame: Frame) -> List<Text> {
  frame.text().lines().map(line => Text(line.trim_end())).filter(line => line != "")
}

const ten_lines = "a\nb\nc\nd\n\te = f\ng\nh\ni\nj\nk\n"

test "the flagged line is in the middle" {
  expect rows(frame_after("", ten_lines, Warning { line: 5, message: "" }))
    == ["   3 │ c", "   4 │ d", ">  5 │     e = f", "   6 │ g", "   7 │ h"]
}

test "scrolling stops at the ends of the file" {
  warning = Warning { line: 2, message: "" }
  expect rows(frame_after("]]]]]", ten_lines, warning)) == ["   8 │ i", "   9 │ j", "  10 │ k"]
  expect rows(frame_after("]][[[[", ten_lines, warning)) == ["   1 │ a", ">  2 │ b", "   3 │ c"]
}

test "a long flagged line is wrapped, and its column is highlighted" {
  frame = frame_after("", "  one two three four", Warning { line: 1, column: 17, message: "" })
  expect rows(frame) == ["> 1 │   one two", "      three four"]
  expect ui.highlighted_text(frame) == "f"
}

test "an empty file and a column past the end are shown" {
  expect rows(frame_after("][", "", Warning { line: 1, column: each(0, 1, 9), message: "" }))
    == ["> 1 │"]
}

test "the flagged part of a line that's too long for the screen is shown" {
  frame =
    frame_after("", "a=1; ".repeat(50) + "eval(x)", Warning { line: 1, column: 251, message: "" })
  expect frame.text().contains("eval(x)")
}

test "the flagged character is on the screen, wherever it is in its line" (
  before: u8,
  after: u8,
  word_size: u8,
) {
  filler = ("a".repeat(word_size % 20) + " ").repeat(255)
  line = "{filler[..before]}X{filler[..after]}"
  frame = frame_after("", line, Warning { line: 1, column: Int(before) + 1, message: "" })
  expect ui.highlighted_text(frame) == "X"
}
