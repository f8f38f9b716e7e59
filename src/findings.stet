// The tabs that are only for reading: what has disappeared, and what couldn't be asked about.
import extra/term_ui as ui
import extra/tui { Style }
import ./dossier { Gone }
import ./survey { Survey }
import ./wording

const gone_columns = [
  ui.TableColumn { title: "Was", width: :fit },
  ui.TableColumn { title: "Place", width: :at_most(40) },
  ui.TableColumn { title: "Warning" },
]

// `rows` has the positions of those to list.
pub fn show_gone(all: [Gone], rows: [Size], edit selected: Size) {
  require not rows.is_empty()

  selected = ui.table_list("gone", gone_columns, rows.size, selected, (row, column) => {
    gone = all[rows[row]]
    ui.label(match column {
      0 => wording.describe_past(gone.former)
      1 => "{gone.path}:{gone.former.warning.line}"
      else => gone.former.warning.message
    })
  })

  Gone { path, former, code } = all[rows[selected]]
  show_detail(
    former.warning.position_in(path),
    former.warning.description(),
    if former.warning.is_whole_file {
      "It was about the whole file."
    } else {
      "Old line: {code.trim()}"
    },
  )
}

pub fn show_skipped(survey: Survey, edit selected: Size) {
  count = survey.skipped.size + survey.other_lines.size
  selected = ui.list("skipped", count, selected, row => ui.label(skipped_at(survey, row).text))
  skipped = skipped_at(survey, selected)
  show_detail("Skipped", skipped.text, "Why: {skipped.reason}")
}

data SkippedLine { text: Text, reason: Text }

fn skipped_at(survey: Survey, row: Size) -> SkippedLine {
  if survey.skipped.get(row) is some(skipped) {
    return SkippedLine { text: skipped.warning.listed_as(skipped.path), reason: skipped.reason }
  }

  SkippedLine {
    text: survey.other_lines[row - survey.skipped.size],
    reason: "it isn't a warning of the form FILE:LINE: MESSAGE",
  }
}

fn show_detail(title: Str, heading: Str, detail: Str) {
  ui.panel(title, height: :fixed(8), () => {
    ui.column(height: :at_most(3), () => ui.text(heading, style: Style { bold: true }))
    ui.text(detail, style: Style { color: :cyan })
  })
}
