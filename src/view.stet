// What the screen shows, and what each key does.
import time { Date }
import extra/term_ui as ui
import extra/tui { Style }
import ./context
import ./desk { CaseId, Desk }
import ./verdicts { Choice, Standing, Verdict }
import ./wording

pub type WaitDays = Int where it >= 1

data Notice { text: Text, is_problem: Bool = false }

pub type Screen {
  wait_days: WaitDays,
  selected: Size = 0,
  scroll: Int = 0,  // of the source text, from the flagged line
  scrolled_case: CaseId? = none,
  notice: Notice? = none,
}

pub fn Screen.new(wait_days: WaitDays) -> Screen { Screen { wait_days } }

const problem_style = Style { color: :red, bold: true }

const case_columns = [
  ui.TableColumn { title: "Status", width: :fixed(9) },
  ui.TableColumn { title: "Place", width: :at_most(40) },
  ui.TableColumn { title: "Warning" },
]

// This runs again after every key, so the state changes only inside a handler.
pub fn show(edit screen: Screen, edit desk: Desk, today: Date) {
  show_progress(desk)
  show_cases(edit screen, edit desk, :queued, today)
  if desk.can_undo() and ui.is_pressed(:char('u'), help: "undo") { undo(edit screen, edit desk) }
  if ui.is_pressed(:char('q'), help: "quit") { ui.quit() }

  notice = screen.notice else Notice { text: "" }
  ui.label(
    notice.text,
    style: if notice.is_problem { problem_style } else { Style { color: :green } },
  )
  ui.key_help()
}

fn show_progress(desk: Desk) {
  total = desk.survey.dossiers.sum(dossier => dossier.cases.size)
  judged = total - desk.ids(:queued).size
  ui.row(gap: 1, () => {
    ui.label("{judged} of {total} judged", width: :fit)
    ui.progress_bar(judged, total, style: Style { color: :green })
  })
}

fn show_cases(edit screen: Screen, edit desk: Desk, standing: Standing, today: Date) {
  ids = desk.ids(standing)
  if ids.is_empty() { return show_empty("Nothing is left to judge.") }

  screen.selected = ui.table_list(
    "cases",
    case_columns,
    ids.size,
    screen.selected,
    height: :percent(30),
    (row, column) => { ui.label(case_cell(desk, ids[row], column)) },
  )

  id = ids[screen.selected]
  show_case(edit screen, desk, id)
  if ui.is_pressed(:char('f'), help: "fix") { judge(edit screen, edit desk, id, :fix, today) }
  if ui.is_pressed(:char('e'), help: "excuse") { judge(edit screen, edit desk, id, :excuse, today) }
  if ui.is_pressed(:char('w'), help: "wait {screen.wait_days.with_noun("day", "days")}") {
    if today.plus_days(screen.wait_days) is some(until) {
      judge(edit screen, edit desk, id, :wait(until), today)
    } else {
      screen.notice = Notice { text: "That wait would end after the year 9999.", is_problem: true }
    }
  }
}

fn show_empty(message: Str) {
  ui.spacer()
  ui.label(message, align: :center)
  ui.spacer()
}

fn case_cell(desk: Desk, id: CaseId, column: Size) -> Text {
  listed = desk.case(id)
  match column {
    0 => wording.tag(listed, desk.opened_on)
    1 => "{desk.dossier(id).path}:{listed.warning.line}"
    else => listed.warning.message
  }
}

fn show_case(edit screen: Screen, desk: Desk, id: CaseId) {
  if screen.scrolled_case != id { (screen.scrolled_case, screen.scroll) = (id, 0) }
  dossier = desk.dossier(id)
  shown = desk.case(id)
  ui.panel(shown.warning.position_in(dossier.path), height: :fill, () => {
    // However long these are, they leave room for the code.
    ui.column(height: :at_most(3), () => ui.text(shown.warning.message, style: Style {
      bold: true,
    }))

    ui.column(height: :at_most(3), () => {
      ui.text(wording.explain(shown, dossier.code_of(shown), desk.opened_on), style: Style {
        color: :cyan,
      })
    })

    ui.separator()
    context.show(dossier.lines, shown.warning, edit screen.scroll)
  })
}

fn judge(edit screen: Screen, edit desk: Desk, id: CaseId, choice: Choice, today: Date) {
  desk.judge(id, Verdict { choice, judged_on: today }) catch e {
    screen.notice = Notice { text: "Not saved, so not judged: {e.reason}", is_problem: true }
    return
  }

  screen.notice = Notice { text: "{position(desk, id)} is {wording.describe_choice(choice)}." }
}

fn undo(edit screen: Screen, edit desk: Desk) {
  id = desk.undo() catch e {
    screen.notice = Notice { text: "Not saved, so not undone: {e.reason}", is_problem: true }
    return
  }

  screen.selected = desk.ids(:queued).find(id) else panic("only queued cases are judged")
  screen.notice = Notice { text: "Took back the verdict on {position(desk, id)}." }
}

fn position(desk: Desk, id: CaseId) -> Text {
  desk.case(id).warning.position_in(desk.dossier(id).path)
}
