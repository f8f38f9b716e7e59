// What the screen shows, and what each key does.
import time { Date }
import extra/term_ui as ui
import extra/tui { Style }
import ./context
import ./desk { Batch, CaseId, Desk, is_in_order }
import ./filters { Filter }
import ./findings
import ./report
import ./verdicts { Choice, Standing, Verdict }
import ./wording

pub type WaitDays = Int where it >= 1

table Tab | title: Str | when_empty: Str                                  | standing: Standing? {
  queue   | "Queue"    | "Nothing is left to judge."                      | :queued
  to_fix  | "To fix"   | "No warning is marked to fix."                   | :to_fix
  excused | "Excused"  | "No warning is excused."                         | :excused
  waiting | "Waiting"  | "No warning is waiting."                         | :waiting
  gone    | "Gone"     | "No warning has disappeared since the last run." | none
  skipped | "Skipped"  | "Every line of the list was used."               | none
}

data Notice { text: Text, is_problem: Bool = false }

fn problem(take text: Text) -> Notice { Notice { text, is_problem: true } }

table Action | key: Char | set_key: Char | verb: Str {
  fix        | 'f'       | 'F'           | "Fix"
  excuse     | 'e'       | 'E'           | "Excuse"
  wait       | 'w'       | 'W'           | "Wait on"
}

// Returns none for a wait that would end after the last date.
fn Action.choice(self, today: Date, wait_days: WaitDays) -> Choice? {
  match self {
    :fix => :fix
    :excuse => :excuse
    :wait => :wait(try today.plus_days(wait_days))
  }
}

// What the keys are for. `draft` is a filter that hasn't been applied.
type Mode = browsing | filtering(draft: Text) | asking(Action, Batch)

pub type Screen {
  wait_days: WaitDays,
  filter: Filter,
  mode: Mode = :browsing,
  tab: Tab = :queue,
  selected: List<Size> = List.filled(Tab.all.size, 0),  // the row in each tab
  scroll: Int = 0,                                      // of the source text, from the flagged line
  scrolled_case: CaseId? = none,
  notice: Notice? = none,
}

pub fn Screen.new(wait_days: WaitDays, take filter: Filter = Filter("")) -> Screen {
  Screen { wait_days, filter }
}

fn Screen.apply_filter(edit self, text: Str) {
  @filter = Filter(text)
  @selected = List.filled(Tab.all.size, 0)
}

fn Screen.row(self) -> edit Size { @selected[Int(@tab)] }

const message_style = Style { bold: true }
const explanation_style = Style { color: :cyan }
const filter_style = Style { color: :magenta }
const question_style = Style { color: :yellow, bold: true }
const problem_style = Style { color: :red, bold: true }

const case_columns = [
  ui.TableColumn { title: "Status", width: :fixed(9) },
  ui.TableColumn { title: "Place", width: :at_most(40) },
  ui.TableColumn { title: "Warning" },
]

// This runs again after every key, so the state changes only inside a handler.
pub fn show(edit screen: Screen, edit desk: Desk, today: Date) {
  // A key only judges the case that has just been shown, or the set that was asked about.
  claim before Desk.judge(ids: judged) {
    (last show_case(id: shown) returned _ and judged == [shown])
      or ((old screen).mode is :asking(_, batch) and judged == batch.ids)
  }

  // For as long as a question is open, its set is that of the tab and the filter on the screen.
  claim if (old screen).asks_about_its_rows(old desk) { screen.asks_about_its_rows(desk) }

  // Nothing else that's done on the screen, such as filtering, changes the desk.
  claim if Desk.judge never called and Desk.undo never called { identical(desk, old desk) }

  if screen.mode is :asking(action, batch) {
    if read_answer() is some(is_yes) {
      if is_yes { judge(edit screen, edit desk, batch.ids, action, today) }
      screen.mode = :browsing
    }
  }

  show_progress(desk)
  for caution in report.cautions(desk.survey) { ui.label(caution, style: Style { color: :yellow }) }
  show_tabs(edit screen, desk)
  show_filter(edit screen)
  ui.column(height: :fill, () => show_tab(edit screen, edit desk, today))
  if screen.mode is :browsing {
    if desk.can_undo() and ui.is_pressed(:char('u')) { undo(edit screen, edit desk) }
    if ui.is_pressed(:char('/')) { screen.mode = :filtering(screen.filter.text) }
    if ui.is_pressed(:char('q')) { ui.quit() }
  }

  show_notice(screen)
  for keys in key_help(screen, desk) { ui.label(keys, style: Style { dim: true }) }
}

spec fn Screen.asks_about_its_rows(self, desk: Desk) -> Bool {
  if @mode is :asking(_, batch) {
    @tab.standing is some(standing) and batch == desk.batch(standing, @filter)
  }
}

// Takes every key but Ctrl-C, and says whether it was `y`.
fn read_answer() -> Bool? {
  var answer: Bool? = none
  ui.intercept_keys(event => {
    if event is :key(:char('c'), :ctrl) { return false }
    answer = event is :key(:char('y'), :plain)
    true
  })

  answer
}

fn show_notice(screen: Screen) {
  if screen.mode is :asking(action, batch) {
    return ui.text(question(action, batch), style: question_style)
  }

  notice = screen.notice else Notice { text: "" }
  ui.label(
    notice.text,
    style: if notice.is_problem { problem_style } else { Style { color: :green } },
  )
}

fn question(action: Action, batch: Batch) -> Text {
  (warnings, files) = (batch.ids.size.with_noun("warning"), batch.file_count().with_noun("file"))
  aside = if batch.left_out > 0 { "  ({describe_left_out(batch)})" } else { "" }
  "{action.verb} {warnings} in {files}? y/n{aside}"
}

fn describe_left_out(batch: Batch) -> Text {
  "{batch.left_out.with_commas()} left out as altered or ambiguous"
}

fn show_progress(desk: Desk) {
  total = desk.survey.dossiers.sum(dossier => dossier.cases.size)
  judged = total - desk.ids(:queued).size
  ui.row(gap: 1, () => {
    ui.label("{judged} of {total} judged", width: :fit)
    ui.progress_bar(judged, total, style: Style { color: :green })
  })
}

fn show_tabs(edit screen: Screen, desk: Desk) {
  titles = Tab.all.map(tab => "{tab.title} {row_count(desk, tab, screen.filter)}")
  var chosen = Size(Int(screen.tab))
  ui.tabs("tabs", titles.map(title => title[..]), edit chosen, takes_focus: false)
  if screen.mode is not :asking(_, _) { screen.tab = Tab.all[chosen] }
}

fn show_filter(edit screen: Screen) {
  if edit screen.mode is :filtering(draft) {
    var is_entered = false
    ui.row(gap: 1, () => {
      ui.label("Filter:", style: filter_style, width: :fit)
      is_entered = ui.text_input("filter", edit draft)
    })

    // In every pass, so that neither Tab nor a click can take the keys away from it.
    ui.focus("filter")
    if is_entered { screen.apply_filter(draft) }
    if is_entered or ui.is_pressed(:escape) { screen.mode = :browsing }
  } else if not screen.filter.is_empty() {
    ui.label("Filter: {screen.filter.text}", style: filter_style)
  }
}

fn row_count(desk: Desk, tab: Tab, filter: Filter) -> Size {
  if tab.standing is some(standing) { return desk.rows(standing, filter).size }
  if tab is :gone {
    desk.gone_rows(filter).size
  } else {
    desk.survey.skipped.size + desk.survey.other_lines.size
  }
}

fn show_tab(edit screen: Screen, edit desk: Desk, today: Date) {
  if row_count(desk, screen.tab, screen.filter) == 0 {
    show_empty(match row_count(desk, screen.tab, Filter("")) {
      0 => screen.tab.when_empty
      hidden => "The filter hides {hidden.with_noun("warning")}."
    })
  } else if screen.tab.standing is some(standing) {
    show_cases(edit screen, edit desk, standing, today)
  } else if screen.tab is :gone {
    findings.show_gone(desk.survey.gone, desk.gone_rows(screen.filter), edit screen.row())
  } else {
    findings.show_skipped(desk.survey, edit screen.row())
  }
}

// Returns two lines. The widgets' own keys belong here too, so `ui.key_help` won't do.
fn key_help(screen: Screen, desk: Desk) -> List<Text> {
  if screen.mode is :filtering(_) {
    return ["WORD in the message  in:PATH a file or a folder  !WORD not", "Enter apply  Esc cancel"]
  }

  if screen.mode is :asking(_, _) { return ["", "y accept  any other key cancels"] }

  var row_keys = ""
  if screen.tab.standing is not none and row_count(desk, screen.tab, screen.filter) > 0 {
    wait = screen.wait_days.with_noun("day")
    row_keys = "f fix  e excuse  w wait {wait}  F E W every row  [] scroll"
  }

  undo_key = if desk.can_undo() { "u undo  " } else { "" }
  [row_keys, "{undo_key}/ filter  ↑↓ pick  ←→ tab  q quit"]
}

fn show_cases(edit screen: Screen, edit desk: Desk, standing: Standing, today: Date) {
  ids = desk.rows(standing, screen.filter)
  screen.row() = ui.table_list(
    "cases",
    case_columns,
    ids.size,
    screen.row(),
    height: :percent(30),
    (row, column) => { ui.label(case_cell(desk, ids[row], column)) },
  )

  id = ids[screen.row()]
  show_case(edit screen, desk, id)
  for action in Action.all {
    if screen.mode is not :browsing { return }
    if ui.is_pressed(:char(action.key)) { judge(edit screen, edit desk, [id], action, today) }
    if ui.is_pressed(:char(action.set_key)) {
      ask(edit screen, action, desk.batch(standing, screen.filter))
    }
  }
}

fn ask(edit screen: Screen, action: Action, take batch: Batch) {
  if batch.ids.is_empty() {
    screen.notice = problem("Nothing to judge as a set: {describe_left_out(batch)}.")
  } else {
    screen.mode = :asking(action, batch)
    screen.notice = none
  }
}

fn show_empty(message: Str) {
  ui.spacer()
  ui.label(message, align: :center)
  ui.spacer()
}

fn case_cell(desk: Desk, id: CaseId, column: Size) -> Text {
  listed = desk.case(id)
  match column {
    0 => wording.tag(listed, desk.opened_on)
    1 => "{desk.dossier(id).path}:{listed.warning.line}"
    else => listed.warning.message
  }
}

fn show_case(edit screen: Screen, desk: Desk, id: CaseId) {
  // The code is that of this case's file, at its warning.
  claim before context.show(lines, warning, _) {
    lines == desk.dossier(id).lines and warning == desk.case(id).warning
  }

  // And the title is that warning's position in that file.
  claim before ui.panel(title) { title == position(desk, id) }

  if screen.scrolled_case != id { (screen.scrolled_case, screen.scroll) = (id, 0) }
  dossier = desk.dossier(id)
  shown = desk.case(id)
  explanation = wording.explain(shown, dossier.code_of(shown), desk.opened_on)
  ui.panel(shown.warning.position_in(dossier.path), height: :fill, () => ui.with_size((_, rows) => {
    // However long these two are, they leave a third of the room for the code.
    height: ui.Length = :at_most(max(rows / 3, 1))
    ui.column(height: height, () => ui.text(shown.warning.description(), style: message_style))
    ui.column(height: height, () => ui.text(explanation, style: explanation_style))
    ui.separator()
    context.show(dossier.lines, shown.warning, edit screen.scroll)
  }))
}

fn judge(edit screen: Screen, edit desk: Desk, ids: [CaseId], action: Action, today: Date) {
  proved require is_in_order(ids)

  // The screen only confirms verdicts that the desk has accepted, and otherwise says that it
  // hasn't.
  claim screen.notice is some(notice)
    and (notice.is_problem
      or (last Desk.judge returned outcome and outcome.changed == ids and every id in ids {
        desk.case(id).verdict?.choice == action.choice(today, screen.wait_days)
      }))

  choice = action.choice(today, screen.wait_days) else {
    screen.notice = problem("That wait would end after the year 9999.")
    return
  }

  outcome = desk.judge(ids, Verdict { choice, judged_on: today })
  (count, state) = (outcome.changed.size.with_noun("warning"), wording.describe_choice(choice))
  screen.notice = match (outcome.problem, ids) {
    (none, [id]) => Notice { text: "{position(desk, id)} is {state}." }
    (none, _) => Notice { text: "{count} are {state}." }
    (some(e), [_]) => problem("Not saved, so not judged: {e.reason}")
    (some(e), _) => problem("Judged {count}, then stopped. Not saved: {e.reason}")
  }
}

fn undo(edit screen: Screen, edit desk: Desk) {
  outcome = desk.undo()
  count = outcome.changed.size.with_noun("verdict")
  screen.notice = match (outcome.problem, outcome.changed[..]) {
    (none, [id]) => Notice { text: "Took back the verdict on {position(desk, id)}." }
    (none, _) => Notice { text: "Took back {count}." }
    (some(e), []) => problem("Not saved, so not undone: {e.reason}")
    (some(e), _) => problem("Took back {count}. The rest not saved, so not undone: {e.reason}")
  }

  if outcome.changed.any(id => not desk.matches(id, screen.filter)) { screen.apply_filter("") }
  if outcome.changed.first() is some(id) { go_to(edit screen, desk, id) }
}

fn go_to(edit screen: Screen, desk: Desk, id: CaseId) {
  standing = desk.case(id).standing(desk.opened_on)
  screen.tab =
    Tab.all.first_where(tab => tab.standing == standing) else panic("each standing has a tab")
  screen.row() =
    desk.rows(standing, screen.filter).find(id) else panic("each case is listed under its standing")
}

fn position(desk: Desk, id: CaseId) -> Text {
  desk.case(id).warning.position_in(desk.dossier(id).path)
}
