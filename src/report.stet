// What's printed once the screen has closed, or in place of it.
import printf
import ./desk { CaseId, Desk }
import ./filters { Filter }
import ./survey { Survey }
import ./verdicts { Standing }
import ./wording

pub fn summary(desk: Desk) -> Text {
  var lines = List<Text>()
  for gone in desk.survey.gone {
    lines.push(
      "Gone ({wording.describe_past(gone.former)}): {gone.former.warning.listed_as(gone.path)}"
    )
  }

  lines.extend(cautions(desk.survey))
  lines.push(
    [
      "{desk.ids(:queued).size} to judge",
      "{desk.ids(:to_fix).size} to fix",
      "{desk.ids(:excused).size} excused",
      "{desk.ids(:waiting).size} waiting",
      "{desk.survey.gone.size} gone",
    ].join(", ")
  )

  printable(lines)
}

// A tab, as `--print` names it.
pub table TabName | standing: Standing? {
  queue           | :queued
  fix             | :to_fix
  excused         | :excused
  waiting         | :waiting
  gone            | none
}

// Returns a line for each row of the tab.
pub fn rows(desk: Desk, tab: TabName, filter: Filter) -> List<Text> {
  claim if tab.standing is some(standing) { result.size == desk.rows(standing, filter).size }
  claim if tab is :queue and filter.is_empty() and result.is_empty() { desk.is_all_judged() }

  if tab.standing is some(standing) { return desk.rows(standing, filter).map(id => row(desk, id)) }

  desk.gone_rows(filter).map(at => {
    gone = desk.survey.gone[at]
    gone.former.warning.listed_as(gone.path)
  })
}

fn row(desk: Desk, id: CaseId) -> Text { desk.case(id).warning.listed_as(desk.dossier(id).path) }

// A checker's messages can quote the code, escape sequences and all.
pub fn printable(lines: [Text]) -> Text {
  lines.map(line => printf.replace_control_chars(line) + "\n").join("")
}

// Returns the reasons to doubt that the queue is the whole story.
pub fn cautions(survey: Survey) -> List<Text> {
  claim result.is_empty()
    == (survey.skipped.is_empty()
      and survey.newer_files.is_empty()
      and (survey.has_warnings or survey.other_lines.is_empty()))

  var found = List<Text>()
  if survey.skipped.first() is some(first) {
    found.push(
      "Skipped {survey.skipped.size.with_noun("warning", "warnings")}. The first: {first.reason}."
    )
  }

  if survey.newer_files.first() is some(path) {
    found.push("{path} is newer than the list, so its lines may be wrong. Run the checker again.")
  }

  if not survey.has_warnings and not survey.other_lines.is_empty() {
    found.push("No line of the list has the form FILE:LINE: MESSAGE.")
  }

  found
}
