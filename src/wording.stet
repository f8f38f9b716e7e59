// Says in words where a case stands.
import time { Date }
import ./successors { Doubt }
import ./verdicts { Case, Choice, Verdict }

pub fn describe_choice(choice: Choice) -> Text {
  match choice {
    :fix => "to fix"
    :excuse => "excused"
    :wait(until) => "waiting until {until}"
  }
}

fn describe_verdict(verdict: Verdict) -> Text {
  "{describe_choice(verdict.choice)} (judged {verdict.judged_on})"
}

table describe_doubt(doubt: Doubt) -> Str {
  :ambiguous       => "Ambiguous: this may be a warning that was"
  :line_changed    => "The line has changed. It was"
  :message_changed => "The message has changed. It was"
}

// One word, for a list.
pub fn tag(shown: Case, today: Date) -> Str {
  // What a set leaves out is what the list shows as altered or ambiguous.
  claim (result == "altered" or result == "ambiguous") == shown.needs_a_look()

  if shown.verdict is some(verdict) {
    return match verdict.choice {
      :fix => "fix"
      :excuse => "excused"
      :wait(_) => if shown.standing(today) is :queued { "expired" } else { "waiting" }
    }
  }

  earlier = shown.earlier else return "new"
  if earlier.doubt is :ambiguous { "ambiguous" } else { "altered" }
}

// The verdict, or why the question is being asked. `code` is the flagged line.
pub fn explain(shown: Case, code: Str, today: Date) -> Text {
  if shown.verdict is some(verdict) {
    lead = if shown.standing(today) is :queued { "The wait is over. It was" } else { "It's" }
    return "{lead} {describe_verdict(verdict)}."
  }

  earlier = shown.earlier else return "Not judged yet."
  var text = "{describe_doubt(earlier.doubt)} {describe_verdict(earlier.verdict)}."
  if earlier.message != shown.warning.message { text.add("\nOld message: {earlier.message}") }
  if earlier.code.trim() != code.trim() { text.add("\nOld line: {earlier.code.trim()}") }
  text
}

// What had been decided about a warning that has disappeared.
pub fn describe_past(former: Case) -> Text {
  verdict = former.verdict else return "not judged"
  describe_choice(verdict.choice)
}
