// What the maintainer has decided about a warning, and when that has to be decided again.
import json { Json }
import time { Date }
import ./successors { Doubt }
import ./warnings { Warning }

pub type Choice = fix | excuse | wait(until: Date)

pub data Verdict { choice: Choice, judged_on: Date }

// The verdict on the warning that this one took the place of. It's only a reminder.
pub data Earlier { doubt: Doubt, code: Text, message: Text, verdict: Verdict }

// `digests` has one for the file of each place in `warning.used_at`, to know it by if it's renamed.
pub data Case {
  warning: Warning,
  verdict: Verdict? = none,
  earlier: Earlier? = none,
  digests: List<Text?> = [],
}

pub Case is Json { omits_defaults = true }

pub type Standing = queued | to_fix | excused | waiting

pub fn Case.standing(self, today: Date) -> Standing {
  // The question is asked if there's no verdict or the wait is over, and never otherwise.
  claim (result is :queued)
    == (@verdict is none
      or (@verdict?.choice is some(:wait(until)) and until.day_number() <= today.day_number()))

  // Nothing is excused, or marked to fix, unless somebody said so.
  claim (result is :excused) == (@verdict?.choice == :excuse)
  claim (result is :to_fix) == (@verdict?.choice == :fix)

  verdict = @verdict else return :queued
  match verdict.choice {
    :fix => :to_fix
    :excuse => :excused
    :wait(until) => if time.days_between(today, until) > 0 { :waiting } else { :queued }
  }
}

// Says that the warning is altered or ambiguous.
pub fn Case.needs_a_look(self) -> Bool { @verdict is none and @earlier is not none }

test "a wait is over on its last date, and other verdicts never expire" {
  day = Date { year: 2027, month: 1, day: 6 }
  until = Date { year: 2027, month: 2, day: 5 }
  unjudged = Case { warning: Warning { line: 1, message: "bad" } }
  waiting = Case { ..unjudged, verdict: Verdict { choice: :wait(until), judged_on: day } }
  to_fix = Case { ..unjudged, verdict: Verdict { choice: :fix, judged_on: day } }
  expect unjudged.standing(day) == :queued
  expect waiting.standing(Date { ..until, day: 4 }) == :waiting
    and waiting.standing(until) == :queued
  expect to_fix.standing(Date { ..day, year: 9999 }) == :to_fix
}
