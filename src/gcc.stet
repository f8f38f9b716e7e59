// Reads the lines that gcc prints around its warnings, to find which use of a macro, an inlined
// function or a template each warning is about.

// A warning or a note.
data Diagnostic {
  kind: Kind,
  path: Text,
  lead: Lead,
  expansions: List<Text> = [],  // the uses of the macros that it's in, from the innermost
}

// A format's warning has no calls above it. They're above its note.
type Kind = warning | format_warning | note

// What gcc says above a diagnostic. `calls` has the places that inline or instantiate its function.
// That's none if no function is named, which gcc only does when it changes.
data Lead { calls: List<Text>? = none, names_includer: Bool = false }

// Takes the lines of a list, in order.
pub type Reader { diagnostics: List<Diagnostic> = [], lead: Lead = Lead {} }

pub fn Reader.new() -> Reader { Reader {} }

pub fn Reader.add_warning(edit self, path: Str, message: Str) {
  is_format = message.contains("format-overflow") or message.contains("format-truncation")
  @add(if is_format { :format_warning } else { :warning }, path)
}

fn Reader.add(edit self, kind: Kind, path: Str) {
  @diagnostics.push(Diagnostic { kind, path, lead: replace(edit @lead, Lead {}) })
}

pub fn Reader.add_other(edit self, line: Str) {
  if is_excerpt(line) { return }
  if line.cut_text(": note: in expansion of macro ") is (place, some(_)) {
    if edit @diagnostics.last() is some(latest) { latest.expansions.push(place) }
    @lead.names_includer = false
  } else if inlined_at(line) is some(place) {
    @lead.calls = (@lead.calls else []) + [Text(place)]
  } else if required_at(line) is some(place) {
    @lead.calls = [Text(place)]
  } else if line.starts_with("In file included from ") {
    @lead.names_includer = true
  } else if names_function(line) {
    @lead.calls = []
  } else if line.contains(": note: ") and not line.starts_with(" ") {
    @add(:note, file_of(line))
  }
}

// Returns the place in "    inlined from ‘f’ at a.c:3:16,".
fn inlined_at(line: Str) -> Str? {
  call = try line.trim().strip_prefix("inlined from ")
  place = try (call.cut_text("’ at ").1 else call.cut_text("' at ").1)
  place.trim_suffix(",").trim_suffix(":")
}

// Returns the place in "a.cc:6:22:   required from here".
fn required_at(line: Str) -> Str? {
  lead = try line.trim().strip_suffix("required from here")
  lead.trim_suffix("recursively ").trim().strip_suffix(":")
}

// How each line begins that says how a template or a constant was reached.
const steps: List<Text> = [
  "required from '",
  "required by substitution of '",
  "required by the constraints of '",
  "required for the satisfaction of '",
  "in requirements with '",
  "in requirements  [with ",
  "in 'constexpr' expansion of '",
  "[ skipping ",
]

// Says that this message only explains the warning below it, though it has a place of its own.
pub fn is_explanation(message: Str) -> Bool {
  plain = with_straight_quotes(message.trim_prefix("recursively "))
  plain == "required from here" or steps.any(step => plain.starts_with(step))
}

// gcc's quotes are curly in some locales, and straight in others.
pub fn with_straight_quotes(text: Str) -> Text { text.replace("‘", "'").replace("’", "'") }

// As in "   12 | int x;", which has no space before it from line 10,000 on.
pub fn is_excerpt(line: Str) -> Bool {
  (number, some(_)) = line.cut_text(" | ") else return false
  number.trim().bytes.all(byte => byte.is_digit())
}

// As in "In function ‘f’,", "a.c: In function ‘f’:" or "a.c: At top level:".
fn names_function(line: Str) -> Bool {
  rest = line.cut(':').1 else ""
  not line.starts_with(" ")
    and (line.starts_with("In ") or rest.starts_with(" In ") or rest.starts_with(" At "))
}

// Turns "a.c:3:16" into "a.c".
pub fn file_of(place: Str) -> Str { place.cut(':').0 }

// The file that has its code, once macros are expanded.
fn Diagnostic.home(self) -> Str { file_of(@expansions.last() else @path) }

// A new compilation doesn't name a function until it's in one, so only its files give it away.
fn Diagnostic.has_left(self, file: Str) -> Bool {
  @home() != file or (@lead.names_includer and @path == file)
}

data Uses { kind: Kind, expansions: List<Text>, calls: List<Text> }

// Returns the places of each warning's uses, from the innermost.
pub fn Reader.uses(self) -> List<List<Text>> {
  var found = List<Uses>(), calls = List<Text>(), file = ""
  for each in @diagnostics {
    if each.lead.calls is some(named) {
      (calls, file) = (named, each.home())
    } else if each.kind is not :note and each.has_left(file) {
      calls = []
    }

    if each.kind is not :note {
      found.push(Uses { kind: each.kind, expansions: each.expansions, calls })
    } else if edit found.last() is some(latest) {
      latest.expansions.extend(each.expansions)
      if latest.kind is :format_warning and latest.calls.is_empty() { latest.calls = calls }
    }
  }

  found.map(uses => uses.expansions + uses.calls)
}
