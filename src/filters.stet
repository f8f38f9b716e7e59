// Picks out warnings by their files and their messages.

// `text` is as it was typed.
pub type Filter { pub readonly text: Text, terms: List<Term> }

data Term { condition: Condition, is_reversed: Bool }

// An empty path is the working folder, and `lowered` has no ASCII capitals.
type Condition = within(path: Text) | mentions(lowered: Text)

pub fn Filter.new(text: Str) -> Filter {
  claim result.text == text
  claim if text.is_empty() { result.is_empty() }

  words = text.split(' ').filter(word => not word.is_empty())
  Filter { text, terms: words.map(word => parse_term(word)) }
}

pub fn Filter.is_empty(self) -> Bool { @terms.is_empty() }

pub fn Filter.matches(self, path: Str, message: Str) -> Bool {
  claim if @is_empty() { result }

  @terms.all(term => term.condition.holds(path, message) != term.is_reversed)
}

fn parse_term(word: Str) -> Term {
  if word.strip_prefix("!") is some(rest) and not rest.is_empty() {
    return Term { condition: parse_condition(rest), is_reversed: true }
  }

  Term { condition: parse_condition(word), is_reversed: false }
}

fn parse_condition(word: Str) -> Condition {
  if word.strip_prefix("in:") is some(spelled) and not spelled.is_empty() {
    path = spelled.trim_prefix("./").trim_suffix("/")
    return :within(if path == "." { "" } else { path })
  }

  :mentions(word.lower_ascii())
}

fn Condition.holds(self, path: Str, message: Str) -> Bool {
  match self {
    :within(place) => is_within(path, place)
    :mentions(lowered) => message.lower_ascii().contains(lowered)
  }
}

fn is_within(path: Str, place: Str) -> Bool {
  rest = path.strip_prefix(place) else return false
  place.is_empty() or rest.is_empty() or rest.starts_with("/")
}
