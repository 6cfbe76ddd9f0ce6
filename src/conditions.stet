// Reads the condition that a climber or a coach has typed.
import error
import filters { Filter }
import json { Json }
import sql { Row }
import time { Date }
import ./access { View }
import ./condition_limits
import ./condition_values
import ./grades { System }
import ./phrases

// A formula such as `outdoors and grade >= "6a"`, and the system that its grades are in.
pub data Condition { formula: Text, system: System? }
pub Condition is Row { formula as "condition" }
pub Condition is Json { formula as "condition" }

pub fn everything() -> Condition { Condition { formula: "", system: none } }

pub type Typed = Text where it.size <= 4_000, "must have at most 4,000 bytes"

// Reads what a climber typed, which is either plain words or a formula. Fails with 400 if it isn't
// valid for this view, as when it names a field that the log doesn't have.
pub fn read(typed: Typed, system: System?, view: View, now: Moment) -> Condition {
  condition = Condition { formula: formula_for(typed, time.date(now)), system }

  // "sport and crimpy" parses as two fields, and the library would blame the first.
  condition_limits.check(condition.filter(), view) catch e {
    fail if is_bare_words(typed) { unknown_words() } else { e }
  }

  condition
}

fn formula_for(typed: Str, today: Date) -> Text {
  if phrases.to_formula(typed, today) is some(formula) { return formula }

  // The parser's own message only helps someone who meant to write a formula.
  _ = filters.parse(typed) catch e {
    fail if typed.find_in(formula_signs) is none { unknown_words() } else { e }
  }

  typed
}

const formula_signs = ascii_set(`=<>("`)

// Whether it's only single words, joined by and, or and not. This goes by the text, since `crimpy`
// and `crimpy = true` parse alike.
fn is_bare_words(typed: Str) -> Bool {
  lower = typed.lower_ascii()
  words = lower.words().filter(word => word != "not")
  typed.find_in(formula_signs) is none
    and words.split_where(word => word is "and" | "or").all(between => between.size <= 1)
}

fn unknown_words() -> error.Error {
  error.bad_request(
    "those words weren't understood; try some like: sport routes outdoors since last spring",
    code: "unknown_words",
  )
}

pub fn Condition.filter(self) -> Filter {
  claim if succeeds and not @formula.is_empty() {
    filters.parse(@formula) returns typed and condition_values.says_the_same(result, typed, @system)
  }

  if @formula.is_empty() { return filters.everything() }
  condition_values.resolve(filters.parse(@formula), @system)
}
