// Reads the condition that a climber or a coach has typed.
import error
import filters { Filter }
import json { Json }
import sql { Row }
import time { Date }
import ./access { View }
import ./condition_limits
import ./condition_values
import ./grades { System }
import ./phrases

// A formula such as `outdoors and grade >= "6a"`, and the system that its grades are in.
pub data Condition { formula: Text, system: System? }
pub Condition is Row { formula as "condition" }
pub Condition is Json { formula as "condition" }

pub fn everything() -> Condition { Condition { formula: "", system: none } }

pub type Typed = Text where it.size <= 4_000, "must have at most 4,000 bytes"

// Reads what a climber typed, which is either plain words or a formula. Fails with 400 if it isn't
// valid for this view, as when it names a field that the log doesn't have.
pub fn read(typed: Typed, system: System?, view: View, now: Moment) -> Condition {
  condition = Condition { formula: phrases.to_formula(typed, time.date(now)) else typed, system }
  condition_limits.check(condition.filter(), view) catch e {
    fail if is_refused_as_words(typed, condition.formula) { unknown_words() } else { e }
  }

  condition
}

// The library's messages only help someone who meant to write a formula. Bare words such as "sport
// and crimpy" do parse, but as two fields, and it would blame the first.
fn is_refused_as_words(typed: Str, formula: Str) -> Bool {
  typed.find_in(formula_signs) is none and (is_bare_words(typed) or not parses(formula))
}

const formula_signs = ascii_set(`=<>("`)

// Whether it's only single words, joined by and, or and not. This goes by the text, since `crimpy`
// and `crimpy = true` parse alike.
fn is_bare_words(typed: Str) -> Bool {
  lower = typed.lower_ascii()
  words = lower.words().filter(word => word != "not")
  words.split_where(word => word is "and" | "or").all(between => between.size <= 1)
}

fn parses(formula: Str) -> Bool {
  _ = filters.parse(formula) catch _ { return false }
  true
}

fn unknown_words() -> error.Error {
  error.bad_request(
    "those words weren't understood; try some like: sport routes outdoors since last spring",
    code: "unknown_words",
  )
}

pub fn Condition.filter(self) -> Filter {
  claim if succeeds and not @formula.is_empty() {
    filters.parse(@formula) returns typed and condition_values.says_the_same(result, typed, @system)
  }

  if @formula.is_empty() { return filters.everything() }
  condition_values.resolve(filters.parse(@formula), @system)
}
