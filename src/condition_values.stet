// The grades, disciplines, styles and systems that a formula names.
//
// As text, "5.9" is above "5.10a". So a test of `grade` is replaced by the list of all the grades
// that pass it once they're converted. A misspelled choice, which would match nothing, is refused.
part proofs/condition_values

import error
import filters { Comparison, Filter, Operand, Record, Value }
import ./climbs { Discipline, Style }
import ./grades { Grade, System }

// `filters.parse` has limited the depth.
pub fn resolve(filter: Filter, system: System?) -> Filter {
  claim if succeeds { says_the_same(result, filter, system) }

  match filter {
    :all_of(parts) => :all_of(parts.map(part => resolve(part, system)))
    :any_of(parts) => :any_of(parts.map(part => resolve(part, system)))
    :none_of(parts) => :none_of(parts.map(part => resolve(part, system)))
    :compare(left, comparison, right) if is_grade(left) => {
      named = grade_in(right, needed(system))
      converts_to_any(left, needed(system), grades_that_pass(needed(system), comparison, named))
    }
    :compare(left, comparison, right) if is_grade(right) => {
      named = grade_in(left, needed(system))
      accepted = grades_that_pass(needed(system), mirrored(comparison), named)
      converts_to_any(right, needed(system), accepted)
    }
    :one_of(field, values) if is_grade(field) =>
      converts_to_any(field, needed(system), grades_in(values, needed(system)))
    :compare(field, :equal, :value(value)) | :compare(:value(value), :equal, field) => {
      check_choice(field, value)
      filter
    }
    :one_of(field, values) => {
      for value in values { check_choice(field, value) }
      filter
    }
    :compare(_, _, _) | :is_null(_) | :exists(_, _) => filter
  }
}

fn needed(system: System?) -> System {
  error.check_field("system", system, "is needed for a condition on grade")
}

fn is_grade(operand: Operand) -> Bool { operand is :field(name) and name.text == "grade" }

fn grade_named_by(operand: Operand, system: System) -> Grade? {
  match operand {
    :value(:text(name)) => system.grade_named(name)
    :value(:int(number)) => system.grade_named("{number}")
    else => none
  }
}

fn grade_in(operand: Operand, system: System) -> Grade {
  grade_named_by(operand, system)
    else fail error.bad_request("compare grade with a grade of the {system} system, in quotes")
}

fn grades_in(values: [Value], system: System) -> List<Grade> {
  claim if succeeds {
    every grade: Grade {
      result.has(grade) == any value in values { grade_named_by(:value(value), system) == grade }
    }
  }

  var listed = List<Grade>()
  for at, value in values {
    invariant listed.size == at
    invariant every n in 0..at { grade_named_by(:value(values[n]), system) == listed[n] }

    listed.push(grade_in(:value(value), system))
  }

  listed
}

fn holds(left: Grade, comparison: Comparison, right: Grade) -> Bool {
  claim if succeeds { result == compares(left, comparison, right) }

  match comparison {
    :equal => left == right
    :less => left.is_easier_than(right)
    :at_most => not right.is_easier_than(left)
    :greater => right.is_easier_than(left)
    :at_least => not left.is_easier_than(right)
    :contains | :starts_with | :like => {
      fail error.bad_request("compare grade by =, !=, <, <=, >, >= or in")
    }
  }
}

// Returns the system's grades for which `grade comparison named` is true.
fn grades_that_pass(system: System, comparison: Comparison, named: Grade) -> List<Grade> {
  claim if succeeds {
    every grade: Grade {
      result.has(grade) == (grade.system == system and compares(grade, comparison, named))
    }
  }

  var passing = List<Grade>()
  ladder = system.grades()
  for at, grade in ladder {
    invariant every other: Grade {
      passing.has(other) == (ladder[..at].has(other) and compares(other, comparison, named))
    }

    if holds(grade, comparison, named) { passing.push(grade) }
  }

  passing
}

// Returns the comparison that says the same once its sides are swapped.
fn mirrored(comparison: Comparison) -> Comparison {
  match comparison {
    :less => :greater
    :at_most => :at_least
    :greater => :less
    :at_least => :at_most
    :equal | :contains | :starts_with | :like => comparison
  }
}

// Returns a test that an ascent's grade converts to one of `accepted`.
fn converts_to_any(field: Operand, system: System, accepted: [Grade]) -> Filter {
  proved require names_grade(field)
  claim every grade: Grade {
    every row: Record {
      if has_grade(row, grade) {
        selects(result, row) == (grade.convert(system) is some(shown) and accepted.has(shown))
      }
    }
  }

  passing =
    every_grade().filter(grade => grade.convert(system) is some(shown) and accepted.has(shown))
  has_any_code(field, passing)
}

fn every_grade() -> List<Grade> {
  claim every grade: Grade { result.has(grade) }

  System.all.flat_map(system => system.grades())
}

// This is the form in which condition_sql.stet selects an ascent's `grade`.
fn code_of(grade: Grade) -> Text { "{grade.system.name} {grade.name()}" }

fn has_any_code(field: Operand, listed: [Grade]) -> Filter {
  proved require names_grade(field)
  claim every grade: Grade {
    every row: Record {
      if has_grade(row, grade) { selects(result, row) == listed.has(grade) }
    }
  }

  codes: List<Value> = listed.map(grade => :text(code_of(grade)))
  prove every grade: Grade {
    every row: Record {
      if has_grade(row, grade) { selects(:one_of(field, codes), row) == listed.has(grade) }
    }
  } by {
    selects_by_code(field, listed, codes, grade, row)
  }

  :one_of(field, codes)
}

fn check_choice(field: Operand, value: Value) {
  (:field(name), :text(word)) = (field, value) else return
  match name.text {
    "discipline" =>
      error.check(Discipline.from_name(word) is not none, "a discipline is sport, trad or boulder")
    "style" => error.check(
      Style.from_name(word) is not none,
      "a style is onsight, flash, redpoint, top_rope or attempt",
    )
    "system" => error.check(
      System.from_name(word) is not none,
      "a system is french, yds, uiaa, ewbank, font or hueco",
    )
    else => {}
  }
}
