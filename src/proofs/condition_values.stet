// What a condition means, for the claim that `resolve` keeps its meaning.
part of condition_values

// Whether the database is to select this row, by the library's own meaning of each comparison.
spec fn selects(filter: Filter, row: Record) -> Bool {
  match filter {
    :all_of(parts) => every part in parts { selects(part, row) }
    :any_of(parts) => any part in parts { selects(part, row) }
    :none_of(parts) => every part in parts { not selects(part, row) }
    else => filters.meaning(filter, name => row.get(name.text), (_, _) => none) == some(true)
  }
}

// Whether the climber means to accept this row, whose ascent has this grade.
spec fn accepts(filter: Filter, system: System?, grade: Grade, row: Record) -> Bool {
  match filter {
    :all_of(parts) => every part in parts { accepts(part, system, grade, row) }
    :any_of(parts) => any part in parts { accepts(part, system, grade, row) }
    :none_of(parts) => every part in parts { not accepts(part, system, grade, row) }
    :compare(left, comparison, right) if names_grade(left) => system is some(to)
      and grade.convert(to) is some(shown)
      and grade_named_by(right, to) is some(named)
      and compares(shown, comparison, named)
    :compare(left, comparison, right) if names_grade(right) => system is some(to)
      and grade.convert(to) is some(shown)
      and grade_named_by(left, to) is some(named)
      and compares(named, comparison, shown)
    :one_of(field, values) if names_grade(field) => system is some(to)
      and grade.convert(to) is some(shown)
      and any value in values { grade_named_by(:value(value), to) == some(shown) }
    else => selects(filter, row)
  }
}

spec fn names_grade(operand: Operand) -> Bool { operand is :field(name) and name.text == "grade" }

spec fn compares(left: Grade, comparison: Comparison, right: Grade) -> Bool {
  (one, other) = ((left.band, left.step), (right.band, right.step))
  match comparison {
    :equal => left == right
    :less => one < other
    :at_most => one <= other
    :greater => one > other
    :at_least => one >= other
    :contains | :starts_with | :like => false
  }
}

// That no two grades have one code is tested, for all of them.
spec fn has_grade(row: Record, grade: Grade) -> Bool {
  row.get("grade") is some(:text(code))
    and every other: Grade { (code == code_of(other)) == (other == grade) }
}

pub spec fn says_the_same(resolved: Filter, typed: Filter, system: System?) -> Bool {
  every grade: Grade {
    every row: Record {
      if has_grade(row, grade) { selects(resolved, row) == accepts(typed, system, grade, row) }
    }
  }
}

proof fn selects_by_code(
  field: Operand,
  listed: [Grade],
  codes: List<Value>,
  grade: Grade,
  row: Record,
) {
  require names_grade(field) and has_grade(row, grade) and codes.size == listed.size
  require every at in 0..codes.size { codes[at] is :text(code) and code == code_of(listed[at]) }

  claim selects(:one_of(field, codes), row) == listed.has(grade)

  if row.get("grade") is some(:text(own)) {
    prove selects(:one_of(field, codes), row)
      == any value in codes { value is :text(code) and code == own }
    prove every at in 0..codes.size {
      (codes[at] is :text(code) and code == own) == (listed[at] == grade)
    }
  }
}
