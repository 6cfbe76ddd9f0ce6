// Reads a climber's condition, and asks the database which ascents it accepts.
part proofs/conditions

import error
import filters { Comparison, Filter, Operand, Record, Value }
import json { Json }
import sql { Row }
import time { Date }
import server/db { Tx }
import server/db_query { column }
import ./access { View }
import ./climbs { Discipline, Style, max_name_chars }
import ./grades { Grade, System }
import ./phrases

// A formula such as `outdoors and grade >= "6a"`, and the system that its grades are in.
pub data Condition { formula: Text, system: System? }
pub Condition is Row { formula as "condition" }
pub Condition is Json { formula as "condition" }

pub fn no_limit() -> Condition { Condition { formula: "", system: none } }

pub type Typed = Text where it.size <= 4_000, "must have at most 4,000 bytes"

// Reads what a climber typed, which is either plain words or a formula. Fails with 400 if it isn't
// valid for this view, as when it names a field that the log doesn't have.
pub fn read(typed: Typed, system: System?, view: View, now: Moment) -> Condition {
  condition = Condition { formula: formula_for(typed, time.date(now)), system }

  // "sport and crimpy" parses as two fields, and the library would blame the first.
  _ = query_for(view, [], condition) catch e {
    fail if is_bare_words(typed) { unknown_words() } else { e }
  }

  condition
}

fn formula_for(typed: Str, today: Date) -> Text {
  if phrases.to_formula(typed, today) is some(formula) { return formula }

  // The parser's own message only helps someone who meant to write a formula.
  _ = filters.parse(typed) catch e {
    fail if typed.find_in(formula_signs) is none { unknown_words() } else { e }
  }

  typed
}

const formula_signs = ascii_set(`=<>("`)

// Whether it's only single words, joined by and, or and not. This goes by the text, since `crimpy`
// and `crimpy = true` parse alike.
fn is_bare_words(typed: Str) -> Bool {
  lower = typed.lower_ascii()
  words = lower.words().filter(word => word != "not")
  typed.find_in(formula_signs) is none
    and words.split_where(word => word is "and" | "or").all(between => between.size <= 1)
}

fn unknown_words() -> error.Error {
  error.bad_request(
    "those words weren't understood; try some like: sport routes outdoors since last spring",
    code: "unknown_words",
  )
}

fn Condition.filter(self) -> Filter {
  claim if succeeds and not @formula.is_empty() {
    filters.parse(@formula) returns typed and says_the_same(result, typed, @system)
  }

  if @formula.is_empty() { return filters.everything() }
  resolve(filters.parse(@formula), @system)
}

// Returns the ids of the view's ascents that don't pass its limit.
pub fn hidden_ids(edit tx: Tx, view: View) -> Set<Int> {
  claim before describe(described, _, rule) {
    identical(described, view) and identical(rule, view.limit.filter())
  }

  claim never uses db_query.table except [describe]

  claim if succeeds and not view.limit.formula.is_empty() {
    db_query.build returned _ and any db.Tx.all<Int>(_, _) returned ids {
      every id: Int { result.has(id) == ids.has(id) }
    }
  }

  if view.limit.formula.is_empty() { return Set() }
  query = db_query.build(
    "ascents",
    filters.everything(),
    [],
    _ => describe(view, [], view.limit.filter()),
  )
  Set.of(
    tx.all<Int>("select id from {view.ascents} except select id from {query.rows<Accepted>()}")
  )
}

// Returns the ids of the view's ascents that aren't `hidden`, and pass `condition`. It doesn't try
// the view's limit again, since that can take most of a minute.
pub fn accepted_ids(edit tx: Tx, view: View, hidden: [Int], condition: Condition) -> Set<Int> {
  claim before db_query.build(_, filter, _, _, _) { identical(filter, condition.filter()) }
  claim before describe(described, skipped, _) { identical(described, view) and skipped == hidden }
  claim never uses db_query.table except [describe]

  claim if succeeds {
    db_query.build returned _ and any db.Tx.all<Int>(_, _) returned ids {
      every id: Int { result.has(id) == ids.has(id) }
    }
  }

  Set.of(tx.all<Int>("select id from {query_for(view, hidden, condition).rows<Accepted>()}"))
}

// On a full log, the library's default of 500 comparisons can hold a connection for 15 seconds.
const limits = db_query.Limits { max_terms: 50 }

// One `like` can cost as much as many other comparisons. Neither limit counts a view's own
// condition, which was checked by the limits of the day on which it was shared.
const max_likes = 2

fn query_for(view: View, hidden: [Int], condition: Condition) -> db_query.Query {
  filter = condition.filter()
  check_likes(filter)
  query =
    db_query.build("ascents", filter, [], _ => describe(view, hidden, filters.everything()), limits)

  // The first release's ids came from a counter, so their gaps show what a share leaves out. The
  // library can't hide the field, since it's the table's key.
  error.check(view.is_own or leaves_out_id(filter), "only the climber's own conditions can test id")
  query
}

fn check_likes(filter: Filter) {
  subjects = subjects_of_likes(filter)
  error.check(subjects.size <= max_likes, "a condition may use like at most {max_likes} times")

  // Matching a longer text against each name as a pattern can take minutes on a full log.
  error.check(
    not subjects.any(left => left is :value(:text(text)) and text.char_count() > max_name_chars),
    "a text on the left of like may have at most {max_name_chars} characters",
  )
}

// Returns what's on the left of each `like`.
fn subjects_of_likes(filter: Filter) -> List<Operand> {
  match filter {
    :all_of(parts) | :any_of(parts) | :none_of(parts) =>
      parts.flat_map(part => subjects_of_likes(part))
    :exists(_, part) => subjects_of_likes(part)
    :compare(left, :like, _) => [left]
    :compare(_, _, _) | :one_of(_, _) | :is_null(_) => []
  }
}

fn leaves_out_id(filter: Filter) -> Bool {
  filter.paths() is some(paths) and not paths.any(path => path.has("id"))
}

data Accepted is Row { id: Int }

// ## The fields

data Fields is Row {
  id: Int,
  crag: Text,
  crag_folded: Text,
  route: Text,
  route_folded: Text,
  discipline: Text,
  outdoors: Bool,
  system: Text,
  grade: Text,  // as `code_of` writes it
  style: Text,
  falls: Int,
  rests: Int,
  date: Date,
}

fn describe(view: View, skipped: [Int], rule: Filter) -> db_query.Table {
  claim if succeeds { identical(result.rule, rule) }

  // Postgres hashes this subquery, and can still scan the log in parallel. `select unnest` would
  // stop that, and with `<> all`, a plan that's reused would search the list for each row.
  rows: sql.Rows<Fields> = """
    select id, crag, crag_folded, route, route_folded, discipline, outdoors, system,
      system || ' ' || grade as grade, style, falls, rests, date
    from {view.ascents} where id not in (select * from unnest({skipped}::bigint[]))
    """

  db_query.table(
    rows,
    fields: [
      column("id", :int),
      column<Fields>("crag", :text).compared_by(column("crag_folded", :text), folded),
      column<Fields>("route", :text).compared_by(column("route_folded", :text), folded),
      column("discipline", :text),
      column("outdoors", :bool),
      column("system", :text),
      column("grade", :text),
      column("style", :text),
      column("falls", :int),
      column("rests", :int),
      column("date", :date),
    ],
    rule,
  )
}

fn folded(value: Value) -> Value {
  if value is :text(name) { :text(climbs.folded(name)) } else { value }
}

fn code_of(grade: Grade) -> Text { "{grade.system.name} {grade.name()}" }

// ## Grades and choices
// As text, "5.9" is above "5.10a". So a test of `grade` is replaced by the list of all the grades
// that pass it once they're converted. A misspelled choice, which would match nothing, is refused.

// `filters.parse` has limited the depth.
fn resolve(filter: Filter, system: System?) -> Filter {
  claim if succeeds { says_the_same(result, filter, system) }

  match filter {
    :all_of(parts) => :all_of(parts.map(part => resolve(part, system)))
    :any_of(parts) => :any_of(parts.map(part => resolve(part, system)))
    :none_of(parts) => :none_of(parts.map(part => resolve(part, system)))
    :compare(left, comparison, right) if is_grade(left) => {
      limit = grade_in(right, needed(system))
      converts_to_any(left, needed(system), grades_that_pass(needed(system), comparison, limit))
    }
    :compare(left, comparison, right) if is_grade(right) => {
      limit = grade_in(left, needed(system))
      accepted = grades_that_pass(needed(system), mirrored(comparison), limit)
      converts_to_any(right, needed(system), accepted)
    }
    :one_of(field, values) if is_grade(field) =>
      converts_to_any(field, needed(system), grades_in(values, needed(system)))
    :compare(field, :equal, :value(value)) | :compare(:value(value), :equal, field) => {
      check_choice(field, value)
      filter
    }
    :one_of(field, values) => {
      for value in values { check_choice(field, value) }
      filter
    }
    :compare(_, _, _) | :is_null(_) | :exists(_, _) => filter
  }
}

fn needed(system: System?) -> System {
  error.check_field("system", system, "is needed for a condition on grade")
}

fn is_grade(operand: Operand) -> Bool { operand is :field(name) and name.text == "grade" }

fn grade_named_by(operand: Operand, system: System) -> Grade? {
  match operand {
    :value(:text(name)) => system.grade_named(name)
    :value(:int(number)) => system.grade_named("{number}")
    else => none
  }
}

fn grade_in(operand: Operand, system: System) -> Grade {
  grade_named_by(operand, system)
    else fail error.bad_request("compare grade with a grade of the {system} system, in quotes")
}

fn grades_in(values: [Value], system: System) -> List<Grade> {
  claim if succeeds {
    every grade: Grade {
      result.has(grade) == any value in values { grade_named_by(:value(value), system) == grade }
    }
  }

  var listed = List<Grade>()
  for at, value in values {
    invariant listed.size == at
    invariant every n in 0..at { grade_named_by(:value(values[n]), system) == listed[n] }

    listed.push(grade_in(:value(value), system))
  }

  listed
}

fn holds(left: Grade, comparison: Comparison, right: Grade) -> Bool {
  claim if succeeds { result == compares(left, comparison, right) }

  match comparison {
    :equal => left == right
    :less => left.is_easier_than(right)
    :at_most => not right.is_easier_than(left)
    :greater => right.is_easier_than(left)
    :at_least => not left.is_easier_than(right)
    :contains | :starts_with | :like => {
      fail error.bad_request("compare grade by =, !=, <, <=, >, >= or in")
    }
  }
}

// Returns the system's grades for which `grade comparison limit` is true.
fn grades_that_pass(system: System, comparison: Comparison, limit: Grade) -> List<Grade> {
  claim if succeeds {
    every grade: Grade {
      result.has(grade) == (grade.system == system and compares(grade, comparison, limit))
    }
  }

  var passing = List<Grade>()
  ladder = system.grades()
  for at, grade in ladder {
    invariant every other: Grade {
      passing.has(other) == (ladder[..at].has(other) and compares(other, comparison, limit))
    }

    if holds(grade, comparison, limit) { passing.push(grade) }
  }

  passing
}

// Returns the comparison that says the same once its sides are swapped.
fn mirrored(comparison: Comparison) -> Comparison {
  match comparison {
    :less => :greater
    :at_most => :at_least
    :greater => :less
    :at_least => :at_most
    :equal | :contains | :starts_with | :like => comparison
  }
}

// Returns a test that an ascent's grade converts to one of `accepted`.
fn converts_to_any(field: Operand, system: System, accepted: [Grade]) -> Filter {
  proved require names_grade(field)
  claim every grade: Grade {
    every row: Record {
      if has_grade(row, grade) {
        selects(result, row) == (grade.convert(system) is some(shown) and accepted.has(shown))
      }
    }
  }

  passing =
    every_grade().filter(grade => grade.convert(system) is some(shown) and accepted.has(shown))
  has_any_code(field, passing)
}

fn every_grade() -> List<Grade> {
  claim every grade: Grade { result.has(grade) }

  System.all.flat_map(system => system.grades())
}

fn has_any_code(field: Operand, listed: [Grade]) -> Filter {
  proved require names_grade(field)
  claim every grade: Grade {
    every row: Record {
      if has_grade(row, grade) { selects(result, row) == listed.has(grade) }
    }
  }

  codes: List<Value> = listed.map(grade => :text(code_of(grade)))
  prove every grade: Grade {
    every row: Record {
      if has_grade(row, grade) { selects(:one_of(field, codes), row) == listed.has(grade) }
    }
  } by {
    selects_by_code(field, listed, codes, grade, row)
  }

  :one_of(field, codes)
}

fn check_choice(field: Operand, value: Value) {
  (:field(name), :text(word)) = (field, value) else return
  match name.text {
    "discipline" =>
      error.check(Discipline.from_name(word) is not none, "a discipline is sport, trad or boulder")
    "style" => error.check(
      Style.from_name(word) is not none,
      "a style is onsight, flash, redpoint, top_rope or attempt",
    )
    "system" => error.check(
      System.from_name(word) is not none,
      "a system is french, yds, uiaa, ewbank, font or hueco",
    )
    else => {}
  }
}
