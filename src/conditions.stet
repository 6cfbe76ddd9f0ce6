// Reads a climber's condition, and asks the database which ascents it accepts.
import error
import filters { Filter, Operand, Value }
import json { Json }
import sql { Row }
import time { Date }
import server/db { Tx }
import server/db_query { column }
import ./access { View }
import ./climbs { max_name_chars }
import ./condition_values
import ./grades { System }
import ./phrases

// A formula such as `outdoors and grade >= "6a"`, and the system that its grades are in.
pub data Condition { formula: Text, system: System? }
pub Condition is Row { formula as "condition" }
pub Condition is Json { formula as "condition" }

pub fn no_limit() -> Condition { Condition { formula: "", system: none } }

pub type Typed = Text where it.size <= 4_000, "must have at most 4,000 bytes"

// Reads what a climber typed, which is either plain words or a formula. Fails with 400 if it isn't
// valid for this view, as when it names a field that the log doesn't have.
pub fn read(typed: Typed, system: System?, view: View, now: Moment) -> Condition {
  condition = Condition { formula: formula_for(typed, time.date(now)), system }

  // "sport and crimpy" parses as two fields, and the library would blame the first.
  _ = query_for(view, [], condition) catch e {
    fail if is_bare_words(typed) { unknown_words() } else { e }
  }

  condition
}

fn formula_for(typed: Str, today: Date) -> Text {
  if phrases.to_formula(typed, today) is some(formula) { return formula }

  // The parser's own message only helps someone who meant to write a formula.
  _ = filters.parse(typed) catch e {
    fail if typed.find_in(formula_signs) is none { unknown_words() } else { e }
  }

  typed
}

const formula_signs = ascii_set(`=<>("`)

// Whether it's only single words, joined by and, or and not. This goes by the text, since `crimpy`
// and `crimpy = true` parse alike.
fn is_bare_words(typed: Str) -> Bool {
  lower = typed.lower_ascii()
  words = lower.words().filter(word => word != "not")
  typed.find_in(formula_signs) is none
    and words.split_where(word => word is "and" | "or").all(between => between.size <= 1)
}

fn unknown_words() -> error.Error {
  error.bad_request(
    "those words weren't understood; try some like: sport routes outdoors since last spring",
    code: "unknown_words",
  )
}

fn Condition.filter(self) -> Filter {
  claim if succeeds and not @formula.is_empty() {
    filters.parse(@formula) returns typed and condition_values.says_the_same(result, typed, @system)
  }

  if @formula.is_empty() { return filters.everything() }
  condition_values.resolve(filters.parse(@formula), @system)
}

// Returns the ids of the view's ascents that don't pass its limit.
pub fn hidden_ids(edit tx: Tx, view: View) -> Set<Int> {
  claim before describe(described, _, rule) {
    identical(described, view) and identical(rule, view.limit.filter())
  }

  claim never uses db_query.table except [describe]

  claim if succeeds and not view.limit.formula.is_empty() {
    db_query.build returned _ and any db.Tx.all<Int>(_, _) returned ids {
      every id: Int { result.has(id) == ids.has(id) }
    }
  }

  if view.limit.formula.is_empty() { return Set() }
  query = db_query.build(
    "ascents",
    filters.everything(),
    [],
    _ => describe(view, [], view.limit.filter()),
  )
  Set.of(
    tx.all<Int>("select id from {view.ascents} except select id from {query.rows<Accepted>()}")
  )
}

// Returns the ids of the view's ascents that aren't `hidden`, and pass `condition`. It doesn't try
// the view's limit again, since that can take most of a minute.
pub fn accepted_ids(edit tx: Tx, view: View, hidden: [Int], condition: Condition) -> Set<Int> {
  claim before db_query.build(_, filter, _, _, _) { identical(filter, condition.filter()) }
  claim before describe(described, skipped, _) { identical(described, view) and skipped == hidden }
  claim never uses db_query.table except [describe]

  claim if succeeds {
    db_query.build returned _ and any db.Tx.all<Int>(_, _) returned ids {
      every id: Int { result.has(id) == ids.has(id) }
    }
  }

  Set.of(tx.all<Int>("select id from {query_for(view, hidden, condition).rows<Accepted>()}"))
}

// On a full log, the library's default of 500 comparisons can hold a connection for 15 seconds.
const limits = db_query.Limits { max_terms: 50 }

// One `like` can cost as much as many other comparisons. Neither limit counts a view's own
// condition, which was checked by the limits of the day on which it was shared.
const max_likes = 2

fn query_for(view: View, hidden: [Int], condition: Condition) -> db_query.Query {
  filter = condition.filter()
  check_likes(filter)
  query =
    db_query.build("ascents", filter, [], _ => describe(view, hidden, filters.everything()), limits)

  // The first release's ids came from a counter, so their gaps show what a share leaves out. The
  // library can't hide the field, since it's the table's key.
  error.check(view.is_own or leaves_out_id(filter), "only the climber's own conditions can test id")
  query
}

fn check_likes(filter: Filter) {
  subjects = subjects_of_likes(filter)
  error.check(subjects.size <= max_likes, "a condition may use like at most {max_likes} times")

  // Matching a longer text against each name as a pattern can take minutes on a full log.
  error.check(
    not subjects.any(left => left is :value(:text(text)) and text.char_count() > max_name_chars),
    "a text on the left of like may have at most {max_name_chars} characters",
  )
}

// Returns what's on the left of each `like`.
fn subjects_of_likes(filter: Filter) -> List<Operand> {
  match filter {
    :all_of(parts) | :any_of(parts) | :none_of(parts) =>
      parts.flat_map(part => subjects_of_likes(part))
    :exists(_, part) => subjects_of_likes(part)
    :compare(left, :like, _) => [left]
    :compare(_, _, _) | :one_of(_, _) | :is_null(_) => []
  }
}

fn leaves_out_id(filter: Filter) -> Bool {
  filter.paths() is some(paths) and not paths.any(path => path.has("id"))
}

data Accepted is Row { id: Int }

// ## The fields

data Fields is Row {
  id: Int,
  crag: Text,
  crag_folded: Text,
  route: Text,
  route_folded: Text,
  discipline: Text,
  outdoors: Bool,
  system: Text,
  grade: Text,  // as `condition_values.code_of` writes it
  style: Text,
  falls: Int,
  rests: Int,
  date: Date,
}

fn describe(view: View, skipped: [Int], rule: Filter) -> db_query.Table {
  claim if succeeds { identical(result.rule, rule) }

  // Postgres hashes this subquery, and can still scan the log in parallel. `select unnest` would
  // stop that, and with `<> all`, a plan that's reused would search the list for each row.
  rows: sql.Rows<Fields> = """
    select id, crag, crag_folded, route, route_folded, discipline, outdoors, system,
      system || ' ' || grade as grade, style, falls, rests, date
    from {view.ascents} where id not in (select * from unnest({skipped}::bigint[]))
    """

  db_query.table(
    rows,
    fields: [
      column("id", :int),
      column<Fields>("crag", :text).compared_by(column("crag_folded", :text), folded),
      column<Fields>("route", :text).compared_by(column("route_folded", :text), folded),
      column("discipline", :text),
      column("outdoors", :bool),
      column("system", :text),
      column("grade", :text),
      column("style", :text),
      column("falls", :int),
      column("rests", :int),
      column("date", :date),
    ],
    rule,
  )
}

fn folded(value: Value) -> Value {
  if value is :text(name) { :text(climbs.folded(name)) } else { value }
}
