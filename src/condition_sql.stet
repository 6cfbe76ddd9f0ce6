// Asks the database which ascents a condition accepts.
import filters { Filter, Value }
import sql { Row }
import time { Date }
import server/db { Tx }
import server/db_query { column }
import ./access { Ascents, View }
import ./conditions { Condition }
import ./spelling

// Returns the ids of the view's ascents that its share leaves out.
pub fn hidden_ids(edit tx: Tx, view: View) -> Set<Int> {
  claim before passing(ascents, filter) {
    identical(ascents, view.ascents) and identical(filter, view.share.filter())
  }

  claim never uses db_query.table except [passing]

  claim if succeeds and not view.share.formula.is_empty() {
    db_query.build returned _ and any db.Tx.all<Int>(_, _) returned ids {
      every id: Int { result.has(id) == ids.has(id) }
    }
  }

  if view.share.formula.is_empty() { return Set() }
  shown = passing(view.ascents, view.share.filter())
  Set.of(tx.all<Int>("select id from {view.ascents} except select id from {shown}"))
}

// Returns the ids of the view's ascents that aren't `hidden`, and pass `condition`. It doesn't try
// the share's condition again, since that can take most of a minute.
pub fn accepted_ids(edit tx: Tx, view: View, hidden: [Int], condition: Condition) -> Set<Int> {
  claim before passing(ascents, filter) {
    identical(filter, condition.filter()) and any all_but(viewed, skipped) returned rest {
      identical(viewed, view) and skipped == hidden and identical(ascents, rest)
    }
  }

  claim never uses db_query.table except [passing]

  claim if succeeds {
    db_query.build returned _ and any db.Tx.all<Int>(_, _) returned ids {
      every id: Int { result.has(id) == ids.has(id) }
    }
  }

  Set.of(tx.all<Int>("select id from {passing(all_but(view, hidden), condition.filter())}"))
}

// Fails with 400 if the filter names an unknown field, compares values of different kinds, or has
// too many comparisons. It sends nothing to the database.
pub fn check_fields_and_size(view: View, filter: Filter, max_comparisons: Size) {
  db_query.check_rule("ascents", _ => table_of(view.ascents, filter), db_query.Limits {
    max_terms: max_comparisons,
  })
}

// Postgres hashes this subquery, and can still scan the log in parallel. `select unnest` would stop
// that, and with `<> all`, a plan that's reused would search the list for each row.
fn all_but(view: View, skipped: [Int]) -> sql.Rows<Ascents> {
  view.ascents.where("id not in (select * from unnest({skipped}::bigint[]))")
}

// The filter is the table's rule, which the library doesn't limit, so a saved share may be of any
// size.
fn passing(ascents: sql.Rows<Ascents>, filter: Filter) -> sql.Rows<Accepted> {
  claim before table_of(described, _) { identical(described, ascents) }
  claim before table_of(_, rule) { identical(rule, filter) }
  claim before db_query.build(_, further, _, _, _) { identical(further, filters.everything()) }
  claim never uses db_query.table except [table_of]

  db_query
    .build("ascents", filters.everything(), [], _ => table_of(ascents, filter)).rows<Accepted>()
}

data Accepted is Row { id: Int }

// ## The fields

data Fields is Row {
  id: Int,
  crag: Text,
  crag_folded: Text,
  route: Text,
  route_folded: Text,
  discipline: Text,
  outdoors: Bool,
  system: Text,
  grade: Text,  // as `condition_values.code_of` writes it
  style: Text,
  falls: Int,
  rests: Int,
  date: Date,
}

fn table_of(ascents: sql.Rows<Ascents>, rule: Filter) -> db_query.Table {
  claim if succeeds { identical(result.rule, rule) }

  rows: sql.Rows<Fields> = """
    select id, crag, crag_folded, route, route_folded, discipline, outdoors, system,
      system || ' ' || grade as grade, style, falls, rests, date
    from {ascents}
    """

  db_query.table(
    rows,
    fields: [
      column("id", :int),
      column<Fields>("crag", :text).compared_by(column("crag_folded", :text), folded),
      column<Fields>("route", :text).compared_by(column("route_folded", :text), folded),
      column("discipline", :text),
      column("outdoors", :bool),
      column("system", :text),
      column("grade", :text),
      column("style", :text),
      column("falls", :int),
      column("rests", :int),
      column("date", :date),
    ],
    rule,
  )
}

fn folded(value: Value) -> Value {
  if value is :text(name) { :text(spelling.folded(name)) } else { value }
}
