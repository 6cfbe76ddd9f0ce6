// Asks the database which ascents a condition accepts.
import error
import filters { Filter, Value }
import sql { Row }
import time { Date }
import server/db { Tx }
import server/db_query { column }
import ./access { View }
import ./climbs
import ./condition_limits
import ./conditions { Condition }

// Returns the ids of the view's ascents that its share leaves out.
pub fn hidden_ids(edit tx: Tx, view: View) -> Set<Int> {
  claim before describe(described, _, rule) {
    identical(described, view) and identical(rule, view.share.filter())
  }

  claim never uses db_query.table except [describe]

  claim if succeeds and not view.share.formula.is_empty() {
    db_query.build returned _ and any db.Tx.all<Int>(_, _) returned ids {
      every id: Int { result.has(id) == ids.has(id) }
    }
  }

  if view.share.formula.is_empty() { return Set() }
  query = db_query.build(
    "ascents",
    filters.everything(),
    [],
    _ => describe(view, [], view.share.filter()),
  )
  Set.of(
    tx.all<Int>("select id from {view.ascents} except select id from {query.rows<Accepted>()}")
  )
}

// Returns the ids of the view's ascents that aren't `hidden`, and pass `condition`. It doesn't try
// the share's condition again, since that can take most of a minute.
pub fn accepted_ids(edit tx: Tx, view: View, hidden: [Int], condition: Condition) -> Set<Int> {
  claim before db_query.build(_, filter, _, _, _) { identical(filter, condition.filter()) }
  claim before describe(described, skipped, _) { identical(described, view) and skipped == hidden }
  claim never uses db_query.table except [describe]

  claim if succeeds {
    db_query.build returned _ and any db.Tx.all<Int>(_, _) returned ids {
      every id: Int { result.has(id) == ids.has(id) }
    }
  }

  Set.of(tx.all<Int>("select id from {query_for(view, hidden, condition).rows<Accepted>()}"))
}

pub fn query_for(view: View, hidden: [Int], condition: Condition) -> db_query.Query {
  filter = condition.filter()
  condition_limits.check_likes(filter)
  query = db_query.build(
    "ascents",
    filter,
    [],
    _ => describe(view, hidden, filters.everything()),
    condition_limits.limits,
  )

  // The first release's ids came from a counter, so their gaps show what a share leaves out. The
  // library can't hide the field, since it's the table's key.
  error.check(
    view.is_own or condition_limits.leaves_out_id(filter),
    "only the climber's own conditions can test id",
  )
  query
}

data Accepted is Row { id: Int }

data Fields is Row {
  id: Int,
  crag: Text,
  crag_folded: Text,
  route: Text,
  route_folded: Text,
  discipline: Text,
  outdoors: Bool,
  system: Text,
  grade: Text,  // as `condition_values.code_of` writes it
  style: Text,
  falls: Int,
  rests: Int,
  date: Date,
}

fn describe(view: View, skipped: [Int], rule: Filter) -> db_query.Table {
  claim if succeeds { identical(result.rule, rule) }

  // Postgres hashes this subquery, and can still scan the log in parallel. `select unnest` would
  // stop that, and with `<> all`, a plan that's reused would search the list for each row.
  rows: sql.Rows<Fields> = """
    select id, crag, crag_folded, route, route_folded, discipline, outdoors, system,
      system || ' ' || grade as grade, style, falls, rests, date
    from {view.ascents} where id not in (select * from unnest({skipped}::bigint[]))
    """

  db_query.table(
    rows,
    fields: [
      column("id", :int),
      column<Fields>("crag", :text).compared_by(column("crag_folded", :text), folded),
      column<Fields>("route", :text).compared_by(column("route_folded", :text), folded),
      column("discipline", :text),
      column("outdoors", :bool),
      column("system", :text),
      column("grade", :text),
      column("style", :text),
      column("falls", :int),
      column("rests", :int),
      column("date", :date),
    ],
    rule,
  )
}

fn folded(value: Value) -> Value {
  if value is :text(name) { :text(climbs.folded(name)) } else { value }
}
