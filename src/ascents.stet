// A climber's own log of ascents.
import clock
import error
import json { Json }
import sql { Row }
import time { Date }
import unicode
import server/db { Page, Tx }
import server/http { Created, SignedIn }
import server/owned
import server/row
import server/row_ids { Id }
import server/verbs { Verbs }
import ./access { Ascents }
import ./climbs { Discipline, Style }
import ./grades { Grade, System }

pub fn add_routes(edit router: http.Router<Text>) {
  router.change("POST /ascents", log_ascent)
  router.read("GET /ascents", list_ascents)
  router.change("DELETE /ascents/:id", delete_ascent)
}

// A pyramid reads its climber's whole log. This is a hundred ascents a week for about ten years.
const max_ascents = 50_000

type Name = Text
  where it.char_count() <= climbs.max_name_chars and not climbs.folded(it).is_empty(),
    "must have 1 to 100 characters"

type Tally = Int where 0 <= it <= 10_000

data NewAscent is Json {
  crag: Name,
  route: Name,
  discipline: Discipline,
  outdoors: Bool,
  system: System,
  grade: Text,
  style: Style,
  falls: Tally = 0,
  rests: Tally = 0,
  date: Date,
}

pub data Ascent is Row {
  id: Id<Ascents>,
  crag: Text,
  route: Text,
  discipline: Discipline,
  outdoors: Bool,
  system: System,
  grade: Text,
  style: Style,
  falls: Int,
  rests: Int,
  date: Date,
  place_in_day: Int = 0,  // only for sorting a page
}

Ascent is Json { skip place_in_day }
Ascent is row_ids.Searchable

fn NewAscent.checked_grade(self) -> Grade {
  if @system.family != @discipline.family {
    fail error.with_field(error.bad_request("doesn't grade that discipline"), "system")
  }

  error.check_field("grade", @system.grade_named(@grade), "isn't a grade of that system")
}

// The furthest time zone is 14 hours ahead of UTC. Postgres has no year 0.
fn has_begun(date: Date, now: Moment) -> Bool { date.year > 0 and date.start_of_day() <= now + 14h }

// Gaps in a counter would tell a coach about ascents that they may not see, through their own ids
// or a condition on `id`. JavaScript reads 15 digits exactly.
fn new_id() -> Int { clock.random_id(1_000_000_000_000_000) }

fn log_ascent(climber: SignedIn<Text>, edit tx: Tx, new: NewAscent) -> Created<Ascent> {
  grade = new.checked_grade()
  if not has_begun(new.date, Clock.now()) {
    fail error.with_field(error.bad_request("must be today or a past day"), "date")
  }

  log = access.own_ascents(climber)
  if row.required(tx.one<Int>("select count(*) from {log}")) >= max_ascents {
    fail error.conflict("a log holds at most {max_ascents} ascents", code: "log_full")
  }

  route_key = climbs.route_key(new.discipline.family, new.crag, new.route)
  Created(row.required(tx.execute_one<Ascent>("""
    insert into {log} (id, crag, crag_folded, route, route_folded, route_key,
      discipline, outdoors, system, grade, style, falls, rests, date, place_in_day)
    values ({new_id()}, {unicode.trim(new.crag)}, {climbs.folded(new.crag)},
      {unicode.trim(new.route)}, {climbs.folded(new.route)}, {route_key},
      {new.discipline}, {new.outdoors}, {new.system}, {grade.name()}, {new.style},
      {new.falls}, {new.rests}, {new.date},
      (select coalesce(max(place_in_day), 0) + 1 from {log} where date = {new.date}))
    returning *
    """)))
}

fn list_ascents(climber: SignedIn<Text>, paging: owned.Wanted<100>) -> Page<Ascent> {
  db.page<Ascent>(access.own_ascents(climber), "date desc, place_in_day desc", paging.page())
}

// Someone else's ascent gets 404, as if it didn't exist.
fn delete_ascent(climber: SignedIn<Text>, edit tx: Tx, id: Id<Ascents>) {
  tx.must_change("delete from {access.own_ascents(climber)} where id = {id}")
}
