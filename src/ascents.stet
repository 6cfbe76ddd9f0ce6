// A climber's own log of ascents.
import clock
import error
import json { Json }
import sql { Row }
import time { Date }
import unicode
import server/db { Page, Tx }
import server/http { Created, SignedIn }
import server/owned
import server/row
import server/row_ids { Id }
import server/verbs { Verbs }
import ./access { Ascents }
import ./climbs { Discipline, Style }
import ./grades { System }
import ./spelling

pub fn add_routes(edit router: http.Router<Text>) {
  router.change("POST /ascents", log_ascent)
  router.read("GET /ascents", list_ascents)
  router.change("DELETE /ascents/:id", delete_ascent)
}

// A pyramid reads its climber's whole log. This is a hundred ascents a week for about ten years.
const max_ascents = 50_000

pub type Name = Text
  where it.char_count() <= spelling.max_name_chars and not spelling.folded(it).is_empty(),
    "must have 1 to 100 characters"

pub type Tally = Int where 0 <= it <= 10_000

pub data NewAscent is Json {
  crag: Name,
  route: Name,
  discipline: Discipline,
  outdoors: Bool,
  system: System,
  grade: Text,
  style: Style,
  falls: Tally = 0,
  rests: Tally = 0,
  date: Date,
}

pub data Ascent is Row {
  id: Id<Ascents>,
  crag: Text,
  route: Text,
  discipline: Discipline,
  outdoors: Bool,
  system: System,
  grade: Text,
  style: Style,
  falls: Int,
  rests: Int,
  date: Date,
  place_in_day: Int = 0,  // only for sorting a page
}

Ascent is Json { skip place_in_day }
Ascent is row_ids.Searchable

// All that tells one ascent from another, apart from the order of logging.
pub data Facts is Row {
  route_key: Text,
  discipline: Discipline,
  outdoors: Bool,
  system: System,
  grade: Text,
  style: Style,
  falls: Int,
  rests: Int,
  date: Date,
}

// A new ascent that has met the rules, in the form in which it's saved.
pub data Checked is Row {
  crag: Text,
  crag_folded: Text,
  route: Text,
  route_folded: Text,
  facts: Facts,
}

pub fn NewAscent.checked(self, now: Moment) -> Checked {
  if @system.family != @discipline.family {
    fail error.with_field(error.bad_request("doesn't grade that discipline"), "system")
  }

  grade = error.check_field("grade", @system.grade_named(@grade), "isn't a grade of that system")
  if not has_begun(@date, now) {
    fail error.with_field(error.bad_request("must be today or a past day"), "date")
  }

  Checked {
    crag: unicode.trim(@crag),
    crag_folded: spelling.folded(@crag),
    route: unicode.trim(@route),
    route_folded: spelling.folded(@route),
    facts: Facts {
      route_key: spelling.route_key(@discipline.family, @crag, @route),
      discipline: @discipline,
      outdoors: @outdoors,
      system: @system,
      grade: grade.name(),
      style: @style,
      falls: @falls,
      rests: @rests,
      date: @date,
    },
  }
}

// The furthest time zone is 14 hours ahead of UTC. Postgres has no year 0.
fn has_begun(date: Date, now: Moment) -> Bool { date.year > 0 and date.start_of_day() <= now + 14h }

// Gaps in a counter would tell a coach about ascents that they may not see, through their own ids
// or a condition on `id`. JavaScript reads 15 digits exactly.
pub fn new_id() -> Int { clock.random_id(1_000_000_000_000_000) }

pub fn check_room(logged: Int, new: Int) {
  if logged + new > max_ascents {
    fail error.conflict("a log holds at most {max_ascents} ascents", code: "log_full")
  }
}

fn log_ascent(climber: SignedIn<Text>, edit tx: Tx, new: NewAscent) -> Created<Ascent> {
  Checked { crag, crag_folded, route, route_folded, facts } = new.checked(Clock.now())
  log = access.own_ascents(climber)
  check_room(row.required(tx.one<Int>("select count(*) from {log}")), 1)
  Created(row.required(tx.execute_one<Ascent>("""
    insert into {log} (id, crag, crag_folded, route, route_folded, route_key,
      discipline, outdoors, system, grade, style, falls, rests, date, place_in_day)
    values ({new_id()}, {crag}, {crag_folded}, {route}, {route_folded}, {facts.route_key},
      {facts.discipline}, {facts.outdoors}, {facts.system}, {facts.grade}, {facts.style},
      {facts.falls}, {facts.rests}, {facts.date},
      (select coalesce(max(place_in_day), 0) + 1 from {log} where date = {facts.date}))
    returning *
    """)))
}

fn list_ascents(climber: SignedIn<Text>, paging: owned.Wanted<100>) -> Page<Ascent> {
  db.page<Ascent>(access.own_ascents(climber), "date desc, place_in_day desc", paging.page())
}

// Someone else's ascent gets 404, as if it didn't exist.
fn delete_ascent(climber: SignedIn<Text>, edit tx: Tx, id: Id<Ascents>) {
  tx.must_change("delete from {access.own_ascents(climber)} where id = {id}")
}
