// Which ascents count, and how they stack up.
part proofs/pyramid

import json { Json }
import time { Date }
import ./climbs { Style }
import ./grades { Grade, System }

// An ascent is hidden if the viewer's share leaves it out. Otherwise it's wanted or rejected by the
// condition that they typed.
pub type Verdict = wanted | rejected | hidden

// One ascent in a log. Of two on one day, the one that was logged first has the lower
// `place_in_day`.
pub data Entry {
  route_key: Text,
  grade: Grade,
  style: Style,
  falls: Int,
  rests: Int,
  date: Date,
  place_in_day: Int,
  verdict: Verdict,
}

// All that a pyramid shows of an ascent that counts.
data Send { grade: Grade, date: Date }

fn Entry.send(self) -> Send { Send { grade: @grade, date: @date } }

// `latest` is the day on which the newest of these routes was first sent.
pub data Level { grade: Grade, routes: Int, latest: Date? }

// The numbers of sent routes that are in no level. A hidden route is in neither, or they would give
// it away.
pub data LeftOut { by_system: Int, by_condition: Int }
pub LeftOut is Json

pub data Pyramid { levels: List<Level>, left_out: LeftOut }

// ## The rules

spec fn was_clean(entry: Entry) -> Bool {
  entry.falls == 0 and entry.rests == 0 and entry.style != :attempt
}

spec fn is_earlier(one: Entry, other: Entry) -> Bool {
  one.date < other.date or (one.date == other.date and one.place_in_day < other.place_in_day)
}

// The database gives no two ascents the same day and place. If it did, one would still be first.
spec fn is_no_later(log: [Entry], at: Int, other: Int) -> Bool {
  is_earlier(log[at], log[other]) or (not is_earlier(log[other], log[at]) and at <= other)
}

spec fn is_first_clean(log: [Entry], at: Int) -> Bool {
  0 <= at < log.size and was_clean(log[at]) and every other in 0..log.size {
    if was_clean(log[other]) and log[other].route_key == log[at].route_key {
      is_no_later(log, at, other)
    }
  }
}

spec fn counts(log: [Entry], at: Int) -> Bool {
  is_first_clean(log, at) and log[at].verdict == :wanted
}

spec fn first_cleans(log: [Entry]) -> [Entry] {
  range_list(0, log.size).filter(at => is_first_clean(log, at)).map(at => log[at])
}

spec fn counted(log: [Entry]) -> [Entry] {
  first_cleans(log).filter(entry => entry.verdict == :wanted)
}

spec fn sends_in(log: [Entry]) -> [Send] { counted(log).map(entry => entry.send()) }

spec fn describes(level: Level, sends: [Send]) -> Bool {
  dates = sends
    .filter(send => send.grade.convert(level.grade.system) == level.grade)
    .map(send => send.date)
  level.routes == dates.size and match level.latest {
    some(latest) => dates.has(latest) and every date in dates { date <= latest }
    none => dates.size == 0
  }
}

spec fn is_hardest_first(levels: [Level]) -> Bool {
  every at in 1..levels.size { levels[at].grade.is_easier_than(levels[at - 1].grade) }
}

spec fn has_level_for_each(levels: [Level], sends: [Send], system: System) -> Bool {
  every send in sends {
    if send.grade.convert(system) is some(grade) {
      any level in levels { level.grade == grade }
    }
  }
}

// An empty level at the top could give away a project, or a route that a share leaves out.
spec fn has_no_empty_end(levels: [Level]) -> Bool {
  levels.size == 0 or (levels[0].routes > 0 and levels[levels.size - 1].routes > 0)
}

// Each of these three is asked about a route's first clean ascent.
spec fn is_in_levels(first: Entry, system: System) -> Bool {
  first.verdict == :wanted and first.grade.convert(system) is not none
}

spec fn is_out_by_system(first: Entry, system: System) -> Bool {
  first.verdict != :hidden and first.grade.convert(system) is none
}

spec fn is_out_by_condition(first: Entry, system: System) -> Bool {
  first.verdict == :rejected and first.grade.convert(system) is not none
}

spec fn is_left_out_of(left_out: LeftOut, firsts: [Entry], system: System) -> Bool {
  left_out.by_system == firsts.count(first => is_out_by_system(first, system))
    and left_out.by_condition == firsts.count(first => is_out_by_condition(first, system))
}

spec fn total_of(built: Pyramid) -> Int {
  built.levels.sum(level => level.routes) + built.left_out.by_system + built.left_out.by_condition
}

pub proof fn no_route_counts_twice(log: [Entry], one: Size, another: Size) {
  require counts(log, one) and counts(log, another) and one != another

  claim log[one].route_key != log[another].route_key
}

pub proof fn no_route_is_in_two_numbers(log: [Entry], one: Size, another: Size, system: System) {
  require is_first_clean(log, one) and is_first_clean(log, another)
  require log[one].route_key == log[another].route_key

  claim if is_in_levels(log[one], system) {
    not is_out_by_system(log[another], system) and not is_out_by_condition(log[another], system)
  }

  claim not (is_out_by_system(log[one], system) and is_out_by_condition(log[another], system))
}

// `other` is the same log under the same share, but another typed condition.
pub proof fn no_choice_changes_the_total(
  log: [Entry],
  other: [Entry],
  system: System,
  other_system: System,
) {
  require log.size == other.size
  require every at, entry in log {
    other[at] == Entry { ..entry, verdict: other[at].verdict }
      and (other[at].verdict == :hidden) == (entry.verdict == :hidden)
  }

  claim total_of(build(log, system)) == total_of(build(other, other_system))

  same_firsts(log, other)
  same_number_visible(first_cleans(log), first_cleans(other))
}

pub proof fn falls_rests_and_rejected_ascents_never_count(log: [Entry], at: Size) {
  require at < log.size
  require log[at].falls > 0 or log[at].rests > 0 or log[at].verdict != :wanted

  claim not counts(log, at)
}

spec fn without(log: [Entry], routes: [Text]) -> [Entry] {
  log.filter(entry => not routes.has(entry.route_key))
}

// Take any routes that don't count. Adding, changing or removing their ascents makes no difference
// to the levels.
pub proof fn routes_that_dont_count_leave_no_trace(
  log: [Entry],
  other: [Entry],
  hidden: [Text],
  system: System,
) {
  require without(log, hidden) == without(other, hidden)
  require every send in counted(log) { not hidden.has(send.route_key) }
  require every send in counted(other) { not hidden.has(send.route_key) }

  claim build(log, system).levels == build(other, system).levels

  each_route_is_judged_alone(log, hidden)
  each_route_is_judged_alone(other, hidden)

  // Taking out the hidden routes takes out nothing that counts, in either log.
  unwanted_routes_add_nothing(first_cleans(log), hidden)
  unwanted_routes_add_nothing(first_cleans(other), hidden)
  prove counted(log) == counted(other)
}

// If a share leaves those routes out, they make no difference to `left_out` either.
pub proof fn hidden_routes_leave_no_trace(
  log: [Entry],
  other: [Entry],
  hidden: [Text],
  system: System,
) {
  require without(log, hidden) == without(other, hidden)
  require every first in first_cleans(log) {
    if hidden.has(first.route_key) { first.verdict == :hidden }
  }

  require every first in first_cleans(other) {
    if hidden.has(first.route_key) { first.verdict == :hidden }
  }

  claim build(log, system) == build(other, system)

  routes_that_dont_count_leave_no_trace(log, other, hidden, system)
  each_route_is_judged_alone(log, hidden)
  each_route_is_judged_alone(other, hidden)
  hidden_routes_add_nothing(first_cleans(log), hidden, system)
  hidden_routes_add_nothing(first_cleans(other), hidden, system)
}

// A hidden ascent takes up a place in its day, so the gaps between places mustn't show either.
pub proof fn only_the_order_of_places_matters(log: [Entry], other: [Entry], system: System) {
  require log.size == other.size
  require every at, entry in log {
    other[at] == Entry { ..entry, place_in_day: other[at].place_in_day }
  }

  require every one in 0..log.size {
    every two in 0..log.size {
      is_earlier(log[one], log[two]) == is_earlier(other[one], other[two])
    }
  }

  claim build(log, system) == build(other, system)

  same_firsts(log, other)
  same_sends(first_cleans(log), first_cleans(other), system)

  // The levels are made from the sends alone.
  prove sends_in(log) == sends_in(other)
}

// ## Building a pyramid

// Returns a level for each grade from the hardest that was sent down to the easiest. `log` has to
// include the ascents that aren't wanted, or a repeat could pass for a first ascent.
pub fn build(log: [Entry], system: System) -> Pyramid {
  claim every level in result.levels {
    level.grade.system == system and describes(level, sends_in(log))
  }

  claim has_level_for_each(result.levels, sends_in(log), system)
  claim is_hardest_first(result.levels) and has_no_empty_end(result.levels)
  claim result.levels.sum(level => level.routes)
    == first_cleans(log).count(first => is_in_levels(first, system))
  claim is_left_out_of(result.left_out, first_cleans(log), system)

  // Every sent route that the viewer may see is accounted for.
  claim total_of(result) == first_cleans(log).count(first => first.verdict != :hidden)

  firsts = first_sends(log)
  sends = firsts.filter(entry => entry.verdict is :wanted).map(entry => entry.send())

  // The levels have the sends that convert to the system.
  prove sends.count(send => send.grade.convert(system) is not none)
    == firsts.count(first => is_in_levels(first, system))

  // Each route that isn't hidden passes just one of the three tests.
  prove firsts.count(first => first.verdict != :hidden)
    == firsts.count(first => is_in_levels(first, system))
      + firsts.count(first => is_out_by_system(first, system))
      + firsts.count(first => is_out_by_condition(first, system))

  Pyramid { levels: stack(sends, system), left_out: left_out_of(firsts, system) }
}

fn left_out_of(firsts: [Entry], system: System) -> LeftOut {
  claim is_left_out_of(result, firsts, system)

  var by_system = 0, by_condition = 0
  for entry in firsts {
    if entry.verdict is :hidden { continue }
    if entry.grade.system.family != system.family {
      by_system += 1
    } else if entry.verdict is :rejected {
      by_condition += 1
    }
  }

  LeftOut { by_system, by_condition }
}

// This isn't given the rest of the log, so nothing else can show in the levels.
fn stack(sends: [Send], system: System) -> List<Level> {
  claim every level in result { level.grade.system == system and describes(level, sends) }
  claim has_level_for_each(result, sends, system)
  claim is_hardest_first(result) and has_no_empty_end(result)
  claim result.sum(level => level.routes)
    == sends.count(send => send.grade.convert(system) is not none)

  levels = system.grades().reversed().map(grade => level_of(grade, sends))
  prove every send in sends {
    if send.grade.convert(system) is some(grade) {
      any level in levels { level.grade == grade and level.routes > 0 }
    }
  }

  shown = without_empty_ends(levels)
  proof levels_add_up(shown, sends, system)
  shown
}

fn first_sends(log: [Entry]) -> List<Entry> {
  claim result == first_cleans(log)

  firsts = first_clean_by_route(log)
  var sends = List<Entry>()
  for at, entry in log {
    if firsts.get(entry.route_key) == at { sends.push(entry) }
  }

  sends
}

// Returns where each route's first clean ascent is in the log.
fn first_clean_by_route(log: [Entry]) -> Map<Text, Size> {
  claim every at in 0..log.size {
    (result.get(log[at].route_key) == at) == is_first_clean(log, at)
  }

  var firsts = Map<Text, Size>()
  for at, entry in log {
    invariant every route, first in firsts {
      first < at and log[first].route_key == route and was_clean(log[first])
    }

    invariant every other in 0..at {
      if was_clean(log[other]) {
        firsts.get(log[other].route_key) is some(first) and is_no_later(log, first, other)
      }
    }

    if entry.falls != 0 or entry.rests != 0 or entry.style is :attempt { continue }
    if firsts.get(entry.route_key) is some(first) and not entry.precedes(log[first]) { continue }
    firsts[entry.route_key] = at
  }

  firsts
}

fn Entry.precedes(self, other: Entry) -> Bool {
  if @date == other.date { @place_in_day < other.place_in_day } else { @date < other.date }
}

fn level_of(grade: Grade, sends: [Send]) -> Level {
  claim result.grade == grade and describes(result, sends)

  dates = sends.filter(send => send.grade.convert(grade.system) == grade).map(send => send.date)
  Level { grade, routes: dates.size, latest: dates.max() }
}

fn without_empty_ends(levels: [Level]) -> List<Level> {
  claim if is_hardest_first(levels) { is_hardest_first(result) }
  claim has_no_empty_end(result)
  claim every level in result { levels.has(level) }
  claim every level in levels {
    if level.routes > 0 { result.has(level) }
  }

  top = levels.find_where(level => level.routes > 0) else return []
  bottom = levels.find_last_where(level => level.routes > 0) else panic("the top has routes")
  copy levels[top..bottom + 1]
}
