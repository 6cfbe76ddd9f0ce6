fn sent(route: Str, name: Str, date: Str, system: System = :french) -> Entry {
  Entry {
    route_key: route,
    grade: system.grade_named(name) else panic("the test names a real grade"),
    style: :redpoint,
    falls: 0,
    rests: 0,
    date: Date.parse(date) else panic("the test names a real date"),
    place_in_day: 1,
    verdict: :wanted,
  }
}

fn drawn(log: [Entry], system: System = :french) -> Text {
  build(log, system).levels.map(level => "{level.grade.name()}:{level.routes}").join(" ")
}

expect drawn([]) == ""

test "levels run from the hardest down, and a gap between them stays" {
  log = [
    sent("a", "6a", "2026-01-01"),
    sent("b", "6b", "2026-01-02"),
    sent("c", "6a", "2026-01-03"),
  ]
  expect drawn(log) == "6b:1 6a+:0 6a:2"
  expect build(log, :french).levels.map(level => level.latest) == [log[1].date, none, log[2].date]
}

test "grades of several systems are stacked in one, and boulders are kept apart" {
  log = [
    sent("a", "6a", "2026-01-01"),
    sent("b", "5.10a", "2026-01-01", :yds),
    sent("c", "VII-", "2026-01-01", :uiaa),
    sent("d", "6A", "2026-01-01", :font),
  ]
  expect drawn(log, :ewbank) == "19:1 18:2"
  expect drawn(log, :hueco) == "V3:1"
}

test "a route has the grade and date of its first clean ascent, in whatever order it was logged" {
  (repeat, first) = (sent("a", "6b", "9999-12-31"), sent("a", "6a", "2026-01-02"))
  fell = Entry { ..sent("a", "6c", "2026-01-01"), falls: 1 }
  expect drawn([repeat, first, fell]) == "6a:1"
  expect build([repeat, first, fell], :french).levels[0].latest == first.date
}

test "on a tie, the ascent that was logged first is the first" {
  expect drawn([sent("a", "6b", "2026-01-01"), sent("a", "6a", "2026-01-01")]) == "6b:1"

  first = sent("a", "6b", "2026-01-01")
  second = Entry { ..sent("a", "6a", "2026-01-01"), place_in_day: 2 }
  expect drawn([first, second]) == "6b:1" and drawn([second, first]) == "6b:1"
}

test "falls, rests and attempts never count" {
  entry = sent("a", "6a", "2026-01-01")
  expect drawn([Entry { ..entry, falls: 1 }]) == ""
  expect drawn([Entry { ..entry, rests: 1 }]) == ""
  expect drawn([Entry { ..entry, style: :attempt }]) == ""
}

test "a repeat doesn't stand in for a first ascent that isn't wanted" {
  first = Entry { ..sent("a", "6a", "2024-01-01"), verdict: each(Verdict.rejected, :hidden) }
  expect drawn([first, sent("a", "6a", "2026-01-01")]) == ""
}

test "a route is left out by its first clean ascent's verdict, whatever a repeat's is" {
  (verdict, in_french, in_font) = each((Verdict.wanted, 0, 1), (:rejected, 1, 1), (:hidden, 0, 0))
  first = Entry { ..sent("a", "6a", "2024-01-01"), verdict }
  repeat = Entry { ..sent("a", "6a", "2026-01-01"), verdict: each(Verdict.all) }
  project = Entry { ..repeat, route_key: "b", rests: 1 }
  log = [repeat, first, project]
  expect build(log, :french).left_out == LeftOut { by_system: 0, by_condition: in_french }
  expect build(log, :font).left_out == LeftOut { by_system: in_font, by_condition: 0 }
}
