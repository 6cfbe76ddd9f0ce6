// Turns plain words, such as "sport routes outdoors since last spring", into a formula. A formula
// is made only of this module's own text and of dates, so nothing that was typed can change its
// shape.
import time { Date, YearMonth }

// A filler is a word that adds nothing, such as "all".
type Topic = discipline | style | place | period | since(Date) | before(Date) | slips | filler

fn Topic.is_kind_of_climb(self) -> Bool { self is :discipline | :style | :place }
fn Topic.is_date(self) -> Bool { self is :period | :since(_) | :before(_) }

// Whether clauses on this topic are alternatives, as in "sport and trad". Otherwise each applies.
fn Topic.has_alternatives(self) -> Bool { @is_kind_of_climb() or self is :period }

// An empty formula accepts every ascent.
data Clause { topic: Topic, formula: Text }

// Returns none unless every word is understood, since skipping one would count the wrong ascents.
pub fn to_formula(text: Str, today: Date) -> Text? {
  spaced = text.lower_ascii().replace(",", " , ")
  var words = Words { all: spaced.words().list() }, groups = List<List<Clause>>()
  var topics = List<Topic>()
  var has_discipline = false  // since the last comma, "and" or "or"
  while not words.are_used_up() {
    if words.eat(["all"]) or (has_discipline and words.eat(general_nouns)) {
      topics.push(:filler)
      continue
    }

    is_alternative = words.eat(["or", ", or"])
    is_joined = is_alternative or words.eat(["and", ", and", ","])
    clause = try words.clause(today)
    topic = clause.topic
    topics.push(topic)
    has_discipline = topic == :discipline or (has_discipline and not is_joined)
    if topic.has_alternatives() and groups.last() is some(group) and group[0].topic == topic {
      // "top rope flashes" and "routes, sport" aren't alternatives.
      if not is_joined or clause.formula.is_empty() or group[0].formula.is_empty() { return none }
      groups[groups.size - 1].push(clause)
      continue
    }

    // "sport or outdoors" and "outdoor routes and indoor boulders" need a formula's parentheses.
    is_repeated = topic.has_alternatives() and groups.any(group => group[0].topic == topic)
    if is_alternative or is_repeated { return none }
    groups.push([clause])
  }

  if surrounds_alternatives(groups) or not gives_dates_once(topics) { return none }
  groups.map(either).filter(formula => not formula.is_empty()).join(" and ")
}

// "Outdoor sport and trad onsights" could be one set of climbs or two.
fn surrounds_alternatives(groups: [List<Clause>]) -> Bool {
  for at, group in groups {
    if group.size > 1 and names_a_kind(groups[..at]) and names_a_kind(groups[at + 1..]) {
      return true
    }
  }

  false
}

fn names_a_kind(groups: [List<Clause>]) -> Bool {
  groups.any(group => group[0].topic.is_kind_of_climb())
}

fn gives_dates_once(topics: [Topic]) -> Bool {
  first = topics.find_where(topic => topic.is_date()) else return true
  last = topics.find_last_where(topic => topic.is_date()) else panic("there's a first")
  match topics[first..=last] {
    [_] => true
    [:since(start), :before(end)] | [:before(end), :since(start)] => start < end
    several => several.all(topic => topic is :period)
  }
}

// After a discipline these add nothing, as in "sport routes". Otherwise they name every discipline.
const general_nouns: [Str] = ["ascents", "climbs", "routes", "sends"]

fn either(clauses: List<Clause>) -> Text {
  joined = clauses.map(clause => clause.formula).join(" or ")
  if clauses.size > 1 { "({joined})" } else { joined }
}

type Words { all: List<Str>, at: Size = 0 }

fn Words.are_used_up(self) -> Bool { @at == @all.size }

// Moves past the first of these phrases that comes next, and returns whether one did.
fn Words.eat(edit self, phrases: [Str]) -> Bool {
  for phrase in phrases {
    wanted = phrase.words().list()
    if @all[@at..].first_items(wanted.size) == wanted {
      @at += wanted.size
      return true
    }
  }

  false
}

const fixed_clauses: [([Str], Topic, Str)] = [
  (["sport"], :discipline, `discipline = "sport"`),
  (["trad"], :discipline, `discipline = "trad"`),
  (["boulder problems", "bouldering problems", "problems"], :discipline, `discipline = "boulder"`),
  (["boulder", "boulders", "bouldering"], :discipline, `discipline = "boulder"`),
  (general_nouns, :discipline, ""),
  (["onsight", "onsights"], :style, `style = "onsight"`),
  (["flash", "flashes"], :style, `style = "flash"`),
  (["redpoint", "redpoints"], :style, `style = "redpoint"`),
  (["top rope", "top ropes"], :style, `style = "top_rope"`),
  (["outdoor", "outdoors"], :place, "outdoors"),
  (["indoor", "indoors"], :place, "not outdoors"),
  (["without falls or rests", "without rests or falls"], :slips, "falls = 0 and rests = 0"),
  (["without falls"], :slips, "falls = 0"),
  (["without rests"], :slips, "rests = 0"),
]

fn Words.clause(edit self, today: Date) -> Clause? {
  for (phrases, topic, formula) in fixed_clauses {
    if @eat(phrases) { return Clause { topic, formula } }
  }

  if @eat(["since"]) {
    start = (try @period(today)).first
    return Clause { topic: :since(start), formula: "date >= {start}" }
  }

  if @eat(["before"]) {
    end = (try @period(today)).first
    return Clause { topic: :before(end), formula: "date < {end}" }
  }

  _ = @eat(["in", "on"])
  period = try @period(today)
  Clause { topic: :period, formula: "date >= {period.first} and date <= {period.last}" }
}

// ## Periods

data Period { first: Date, last: Date }

// Each season's names and its first month, in the northern hemisphere.
const last_seasons: [([Str], Int)] = [
  (["last spring"], 3),
  (["last summer"], 6),
  (["last autumn", "last fall"], 9),
  (["last winter"], 12),
]

fn Words.period(edit self, today: Date) -> Period? {
  for (phrases, first_month) in last_seasons {
    if @eat(phrases) { return last_season(first_month, today) }
  }

  if @eat(["this year"]) { return whole_year(today.year) }
  if @eat(["last year"]) { return whole_year(today.year - 1) }
  if @eat(["this month"]) { return months_from(today.year_month(), 1) }
  if @eat(["last month"]) {
    return months_from(try today.year_month().plus_months(-1), 1)
  }

  word = try @all.get(@at)
  @at += 1
  if Date.parse(word) is some(day) { return Period { first: day, last: day } }
  if YearMonth.parse(word) is some(month) { return months_from(month, 1) }
  if word.size == 4 { whole_year(try word.to_int()) } else { none }
}

// Returns the latest such season that has ended.
fn last_season(first_month: Int, today: Date) -> Period? {
  latest_start = try today.year_month().plus_months(-3)
  months_back = (latest_start.month - first_month).floor_mod(12)
  months_from(try latest_start.plus_months(-months_back), 3)
}

fn whole_year(year: Int) -> Period? { months_from((try Date.of(year, 1, 1)).year_month(), 12) }

fn months_from(start: YearMonth, count: Int) -> Period? {
  Period { first: start.first_day(), last: (try start.plus_months(count - 1)).last_day() }
}
