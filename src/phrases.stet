// Turns plain words, such as "sport routes outdoors since last spring", into a formula. A formula
// is made only of this module's own text and of dates, so nothing that was typed can change its
// shape.
import time { Date, YearMonth }

// Returns none unless every word is understood, since skipping one would count the wrong ascents.
pub fn to_formula(text: Str, today: Date) -> Text? {
  groups = grouped(try clauses_in(text, today))
  if not describes_one_set(groups) { return none }
  groups.map(group => group.formula()).filter(formula => not formula.is_empty()).join(" and ")
}

type Topic = discipline | style | place | period | since(Date) | before(Date) | slips

fn Topic.is_kind_of_climb(self) -> Bool { self is :discipline | :style | :place }
fn Topic.is_date(self) -> Bool { self is :period | :since(_) | :before(_) }

// Whether clauses on this topic are alternatives, as in "sport and trad". Otherwise each applies.
fn Topic.has_alternatives(self) -> Bool { @is_kind_of_climb() or self is :period }

// How a clause is joined to the one before it. A comma is the same as "and".
type Joint = unjoined | by_and | by_or

data Clause {
  topic: Topic,
  formula: Text,  // empty if it accepts every ascent, as "routes" does
  joint: Joint,
  follows_filler: Bool,  // only for `gives_dates_once`, where a filler keeps two dates apart
}

// A run of alternatives, or else a single clause.
data Group { topic: Topic, clauses: List<Clause> }

fn grouped(take clauses: List<Clause>) -> List<Group> {
  var groups = List<Group>()
  for clause in take clauses {
    topic = clause.topic
    if topic.has_alternatives() and groups.last() is some(group) and group.topic == topic {
      groups[groups.size - 1].clauses.push(clause)
    } else {
      groups.push(Group { topic, clauses: [clause] })
    }
  }

  groups
}

fn Group.formula(self) -> Text {
  joined = @clauses.map(clause => clause.formula).join(" or ")
  if @clauses.size > 1 { "({joined})" } else { joined }
}

// ## README.md's rules for words, in its order

fn describes_one_set(groups: [Group]) -> Bool {
  groups.all(is_joined_properly)
    and not repeats_a_topic(groups)
    and not surrounds_alternatives(groups)
    and gives_dates_once(groups)
}

// This refuses "sport or outdoors", "top rope flashes" and "routes and boulders", in that order.
fn is_joined_properly(group: Group) -> Bool {
  clauses = group.clauses
  clauses[0].joint != :by_or
    and clauses[1..].all(clause => clause.joint != :unjoined)
    and (clauses.size == 1 or clauses.all(clause => not clause.formula.is_empty()))
}

// "Outdoor routes and indoor boulders" needs a formula's parentheses.
fn repeats_a_topic(groups: [Group]) -> Bool {
  for at, group in groups {
    if group.topic.has_alternatives() and groups[..at].any(other => other.topic == group.topic) {
      return true
    }
  }

  false
}

// "Outdoor sport and trad onsights" could be one set of climbs or two.
fn surrounds_alternatives(groups: [Group]) -> Bool {
  for at, group in groups {
    if group.clauses.size > 1 and names_a_kind(groups[..at]) and names_a_kind(groups[at + 1..]) {
      return true
    }
  }

  false
}

fn names_a_kind(groups: [Group]) -> Bool { groups.any(group => group.topic.is_kind_of_climb()) }

fn gives_dates_once(groups: [Group]) -> Bool {
  first = groups.find_where(group => group.topic.is_date()) else return true
  last = groups.find_last_where(group => group.topic.is_date()) else panic("there's a first")
  span = groups[first..=last]
  if span.flat_map(group => group.clauses)[1..].any(clause => clause.follows_filler) {
    return false
  }

  match span.map(group => group.topic) {
    [_] => true
    [:since(start), :before(end)] | [:before(end), :since(start)] => start < end
    else => false
  }
}

// ## Reading the words

fn clauses_in(text: Str, today: Date) -> List<Clause>? {
  spaced = text.lower_ascii().replace(",", " , ")
  var words = Words { all: spaced.words().list() }, clauses = List<Clause>()
  loop {
    follows_filler = words.eat_fillers(clauses)
    if words.are_used_up() { return clauses }
    joint = words.joint()
    (topic, formula) = try words.topic_and_formula(today)
    clauses.push(Clause { topic, formula, joint, follows_filler })
  }
}

type Words { all: List<Str>, at: Size = 0 }

fn Words.are_used_up(self) -> Bool { @at == @all.size }

// Moves past the first of these phrases that comes next, and returns whether one did.
fn Words.eat(edit self, phrases: [Str]) -> Bool {
  for phrase in phrases {
    wanted = phrase.words().list()
    if @all[@at..].first_items(wanted.size) == wanted {
      @at += wanted.size
      return true
    }
  }

  false
}

// After a discipline these add nothing, as in "sport routes". Otherwise they name every discipline.
const general_nouns: [Str] = ["ascents", "climbs", "routes", "sends"]

// Moves past any words that add nothing to the earlier clauses, and returns whether there were any.
fn Words.eat_fillers(edit self, earlier: [Clause]) -> Bool {
  start = @at
  while @all.get(@at) is some(word) and is_filler(word, earlier) { @at += 1 }
  @at > start
}

fn is_filler(word: Str, earlier: [Clause]) -> Bool {
  word == "all" or (general_nouns.has(word) and has_discipline_since_joint(earlier))
}

// Whether a discipline has been named since the last comma, "and" or "or".
fn has_discipline_since_joint(clauses: [Clause]) -> Bool {
  for clause in reverse clauses {
    if clause.topic == :discipline { return true }
    if clause.joint != :unjoined { break }
  }

  false
}

fn Words.joint(edit self) -> Joint {
  if @eat(["or", ", or"]) { return :by_or }
  if @eat(["and", ", and", ","]) { :by_and } else { :unjoined }
}

const fixed_clauses: [([Str], Topic, Str)] = [
  (["sport"], :discipline, `discipline = "sport"`),
  (["trad"], :discipline, `discipline = "trad"`),
  (["boulder problems", "bouldering problems", "problems"], :discipline, `discipline = "boulder"`),
  (["boulder", "boulders", "bouldering"], :discipline, `discipline = "boulder"`),
  (general_nouns, :discipline, ""),
  (["onsight", "onsights"], :style, `style = "onsight"`),
  (["flash", "flashes"], :style, `style = "flash"`),
  (["redpoint", "redpoints"], :style, `style = "redpoint"`),
  (["top rope", "top ropes"], :style, `style = "top_rope"`),
  (["outdoor", "outdoors"], :place, "outdoors"),
  (["indoor", "indoors"], :place, "not outdoors"),
  (["without falls or rests", "without rests or falls"], :slips, "falls = 0 and rests = 0"),
  (["without falls"], :slips, "falls = 0"),
  (["without rests"], :slips, "rests = 0"),
]

fn Words.topic_and_formula(edit self, today: Date) -> (Topic, Text)? {
  for (phrases, topic, formula) in fixed_clauses {
    if @eat(phrases) { return (topic, formula) }
  }

  if @eat(["since"]) {
    start = (try @period(today)).first
    return (:since(start), "date >= {start}")
  }

  if @eat(["before"]) {
    end = (try @period(today)).first
    return (:before(end), "date < {end}")
  }

  _ = @eat(["in", "on"])
  period = try @period(today)
  (:period, "date >= {period.first} and date <= {period.last}")
}

// ## Periods

data Period { first: Date, last: Date }

// Each season's names and its first month, in the northern hemisphere.
const last_seasons: [([Str], Int)] = [
  (["last spring"], 3),
  (["last summer"], 6),
  (["last autumn", "last fall"], 9),
  (["last winter"], 12),
]

fn Words.period(edit self, today: Date) -> Period? {
  for (phrases, first_month) in last_seasons {
    if @eat(phrases) { return last_season(first_month, today) }
  }

  if @eat(["this year"]) { return whole_year(today.year) }
  if @eat(["last year"]) { return whole_year(today.year - 1) }
  if @eat(["this month"]) { return months_from(today.year_month(), 1) }
  if @eat(["last month"]) {
    return months_from(try today.year_month().plus_months(-1), 1)
  }

  word = try @all.get(@at)
  @at += 1
  if Date.parse(word) is some(day) { return Period { first: day, last: day } }
  if YearMonth.parse(word) is some(month) { return months_from(month, 1) }
  if word.size == 4 { whole_year(try word.to_int()) } else { none }
}

// Returns the latest such season that has ended.
fn last_season(first_month: Int, today: Date) -> Period? {
  latest_start = try today.year_month().plus_months(-3)
  months_back = (latest_start.month - first_month).floor_mod(12)
  months_from(try latest_start.plus_months(-months_back), 3)
}

fn whole_year(year: Int) -> Period? { months_from((try Date.of(year, 1, 1)).year_month(), 12) }

fn months_from(start: YearMonth, count: Int) -> Period? {
  Period { first: start.first_day(), last: (try start.plus_months(count - 1)).last_day() }
}
