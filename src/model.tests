// A slow, plain version of the rules, with random ascents and conditions to try it on. It's written
// from SPEC.md, README.md and NOTES.md, and calls nothing of the server's.
import json { Json }
import random { Rng }
import ./pinned_chart { PinnedGrade, ladder_of }

// An ascent, as a client sends it.
pub data Climb is Json {
  crag: Text = "Siurana",
  route: Text,
  discipline: Text = "sport",
  outdoors: Bool = true,
  system: Text = "french",
  grade: Text = "6a",
  style: Text = "redpoint",
  falls: Int = 0,
  rests: Int = 0,
  date: Text = "2026-06-01",
}

// ## The rules

// Returns the first clean ascents that pass the tests. `log` is in the order in which it was
// logged.
fn sends_that_pass(log: [Climb], tests: [Test]) -> List<Climb> {
  var seen = Set<(Bool, Text, Text)>(), sends = List<Climb>()
  for climb in log.sorted_by(climb => climb.date[..]) {
    if climb.falls > 0 or climb.rests > 0 or climb.style == "attempt" { continue }
    is_first = seen.add((climb.discipline == "boulder", plain(climb.crag), plain(climb.route)))
    if is_first and tests.all(test => test.accepts(climb)) { sends.push(climb) }
  }

  sends
}

// Returns a sheet's rows, as in "6a|2|2026-06-01".
pub fn expected_rows(log: [Climb], system: Str, tests: [Test]) -> List<Text> {
  sends = sends_that_pass(log, tests)
  var rows = List<Text>(), empty_rows = List<Text>()
  for at, grade in reverse ladder_of(system) {
    dates = sends.filter(climb => rank_in(system, climb) == at).map(climb => climb.date).sorted()
    if dates.last() is some(latest) {
      rows.append(replace(edit empty_rows, []))
      rows.push("{grade.name}|{dates.size}|{latest}")
    } else if not rows.is_empty() {
      empty_rows.push("{grade.name}|0|")
    }
  }

  rows
}

// Returns `routes`, `by_system` and `by_condition`, for a viewer whose share accepts `shared`.
pub fn expected_totals(log: [Climb], system: Str, shared: Test, asked: Test) -> (Int, Int, Int) {
  sends = sends_that_pass(log, [shared])
  shown = sends.filter(climb => (climb.discipline == "boulder") == (system is "font" | "hueco"))
  accepted = shown.count(climb => asked.accepts(climb))
  (accepted, sends.size - shown.size, shown.size - accepted)
}

// Returns the rows that an import adds. Each logged ascent strikes out the first that it matches.
pub fn new_rows(log: [Climb], sheet: [Climb]) -> List<Climb> {
  var left = copy sheet
  for logged in log {
    if left.find_where(row => plainly(row) == plainly(logged)) is some(at) { _ = left.remove(at) }
  }

  left
}

fn plainly(climb: Climb) -> Climb {
  Climb { ..climb, crag: plain(climb.crag), route: plain(climb.route) }
}

const systems: [Str] = ["french", "yds", "uiaa", "ewbank", "font", "hueco"]
const ladders: Map<Text, List<PinnedGrade>> = Map.of(systems, name => ("{name}", ladder_of(name)))

// Returns how many of the system's grades are easier than the climb's, if it has one there.
fn rank_in(system: Str, climb: Climb) -> Int? {
  logged = ladders[climb.system].first_where(grade => grade.name == climb.grade)
    else panic("a climb has a real grade")
  shown = try logged.equivalents.get(system)
  ladders[system].find_where(grade => grade.name == shown)
}

// Each row has the ways to type one name or part of one, with its plainest first.
const crags: [[Str]] = [
  ["siurana", "Siurana", " SIURANA ", "Siu\u{ad}rana \u{200b}"],
  ["ceuse", "Ceuse", "céüse", "CÉÜSE", "Ce\u{301}u\u{308}se"],
  ["saint-leger", "Saint-Léger", "Saint\u{2013}Leger", "Saint \u{2013} Léger"],
  ["saint leger", "Saint Léger"],
  ["geyikbayiri", "Geyikbayırı", "GEYİKBAYIRI", "GEYIKBAYIRI"],
]

const routes: [[Str]] = [
  ["l'ami", "L’Ami", "L'AMI", "L‘Ami", "L´ami"],
  ["la rambla", "La  Rambla", "la\u{a0}rambla", "Là \u{200e} Rambla"],
  ["larambla", "LaRambla", "La\u{200b}Rambla"],
  ["май", "Май", "Маи\u{306}"],
  ["маи", "Маи"],
  ["μαιοσ", "Μάιος", "ΜΑΪΟΣ"],
  ["grosse wand", "Große Wand", "GROSSE\tWAND"],
  ["100%\"pur\"", "100% \"Pur\"", "100% “Pur”", "100% «\u{a0}Pur\u{a0}»"],
  ["pourquoi pas?!", "Pourquoi pas ? !", "Pourquoi pas\u{202f}?!"],
  ["siurana", "Siurana"],
]

const parts: [[Str]] = [
  ["la", "LA"],
  ["l'a", "L’A", "lʼa"],
  ["ce", "cé", "CÉ", "Ç\u{200b}e"],
  ["t-l", "t\u{2014}l", "t - l"],
  ["и", "И"],
  ["ir", "ır", "İR"],
  ["αι", "άι", "ΑΪ"],
  ["ss", "ß"],
  ["a r", "A  R"],
  ["%"],
  ["_"],
]

fn plain(typed: Str) -> Text {
  for names in [crags, routes, parts] {
    if names.first_where(spellings => spellings.has(typed)) is some(spellings) {
      return spellings[0]
    }
  }

  panic("a name comes from the tables")
}

// A comparison's sign, and whether it's true when its left side is lower, the same or higher.
pub table Sign | typed: Str | if_lower: Bool | if_same: Bool | if_higher: Bool {
  equal        | "="        | false          | true          | false
  unequal      | "!="       | true           | false         | true
  less         | "<"        | true           | false         | false
  at_most      | "<="       | true           | true          | false
  greater      | ">"        | false          | false         | true
  at_least     | ">="       | false          | true          | true
}

fn Sign.holds<T: Ordered>(self, left: T, right: T) -> Bool {
  if left < right { @if_lower } else if right < left { @if_higher } else { @if_same }
}

pub type TextField = crag | route | discipline | style | system

fn TextField.of(self, climb: Climb) -> Text {
  match self {
    :crag => plain(climb.crag)
    :route => plain(climb.route)
    :discipline => climb.discipline
    :style => climb.style
    :system => climb.system
  }
}

// What a condition means. A grade is given by its system and its rank there.
pub type Test =
  | all(List<Test>)
  | either(List<Test>)
  | opposite(Test)
  | outdoors
  | among(TextField, List<Text>)
  | contains(TextField, Text)
  | starts_with(TextField, Text)
  | slips(Sign, Int, are_falls: Bool)
  | date(Sign, Text)
  | grade(Text, Sign, Int, is_on_right: Bool)

fn Test.accepts(self, climb: Climb) -> Bool {
  match self {
    :all(tests) => tests.all(test => test.accepts(climb))
    :either(tests) => tests.any(test => test.accepts(climb))
    :opposite(test) => not test.accepts(climb)
    :outdoors => climb.outdoors
    :among(field, words) => words.has(field.of(climb))
    :contains(field, part) => field.of(climb).contains(part)
    :starts_with(field, part) => field.of(climb).starts_with(part)
    :slips(sign, count, are_falls) =>
      sign.holds(if are_falls { climb.falls } else { climb.rests }, count)
    :date(sign, day) => sign.holds(climb.date, day)
    :grade(system, sign, named, is_on_right) => {
      rank = rank_in(system, climb) else return sign is :unequal
      if is_on_right { sign.holds(named, rank) } else { sign.holds(rank, named) }
    }
  }
}

// ## Random inputs

fn pick<T: Copy>(edit rng: Rng, choices: [T]) -> T { choices[rng.below(choices.size)] }

fn any_spelling(edit rng: Rng, names: [[Str]]) -> Str { pick(edit rng, pick(edit rng, names)) }

const disciplines: [Str] = ["sport", "trad", "boulder"]
const styles: [Str] = ["onsight", "flash", "redpoint", "top_rope", "attempt"]

// These are at the edges of the periods below.
const days: [Str] = [
  "2025-12-31", "2026-01-01", "2026-02-28", "2026-03-01", "2026-05-31", "2026-06-01", "2027-02-28",
]

pub fn random_system(edit rng: Rng) -> Str { pick(edit rng, systems) }

// Most are from a few bands that have several grades, so that ascents and conditions often meet.
fn random_rank(edit rng: Rng, system: Str) -> Int {
  ladder = ladders[system]
  usual = ladder.find_where(grade => grade.band == if system is "font" | "hueco" { 4 } else { 11 })
    else panic("each system has that band")
  if rng.below(4) == 0 { rng.below(ladder.size) } else { usual + rng.below(4) }
}

pub fn random_ascent(edit rng: Rng) -> Climb {
  system = random_system(edit rng)
  Climb {
    crag: any_spelling(edit rng, crags),
    route: any_spelling(edit rng, routes),
    discipline: if system is "font" | "hueco" { "boulder" } else { disciplines[rng.below(2)] },
    outdoors: rng.below(3) > 0,
    system,
    grade: ladders[system][random_rank(edit rng, system)].name,
    style: pick(edit rng, styles),
    falls: rng.below(8) / 7,
    rests: rng.below(8) / 7,
    date: pick(edit rng, days),
  }
}

// Some of its rows are new. The others repeat a logged ascent or an earlier row, in any spelling.
pub fn random_sheet(edit rng: Rng, log: [Climb]) -> List<Climb> {
  var sheet = List<Climb>()
  for _ in 0..rng.below(8) {
    climb = match rng.below(3) {
      0 if not log.is_empty() => pick(edit rng, log)
      1 if not sheet.is_empty() => pick(edit rng, sheet)
      else => random_ascent(edit rng)
    }

    crag = respelled(edit rng, crags, climb.crag)
    sheet.push(Climb { ..climb, crag, route: respelled(edit rng, routes, climb.route) })
  }

  sheet
}

fn respelled(edit rng: Rng, names: [[Str]], name: Str) -> Text {
  pick(
    edit rng,
    names.first_where(spellings => spellings.has(name)) else panic("it's a known name"),
  )
}

pub data Asked { typed: Text, test: Test, may_be_two_sets: Bool = false }

// No name that's drawn has "like" in it.
pub fn Asked.is_refused(self) -> Bool { @may_be_two_sets or @typed.count(" like ") > 2 }

pub fn random_condition(edit rng: Rng, system: Str) -> Asked {
  match rng.below(6) {
    0 => Asked { typed: "", test: :all([]) }
    1 => random_words(edit rng)
    else => random_formula(edit rng, system, rng.below(3))
  }
}

fn random_formula(edit rng: Rng, system: Str, depth: Int) -> Asked {
  if depth == 0 { return random_comparison(edit rng, system) }
  one = random_formula(edit rng, system, depth - 1)
  other = random_formula(edit rng, system, depth - 1)
  match rng.below(4) {
    0 => Asked { typed: "not ({one.typed})", test: :opposite(one.test) }
    1 => Asked { typed: "({one.typed}) and ({other.typed})", test: :all([one.test, other.test]) }
    else => Asked {
      typed: "({one.typed}) or ({other.typed})",
      test: :either([one.test, other.test]),
    }
  }
}

fn quoted(text: Str) -> Text { "\"{text.replace("\"", "\\\"")}\"" }

fn random_comparison(edit rng: Rng, system: Str) -> Asked {
  sign = pick(edit rng, Sign.all)
  (rank, other_rank) = (random_rank(edit rng, system), random_rank(edit rng, system))
  (grade, other_grade) =
    (quoted(ladders[system][rank].name), quoted(ladders[system][other_rank].name))
  (name_field, part) = (pick(edit rng, [TextField.crag, :route]), any_spelling(edit rng, parts))
  (day, slips) = (pick(edit rng, days), rng.below(2))
  (typed, test): (Text, Test) = match rng.below(13) {
    0 => ("outdoors", :outdoors)
    1 => ("grade {sign.typed} {grade}", :grade(system, sign, rank, false))
    2 => ("{grade} {sign.typed} grade", :grade(system, sign, rank, true))
    3 => (
      "grade in ({grade}, {other_grade})",
      :either([:grade(system, :equal, rank, false), :grade(system, :equal, other_rank, false)]),
    )
    4 => ("date {sign.typed} {day}", :date(sign, day))
    5 => ("falls {sign.typed} {slips}", :slips(sign, slips, true))
    6 => ("rests {sign.typed} {slips}", :slips(sign, slips, false))
    7 => ("{name_field.name} contains {quoted(part)}", :contains(name_field, plain(part)))
    8 => ("{name_field.name} starts_with {quoted(part)}", :starts_with(name_field, plain(part)))
    9 => (`route like "L_%AM%"`, :among(:route, ["l'ami", "la rambla", "larambla"]))
    else => return random_choice(edit rng)
  }

  Asked { typed, test }
}

fn random_choice(edit rng: Rng) -> Asked {
  field = pick(edit rng, TextField.all)
  words = List.filled_by(2, _ => match field {
    :crag => any_spelling(edit rng, crags)
    :route => any_spelling(edit rng, routes)
    :discipline => pick(edit rng, disciplines)
    :style => pick(edit rng, styles)
    :system => random_system(edit rng)
  })

  meant = words.map(word => if field is :crag | :route { plain(word) } else { "{word}" })
  (one, other) = (quoted(words[0]), quoted(words[1]))
  match rng.below(4) {
    0 => Asked { typed: "{field.name} = {one}", test: :among(field, [meant[0]]) }
    1 => Asked { typed: "{one} != {field.name}", test: :opposite(:among(field, [meant[0]])) }
    2 => Asked { typed: "{field.name} in ({one}, {other})", test: :among(field, meant) }
    else => Asked {
      typed: "{field.name} not in ({one}, {other})",
      test: :opposite(:among(field, meant)),
    }
  }
}

// Each period's first and last days, as seen from 2027-03-01, when a scene starts.
const periods: [(Str, Str, Str)] = [
  ("last spring", "2026-03-01", "2026-05-31"),
  ("last summer", "2026-06-01", "2026-08-31"),
  ("last winter", "2026-12-01", "2027-02-28"),
  ("last year", "2026-01-01", "2026-12-31"),
  ("last month", "2027-02-01", "2027-02-28"),
  ("2025", "2025-01-01", "2025-12-31"),
  ("2026-02", "2026-02-01", "2026-02-28"),
]

fn random_words(edit rng: Rng) -> Asked {
  (period, first, last) = pick(edit rng, periods)
  topics: List<List<(Text, Test)>> = [
    [
      ("sport routes", :among(:discipline, ["sport"])),
      ("Boulders", :among(:discipline, ["boulder"])),
      ("trad or bouldering", :among(:discipline, ["trad", "boulder"])),
    ],
    [
      ("redpoints", :among(:style, ["redpoint"])),
      ("onsights, flashes and top ropes", :among(:style, ["onsight", "flash", "top_rope"])),
    ],
    [("outdoors", :outdoors), ("indoors", :opposite(:outdoors))],
    [
      ("since {period}", :date(:at_least, first)),
      ("before {period}", :date(:less, first)),
      ("in {period}", :all([:date(:at_least, first), :date(:at_most, last)])),
    ],
    [("without falls", :slips(:equal, 0, true)), ("without rests", :slips(:equal, 0, false))],
  ]

  picks = topics.map(topic => if rng.below(2) == 0 { some(pick(edit rng, topic)) } else { none })
  clauses = picks.filter_map(clause => clause)
  Asked {
    typed: clauses.map(clause => clause.0).join(" "),
    test: :all(clauses.map(clause => clause.1)),

    // The alternative styles are between a discipline and a place.
    may_be_two_sets: picks is [some(_), some((style, _)), some(_), ..] and style.contains(" and "),
  }
}
