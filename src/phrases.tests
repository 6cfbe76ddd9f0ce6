import filters { Record }
import random { Rng }

fn read(text: Str, today: Str = "2027-01-07") -> Text? {
  to_formula(text, Date.parse(today) else panic("the test names a real date"))
}

expect read("Sport routes outdoors since last spring without falls")
  == `discipline = "sport" and outdoors and date >= 2026-03-01 and falls = 0`

expect read("") == "" and read("all routes") == ""
expect read("indoors, without falls or rests") == "not outdoors and falls = 0 and rests = 0"
expect read("since 2025-06 before 2026") == "date >= 2025-06-01 and date < 2026-01-01"

test "neighbors on one topic are alternatives" {
  both = `(discipline = "sport" or discipline = "trad")`
  expect read("sport and trad routes") == both and read("sport or trad") == both
  expect read("sport routes, and trad routes") == both
  expect read("sport onsights, flashes")
    == `discipline = "sport" and (style = "onsight" or style = "flash")`
  expect read("in 2024 and 2026")
    == "(date >= 2024-01-01 and date <= 2024-12-31 or date >= 2026-01-01 and date <= 2026-12-31)"
}

test "problems are boulders" {
  expect read("outdoor problems") == `outdoors and discipline = "boulder"`
  expect read("boulder problems") == `discipline = "boulder"`
}

test "words that could be misread aren't read at all" {
  text = each(
    "sport routes on granite",
    "not sport",
    "sport or outdoors",
    "sport flashes and trad onsights",
    "outdoor routes and indoor boulders",
    "routes and boulders",
    "top rope flashes",
    "last spring 2025",
    "since 2026 or without falls",
    "or sport",
    "sport or",
    "sport and",
    "since",
    "since 2026-02-30",
    `outdoors and grade >= "6a"`,
  )
  expect read(text) is none
}

test "a word that adds nothing keeps two dates apart, but not other alternatives" {
  expect read("since 2025 all before 2026") is none and read("trad in 2025 routes and 2026") is none
  expect read("trad routes since 2025 all") == `discipline = "trad" and date >= 2025-01-01`
  expect read("flashes all and onsights") == `(style = "flash" or style = "onsight")`
}

test "a period runs from its first day to its last" {
  expect read("last winter", "2028-03-01") == "date >= 2027-12-01 and date <= 2028-02-29"
  expect read("last fall") == "date >= 2026-09-01 and date <= 2026-11-30"
  expect read("last summer") == "date >= 2026-06-01 and date <= 2026-08-31"
  expect read("last month") == "date >= 2026-12-01 and date <= 2026-12-31"
  expect read("this month") == "date >= 2027-01-01 and date <= 2027-01-31"
  expect read("last year") == "date >= 2026-01-01 and date <= 2026-12-31"
  expect read("this year") == "date >= 2027-01-01 and date <= 2027-12-31"
  expect read("on 2026-05-04") == "date >= 2026-05-04 and date <= 2026-05-04"
}

test "a season is the last one only once it has ended" {
  expect read("since last spring", "2027-05-31") == "date >= 2026-03-01"
  expect read("since last spring", "2027-06-01") == "date >= 2027-03-01"
  expect read("since last winter", "2027-01-07") == "date >= 2025-12-01"
}

test "whatever is understood becomes a valid formula" (picks: List<u8>, today: Date) {
  known = "sport trad routes , flash indoors or and since before in last this spring year without falls 2026".words()
    .list()
  text = picks.map(pick => known[Int(pick) % known.size]).join(" ")
  if to_formula(text, today) is some(formula) and formula != "" { _ = filters.parse(formula) }
}

// ## Against what a climber means
// A description is a noun with words around it, as in "outdoor sport routes in 2025". It means the
// climbs of which every one of its words is true.

data Word { text: Str, topic: Str, meaning: Str }

const adjectives: [(Str, Str, Str)] = [
  ("sport", "discipline", `discipline = "sport"`),
  ("trad", "discipline", `discipline = "trad"`),
  ("flash", "style", `style = "flash"`),
  ("top rope", "style", `style = "top_rope"`),
  ("outdoor", "place", "outdoors"),
  ("indoor", "place", "not outdoors"),
]

const nouns: [(Str, Str, Str)] = [
  ("routes", "noun", "true"),
  ("sends", "noun", "true"),
  ("boulders", "discipline", `discipline = "boulder"`),
  ("problems", "discipline", `discipline = "boulder"`),
  ("boulder problems", "discipline", `discipline = "boulder"`),
]

const adverbs: [(Str, Str, Str)] = [
  ("outdoors", "place", "outdoors"),
  ("indoors", "place", "not outdoors"),
  ("in 2026", "period", "date >= 2026-01-01"),
  ("last spring", "period", "date = 2026-04-01"),
]

fn pick(edit rng: Rng, count: Int, words: [(Str, Str, Str)]) -> List<Word> {
  List.filled_by(count, _ => {
    (text, topic, meaning) = words[rng.below(words.size)]
    Word { text, topic, meaning }
  })
}

fn random_description(edit rng: Rng) -> List<Word> {
  (before, after) = (rng.below(3), rng.below(3))
  pick(edit rng, before, adjectives) + pick(edit rng, 1, nouns) + pick(edit rng, after, adverbs)
}

fn typed(words: [Word]) -> Text { words.map(word => word.text).join(" ") }

fn every_climb() -> List<Record> {
  var climbs = List<Record>()
  for discipline in ["sport", "trad", "boulder"] {
    for style in ["flash", "top_rope", "redpoint"] {
      for day in ["2025-04-01", "2026-04-01", "2026-10-01"] {
        for outdoors in [true, false] {
          var climb = Record()
          climb["discipline"] = :text(discipline)
          climb["style"] = :text(style)
          climb["date"] = :date(Date.parse(day) else panic("it's a real date"))
          climb["outdoors"] = :bool(outdoors)
          climbs.push(climb)
        }
      }
    }
  }

  climbs
}

// Returns where the climbs that a formula accepts are in `every_climb`.
fn accepted_by(formula: Str) -> List<Int> {
  filter = if formula.is_empty() { filters.everything() } else { filters.parse(formula) }
  var accepted = List<Int>()
  for at, climb in every_climb() {
    if filter.matches(climb) else panic("a climb has each field") { accepted.push(at) }
  }

  accepted
}

fn meant_by(words: [Word]) -> List<Int> {
  accepted_by(words.map(word => word.meaning).join(" and "))
}

test "a description is read as it's meant, and only refused if it repeats a topic" (seed: u32) {
  var rng = random.new(seed)
  words = random_description(edit rng)
  match read(typed(words)) {
    some(formula) => expect accepted_by(formula) == meant_by(words)
    none => expect Set.of(words.map(word => word.topic)).size < words.size
  }
}

// A word may be meant for both, as in "outdoor sport routes and boulders", so this allows either.
test "two descriptions accept some climbs of each and no others, or are refused" (seed: u32) {
  var rng = random.new(seed)
  for _ in 0..50 {
    (one, other) = (random_description(edit rng), random_description(edit rng))
    joint = [" and ", " or ", ", "][rng.below(3)]
    accepted = accepted_by(read("{typed(one)}{joint}{typed(other)}") else continue)
    (of_one, of_other) = (meant_by(one), meant_by(other))
    expect accepted.all(climb => of_one.has(climb) or of_other.has(climb))
    for meant in [of_one, of_other] {
      expect meant.is_empty() or meant.any(climb => accepted.has(climb))
    }
  }
}

// ## Against README.md's rules for surrounded alternatives and for dates

// Calls `check` with every selection of the pieces that has no topic twice, in every order.
fn each_arrangement(start: [Word], pieces: [Word], check: fn([Word])) {
  for piece in pieces {
    words = start + [piece]
    check(words)
    each_arrangement(words, pieces.filter(other => other.topic != piece.topic), check)
  }
}

const with_and_without_alternatives: [(Str, Str, Str)] = [
  ("sport routes", "discipline", `discipline = "sport"`),
  ("climbs", "discipline", "true"),
  ("sport and trad routes", "discipline", `(discipline = "sport" or discipline = "trad")`),
  ("flashes", "style", `style = "flash"`),
  ("flashes, redpoints", "style", `(style = "flash" or style = "redpoint")`),
  ("outdoor", "place", "outdoors"),
  ("indoors or outdoors", "place", "(not outdoors or outdoors)"),
  ("since 2026", "dates", "date >= 2026-01-01"),
  (
    "in 2025 and 2026",
    "dates",
    "(date >= 2025-01-01 and date <= 2025-12-31 or date >= 2026-01-01 and date <= 2026-12-31)",
  ),
  ("without falls or rests", "slips", "falls = 0 and rests = 0"),
]

fn names_climbs(words: [Word]) -> Bool {
  words.any(word => word.topic is "discipline" | "style" | "place")
}

test "words are refused just if alternatives have a discipline, style or place on both sides" {
  joint = each(" ", " and ", ", ")
  pieces =
    with_and_without_alternatives.map(((text, topic, meaning)) => Word { text, topic, meaning })
  each_arrangement([], pieces, words => {
    var expected: Text? =
      words.map(word => word.meaning).filter(part => part != "true").join(" and ")
    for at, word in words {
      if word.meaning.contains(" or ")
          and names_climbs(words[..at])
          and names_climbs(words[at + 1..]) {
        expected = none
      }
    }

    text = words.map(word => word.text).join(joint)
    expect (text, read(text)) == (text, expected)
  })
}

// A since and a before that leave any day leave one of `every_climb`'s.
const dates: [(Str, Str, Str)] = [
  ("in 2026", "period", "date >= 2026-01-01"),
  ("since 2025", "since", "date >= 2025-01-01"),
  ("since 2026-04", "since", "date >= 2026-04-01"),
  ("since last summer", "since", "date >= 2026-06-01"),
  ("before 2026-04", "before", "date < 2026-04-01"),
  ("before 2026-04-02", "before", "date < 2026-04-02"),
  ("before this year", "before", "date < 2027-01-01"),
]

test "dates may only be given twice as alternative periods, or as a since beside a before" {
  ((one, kind, meaning), (other, other_kind, other_meaning)) = (each(dates), each(dates))
  meant = accepted_by("discipline = 'trad' and {meaning} and {other_meaning}")
  for between in ["", "and", ",", ", and", "or", "routes", "and flashes", "without falls and"] {
    is_allowed = match (kind, other_kind) {
      ("period", "period") => between is "and" | "," | ", and" | "or"
      ("since", "before") | ("before", "since") =>
        between is "" | "and" | "," | ", and" and not meant.is_empty()
      else => false
    }

    text = "trad {one} {between} {other}"
    expect (text, read(text).map(formula => accepted_by(formula)))
      == (text, if is_allowed { some(meant) } else { none })
    for (third, third_kind, _) in dates {
      if [kind, other_kind, third_kind].all(it => it == "period") { continue }
      expect read("{text} and {third}") is none and read("{third} {text}") is none
    }
  }
}
