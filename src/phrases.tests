import filters

fn read(text: Str, today: Str = "2027-01-07") -> Text? {
  to_formula(text, Date.parse(today) else panic("the test names a real date"))
}

expect read("Sport routes outdoors since last spring without falls")
  == `discipline = "sport" and outdoors and date >= 2026-03-01 and falls = 0`

expect read("") == "" and read("all routes") == ""
expect read("indoors, without falls or rests") == "not outdoors and falls = 0 and rests = 0"
expect read("since 2025-06 before 2026") == "date >= 2025-06-01 and date < 2026-01-01"

test "neighbors on one topic are alternatives" {
  both = `(discipline = "sport" or discipline = "trad")`
  expect read("sport and trad routes") == both and read("sport or trad") == both
  expect read("sport onsights, flashes")
    == `discipline = "sport" and (style = "onsight" or style = "flash")`
  expect read("in 2024 and 2026")
    == "(date >= 2024-01-01 and date <= 2024-12-31 or date >= 2026-01-01 and date <= 2026-12-31)"
}

test "problems are boulders" {
  expect read("outdoor problems") == `outdoors and discipline = "boulder"`
  expect read("boulder problems") == `discipline = "boulder"`
}

test "words that could be misread aren't read at all" {
  text = each(
    "sport routes on granite",
    "not sport",
    "sport or outdoors",
    "sport flashes and trad onsights",
    "outdoor routes and indoor boulders",
    "routes and boulders",
    "top rope flashes",
    "last spring 2025",
    "since 2026 or without falls",
    "or sport",
    "sport or",
    "sport and",
    "since",
    "since 2026-02-30",
    `outdoors and grade >= "6a"`,
  )
  expect read(text) is none
}

test "a period runs from its first day to its last" {
  expect read("last winter", "2028-03-01") == "date >= 2027-12-01 and date <= 2028-02-29"
  expect read("last fall") == "date >= 2026-09-01 and date <= 2026-11-30"
  expect read("last summer") == "date >= 2026-06-01 and date <= 2026-08-31"
  expect read("last month") == "date >= 2026-12-01 and date <= 2026-12-31"
  expect read("this month") == "date >= 2027-01-01 and date <= 2027-01-31"
  expect read("last year") == "date >= 2026-01-01 and date <= 2026-12-31"
  expect read("this year") == "date >= 2027-01-01 and date <= 2027-12-31"
  expect read("on 2026-05-04") == "date >= 2026-05-04 and date <= 2026-05-04"
}

test "a season is the last one only once it has ended" {
  expect read("since last spring", "2027-05-31") == "date >= 2026-03-01"
  expect read("since last spring", "2027-06-01") == "date >= 2027-03-01"
  expect read("since last winter", "2027-01-07") == "date >= 2025-12-01"
}

test "whatever is understood becomes a valid formula" (picks: List<u8>, today: Date) {
  known = "sport trad flash indoors or and since before in last this spring year without falls 2026".words()
    .list()
  text = picks.map(pick => known[Int(pick) % known.size]).join(" ")
  if to_formula(text, today) is some(formula) and formula != "" { _ = filters.parse(formula) }
}
