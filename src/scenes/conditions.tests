// The conditions that are typed for a pyramid or a share.
import random
import server/scenarios { Reply, TestClient }
import /src/main { with_server }
import /src/model { Climb }
import ./helpers {
  climber, climber_with_punctuated_names, climber_with_sends, coach, levels_in, log, own_pyramid,
  own_pyramid_csv, share, share_as_before, shared_pyramid, shared_pyramid_csv, totals_in,
  with_indoor_share,
}

with main

// ## Formulas

test "a pyramid counts just the first clean ascents that its condition accepts" {
  with_server(() => {
    ann = climber_with_sends("ann")
    expect levels_in(own_pyramid(ann, " ")) == "6a+:1 6a:1 5c+:1 5c:1"
    expect levels_in(own_pyramid(ann, `discipline = "sport" and outdoors`)) == "6a:1 5c+:1"
    expect levels_in(own_pyramid(ann, `style in ("onsight", "flash")`)) == "6a:1 5c+:0 5c:1"
    expect levels_in(own_pyramid(ann, `not outdoors or system = "yds"`)) == "6a+:1 6a:0 5c+:0 5c:1"
    expect levels_in(own_pyramid(ann, `crag = "CÉÜSE"`)) == "6a:1"
    expect levels_in(own_pyramid(ann, `route contains "INK"`)) == "6a+:1"
    expect levels_in(own_pyramid(ann, `crag = "'; drop table ascent; --"`)) == ""
    expect levels_in(own_pyramid(ann, "falls > 0 or rests > 0")) == ""

    // The repeat of Old is in this period, but its first clean ascent isn't.
    expect levels_in(own_pyramid(ann, "date >= 2026-03-01")) == "6a+:1 6a:1 5c+:0 5c:1"
  })
}

test "a condition compares grades by difficulty, as the pyramid shows them" {
  with_server(() => {
    ann = climber_with_sends("ann")
    expect levels_in(own_pyramid(ann, `grade >= "5.10a"`, "yds")) == "5.10b:1 5.10a:1"
    expect levels_in(own_pyramid(ann, `"5.10a" > grade`, "yds")) == "5.9:2"
    expect levels_in(own_pyramid(ann, `grade > "5c" and grade <= "6A"`)) == "6a:1 5c+:1"
    expect levels_in(own_pyramid(ann, `grade in ("5c", "6a+")`)) == "6a+:1 6a:0 5c+:0 5c:1"
    expect levels_in(own_pyramid(ann, `grade != "6a+"`)) == "6a:1 5c+:1 5c:1"
    expect levels_in(own_pyramid(ann, `grade < "1"`)) == ""
    expect levels_in(own_pyramid(ann, "grade = 18", "ewbank")) == "18:1"
  })
}

test "a condition that names an unknown field, grade or choice is refused" {
  with_server(() => {
    ann = climber_with_sends("ann")
    refused = [
      `weather = "dry"`,
      `climber_id != ""`,
      `route_key != ""`,
      `crag_folded = "siurana"`,
      `partner.name = "bo"`,
      `^grade = "6a"`,
      `grade >= "5.10a"`,
      `grade like "6a"`,
      "grade = style",
      `style != "toprope"`,
      `"ice" = discipline`,
      `system in ("yds", "uk")`,
      `falls = "none"`,
      "outdoors and",
      "crag = \"\u{0}\"",
      "{"(".repeat(3900)}outdoors",
      "{"not ".repeat(990)}outdoors",
      "{" ".repeat(4000)}outdoors",
    ]
    for condition in refused { expect own_pyramid(ann, condition).status() == 400 }
    expect own_pyramid(ann, `weather = "dry"`).contains("weather")
  })
}

test "a misspelled style is refused by a comparison, but not by a search" {
  with_server(() => {
    (ann, cy) = (climber_with_punctuated_names("ann"), coach("cy"))
    expect share(ann, "cy", `not style contains "top rope"`).status() == 204
    expect totals_in(shared_pyramid(cy, "ann")) == (4, 0, 0)

    refusal = share(ann, "cy", `style != "top rope"`)
    expect refusal.status() == 400
    expect refusal.text_at("error") == "a style is onsight, flash, redpoint, top_rope or attempt"
    expect totals_in(shared_pyramid(cy, "ann")) == (4, 0, 0)
  })
}

test "values at Postgres's limits don't break a condition" {
  with_server(() => {
    ann = climber_with_sends("ann")
    expect own_pyramid(ann, "date > 0000-01-01").status() == 400  // It has no year 0.
    for condition in ["date > 0001-01-01", "date <= 9999-12-31", "falls < 99999999999999999999"] {
      expect levels_in(own_pyramid(ann, condition)) == "6a+:1 6a:1 5c+:1 5c:1"
    }
  })
}

// ## Plain words

test "a condition can be in plain words, and the reply says how they were read" {
  with_server(() => {
    ann = climber_with_sends("ann")
    reply = own_pyramid(ann, "sport routes outdoors since last spring without falls")
    expect levels_in(reply) == "6a:1"
    expect reply.text_at("condition")
      == `discipline = "sport" and outdoors and date >= 2026-03-01 and falls = 0`
    expect levels_in(own_pyramid(ann, "onsights or flashes in 2026")) == "6a:1 5c+:0 5c:1"
    expect own_pyramid(ann, "sport routes on granite").text_at("code") == "unknown_words"
  })
}

test "words for one set of climbs may have alternatives, or a since beside a before" {
  with_indoor_share((ann, cy) => {
    for (words, routes) in [
      ("sport and trad onsights outdoors", 2),
      ("outdoor sport and trad routes since 2026", 2),
      ("indoor and outdoor sport routes", 3),
      ("sport routes indoors and outdoors since 2026", 2),
      ("onsights in 2025 and 2026", 2),
      ("trad since 2026 and before 2026-06", 1),
      ("before 2026-03-04 since 2026-03-03", 1),
      ("onsights outdoors and trad since 2026", 1),
    ] {
      expect totals_in(own_pyramid(ann, words)) == (routes, 0, 5 - routes)
      expect share(ann, "cy", words).status() == 204
        and totals_in(shared_pyramid(cy, "ann")) == (routes, 0, 0)
    }
  })
}

// Sends the condition to each route that takes one: ann's pyramid, as she and cy ask for it, and
// last her share with cy.
fn replies_to(condition: Str, ann: TestClient, cy: TestClient) -> List<Reply> {
  [
    own_pyramid(ann, condition),
    own_pyramid_csv(ann, condition),
    shared_pyramid(cy, "ann", condition),
    shared_pyramid_csv(cy, "ann", condition),
    share(ann, "cy", condition),
  ]
}

fn expect_unknown_words(conditions: [Str]) {
  with_indoor_share((ann, cy) => {
    for condition in conditions {
      for reply in replies_to(condition, ann, cy) {
        expect reply.status() == 400 and reply.text_at("code") == "unknown_words"
      }

      expect levels_in(shared_pyramid(cy, "ann")) == "7b:1 7a+:0 7a:1"
    }
  })
}

test "words for two sets of climbs are refused, in a pyramid and in a share" {
  expect_unknown_words([
    "sport routes outdoors and indoor flashes",
    "routes outdoors and indoor flashes",
    "indoor boulders and trad onsights",
    "outdoor sport and trad onsights",
    "onsights since 2025 and trad since 2026",
    "onsights in 2025 and trad since 2026",
    "onsights since 2025 and trad before 2027",
    "in 2025 and since 2026-03",
    "before 2026 and since 2026",
  ])
}

// ## Bare words

test "bare words that are refused aren't taken for fields" {
  expect_unknown_words(["sport and crimpy", "boulders and routes", "sport or outdoors", "not trad"])
}

// The first three are formulas by themselves.
const bare_words: [Str] = [
  "outdoors", "true", "false", "sport", "trad", "Onsights", "routes", "2026", "crimpy", "dévers",
  "st.leger", "7a", "grade", "falls", "crag", "id", "null", "like",
]

test "any bare words, however they're joined, are either read or refused as unknown words" (
  seed: u32,
) {
  with_indoor_share((ann, cy) => {
    var rng = random.new(seed)
    for _ in 0..30 {
      picks = List.filled_by(1 + rng.below(3), _ => rng.below(bare_words.size))
      var condition = ""
      for at, pick in picks {
        if at > 0 { condition.add([" and ", " or ", "\tand\n"][rng.below(3)]) }
        condition.add("{"not ".repeat(rng.below(5) / 2)}{bare_words[pick]}")
      }

      for reply in replies_to(condition, ann, cy) {
        if reply.status() is 200 | 204 { continue }
        expect picks.any(pick => pick >= 3)
        expect reply.status() == 400 and reply.text_at("code") == "unknown_words"
      }
    }
  })
}

test "a formula may be bare words, and any comparison with an unknown field names it" {
  with_indoor_share((ann, cy) => {
    expect totals_in(own_pyramid(ann, "not outdoors")) == (2, 0, 3)
    for comparison in [
      "crimpy = true",
      "crimpy=true",
      "1<crimpy",
      "crimpy in (1)",
      "crimpy contains 'a'",
      "crag starts_with crimpy",
      "crimpy not like'a'",
      "'a'like crimpy",
    ] {
      for reply in ["", "outdoors and not "].flat_map(
        start => replies_to("{start}{comparison}", ann, cy)
      ) {
        expect reply.status() == 400 and reply.text_at("error").contains("crimpy")
        expect not reply.contains("unknown_words")
      }
    }
  })
}

test "words with a parenthesis or a comparison among them are refused as a formula" {
  with_server(() => {
    ann = climber_with_punctuated_names("ann")
    for condition in ["(sport or trad)", "sport and falls = 0"] {
      refusal = own_pyramid(ann, condition)
      expect refusal.status() == 400 and refusal.body == `{"error":"there's no field named sport"}`
    }
  })
}

// ## Limits

fn any_of_copies(count: Size, part: Text) -> Text { List.filled(count, part).join(" or ") }

test "a condition may have 50 comparisons, and more are unknown words only if they're bare" {
  with_server(() => {
    ann = climber_with_punctuated_names("ann")
    expect totals_in(own_pyramid(ann, any_of_copies(50, "not outdoors"))) == (0, 0, 4)
    expect totals_in(own_pyramid(ann, any_of_copies(50, "falls = 0"))) == (4, 0, 0)
    for bare in ["not outdoors", "sport"] {
      refusal = own_pyramid(ann, any_of_copies(51, bare))
      expect refusal.status() == 400 and refusal.text_at("code") == "unknown_words"
    }

    for part in ["falls = 0", "top rope"] {
      refusal = own_pyramid(ann, any_of_copies(51, part))
      expect refusal.status() == 400 and not refusal.body.contains(`"code"`)
    }
  })
}

const two_likes = `route like "la %" or route like "el %"`
const three_likes = `route like "la %" or route like "el %" or route like "le %"`

fn climber_with_articles(name: Str) -> TestClient {
  client = climber(name)
  for route in ["La Rambla", "El Puente", "Le Toit"] {
    _ = log(client, Climb { route, grade: "7a" })
  }

  client
}

test "a condition may use like twice, and a third is refused wherever it's sent" {
  with_server(() => {
    (ann, cy) = (climber_with_articles("ann"), coach("cy"))
    expect levels_in(own_pyramid(ann, two_likes)) == "7a:2"
    expect levels_in(own_pyramid(ann, `route != "like like like"`)) == "7a:3"
    expect share(ann, "cy", two_likes).status() == 204
    for condition in [three_likes, "{two_likes} and not route like 'x%'"] {
      for reply in replies_to(condition, ann, cy) {
        expect reply.status() == 400
        expect reply.text_at("error") == "a condition may use like at most 2 times"
      }
    }

    expect cy.get("/climbers").text_at("items.0.condition") == two_likes
    expect levels_in(shared_pyramid(cy, "ann")) == "7a:2"
  })
}

test "a share's likes don't count against its coach, and a saved share may have more" {
  with_server(() => {
    (ann, cy) = (climber_with_articles("ann"), coach("cy"))
    expect share(ann, "cy", two_likes).status() == 204
    expect levels_in(shared_pyramid(cy, "ann", `route like "%a" or route like "%t"`)) == "7a:1"
    share_as_before(ann, "cy", three_likes)
    expect levels_in(shared_pyramid(cy, "ann")) == "7a:3"
    expect levels_in(shared_pyramid(cy, "ann", `route like "%a" or route like "%t"`)) == "7a:2"
  })
}

const tests_with_like: [Str] = [
  `route like "a%"`,
  `crag not like "_"`,
  `"La Rambla" like route`,
  `route like crag`,
  `style like "%point"`,
  `"a" like "a"`,
]

const tests_without_like: [Str] = [
  `route contains " like "`,
  `crag starts_with "%"`,
  `route in ("like", "like")`,
  "outdoors",
  "true",
]

// Joins the parts in any order, by any mix of and, or and not.
fn joined_any_way(edit rng: random.Rng, take parts: List<Text>) -> Text {
  while parts.size > 1 {
    (one, other) = (parts.remove(rng.below(parts.size)), parts.remove(rng.below(parts.size)))
    parts.push("{["", "not "][rng.below(2)]}({one} {["and", "or"][rng.below(2)]} {other})")
  }

  parts[0]
}

test "a condition is refused just if it has over two likes, wherever they are" (seed: u32) {
  with_server(() => {
    var rng = random.new(seed)
    (ann, cy) = (climber_with_articles("ann"), coach("cy"))
    _ = share(ann, "cy")
    for likes in 0..=4 {
      parts = List.filled_by(likes + 3, at => {
        choices = if at < likes { tests_with_like } else { tests_without_like }
        "{choices[rng.below(choices.size)]}"
      })

      statuses = replies_to(joined_any_way(edit rng, parts), ann, cy).map(reply => reply.status())
      expect statuses == if likes <= 2 { [200, 200, 200, 200, 204] } else { [400; 5] }
    }
  })
}

test "a text on the left of like may be as long as a name, and a pattern may be longer" {
  with_server(() => {
    (ann, cy) = (climber("ann"), coach("cy"))
    longest = "é".repeat(100)
    _ = log(ann, Climb { route: longest })
    _ = share(ann, "cy")
    expect levels_in(own_pyramid(ann, "'{longest}' like route and route like '%{longest}%'"))
      == "6a:1"
    for reply in replies_to("outdoors or '{longest}e' not like route", ann, cy) {
      expect reply.status() == 400 and reply.text_at("error").contains("100 characters")
    }

    share_as_before(ann, "cy", "'{longest}e' not like route")
    expect levels_in(shared_pyramid(cy, "ann")) == "6a:1"
  })
}
