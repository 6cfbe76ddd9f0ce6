# Notes

## Open questions about the spec
None.

## Rules that must always hold
1. A route counts once in my pyramid, at the date of my first clean ascent of it.
2. An ascent on which I fell or rested never counts.
3. A harder grade never converts to one below an easier grade's.
4. A grade that's converted to another system and back is in the band it started in.
5. My pyramid never counts an ascent that my condition rejects.
6. Nobody sees my pyramid unless I'm sharing it with them now, and nobody else's ascents are in it.
7. My coach sees only what my share's condition accepts, and nothing that they're sent depends on the routes that it leaves out.
8. A route counts once, in whichever of the ways in README.md and below I typed its names, and whichever release saved each ascent.
9. A condition, a share and an import treat two names as the same just when my pyramid does.
10. No condition within the limits times out on a full log, on a server that's otherwise idle.
11. An import adds all of its new rows or none, and never changes or deletes an ascent. Sending the same sheet twice, even at once, adds them once.
12. A preview gets the reply or the refusal that the import would, and changes nothing.
13. A downloaded log, if its size and names are within today's limits, imports into an empty account as the same ascents in the same order.
14. An imported ascent counts just as if I had logged it by itself.
15. Nobody else can download my log, even if I share with them, and a spreadsheet runs none of its cells as a formula.
16. Neither importing nor downloading a full log times out, on a server that's otherwise idle.
17. No route is in more than one of a pyramid's `routes`, `by_system` and `by_condition`.
18. Picking another system or typing another condition never changes the sum of those three.
19. A condition that I send as a query parameter, in any request for ascents, pyramids, shares or climbers, is applied or refused, and never ignored.

## Other rules
- Two ascents are of one route if their crag's and route's names match, as README.md says. A boulder and a roped climb are never one route.
- A Greek letter's diaeresis and breathings are accents too. An iota that's written under a letter is an ι after it, as it is in capitals.
- A letter such as ø, ł or œ is its own, marks in scripts other than Latin and Greek count, and a hyphen isn't a space. A minus sign is a dash, but the Japanese ー isn't.
- Spaces still count beside other signs, such as `&`, `…`, a full-width `？` or the Japanese 「 and 」, which are taken for brackets and not quotes.
- A saved share's formula compares names by today's rules. So one of `not route like "la %"` doesn't leave out `La "Rose"`, whenever it was given.
- The invisible characters are those that Unicode calls default ignorable, such as a zero-width space, a soft hyphen, a direction mark or an emoji's joiner, and control characters other than spaces. A new name that has only those and spaces is refused, and so is one with a NUL.
- Of two clean ascents of a route on one day, the first is the one that was logged first.
- A route has the grade of its first clean ascent, even if a later ascent gives another.
- An ascent with falls or rests is logged whatever its style, even as a redpoint.
- A pyramid in a roped system leaves out boulders, and one in a bouldering system leaves out roped climbs. Its JSON counts those sent routes in `left_out.by_system`, whatever the typed condition says of them, and the others that the typed condition rejects in `left_out.by_condition`.
- A pyramid runs from the hardest grade that counts down to the easiest, and keeps the empty grades between them.
- A grade that spans two of another system's converts to the easier.
- An ascent's id is random. Those that the first release saved keep the ids that they got from one counter, so a coach's condition can't test `id`. A share's own condition can.
- An ascent's date has to have begun in some time zone.
- In plain words, "and" between two topics means that both apply, so "onsights and boulders" is the boulders that were onsighted.
- Alternative periods are alternatives like any others, so "onsights in 2025 and 2026 outdoors" is refused. "Without falls or rests" isn't a pair of alternatives.
- A `since` and a `before` aren't side by side if any word but "and" is between them, even "all" or "routes".
- Words with a parenthesis or a comparison among them are a formula, so `(sport or trad)` and `sport and falls = 0` are told that there's no field named sport. Bare words get `unknown_words` whatever they're refused for, even if it's for having over 50 comparisons.
- "Since" a period includes all of it, and "before" it includes none of it.
- A share's condition has its dates fixed when it's given, and its coach can read it. Sharing again replaces it.
- A coach can't list a climber's ascents, but can learn about the ones that count by trying conditions, such as on a crag's name.
- A coach can log ascents and share as a climber does. Anyone may join as a coach, and a share needs no acceptance.
- A query parameter's name has to be in lower case. If a request has several that it doesn't take, the first is named. `/systems`, `/join`, `/login`, `/logout` and `/healthz` ignore theirs.
- Logging in ignores the case of a name, but a share or a path has to spell it as it was registered.
- Each copy of the server builds two of a member's pyramids at once. Their others wait, and get 429 after 20 seconds. A pyramid gets 504 after three minutes.
- A log holds 50,000 ascents. A crag's or a route's name has up to 100 characters, and an ascent up to 10,000 falls and as many rests. A condition has up to 4,000 bytes and 50 comparisons.
- `not like` counts toward the limit on `like`. A share that was saved beyond a condition's limits goes on working, but can't be given again.
- An imported row matches a logged ascent if they're of one route and every other field is equal. Each logged ascent causes one matching row to be skipped, earliest row first.
- New rows count as logged in the sheet's order, after everything that's already in the log.
- A download begins with a byte-order mark, and its lines end in CRLF. It puts a `'` before an `=`, `+`, `-` or `@`, or its full-width form, that starts a name or follows a comma, a semicolon, a tab or a line break in one, even with quotes in between. An import takes off only a `'` that's in such a place, so "'96 Special" keeps its own.
- A sheet can't be read at all if it isn't UTF-8, has a quote that isn't closed or is in the middle of an unquoted cell, or has a lone CR outside quotes. Its `content-type` isn't checked, as a JSON body's isn't.
- A row is empty if its cells have only spaces, however many cells it has. A bad row is listed once, for the first fault that's found in it.
- `falls` and `rests` are written in a sheet as in JSON, so 2.0 is 2, and 02 is refused.
- An import ignores `idempotency-key`, since sending it again adds nothing.
- Each copy of the server imports, previews or downloads one of a member's sheets at once. Their others wait, and get 429 after two minutes. It saves one import at a time among all members, and one that has waited a minute for that gets 503. So does one that keeps conflicting with other writes. Nothing is added then.

### Settled by the owner
- The first clean ascent is found in the whole log, and the condition is then asked about that one. So a route sent in 2024 and repeated in 2026 isn't in "since 2026".
- A band is one row of the conversion chart: a narrow run of difficulty that has at least one grade of each system, and just one of the coarsest. A round trip can't always return the very same grade. The chart stands as it is.
- When a coach looks, both the share's condition and their own apply, so theirs can only narrow it. A share with no condition covers all of the climber's sends.
- A top rope without falls or rests is clean. So a later lead of that route is a repeat, and `style != "top_rope"` leaves the route out.
- "Last spring" is the latest spring that has ended, by northern seasons of whole months (spring is March to May) and by the date in UTC. A climber in the south should name a month or a date.
- "Routes" includes boulders. So a share of "outdoor routes" shows outdoor boulders too, and "sport and trad" is the way to leave them out. "Problems" means boulders.
- A test of `grade` is false of the other family's ascents, so its opposite is true of them. A share limited to `grade < "7a"` shows no boulders, but `not grade >= "7a"` and `grade != "7a"` show every one.
- A space at the end of a search doesn't count, as for a name. So `route starts_with "la "` accepts Larambla, and `route like "la %"` is the way to leave it out.
- A gym's route is the same one once it's been reset. So two routes that were both logged as "Pink" at one gym count once, even at different grades.
- Older shares keep the formulas that they were saved with, and the first release's ascents keep their ids.
- Accounts have no quota.
- A text on the left of `like` may be no longer than a name.
- `contains` has no limit of its own, and a pyramid is allowed three minutes instead.
- A download needn't be small enough to import. A larger one is cut between days.
- A coach's `left_out` doesn't count the routes that the share leaves out. So under a share with a condition, the three numbers can add up to less than the climber's own.
- What a coach is sent (rule 7) doesn't include how long a reply takes.
- A coach's sheet doesn't say that a share's condition limits it.
- `contains` and `like` don't check the spelling of a style, so `not style contains "top rope"` hides nothing.
- "Et puis…" and "Et puis..." are two names.
- A lone `"` in a sheet opens a quoted cell, even if it was meant as a ditto mark.
- Several members' costly conditions can together keep the database busy for others.
