# Notes

## Open questions about the spec
None.

## Rules that must always hold
1. A route counts once in my pyramid, at the date of my first clean ascent of it. That holds in whichever of the ways in README.md and below I typed its names, and whichever release saved each ascent.
2. An ascent on which I fell or rested never counts.
3. A harder grade never converts to one below an easier grade's.
4. A grade that's converted to another system and back is in the band it started in.
5. My pyramid never counts an ascent that my condition rejects.
6. Nobody sees my pyramid unless I'm sharing it with them now, and nobody else's ascents are in it.
7. My coach sees only what my share's condition accepts. Nothing that they're sent depends on the routes that it leaves out, though the time that a reply takes may.
8. A condition, a share and an import treat two names as the same just when my pyramid does.
9. No route is in more than one of a pyramid's `routes`, `by_system` and `by_condition`, and picking another system or typing another condition never changes their sum.
10. A condition that I send as a query parameter, in any request for ascents, pyramids, shares or climbers, is applied or refused, and never ignored.
11. An import adds all of its new rows or none, and never changes or deletes an ascent. Sending the same sheet twice, even at once, adds them once.
12. A preview gets the reply or the refusal that the import would, and changes nothing.
13. An imported ascent counts just as if I had logged it by itself.
14. A downloaded log, if its size and names are within today's limits, imports into an empty account as the same ascents in the same order.
15. Nobody else can download my log, even if I share with them, and a spreadsheet runs none of its cells as a formula.
16. On a server that's otherwise idle, a full log doesn't time out, whether it's imported, downloaded or asked about by any condition within the limits.

## Other rules

### Names
- A boulder and a roped climb are never one route, whatever their names.
- A Greek letter's diaeresis and breathings are accents. An iota that's written under a letter is an ι after it, as it is in capitals.
- A letter such as ø, ł or œ is its own, and marks in scripts other than Latin and Greek count.
- A hyphen isn't a space, and `…` isn't three dots. A minus sign is a dash, but the Japanese ー isn't. A full-width `？` isn't a question mark, and the Japanese 「 and 」 aren't quotes, so spaces beside them count.
- The invisible characters are those that Unicode calls default ignorable, such as a zero-width space, a soft hyphen, a direction mark or an emoji's joiner, and control characters other than spaces.
- A new name of a crag or a route has up to 100 characters. It's refused if it has a NUL, or only spaces and invisible characters.

### Ascents and pyramids
- An ascent may have up to 10,000 falls and as many rests, whatever its style, even as a redpoint.
- An ascent's date has to have begun in some time zone.
- Of two clean ascents of a route on one day, the first is the one that was logged first.
- A route has the grade and the style of its first clean ascent, even if a later ascent gives others. So a lead after a clean top rope is a repeat, and `style != "top_rope"` leaves that route out.
- A grade that spans two of another system's converts to the easier.

### Conditions
- In plain words, "and" between two topics means that both apply, so "onsights and boulders" is the boulders that were onsighted.
- "Routes" includes boulders, so "sport and trad" is the way to leave them out. "Problems" means boulders.
- "Since" a period includes all of it, and "before" it includes none of it.
- "Last spring" is the latest spring that has ended, by northern seasons of whole months (spring is March to May) and by the date in UTC.
- Alternative periods are alternatives like any others, so "onsights in 2025 and 2026 outdoors" is refused. "Without falls or rests" isn't a pair of alternatives.
- Even a word that adds nothing, such as "all", is refused between a `since` and a `before`, or between two periods.
- Words with a parenthesis or a comparison among them are a formula, so `(sport or trad)` and `sport and falls = 0` are told that there's no field named sport.
- A test of `grade` in a roped system is false of boulders, and the other way around, so its opposite is true of them. A share of `grade < "7a"` shows no boulders, but `not grade >= "7a"` and `grade != "7a"` show every one.
- A space at the end of a search doesn't count, as for a name. So `route starts_with "la "` accepts Larambla, and `route like "la %"` is the way to leave it out.
- `contains` and `like` don't check the spelling of a style, so `not style contains "top rope"` hides nothing.
- A condition has up to 4,000 bytes and 50 comparisons. `not like` counts toward the limit on `like`.

### Shares
- A share is saved as a formula, with its dates fixed on the day that it's given. Sharing again replaces it.
- A saved share goes on working, even if its words or its size would be refused today. It compares names by today's rules, so one of `not route like "la %"` doesn't leave out `La "Rose"`, whenever it was given.
- A coach can't list a climber's ascents, but can learn about the ones that count by trying conditions, such as on a crag's name.
- A coach's condition can't test `id`, since the ascents that the first release saved have ids from one counter. Later ids are random. A climber's own condition, or their share's, can test it.
- A coach can log ascents and share as a climber does. A share needs no acceptance.

### Sheets
- An imported row matches a logged ascent if they're of one route and every other field is equal.
- A sheet can't be read at all if it isn't UTF-8, has a quote that isn't closed or is in the middle of an unquoted cell, or has a lone CR outside quotes. A lone `"` opens a quoted cell, even if it was meant as a ditto mark.
- A row is empty if its cells have only spaces, however many cells it has. A bad row is listed once, for the first fault that's found in it.
- `falls` and `rests` are written in a sheet as in JSON, so 2.0 is 2, and 02 is refused.
- An import ignores `idempotency-key`, since sending it again adds nothing.
- A download begins with a byte-order mark, and its lines end in CRLF. It puts a `'` before an `=`, `+`, `-` or `@`, or its full-width form, that starts a name or follows a comma, a semicolon, a tab or a line break in one, even with quotes in between. An import takes off only a `'` that's in such a place, so "'96 Special" keeps its own.

### Requests
- Logging in ignores the case of a name, but a share or a path has to spell it as it was registered.
- The `content-type` of a sheet or a JSON body isn't checked.
- A query parameter's name has to be in lower case. If a request has several that it doesn't take, the first is named. `/systems`, `/join`, `/login`, `/logout` and `/healthz` ignore theirs.
- Each copy of the server builds two of a member's pyramids at once. Their others wait, and get 429 after 20 seconds. A pyramid gets 504 after three minutes.
- Each copy of the server imports, previews or downloads one of a member's sheets at once. Their others wait, and get 429 after two minutes. It saves one import at a time among all members, and one that has waited a minute for that gets 503. So does one that keeps conflicting with other writes. Nothing is added then.
