# Reviews
Bugs 1 to 5 below have been fixed, and the owner has answered the questions. README.md and NOTES.md say what holds now.

## 2027-01-07, at fb85583
Three bugs, each seen on the built server with Postgres 15.

### Bugs, worst first
The sheets below have the header `date,crag,route,discipline,outdoors,system,grade,style`, and each goes into an empty log. Every pyramid is in `french`.

**1. A Turkish name in capitals is another route.** Import:

    2025-03-01,Geyikbayırı,Sarkıt,sport,true,french,7a,redpoint
    2026-03-01,GEYİKBAYIRI,SARKIT,sport,true,french,7a,redpoint

The names differ only in case, which README.md and rule 8 say makes no difference. So this is one route, first sent in 2025. NOTES.md makes ı a letter of its own, like ø and ł, but those do match their capitals.

| Request | Right `routes` | It gave |
|-|-|-|
| No condition | 1 | 2 |
| `since 2026` | 0 | 1 |
| The coach's pyramid, under a share of `crag != "Geyikbayırı"` | 0 | 1, so the coach sees a send at the crag that was left out |

The capitals of an English keyboard, `GEYIKBAYIRI`, make another route too.

**2. Some words that describe two sets of climbs are misread, and not refused.** Import:

    2026-03-01,Siurana,A,sport,true,french,7a,onsight
    2026-03-02,Gym,B,sport,false,french,7a,flash
    2026-03-03,Gym,C,sport,false,french,7b,redpoint
    2026-03-04,Siurana,D,sport,true,french,7b,redpoint

Ask for `sport routes outdoors and indoor flashes`, which means A, D and B. README.md says that such words get a 400, and `outdoor sport and indoor flashes` does. It gave a 200 with just B, reading the words as `discipline = "sport" and (outdoors or not outdoors) and style = "flash"`. Likewise `redpoints outdoors and indoor boulders` gave an empty pyramid, though D is an outdoor redpoint. `POST /shares` takes the first of these with a 204, and the coach's sheet then has just B. Neither reply shows how the words were read.

**3. French quotation marks make another route.** Import:

    2025-03-01,Buoux,La «Rose»,sport,true,french,7a,redpoint
    2026-03-01,Buoux,"La ""Rose""",sport,true,french,7a,redpoint

README.md and rule 8 say that the kind of quote makes no difference, so `routes` should be 1, as it is for German „…“. It gave 2. `‹a›` and `'a'` are two routes as well.

### For the owner to decide
- **A coach can time a reply to estimate how much a share hides.** README.md says that timing isn't tested. With one shared route, the same reply took about 3 ms with no hidden ascents, 5 ms with 1,000 and 19 ms with 5,000. A log of 50,000 hidden ones took 290 ms. Costly conditions that guessed at the hidden ascents' dates showed nothing more. Does rule 7 cover timing?
- **Two periods that can't both hold give an empty pyramid.** `before 2020 and since 2026` and `in 2025 and since 2026-03` get a 200 with no routes, though `in 2024 and 2026` means either year. Should they be refused?
- **A coach's sheet doesn't say that a share's condition limits it,** though the JSON does. So a coach who only downloads could take part of a pyramid for all of it.
- **Rule 10 held, but has less room on a server with many members.** On a full log, 48 of `not route contains crag` and two `like`s, as both the share and the coach's condition, took 30 s. With 1,000 other members of 100 ascents each, added by SQL, it took 97 s of the 180 allowed. slow/costliest_conditions.py has only one climber.

### Tried, and found right
- About 130 conditions, each as the climber's own and as a share: odd dates and numbers, nulls, deep nesting, long lists, and 50 and 51 comparisons. The coach's levels always matched the climber's.
- Other pairs of names that differ in case, accents, dashes or invisible characters, and members' names that need escaping in a path.
- A download and import of 1,832 ascents with random names of quotes, separators, line breaks and formula signs. The log came back the same, and a second import added nothing.
- Malformed sheets, cells of 9 MB, misspelled JSON fields, retries, a stranger, and a coach whose share had ended.
- 300 ascents logged by 16 callers at once, and imports of up to 50,000 rows while that member or others logged ascents.
- Killing the server during an import, and sending the sheet again. It was added whole, and once.

Not tried: a real spreadsheet, or upgrading an older release's database.

## 2027-01-07, again, at 815e9e3
This looked where the review above didn't, at the same code. Two more bugs, each seen on the running server with Postgres 15.

### Bugs, worst first
The sheets and pyramids are as above.

**4. A space beside punctuation makes another route.** French puts one before a question mark, and English doesn't. Import:

    2025-03-01,Buoux,Pourquoi pas ?,sport,true,french,7a,redpoint
    2026-03-01,Buoux,Pourquoi pas?,sport,true,french,7a,redpoint

The names differ only in spacing, which README.md and rule 8 say makes no difference. So this is one route, first sent in 2025.

| Request | Right `routes` | It gave |
|-|-|-|
| No condition | 1 | 2 |
| `since 2026` | 0 | 1 |
| The coach's pyramid, under a share of `route != "Pourquoi pas ?"` | 0 | 1, so the coach sees the route that was left out |

`Saint - Léger` and `Saint-Léger` are two crags as well. So are `Smith Rock` and `SmithRock`, though the owner's answer on Larambla suggests that a space between two words is meant to count.

**5. Two sets of climbs that each have their own period are misread, if one uses `since` or `before`.** Import:

    2025-03-01,Siurana,A,sport,true,french,7a,onsight
    2026-03-01,Stanage,B,trad,true,french,6a,redpoint
    2026-03-02,Stanage,C,trad,true,french,6b,onsight

Each of these describes two sets, which together are A, B and C. README.md says that such words get a 400.

| Condition | It gave |
|-|-|
| `onsights since 2025 and trad since 2026` | 200, with just C |
| `onsights in 2025 and trad since 2026` | 200, with no routes |
| `onsights before 2026 and trad since 2026` | 200, with no routes |
| `onsights in 2025 and trad in 2026` | 400, which is right |

`POST /shares` takes the first three with a 204, and the coach gets the same numbers. NOTES.md says that "and" between two topics means that both apply, but here the period is given twice. This is like bug 2, but has no pair of words that could be taken for alternatives.

### For the owner to decide
- **A misspelled or misplaced parameter is ignored, so the condition is dropped.** `GET /pyramid.csv?system=french&conditions=trad` sends every roped route, and nothing in the sheet shows that. `POST /shares?condition=trad`, with just the coach in its body, gets a 204 and shares everything, even in place of a narrower share. An import refuses a parameter that it doesn't know. Should these?
- **A misspelled style is refused by `=` and `!=`, but not by `contains` or `like`.** A share of `not style contains "top rope"` gets a 204 and shows the top ropes, since the style is `top_rope`. Plain words and sheets both take "top rope".
- **A Greek name in capitals is another route.** `Κάλυμνος` and `ΚΑΛΥΜΝΟΣ` count twice, and a share that leaves out one shows the other. NOTES.md says that marks in other scripts count, but Greek is written without its accents in capitals. `Et puis…` and `Et puis...` are two names too, as are `Œil` and `Oeil`.
- **Ditto marks in a sheet that's typed by hand can merge two rows.** With a lone `"` as the crag in two rows running, the import gets a 200 and adds one ascent for the two. It has the first's date and the second's route, and the text between the marks is its crag. That's valid CSV, and a name may have a line break.
- **Sixteen coaches can still stall other members, with `contains`.** Each asked for two pyramids of one full log of very long names, with ten of `not route contains crag`. Of another member's three tries at `POST /ascents`, two got 503 after 30 s. Four coaches held up nobody. README.md warns of floods, but this took just 32 requests.

### Tried, and found right
- Upgrading a database that the first release (9a82bff) wrote, with 1,500 ascents of awkward names and 294,000 copies added by SQL. The server was killed twice during the upgrade. Afterward the download and pyramids matched those of the same ascents logged anew, and the old sessions, shares and a retry's key still worked.
- 1,200 drawn conditions on names made of `%`, `_`, backslashes, quotes and braces, against a separate model, as the climber and as a coach.
- Paging through 50,000 ascents, and through 131 shares from each end. Dates from the year 1 to tomorrow.
- Two copies of the server, with six imports of 40,000 rows at once, and with deletes, downloads and pyramids during an import. None saw part of one.
- Cutting the database's connections during imports and downloads, an upload that stops early, and logging out during an import. Each was whole or refused.
- Ending a share while the coach's pyramids wait for a turn, and retrying a share that has since ended. Only the pyramids that had already begun arrived.
- 60 coaches reading one full log at once, and downloads of full logs with the longest names.
- Rule 10 among 850,000 ascents or more. The slowest condition took 93 s, with 321 climbers.
- A database with another date style and time zone, and a Turkish collation on the names.

Not tried: a real spreadsheet, or another version of Postgres.
