# Reviews

## 2027-01-07, at fb85583
Three bugs, each seen on the built server with Postgres 15.

### Bugs, worst first
The sheets below have the header `date,crag,route,discipline,outdoors,system,grade,style`, and each goes into an empty log. Every pyramid is in `french`.

**1. A Turkish name in capitals is another route.** Import:

    2025-03-01,Geyikbayırı,Sarkıt,sport,true,french,7a,redpoint
    2026-03-01,GEYİKBAYIRI,SARKIT,sport,true,french,7a,redpoint

The names differ only in case, which README.md and rule 8 say makes no difference. So this is one route, first sent in 2025. NOTES.md makes ı a letter of its own, like ø and ł, but those do match their capitals.

| Request | Right `routes` | It gave |
|-|-|-|
| No condition | 1 | 2 |
| `since 2026` | 0 | 1 |
| The coach's pyramid, under a share of `crag != "Geyikbayırı"` | 0 | 1, so the coach sees a send at the crag that was left out |

The capitals of an English keyboard, `GEYIKBAYIRI`, make another route too.

**2. Some words that describe two sets of climbs are misread, and not refused.** Import:

    2026-03-01,Siurana,A,sport,true,french,7a,onsight
    2026-03-02,Gym,B,sport,false,french,7a,flash
    2026-03-03,Gym,C,sport,false,french,7b,redpoint
    2026-03-04,Siurana,D,sport,true,french,7b,redpoint

Ask for `sport routes outdoors and indoor flashes`, which means A, D and B. README.md says that such words get a 400, and `outdoor sport and indoor flashes` does. It gave a 200 with just B, reading the words as `discipline = "sport" and (outdoors or not outdoors) and style = "flash"`. Likewise `redpoints outdoors and indoor boulders` gave an empty pyramid, though D is an outdoor redpoint. `POST /shares` takes the first of these with a 204, and the coach's sheet then has just B. Neither reply shows how the words were read.

**3. French quotation marks make another route.** Import:

    2025-03-01,Buoux,La «Rose»,sport,true,french,7a,redpoint
    2026-03-01,Buoux,"La ""Rose""",sport,true,french,7a,redpoint

README.md and rule 8 say that the kind of quote makes no difference, so `routes` should be 1, as it is for German „…“. It gave 2. `‹a›` and `'a'` are two routes as well.

### For the owner to decide
- **A coach can time a reply to estimate how much a share hides.** README.md says that timing isn't tested. With one shared route, the same reply took about 3 ms with no hidden ascents, 5 ms with 1,000 and 19 ms with 5,000. A log of 50,000 hidden ones took 290 ms. Costly conditions that guessed at the hidden ascents' dates showed nothing more. Does rule 7 cover timing?
- **Two periods that can't both hold give an empty pyramid.** `before 2020 and since 2026` and `in 2025 and since 2026-03` get a 200 with no routes, though `in 2024 and 2026` means either year. Should they be refused?
- **A coach's sheet doesn't say that a share's condition limits it,** though the JSON does. So a coach who only downloads could take part of a pyramid for all of it.
- **Rule 10 held, but has less room on a server with many members.** On a full log, 48 of `not route contains crag` and two `like`s, as both the share and the coach's condition, took 30 s. With 1,000 other members of 100 ascents each, added by SQL, it took 97 s of the 180 allowed. slow/costliest_conditions.py has only one climber.

### Tried, and found right
- About 130 conditions, each as the climber's own and as a share: odd dates and numbers, nulls, deep nesting, long lists, and 50 and 51 comparisons. The coach's levels always matched the climber's.
- Other pairs of names that differ in case, accents, dashes or invisible characters, and members' names that need escaping in a path.
- A download and import of 1,832 ascents with random names of quotes, separators, line breaks and formula signs. The log came back the same, and a second import added nothing.
- Malformed sheets, cells of 9 MB, misspelled JSON fields, retries, a stranger, and a coach whose share had ended.
- 300 ascents logged by 16 callers at once, and imports of up to 50,000 rows while that member or others logged ascents.
- Killing the server during an import, and sending the sheet again. It was added whole, and once.

Not tried: a real spreadsheet, or upgrading an older release's database.
