// Which of a sheet's rows are new to a log, and where they go in it.
import sql { Row }
import time { Date }
import ./ascents { Facts }

pub data Logged is Row { facts: Facts, place_in_day: Int }

// `at` is the position of a new row among the sheet's ascents.
pub data Addition { at: Size, place_in_day: Int }

pub fn additions(log: [Logged], sheet: [Facts]) -> List<Addition> {
  var unmatched = Map<Facts, Int>(), last_places = Map<Date, Int>()
  for logged in log {
    unmatched[logged.facts] = (unmatched.get(logged.facts) else 0) + 1
    date = logged.facts.date
    last_places[date] = max(last_places.get(date) else 0, logged.place_in_day)
  }

  var added = List<Addition>()
  for at, facts in sheet {
    if unmatched.get(facts) is some(left) and left > 0 {
      unmatched[facts] = left - 1
    } else {
      place_in_day = (last_places.get(facts.date) else 0) + 1
      last_places[facts.date] = place_in_day
      added.push(Addition { at, place_in_day })
    }
  }

  added
}
