// Which of a sheet's rows are new to a log, and where they go in it.
import sql { Row }
import time { Date }
import ./ascents { Facts }

// What an import needs to know of an ascent that's already in the log.
pub data LoggedFacts is Row { facts: Facts, place_in_day: Int }

// `at` is the position of a new row among the sheet's ascents.
pub data Addition { at: Size, place_in_day: Int }

spec fn times_logged(log: [LoggedFacts], facts: Facts) -> Int {
  log.count(logged => logged.facts == facts)
}

spec fn times_in(sheet: [Facts], facts: Facts) -> Int { sheet.count(row => row == facts) }

spec fn times_added(added: [Addition], sheet: [Facts], facts: Facts) -> Int {
  added.count(new => new.at < sheet.size and sheet[new.at] == facts)
}

// Each logged ascent causes one matching row to be skipped, earliest row first.
spec fn is_new(log: [LoggedFacts], sheet: [Facts], at: Int) -> Bool {
  0 <= at < sheet.size and times_in(sheet[..at], sheet[at]) >= times_logged(log, sheet[at])
}

spec fn follows_the_log(added: [Addition], log: [LoggedFacts], sheet: [Facts]) -> Bool {
  every new in added {
    new.at < sheet.size and every logged in log {
      if logged.facts.date == sheet[new.at].date { logged.place_in_day < new.place_in_day }
    }
  }
}

spec fn keeps_the_order(added: [Addition], sheet: [Facts]) -> Bool {
  every later in 0..added.size {
    every earlier in 0..later {
      (one, other) = (added[earlier], added[later])
      one.at < other.at < sheet.size
        and if sheet[one.at].date == sheet[other.at].date { one.place_in_day < other.place_in_day }
    }
  }
}

pub fn additions(log: [LoggedFacts], sheet: [Facts]) -> List<Addition> {
  claim every at in 0..sheet.size {
    is_new(log, sheet, at) == any new in result { new.at == at }
  }

  claim follows_the_log(result, log, sheet) and keeps_the_order(result, sheet)

  // No lap is lost, and none is doubled, however often a sheet is sent.
  claim every facts: Facts {
    times_logged(log, facts) + times_added(result, sheet, facts)
      == max(times_logged(log, facts), times_in(sheet, facts))
  }

  var unmatched = Map<Facts, Int>(), last_places = Map<Date, Int>()
  for at, logged in log {
    invariant every facts: Facts {
      (unmatched.get(facts) else 0) == times_logged(log[..at], facts)
    }

    invariant every earlier in log[..at] {
      earlier.place_in_day <= (last_places.get(earlier.facts.date) else 0)
    }

    unmatched[logged.facts] = (unmatched.get(logged.facts) else 0) + 1
    date = logged.facts.date
    last_places[date] = max(last_places.get(date) else 0, logged.place_in_day)
  }

  var added = List<Addition>()
  for at, row in sheet {
    invariant every facts: Facts {
      (unmatched.get(facts) else 0)
        == max(times_logged(log, facts) - times_in(sheet[..at], facts), 0)
    }

    invariant every facts: Facts {
      times_added(added, sheet, facts)
        == max(times_in(sheet[..at], facts) - times_logged(log, facts), 0)
    }

    invariant every logged in log {
      logged.place_in_day <= (last_places.get(logged.facts.date) else 0)
    }

    invariant every new in added {
      new.at < at and new.place_in_day <= (last_places.get(sheet[new.at].date) else 0)
    }

    invariant every done in 0..at {
      is_new(log, sheet, done) == any new in added { new.at == done }
    }

    invariant follows_the_log(added, log, sheet) and keeps_the_order(added, sheet)

    if unmatched.get(row) is some(left) and left > 0 {
      unmatched[row] = left - 1
    } else {
      place_in_day = (last_places.get(row.date) else 0) + 1
      last_places[row.date] = place_in_day
      added.push(Addition { at, place_in_day })
    }
  }

  added
}
