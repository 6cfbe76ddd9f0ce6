// Shows that whether an ascent is a first clean one depends only on the ascents of its own route,
// and that a pyramid's numbers add up.
part of pyramid

// This is `is_first_clean` without positions, which shift when other routes are taken out of a log.
spec fn is_first_between(before: [Entry], entry: Entry, after: [Entry]) -> Bool {
  was_clean(entry)
    and every other in before {
      if was_clean(other) and other.route_key == entry.route_key { is_earlier(entry, other) }
    }
    and every other in after {
      if was_clean(other) and other.route_key == entry.route_key { not is_earlier(other, entry) }
    }
}

// The ascents of `front` that are first clean ones in the log `front + back`.
spec fn firsts_in(front: [Entry], back: [Entry]) -> [Entry] {
  last = front.last() else return []
  before = front[..front.size - 1]
  firsts_in(before, [last] + back) + if is_first_between(before, last, back) { [last] } else { [] }
}

proof fn is_first_by_its_neighbors(log: [Entry], at: Int) {
  require 0 <= at < log.size

  claim is_first_clean(log, at) == is_first_between(log[..at], log[at], log[at + 1..])
}

proof fn firsts_up_to(log: [Entry], end: Int) {
  require 0 <= end <= log.size

  claim firsts_in(log[..end], log[end..])
    == range_list(0, end).filter(at => is_first_clean(log, at)).map(at => log[at])

  if end > 0 {
    firsts_up_to(log, end - 1)
    is_first_by_its_neighbors(log, end - 1)
  }
}

proof fn other_routes_are_no_rivals(before: [Entry], entry: Entry, after: [Entry], routes: [Text]) {
  require not routes.has(entry.route_key)

  claim is_first_between(before, entry, after)
    == is_first_between(without(before, routes), entry, without(after, routes))
}

proof fn firsts_in_without(front: [Entry], back: [Entry], routes: [Text]) {
  claim without(firsts_in(front, back), routes)
    == firsts_in(without(front, routes), without(back, routes))

  if front.last() is some(last) {
    before = front[..front.size - 1]
    firsts_in_without(before, [last] + back, routes)
    if routes.has(last.route_key) {
      prove without(front, routes) == without(before, routes)
      prove without([last] + back, routes) == without(back, routes)
    } else {
      other_routes_are_no_rivals(before, last, back, routes)

      // The ascent stays, on both sides of the cut.
      prove without(front, routes) == without(before, routes) + [last]
      prove without([last] + back, routes) == [last] + without(back, routes)
    }
  }
}

proof fn each_route_is_judged_alone(log: [Entry], routes: [Text]) {
  claim without(first_cleans(log), routes) == first_cleans(without(log, routes))

  firsts_up_to(log, log.size)
  firsts_in_without(log, [], routes)
}

proof fn unwanted_routes_add_nothing(firsts: [Entry], routes: [Text]) {
  require every first in firsts {
    if first.verdict == :wanted { not routes.has(first.route_key) }
  }

  claim firsts.filter(entry => entry.verdict == :wanted)
    == without(firsts, routes).filter(entry => entry.verdict == :wanted)

  if firsts.size > 0 {
    unwanted_routes_add_nothing(firsts[..firsts.size - 1], routes)
  }
}

proof fn hidden_routes_add_nothing(firsts: [Entry], routes: [Text], system: System) {
  require every first in firsts {
    if routes.has(first.route_key) { first.verdict == :hidden }
  }

  claim firsts.count(first => is_out_by_system(first, system))
    == without(firsts, routes).count(first => is_out_by_system(first, system))
  claim firsts.count(first => is_out_by_condition(first, system))
    == without(firsts, routes).count(first => is_out_by_condition(first, system))
}

// If two logs have their first clean ascents at the same positions, those ascents pair up.
proof fn same_firsts(log: [Entry], other: [Entry]) {
  require log.size == other.size
  require every at in 0..log.size { is_first_clean(log, at) == is_first_clean(other, at) }

  claim first_cleans(log).size == first_cleans(other).size
  claim every n in 0..first_cleans(log).size {
    any at in 0..log.size {
      first_cleans(log)[n] == log[at] and first_cleans(other)[n] == other[at]
    }
  }

  positions = range_list(0, log.size).filter(at => is_first_clean(log, at))
  filter_same(
    range_list(0, log.size),
    at => is_first_clean(log, at),
    at => is_first_clean(other, at),
  )
  prove every n in 0..positions.size {
    first_cleans(log)[n] == log[positions[n]] and first_cleans(other)[n] == other[positions[n]]
  }
}

proof fn same_sends(firsts: [Entry], others: [Entry], system: System) {
  require firsts.size == others.size
  require every n, first in firsts {
    first.send() == others[n].send() and first.verdict == others[n].verdict
  }

  claim firsts.filter(entry => entry.verdict == :wanted).map(entry => entry.send())
    == others.filter(entry => entry.verdict == :wanted).map(entry => entry.send())
  claim firsts.count(first => is_out_by_system(first, system))
    == others.count(first => is_out_by_system(first, system))
  claim firsts.count(first => is_out_by_condition(first, system))
    == others.count(first => is_out_by_condition(first, system))

  if firsts.size > 0 {
    same_sends(firsts[..firsts.size - 1], others[..others.size - 1], system)
  }
}

proof fn same_number_visible(firsts: [Entry], others: [Entry]) {
  require firsts.size == others.size
  require every n, first in firsts { (first.verdict == :hidden) == (others[n].verdict == :hidden) }

  claim firsts.count(first => first.verdict != :hidden)
    == others.count(first => first.verdict != :hidden)

  if firsts.size > 0 {
    same_number_visible(firsts[..firsts.size - 1], others[..others.size - 1])
  }
}

spec fn has_level(levels: [Level], send: Send, system: System) -> Bool {
  any level in levels { send.grade.convert(system) == level.grade }
}

proof fn last_is_easiest(levels: [Level]) {
  require is_hardest_first(levels)

  claim every at in 0..levels.size - 1 {
    levels[levels.size - 1].grade.is_easier_than(levels[at].grade)
  }

  if levels.size > 1 { last_is_easiest(levels[..levels.size - 1]) }
}

// No two levels have one grade, so no send is in two of them.
proof fn levels_add_up(levels: [Level], sends: [Send], system: System) {
  require is_hardest_first(levels)
  require every level in levels { level.grade.system == system and describes(level, sends) }

  claim levels.sum(level => level.routes) == sends.count(send => has_level(levels, send, system))

  if levels.last() is some(last) {
    harder = levels[..levels.size - 1]
    levels_add_up(harder, sends, system)
    last_is_easiest(levels)
    prove last.routes == sends.count(send => send.grade.convert(system) == last.grade)
    prove every send in sends {
      Int(has_level(levels, send, system))
        == Int(has_level(harder, send, system)) + Int(send.grade.convert(system) == last.grade)
    }
  }
}
