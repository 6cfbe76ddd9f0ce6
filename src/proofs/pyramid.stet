// Shows that whether an ascent counts depends only on the ascents of its own route.
part of pyramid

// This is `counts` without positions, which shift when other routes are taken out of a log.
spec fn counts_between(before: [Entry], entry: Entry, after: [Entry]) -> Bool {
  was_clean(entry)
    and entry.verdict == :wanted
    and every other in before {
      if was_clean(other) and other.route_key == entry.route_key { is_earlier(entry, other) }
    }
    and every other in after {
      if was_clean(other) and other.route_key == entry.route_key { not is_earlier(other, entry) }
    }
}

// The ascents of `front` that count in the log `front + back`.
spec fn counted_in(front: [Entry], back: [Entry]) -> [Entry] {
  last = front.last() else return []
  before = front[..front.size - 1]
  counted_in(before, [last] + back) + if counts_between(before, last, back) { [last] } else { [] }
}

proof fn counts_by_its_neighbors(log: [Entry], at: Int) {
  require 0 <= at < log.size

  claim counts(log, at) == counts_between(log[..at], log[at], log[at + 1..])
}

proof fn counted_up_to(log: [Entry], end: Int) {
  require 0 <= end <= log.size

  claim counted_in(log[..end], log[end..])
    == range_list(0, end).filter(at => counts(log, at)).map(at => log[at])

  if end > 0 {
    counted_up_to(log, end - 1)
    counts_by_its_neighbors(log, end - 1)
  }
}

proof fn other_routes_are_no_rivals(before: [Entry], entry: Entry, after: [Entry], routes: [Text]) {
  require not routes.has(entry.route_key)

  claim counts_between(before, entry, after)
    == counts_between(without(before, routes), entry, without(after, routes))
}

proof fn counted_in_without(front: [Entry], back: [Entry], routes: [Text]) {
  claim without(counted_in(front, back), routes)
    == counted_in(without(front, routes), without(back, routes))

  if front.last() is some(last) {
    before = front[..front.size - 1]
    counted_in_without(before, [last] + back, routes)
    if routes.has(last.route_key) {
      prove without(front, routes) == without(before, routes)
      prove without([last] + back, routes) == without(back, routes)
    } else {
      other_routes_are_no_rivals(before, last, back, routes)

      // The ascent stays, on both sides of the cut.
      prove without(front, routes) == without(before, routes) + [last]
      prove without([last] + back, routes) == [last] + without(back, routes)
    }
  }
}

proof fn each_route_is_judged_alone(log: [Entry], routes: [Text]) {
  claim without(counted(log), routes) == counted(without(log, routes))

  counted_up_to(log, log.size)
  counted_in_without(log, [], routes)
}

// Two logs give the same sends if they count the same positions.
proof fn same_sends(log: [Entry], other: [Entry]) {
  require log.size == other.size
  require every at in 0..log.size {
    counts(log, at) == counts(other, at) and log[at].send() == other[at].send()
  }

  claim sends_in(log) == sends_in(other)

  positions = range_list(0, log.size).filter(at => counts(log, at))
  prove positions == range_list(0, other.size).filter(at => counts(other, at))
  prove sends_in(log).size == positions.size and sends_in(other).size == positions.size
  prove every n in 0..positions.size {
    sends_in(log)[n] == log[positions[n]].send()
      and sends_in(other)[n] == other[positions[n]].send()
  }
}
