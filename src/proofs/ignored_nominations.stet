// Proves that some of what traders nominate makes no difference to clearing. None of this runs.
part of clearing

// What suspended traders nominated, or whether they did, makes no difference to any schedule.
pub proof fn suspended_nominations_are_ignored(
  a: State,
  b: State,
  day: Day,
  from_a: Clearing,
  from_b: Clearing,
) {
  require identical(b, State { ..a, nominations: b.nominations })
  require a.terms.row(day) is some(terms) and every name: Text {
    terms.suspended.has(name)
      or identical(a.nominations.row((day, name)), b.nominations.row((day, name)))
  }

  require from_a.follows_from(a, day), from_b.follows_from(b, day)
  claim from_a == from_b

  same_wishes_clear_alike(a, b, day, from_a, from_b)
}

// Says that two nominations differ only where both are at or beyond the same end of the ceiling.
spec fn differ_only_beyond(ceiling: Capacity, a: [Int], b: [Int]) -> Bool {
  a.size == b.size and every t in 0..a.size {
    a[t] == b[t] or min(a[t], b[t]) >= ceiling.forward or max(a[t], b[t]) <= -ceiling.reverse
  }
}

// What traders nominated beyond their ceilings makes no difference to any schedule.
pub proof fn flows_beyond_ceilings_are_ignored(
  a: State,
  b: State,
  day: Day,
  from_a: Clearing,
  from_b: Clearing,
) {
  require identical(b, State { ..a, nominations: b.nominations })
  require every name: Text {
    identical(a.nominations.row((day, name)), b.nominations.row((day, name)))
      or (ceiling_of(a, day, name) is some(ceiling)
        and access.contents(a.nominations.row((day, name))) is some(in_a)
        and access.contents(b.nominations.row((day, name))) is some(in_b)
        and differ_only_beyond(ceiling, in_a.flows, in_b.flows))
  }

  require from_a.follows_from(a, day), from_b.follows_from(b, day)
  claim from_a == from_b

  same_wishes_clear_alike(a, b, day, from_a, from_b)
}

// Other nominations give the same schedules, so long as they count as the same requests.
proof fn same_wishes_clear_alike(a: State, b: State, day: Day, from_a: Clearing, from_b: Clearing) {
  require identical(b, State { ..a, nominations: b.nominations })
  require from_a.follows_from(a, day), from_b.follows_from(b, day)
  require a.terms.row(day) is some(terms)
    and every i, name in from_a.names { is_wish_of(b, day, terms, name, from_a.wishes[i]) }

  claim from_a == from_b

  same_members_sorted(from_a.names, from_b.names, (x, y) => x < y)
  prove every i, wish in from_a.wishes { wish.requested == from_b.wishes[i].requested }
  prove from_a.wishes == from_b.wishes
  prove from_a.limits.capacities == from_b.limits.capacities
  look_ahead.one_closing_range(
    a.terms, day, from_a.limits.closing_range, from_b.limits.closing_range,
  )
  prove from_a.limits == from_b.limits
}
