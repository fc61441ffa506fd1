// Why counting the groups that have begun tells which shifts overlap, directly or through others.
part of replacements

proof fn route_links(roster: Roster, person: Volunteer, route: Route, a: Int, b: Int) {
  require is_route(roster, person, route, a, b)
  claim are_alternatives(roster, person, a, b)
}

pub proof fn overlap_links(roster: Roster, person: Volunteer, a: Int, b: Int) {
  require is_open(roster, person, a), is_open(roster, person, b), a == b or overlap(roster, a, b)
  claim are_alternatives(roster, person, a, b)

  route_links(roster, person, Route { shifts: if a == b { [a] } else { [a, b] } }, a, b)
}

pub proof fn links_reverse(roster: Roster, person: Volunteer, a: Int, b: Int) {
  require are_alternatives(roster, person, a, b)
  claim are_alternatives(roster, person, b, a)

  prove every route: Route {
    if is_route(roster, person, route, a, b) { are_alternatives(roster, person, b, a) }
  } by {
    route_links(roster, person, Route { shifts: route.shifts.reversed() }, b, a)
  }
}

pub proof fn links_join(roster: Roster, person: Volunteer, a: Int, b: Int, c: Int) {
  require are_alternatives(roster, person, a, b), are_alternatives(roster, person, b, c)
  claim are_alternatives(roster, person, a, c)

  prove every first: Route, second: Route {
    if is_route(roster, person, first, a, b) and is_route(roster, person, second, b, c) {
      are_alternatives(roster, person, a, c)
    }
  } by {
    route_links(roster, person, Route { shifts: first.shifts + second.shifts[1..] }, a, c)
  }
}

// The shift is open, and has started but not ended.
spec fn is_under_way(roster: Roster, person: Volunteer, shift: Int, moment: Moment) -> Bool {
  when = roster.shifts.get(shift)?.when else return false
  is_open(roster, person, shift) and when.start < moment < when.end
}

// No open shift is under way when an opener starts, and one is when any other open shift does.
spec fn are_openers(roster: Roster, person: Volunteer, openers: [Period]) -> Bool {
  (every opener in openers {
    every shift in person.accepts { not is_under_way(roster, person, shift, opener.start) }
  })
    and every shift in person.accepts {
      if is_open(roster, person, shift) and roster.shifts[shift].when is some(when) {
        openers.has(when)
          or any other in person.accepts { is_under_way(roster, person, other, when.start) }
      }
    }
}

spec fn begun(openers: [Period], moment: Moment) -> Int {
  openers.count(opener => opener.start <= moment)
}

spec fn group(roster: Roster, openers: [Period], shift: Int) -> Int {
  when = roster.shifts.get(shift)?.when else return -1 - shift
  begun(openers, when.start)
}

// No group can begin between the starts of two shifts that overlap, since the first is under way.
proof fn route_keeps_group(
  roster: Roster,
  person: Volunteer,
  openers: [Period],
  route: Route,
  a: Int,
  b: Int,
) {
  require are_openers(roster, person, openers), is_route(roster, person, route, a, b)
  claim group(roster, openers, a) == group(roster, openers, b)
  decreases route.shifts.size

  spec earlier = route.shifts[..route.shifts.size - 1]
  if earlier.last() is some(previous) {
    route_keeps_group(roster, person, openers, Route { shifts: earlier }, a, previous)
  }
}

// If b starts later than a and isn't an opener, a shift that's under way leads back toward a.
proof fn group_links(
  roster: Roster,
  person: Volunteer,
  openers: [Period],
  a: Int,
  b: Int,
  early: Period,
  late: Period,
) {
  require are_openers(roster, person, openers),
    is_open(roster, person, a),
    is_open(roster, person, b)
  require roster.shifts[a].when == early, roster.shifts[b].when == late, early.start <= late.start
  require every opener in openers { not early.start < opener.start <= late.start }
  claim are_alternatives(roster, person, a, b)
  decreases (late.start - early.start).micros()

  if early.start == late.start {
    overlap_links(roster, person, a, b)
  } else if person.accepts.first_where(shift => is_under_way(roster, person, shift, late.start))
        is some(link)
      and roster.shifts[link].when is some(between) {
    if between.start <= early.start {
      // It's running when a starts too, so it overlaps both.
      overlap_links(roster, person, a, link)
    } else {
      group_links(roster, person, openers, a, link, early, between)
    }

    // It's under way when b starts, so they overlap.
    overlap_links(roster, person, link, b)
    links_join(roster, person, a, link, b)
  }
}

proof fn groups_are_alternatives(
  roster: Roster,
  person: Volunteer,
  openers: [Period],
  a: Int,
  b: Int,
) {
  require are_openers(roster, person, openers),
    is_open(roster, person, a),
    is_open(roster, person, b)
  claim (group(roster, openers, a) == group(roster, openers, b))
    == are_alternatives(roster, person, a, b)

  if group(roster, openers, a) != group(roster, openers, b) {
    prove every route: Route { not is_route(roster, person, route, a, b) } by {
      if is_route(roster, person, route, a, b) {
        route_keeps_group(roster, person, openers, route, a, b)
      }
    }
  } else if roster.shifts[a].when is some(one) and roster.shifts[b].when is some(other) {
    if one.start <= other.start {
      group_links(roster, person, openers, a, b, one, other)
    } else {
      group_links(roster, person, openers, b, a, other, one)
      links_reverse(roster, person, b, a)
    }
  } else {
    overlap_links(roster, person, a, b)
  }
}
