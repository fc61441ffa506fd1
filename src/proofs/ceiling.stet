// Why no plan that keeps the rules scores more than the ceiling.
part of ceiling

spec fn moves_of(moves: [Move], id: Int) -> [Move] { moves.filter(move => move.volunteer == id) }

// What the movers pay for the places that they take, less what they're paid for their own.
spec fn paid(prices: Prices, moves: [Move]) -> Int {
  moves.sum(move => price(prices, move.to) - price(prices, move.from))
}

// A volunteer's part of the score, less what they pay.
spec fn profit(prices: Prices, own: [Move]) -> Int {
  (if own.size > 0 { prices.person } else { 0 }) + own.size - paid(prices, own)
}

proof fn score_is_under_ceiling(roster: Roster, prices: Prices, moves: [Move]) {
  require are_usable(roster, prices), safety.keeps_rules(roster, moves)
  claim score(roster, prices, moves) <= ceiling(roster, prices)

  spec volunteers = range_list(0, roster.volunteers.size)
  spec shifts = range_list(0, roster.shifts.size)

  // The score is the volunteers' profits plus what they pay, and each profit has its ceiling.
  profits_add_up(prices, moves, roster.volunteers.size)
  prove moves_below(moves, roster.volunteers.size) == moves
  prove every id in volunteers {
    profit(prices, moves_of(moves, id)) <= volunteer_ceiling(roster, prices, id)
  } by {
    own_moves_differ(moves, id)
    own_moves_are_no_alternatives(roster, moves, id)
    profit_is_bounded(roster, prices, moves_of(moves, id), id)
  }

  // What they pay is the shifts' takings, and each of those has its ceiling too.
  takings_add_up(prices, moves, roster.shifts.size)
  prove every id in shifts {
    price(prices, id) * safety.gain(moves, id) <= shift_ceiling(roster, prices, id)
  }
}

proof fn filter_narrows(shifts: [ShiftId], wide: fn(ShiftId) -> Bool, narrow: fn(ShiftId) -> Bool) {
  require every shift in shifts { wide(shift) or not narrow(shift) }
  claim shifts.filter(wide).filter(narrow) == shifts.filter(narrow)

  if shifts.size > 0 { filter_narrows(shifts[..shifts.size - 1], wide, narrow) }
}

// A sum over ids that's 0 for all but one of them.
proof fn sum_of_one(count: Int, only: Int, amount: Int) {
  require count >= 0
  claim range_list(0, count).sum(id => if id == only { amount } else { 0 })
    == if 0 <= only < count { amount } else { 0 }

  if count > 0 { sum_of_one(count - 1, only, amount) }
}

proof fn takings_add_up(prices: Prices, moves: [Move], count: Int) {
  require count >= 0, every move in moves { move.from < count and move.to < count }
  claim range_list(0, count).sum(id => price(prices, id) * safety.gain(moves, id))
    == paid(prices, moves)

  if moves.last() is some(last) {
    spec earlier = moves[..moves.size - 1]
    takings_add_up(prices, earlier, count)
    sum_of_one(count, last.to, price(prices, last.to))
    sum_of_one(count, last.from, price(prices, last.from))
    prove every id in 0..count {
      price(prices, id) * safety.gain(moves, id)
        == price(prices, id) * safety.gain(earlier, id)
          + (if id == last.to { price(prices, last.to) } else { 0 })
          - (if id == last.from { price(prices, last.from) } else { 0 })
    }
  }
}

// This holds for the volunteers up to any count, since each adds their own moves to the rest.
proof fn profits_add_up(prices: Prices, moves: [Move], count: Int) {
  require count >= 0
  claim range_list(0, count).sum(id => profit(prices, moves_of(moves, id)))
    == prices.person * range_list(0, count).count(id => moves.any(move => move.volunteer == id))
      + moves_below(moves, count).size
      - paid(prices, moves_below(moves, count))

  if count > 0 {
    profits_add_up(prices, moves, count - 1)
    one_more_volunteer(prices, moves, count - 1)
  }
}

spec fn moves_below(moves: [Move], count: Int) -> [Move] {
  moves.filter(move => move.volunteer < count)
}

proof fn one_more_volunteer(prices: Prices, moves: [Move], id: Int) {
  claim moves_below(moves, id + 1).size == moves_below(moves, id).size + moves_of(moves, id).size
  claim paid(prices, moves_below(moves, id + 1))
    == paid(prices, moves_below(moves, id)) + paid(prices, moves_of(moves, id))

  if moves.size > 0 { one_more_volunteer(prices, moves[..moves.size - 1], id) }
}

proof fn own_moves_differ(moves: [Move], id: Int) {
  require safety.is_one_for_one(moves)
  claim moves_of(moves, id).all_distinct(move => move.from)

  if moves.size > 0 { own_moves_differ(moves[..moves.size - 1], id) }
}

spec fn has_no_alternatives(roster: Roster, volunteer: Volunteer, own: [Move]) -> Bool {
  every i in 0..own.size {
    every j in 0..i {
      not replacements.are_alternatives(roster, volunteer, own[i].to, own[j].to)
    }
  }
}

proof fn own_moves_are_no_alternatives(roster: Roster, moves: [Move], id: Int) {
  require safety.is_one_of_each(roster, moves), 0 <= id < roster.volunteers.size
  claim has_no_alternatives(roster, roster.volunteers[id], moves_of(moves, id))

  if moves.size > 0 {
    own_moves_are_no_alternatives(roster, moves[..moves.size - 1], id)
  }
}

// The cheapest of a shift and those among the others that are its alternatives.
spec fn cheapest(
  roster: Roster,
  prices: Prices,
  volunteer: Volunteer,
  shift: ShiftId,
  others: [ShiftId],
) -> ShiftId {
  claim result == shift or replacements.are_alternatives(roster, volunteer, shift, result)
  claim price(prices, result) <= price(prices, shift)
  claim every other in others {
    if replacements.are_alternatives(roster, volunteer, shift, other) {
      not is_cheaper(prices, other, result)
    }
  }

  last = others.last() else return shift
  best = cheapest(roster, prices, volunteer, shift, others[..others.size - 1])
  is_better =
    replacements.are_alternatives(roster, volunteer, shift, last) and is_cheaper(prices, last, best)
  if is_better { last } else { best }
}

spec fn best_buy(roster: Roster, prices: Prices, volunteer: Volunteer, move: Move) -> ShiftId {
  cheapest(roster, prices, volunteer, move.to, volunteer.accepts)
}

proof fn has_best_buy(roster: Roster, prices: Prices, volunteer: Volunteer, move: Move) {
  require replacements.is_open(roster, volunteer, move.to)

  spec best = best_buy(roster, prices, volunteer, move)
  claim replacements.are_alternatives(roster, volunteer, move.to, best)
  claim is_best_buy(roster, prices, volunteer, best)

  replacements.overlap_links(roster, volunteer, move.to, move.to)
  prove every other in volunteer.accepts {
    if replacements.are_alternatives(roster, volunteer, best, other) {
      not is_cheaper(prices, other, best)
    }
  } by {
    replacements.links_join(roster, volunteer, move.to, best, other)
  }
}

// Two shifts with the same best buy would be alternatives.
proof fn best_buys_differ(roster: Roster, prices: Prices, volunteer: Volunteer, own: [Move]) {
  require every move in own { replacements.is_open(roster, volunteer, move.to) }
  require has_no_alternatives(roster, volunteer, own)
  claim own.all_distinct(move => best_buy(roster, prices, volunteer, move))

  prove every i in 0..own.size {
    every j in 0..i {
      best_buy(roster, prices, volunteer, own[i]) != best_buy(roster, prices, volunteer, own[j])
    }
  } by {
    spec best = best_buy(roster, prices, volunteer, own[i])
    if best == best_buy(roster, prices, volunteer, own[j]) {
      has_best_buy(roster, prices, volunteer, own[i])
      replacements.links_reverse(roster, volunteer, own[j].to, best)
      replacements.links_join(roster, volunteer, own[i].to, best, own[j].to)
    }
  }
}

// Picking some of the shifts, each at most once, is worth no more than all that are worth picking.
proof fn picks_are_bounded(
  own: [Move],
  pick: fn(Move) -> ShiftId,
  shifts: [ShiftId],
  worth: fn(ShiftId) -> Int,
) {
  require own.all_distinct(pick), every move in own { shifts.has(pick(move)) }
  claim own.sum(move => worth(pick(move))) <= shifts.sum(shift => max(worth(shift), 0))

  if own.last() is some(last) and shifts.find(pick(last)) is some(at) {
    picks_are_bounded(own[..own.size - 1], pick, shifts.without(at), worth)
  }
}

proof fn profit_is_bounded(roster: Roster, prices: Prices, own: [Move], id: Int) {
  require are_usable(roster, prices), 0 <= id < roster.volunteers.size
  require every move in own { move.volunteer == id and safety.is_agreed(roster, move) }
  require own.all_distinct(move => move.from),
    has_no_alternatives(roster, roster.volunteers[id], own)
  claim profit(prices, own) <= volunteer_ceiling(roster, prices, id)

  spec volunteer = roster.volunteers[id]
  spec advance = prices.advances[id]
  spec joinable = volunteer.accepts.filter(shift => is_best_buy(roster, prices, volunteer, shift))
  picks_are_bounded(
    own,
    move => move.from,
    volunteer.offers,
    shift => advance.giving + price(prices, shift),
  )

  // They'd pay no more if each shift that they take were replaced by its cheapest alternative.
  prove every move in own { joinable.has(best_buy(roster, prices, volunteer, move)) } by {
    has_best_buy(roster, prices, volunteer, move)
  }

  best_buys_differ(roster, prices, volunteer, own)
  picks_are_bounded(
    own,
    move => best_buy(roster, prices, volunteer, move),
    joinable,
    shift => advance.taking - price(prices, shift),
  )
  prove own.sum(move => advance.taking - price(prices, move.to))
    <= own.sum(move => advance.taking - price(prices, best_buy(roster, prices, volunteer, move)))
  advances_cover_score(prices, advance, own)
}

proof fn advances_cover_score(prices: Prices, advance: Advance, own: [Move]) {
  require advance.giving + advance.taking >= 1
  claim profit(prices, own)
    <= max(prices.person + 1 - advance.giving - advance.taking, 0)
      + own.sum(move => advance.giving + price(prices, move.from))
      + own.sum(move => advance.taking - price(prices, move.to))

  if own.size > 1 { advances_cover_score(prices, advance, own[..own.size - 1]) }
}
