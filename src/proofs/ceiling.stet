// Why no plan that keeps the rules scores more than the ceiling.
part of ceiling

spec fn moves_of(moves: [Move], id: Int) -> [Move] { moves.filter(move => move.volunteer == id) }

// What the movers pay for the places that they take, less what they're paid for their own.
spec fn paid(prices: Prices, moves: [Move]) -> Int {
  moves.sum(move => price(prices, move.to) - price(prices, move.from))
}

// A volunteer's part of the score, less what they pay.
spec fn profit(prices: Prices, own: [Move]) -> Int {
  (if own.size > 0 { prices.person } else { 0 }) + own.size - paid(prices, own)
}

proof fn score_is_under_ceiling(roster: Roster, prices: Prices, moves: [Move]) {
  require are_usable(roster, prices), safety.keeps_rules(roster, moves)
  claim score(roster, prices, moves) <= ceiling(roster, prices)

  spec volunteers = range_list(0, roster.volunteers.size)
  spec shifts = range_list(0, roster.shifts.size)

  // The score is the volunteers' profits plus what they pay, and each profit has its ceiling.
  profits_add_up(prices, moves, roster.volunteers.size)
  prove moves_below(moves, roster.volunteers.size) == moves
  prove every id in volunteers {
    profit(prices, moves_of(moves, id)) <= volunteer_ceiling(roster, prices, id)
  } by {
    own_moves_differ(moves, id)
    profit_is_bounded(roster, prices, moves_of(moves, id), id)
  }

  // What they pay is the shifts' takings, and each of those has its ceiling too.
  takings_add_up(prices, moves, roster.shifts.size)
  prove every id in shifts {
    price(prices, id) * safety.gain(moves, id) <= shift_ceiling(roster, prices, id)
  }
}

// A sum over ids that's 0 for all but one of them.
proof fn sum_of_one(count: Int, only: Int, amount: Int) {
  require count >= 0
  claim range_list(0, count).sum(id => if id == only { amount } else { 0 })
    == if 0 <= only < count { amount } else { 0 }

  if count > 0 { sum_of_one(count - 1, only, amount) }
}

proof fn takings_add_up(prices: Prices, moves: [Move], count: Int) {
  require count >= 0, every move in moves { move.from < count and move.to < count }
  claim range_list(0, count).sum(id => price(prices, id) * safety.gain(moves, id))
    == paid(prices, moves)

  if moves.last() is some(last) {
    spec earlier = moves[..moves.size - 1]
    takings_add_up(prices, earlier, count)
    sum_of_one(count, last.to, price(prices, last.to))
    sum_of_one(count, last.from, price(prices, last.from))
    prove every id in 0..count {
      price(prices, id) * safety.gain(moves, id)
        == price(prices, id) * safety.gain(earlier, id)
          + (if id == last.to { price(prices, last.to) } else { 0 })
          - (if id == last.from { price(prices, last.from) } else { 0 })
    }
  }
}

// This holds for the volunteers up to any count, since each adds their own moves to the rest.
proof fn profits_add_up(prices: Prices, moves: [Move], count: Int) {
  require count >= 0
  claim range_list(0, count).sum(id => profit(prices, moves_of(moves, id)))
    == prices.person * range_list(0, count).count(id => moves.any(move => move.volunteer == id))
      + moves_below(moves, count).size
      - paid(prices, moves_below(moves, count))

  if count > 0 {
    profits_add_up(prices, moves, count - 1)
    one_more_volunteer(prices, moves, count - 1)
  }
}

spec fn moves_below(moves: [Move], count: Int) -> [Move] {
  moves.filter(move => move.volunteer < count)
}

proof fn one_more_volunteer(prices: Prices, moves: [Move], id: Int) {
  claim moves_below(moves, id + 1).size == moves_below(moves, id).size + moves_of(moves, id).size
  claim paid(prices, moves_below(moves, id + 1))
    == paid(prices, moves_below(moves, id)) + paid(prices, moves_of(moves, id))

  if moves.size > 0 { one_more_volunteer(prices, moves[..moves.size - 1], id) }
}

proof fn own_moves_differ(moves: [Move], id: Int) {
  require safety.is_one_for_one(moves)
  claim moves_of(moves, id).all_distinct(move => move.from)
  claim moves_of(moves, id).all_distinct(move => move.to)

  if moves.size > 0 { own_moves_differ(moves[..moves.size - 1], id) }
}

// Picking some of the shifts, each at most once, is worth no more than all that are worth picking.
proof fn picks_are_bounded(
  own: [Move],
  pick: fn(Move) -> ShiftId,
  shifts: [ShiftId],
  worth: fn(ShiftId) -> Int,
) {
  require own.all_distinct(pick), every move in own { shifts.has(pick(move)) }
  claim own.sum(move => worth(pick(move))) <= shifts.sum(shift => max(worth(shift), 0))

  if own.last() is some(last) and shifts.find(pick(last)) is some(at) {
    picks_are_bounded(own[..own.size - 1], pick, shifts.without(at), worth)
  }
}

proof fn profit_is_bounded(roster: Roster, prices: Prices, own: [Move], id: Int) {
  require are_usable(roster, prices), 0 <= id < roster.volunteers.size
  require every move in own { move.volunteer == id and safety.is_agreed(roster, move) }
  require own.all_distinct(move => move.from), own.all_distinct(move => move.to)
  claim profit(prices, own) <= volunteer_ceiling(roster, prices, id)

  spec volunteer = roster.volunteers[id]
  spec advance = prices.advances[id]
  spec joinable = volunteer.accepts.filter(shift => is_best_buy(roster, prices, volunteer, shift))
  picks_are_bounded(
    own,
    move => move.from,
    volunteer.offers,
    shift => advance.giving + price(prices, shift),
  )
  picks_are_bounded(own, move => move.to, joinable, shift => advance.taking - price(prices, shift))
  advances_cover_score(prices, advance, own)
}

proof fn advances_cover_score(prices: Prices, advance: Advance, own: [Move]) {
  require advance.giving + advance.taking >= 1
  claim profit(prices, own)
    <= max(prices.person + 1 - advance.giving - advance.taking, 0)
      + own.sum(move => advance.giving + price(prices, move.from))
      + own.sum(move => advance.taking - price(prices, move.to))

  if own.size > 1 { advances_cover_score(prices, advance, own[..own.size - 1]) }
}
