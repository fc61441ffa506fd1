// Shows that no plan is better than a given one, without trying the others.
//
// Put any price on a place on each shift, and suppose that volunteers are paid for the places that
// they give up and pay for those that they take. The money cancels out. So no plan can score more
// than the volunteers and the shifts would make in all if each did its best alone, which is the
// ceiling. With the right prices, the best plan reaches it. (This is linear programming duality.)
import ./assignment { Move }
import ./replacements
import ./roster { Roster, ShiftId, Volunteer, VolunteerId }
import ./safety

part proofs/ceiling

// A volunteer is advanced these for each shift that they give up and each that they take, out of
// what their trades score.
pub data Advance { giving: Int, taking: Int }

// A plan scores 1 for each trade, and `person` more for each volunteer who moves.
pub data Prices { person: Size, places: List<Int>, advances: List<Advance> }

pub spec fn people_moved(roster: Roster, moves: [Move]) -> Int {
  range_list(0, roster.volunteers.size).count(id => moves.any(move => move.volunteer == id))
}

// The other plan moves no more people, and if it moves as many, it trades no more shifts.
pub spec fn is_no_better(roster: Roster, other: [Move], moves: [Move]) -> Bool {
  people_moved(roster, other) < people_moved(roster, moves)
    or (people_moved(roster, other) == people_moved(roster, moves) and other.size <= moves.size)
}

spec fn price(prices: Prices, shift: Int) -> Int { prices.places.get(shift) else 0 }

// Ties go to the earlier shift.
spec fn is_cheaper(prices: Prices, a: Int, b: Int) -> Bool {
  price(prices, a) < price(prices, b) or (price(prices, a) == price(prices, b) and a < b)
}

// A volunteer can only take one of several alternatives, so alone they'd take the cheapest.
spec fn is_best_buy(roster: Roster, prices: Prices, volunteer: Volunteer, shift: Int) -> Bool {
  replacements.is_open(roster, volunteer, shift) and not any other in volunteer.accepts {
    replacements.are_alternatives(roster, volunteer, shift, other)
      and is_cheaper(prices, other, shift)
  }
}

spec fn volunteer_ceiling(roster: Roster, prices: Prices, id: Int) -> Int {
  volunteer = roster.volunteers.get(id) else return 0
  advance = prices.advances.get(id) else return 0
  joinable = volunteer.accepts.filter(shift => is_best_buy(roster, prices, volunteer, shift))
  max(prices.person + 1 - advance.giving - advance.taking, 0)
    + volunteer.offers.sum(shift => max(advance.giving + price(prices, shift), 0))
    + joinable.sum(shift => max(advance.taking - price(prices, shift), 0))
}

spec fn shift_ceiling(roster: Roster, prices: Prices, id: Int) -> Int {
  shift = roster.shifts.get(id) else return 0
  max(
    price(prices, id) * (shift.places - shift.staffed),
    -price(prices, id) * max(shift.staffed - shift.minimum, 0),
  )
}

spec fn ceiling(roster: Roster, prices: Prices) -> Int {
  range_list(0, roster.volunteers.size).sum(id => volunteer_ceiling(roster, prices, id))
    + range_list(0, roster.shifts.size).sum(id => shift_ceiling(roster, prices, id))
}

spec fn score(roster: Roster, prices: Prices, moves: [Move]) -> Int {
  prices.person * people_moved(roster, moves) + moves.size
}

spec fn are_usable(roster: Roster, prices: Prices) -> Bool {
  prices.places.size == roster.shifts.size
    and prices.advances.size == roster.volunteers.size
    and every advance in prices.advances { advance.giving + advance.taking >= 1 }
}

pub spec fn is_reached(roster: Roster, prices: Prices, moves: [Move]) -> Bool {
  are_usable(roster, prices)
    and prices.person > moves.size
    and score(roster, prices, moves) >= ceiling(roster, prices)
}

// Whatever the prices are, moves that reach their ceiling can't be beaten.
pub proof fn nothing_is_better(roster: Roster, prices: Prices, moves: [Move], other: [Move]) {
  require is_reached(roster, prices, moves), safety.keeps_rules(roster, other)
  claim is_no_better(roster, other, moves)

  score_is_under_ceiling(roster, prices, other)
}

fn count_people(roster: Roster, moves: [Move]) -> Int {
  claim result == people_moved(roster, moves)

  movers = Set.of(moves.map(move => move.volunteer))
  var count = 0
  for id in 0..roster.volunteers.size {
    if movers.has(id) { count += 1 }
  }

  count
}

fn best_buys(roster: Roster, prices: Prices, volunteer: Volunteer) -> List<ShiftId> {
  claim result == volunteer.accepts.filter(shift => is_best_buy(roster, prices, volunteer, shift))

  open = replacements.groups_by_shift(roster, volunteer)
  var best = List<ShiftId>()
  for at, one in open {
    invariant best == open[..at]
      .map(each => each.shift)
      .filter(shift => is_best_buy(roster, prices, volunteer, shift))

    cost = (prices.places[one.shift], one.shift)
    is_undercut = replacements.may_overlap(roster, one.shift)  // This test is only for speed.
      and open.any(
        other => other.group == one.group and (prices.places[other.shift], other.shift) < cost
      )
    prove is_undercut != is_best_buy(roster, prices, volunteer, one.shift)
    if not is_undercut { best.push(one.shift) }
  }

  proof filter_narrows(
    volunteer.accepts,
    shift => replacements.is_open(roster, volunteer, shift),
    shift => is_best_buy(roster, prices, volunteer, shift),
  )
  best
}

fn best_profit(roster: Roster, prices: Prices, id: VolunteerId) -> Int {
  require id < roster.volunteers.size, id < prices.advances.size
  claim result == volunteer_ceiling(roster, prices, id)

  volunteer = roster.volunteers[id]
  advance = prices.advances[id]
  joinable = best_buys(roster, prices, volunteer)
  max(prices.person + 1 - advance.giving - advance.taking, 0)
    + volunteer.offers.sum(shift => max(advance.giving + prices.places[shift], 0))
    + joinable.sum(shift => max(advance.taking - prices.places[shift], 0))
}

fn best_takings(roster: Roster, prices: Prices, id: ShiftId) -> Int {
  require id < roster.shifts.size, id < prices.places.size
  claim result == shift_ceiling(roster, prices, id)

  each_place = prices.places[id]
  shift = roster.shifts[id]
  if each_place > 0 { each_place * shift.vacant() } else { -each_place * shift.spare() }
}

fn work_out(roster: Roster, prices: Prices) -> Int {
  require prices.places.size == roster.shifts.size, prices.advances.size == roster.volunteers.size
  claim result == ceiling(roster, prices)

  var profits = 0, takings = 0
  for id in 0..roster.volunteers.size {
    invariant profits == range_list(0, id).sum(done => volunteer_ceiling(roster, prices, done))

    profits += best_profit(roster, prices, id)
  }

  for id in 0..roster.shifts.size {
    invariant takings == range_list(0, id).sum(done => shift_ceiling(roster, prices, done))

    takings += best_takings(roster, prices, id)
  }

  profits + takings
}

pub fn check(roster: Roster, prices: Prices, moves: [Move]) -> Bool {
  claim result == is_reached(roster, prices, moves)

  prices.places.size == roster.shifts.size
    and prices.advances.size == roster.volunteers.size
    and prices.advances.all(advance => advance.giving + advance.taking >= 1)
    and prices.person > moves.size
    and prices.person * count_people(roster, moves) + moves.size >= work_out(roster, prices)
}
