// The rules that a set of swaps has to keep, and the check that decides whether it does. The
// solver only proposes, so nothing here depends on how it works.
import ./assignment { Move }
import ./replacements
import ./roster { Roster, Shift, ShiftId, VolunteerId }
import ./swaps { Swap }

// The mover offered the old shift, and accepted and is qualified for the new one, which none of
// their present shifts rules out.
pub spec fn is_agreed(roster: Roster, move: Move) -> Bool {
  if move.volunteer >= roster.volunteers.size { return false }
  if move.from >= roster.shifts.size or move.to >= roster.shifts.size { return false }
  person = roster.volunteers[move.volunteer]
  person.offers.has(move.from)
    and person.accepts.has(move.to)
    and not person.offers.has(move.to)
    and not person.works.has(move.to)
    and (every skill in roster.shifts[move.to].needs { person.skills.has(skill) })
    and not replacements.is_ruled_out(roster, person, move.to)
}

// Nobody gives up the same shift twice, or receives the same shift twice.
pub spec fn is_one_for_one(moves: [Move]) -> Bool {
  every i in 0..moves.size {
    every j in 0..i {
      if moves[i].volunteer == moves[j].volunteer {
        moves[i].from != moves[j].from and moves[i].to != moves[j].to
      }
    }
  }
}

// Nobody receives two shifts that are alternatives.
pub spec fn is_one_of_each(roster: Roster, moves: [Move]) -> Bool {
  every i in 0..moves.size {
    every j in 0..i {
      if moves[i].volunteer == moves[j].volunteer
          and roster.volunteers.get(moves[i].volunteer) is some(person) {
        not replacements.are_alternatives(roster, person, moves[i].to, moves[j].to)
      }
    }
  }
}

// Each mover goes to the shift that the next one leaves.
pub spec fn is_linked(moves: [Move]) -> Bool {
  every i in 1..moves.size { moves[i - 1].to == moves[i].from }
}

spec fn fills(swap: Swap, shift: Int) -> Bool {
  swap.moves[swap.moves.size - 1].to == shift and swap.moves[0].from != shift
}

spec fn empties(swap: Swap, shift: Int) -> Bool {
  swap.moves[0].from == shift and swap.moves[swap.moves.size - 1].to != shift
}

// The shift has a vacant place for each chain that ends there, and a person to spare for each
// that starts there.
spec fn has_room_for(shift: Shift, id: Int, swaps: [Swap]) -> Bool {
  swaps.count(swap => fills(swap, id)) <= shift.places - shift.staffed
    and swaps.count(swap => empties(swap, id)) <= max(shift.staffed - shift.minimum, 0)
}

pub spec fn are_sound(roster: Roster, swaps: [Swap]) -> Bool {
  moves = swaps.flat_map(swap => swap.moves)
  (every move in moves { is_agreed(roster, move) })
    and is_one_for_one(moves)
    and is_one_of_each(roster, moves)
    and (every swap in swaps { is_linked(swap.moves) })
    and every id, shift in roster.shifts { has_room_for(shift, id, swaps) }
}

fn check_agreed(roster: Roster, move: Move) -> Bool {
  claim result == is_agreed(roster, move)

  person = roster.volunteers.get(move.volunteer) else return false
  shift = roster.shifts.get(move.to) else return false
  move.from < roster.shifts.size
    and person.offers.has(move.from)
    and person.accepts.has(move.to)
    and not person.offers.has(move.to)
    and not person.works.has(move.to)
    and person.is_qualified_for(shift)
    and replacements.first_clash(roster, person, move.to) is none
}

fn check_one_for_one(moves: [Move]) -> Bool {
  claim result == is_one_for_one(moves)

  for at, move in moves {
    for earlier in moves[..at] {
      is_repeat = earlier.from == move.from or earlier.to == move.to
      if earlier.volunteer == move.volunteer and is_repeat { return false }
    }
  }

  true
}

fn check_one_of_each(roster: Roster, moves: [Move]) -> Bool {
  proved require every move in moves { is_agreed(roster, move) }
  claim result == is_one_of_each(roster, moves)

  open = roster.volunteers.map(person => replacements.groups_by_shift(roster, person))
  var received = Set<(VolunteerId, Int)>()
  for move in moves {
    taken = open[move.volunteer].first_where(each => each.shift == move.to) else {
      panic("an agreed move is to an open shift")
    }

    if not received.add((move.volunteer, taken.group)) { return false }
  }

  true
}

fn check_linked(moves: [Move]) -> Bool {
  claim result == is_linked(moves)

  for at in 1..moves.size {
    if moves[at - 1].to != moves[at].from { return false }
  }

  true
}

fn check_room(shift: Shift, id: ShiftId, swaps: [Swap]) -> Bool {
  claim result == has_room_for(shift, id, swaps)

  filled = swaps.count(swap => not swap.is_ring() and swap.last_shift() == id)
  emptied = swaps.count(swap => not swap.is_ring() and swap.first_shift() == id)
  filled <= shift.vacant() and emptied <= shift.spare()
}

pub fn check(roster: Roster, swaps: [Swap]) -> Bool {
  claim result == are_sound(roster, swaps)

  for id, shift in roster.shifts {
    if not check_room(shift, id, swaps) { return false }
  }

  moves = swaps.flat_map(swap => swap.moves)
  moves.all(move => check_agreed(roster, move))
    and check_one_for_one(moves)
    and check_one_of_each(roster, moves)
    and swaps.all(swap => check_linked(swap.moves))
}

// The check only looks at the ends of chains. What follows proves that this is enough, by counting
// heads as a shift's leader would.

pub spec fn gain(moves: [Move], shift: Int) -> Int {
  moves.count(move => move.to == shift) - moves.count(move => move.from == shift)
}

spec fn total_gain(swaps: [Swap], called_off: [Swap], shift: Int) -> Int {
  swaps.filter(swap => not called_off.has(swap)).sum(swap => gain(swap.moves, shift))
}

// Whichever swaps are called off, if any, no shift is overfilled, and none that loses people ends
// below its minimum.
pub proof fn staffing_holds(roster: Roster, swaps: [Swap], called_off: [Swap], id: ShiftId) {
  require are_sound(roster, swaps), id < roster.shifts.size

  spec shift = roster.shifts[id]
  spec after = shift.staffed + total_gain(swaps, called_off, id)
  claim after <= shift.places
  claim if after < shift.staffed { after >= shift.minimum }

  gain_is_bounded(swaps, called_off, id)
}

// The volunteer is on the shift once these moves are made.
spec fn is_on(roster: Roster, made: [Move], volunteer: Int, shift: Int) -> Bool {
  person = roster.volunteers.get(volunteer) else return false
  if any move in made { move.volunteer == volunteer and move.to == shift } { return true }
  (person.works.has(shift) or person.offers.has(shift))
    and not any move in made { move.volunteer == volunteer and move.from == shift }
}

spec fn is_running(roster: Roster, shift: Int, moment: Moment) -> Bool {
  roster.shifts.get(shift)?.when is some(when) and when.start <= moment < when.end
}

// Whichever of the moves go ahead, a shift that someone is given is never running at the same
// moment as another that they're on. That covers any rings and chains being called off.
pub proof fn nobody_is_in_two_places(
  roster: Roster,
  swaps: [Swap],
  made: [Move],
  given: Move,
  other: ShiftId,
  moment: Moment,
) {
  require are_sound(roster, swaps),
    every move in made { swaps.flat_map(swap => swap.moves).has(move) }
  require made.has(given), other != given.to, is_on(roster, made, given.volunteer, other)
  claim not (is_running(roster, given.to, moment) and is_running(roster, other, moment))

  // A shift that they had would rule this one out, and one that they took would be its alternative.
  spec person = roster.volunteers[given.volunteer]
  if replacements.overlap(roster, given.to, other) and replacements.is_open(roster, person, other) {
    replacements.overlap_links(roster, person, other, given.to)
  }
}

// The spec's rules for any list of moves, however it might be split into swaps.
pub spec fn keeps_rules(roster: Roster, moves: [Move]) -> Bool {
  (every move in moves { is_agreed(roster, move) })
    and is_one_for_one(moves)
    and is_one_of_each(roster, moves)
    and every id, shift in roster.shifts { may_end_with(shift, shift.staffed + gain(moves, id)) }
}

pub spec fn may_end_with(shift: Shift, headcount: Int) -> Bool {
  headcount <= shift.places and (headcount >= shift.staffed or headcount >= shift.minimum)
}

pub proof fn sound_swaps_keep_rules(roster: Roster, swaps: [Swap]) {
  require are_sound(roster, swaps)

  spec moves = swaps.flat_map(swap => swap.moves)
  claim keeps_rules(roster, moves)

  prove every id, shift in roster.shifts {
    may_end_with(shift, shift.staffed + gain(moves, id))
  } by {
    staffing_holds(roster, swaps, [], id)
    gains_add_up(swaps, id)
  }
}

proof fn gains_add_up(swaps: [Swap], shift: Int) {
  claim gain(swaps.flat_map(swap => swap.moves), shift) == total_gain(swaps, [], shift)

  if swaps.size > 0 { gains_add_up(swaps[..swaps.size - 1], shift) }
}

proof fn gain_is_bounded(swaps: [Swap], called_off: [Swap], shift: Int) {
  require every swap in swaps { is_linked(swap.moves) }

  spec total = total_gain(swaps, called_off, shift)
  claim total <= swaps.count(swap => fills(swap, shift))
  claim -total <= swaps.count(swap => empties(swap, shift))

  if swaps.last() is some(last) {
    gain_is_bounded(swaps[..swaps.size - 1], called_off, shift)
    only_ends_count(last.moves, shift)
  }
}

// Wherever two moves meet, one person arrives and one leaves.
proof fn only_ends_count(moves: [Move], shift: Int) {
  require moves.size > 0, is_linked(moves)
  claim gain(moves, shift) == Int(moves[moves.size - 1].to == shift) - Int(moves[0].from == shift)

  if moves.size > 1 { only_ends_count(moves[..moves.size - 1], shift) }
}
