// Weighs the placements that a player could make. Nothing here sees the dice of later rounds.
import ./game { PlayerCount }
import ./pool { Fate, Grain, Outcome, Pips, Placement, Pool, Role, Seat, max_players, weakest_lift }
import ./spring { vent_count }

part proofs/advice

// A resting grain is counted as hopeful if its vent is at most this many drops too weak.
const hopeful_gap = 3

// A legal placement, and how it changes the points that are scored each turn.
pub data Choice {
  placement: Placement,
  outcome: Outcome,
  own_gain: Int,
  rival_gain: Int,    // All of the other players' together.
  rival_rise: Int,    // The same, leaving out any rival who loses.
  lead_gain: Int,     // The change in the player's `lead`.
  lost: List<Grain>,  // The player's grains that wash away.
  hope: Int,          // The weight of the player's resting grains that a small change would lift.
}

pub spec fn Choice.is_weighed_fairly(self, before: Pool, players: Int, seat: Int) -> Bool {
  after = @outcome.pool
  @own_gain == after.dancing_weight(seat) - before.dancing_weight(seat)
    and @rival_gain == rivals_weight(after, players, seat) - rivals_weight(before, players, seat)
    and @lead_gain == @own_gain * (players - 1) - @rival_gain
}

pub spec fn rivals_weight(pool: Pool, players: Int, seat: Int) -> Int {
  range_list(0, players).sum(other => if other == seat { 0 } else { pool.dancing_weight(other) })
}

// Every legal way to play a die in this role.
pub fn choices(
  pool: Pool,
  players: PlayerCount,
  seat: Seat,
  role: Role,
  pips: Pips,
) -> List<Choice> {
  claim every vent in 0..vent_count {
    result.any(choice => choice.placement == Placement { role, pips, vent })
      == pool.allows(Placement { role, pips, vent })
  }

  // Each is weighed by what it really does to the dancing grains.
  claim every choice in result {
    choice.placement.role == role
      and choice.placement.pips == pips
      and pool.allows(choice.placement)
      and choice.outcome == pool.outcome(seat, choice.placement)
      and choice.is_weighed_fairly(pool, players, seat)
      and choice.lost == lost_grains(choice.outcome, seat)
  }

  before = incomes(pool)
  var found = List<Choice>()
  for vent in 0..vent_count {
    placement = Placement { role, pips, vent }
    outcome = pool.outcome(seat, placement) catch _ { continue }
    found.push(weighed(placement, outcome, before, players, seat))
  }

  found
}

// `before` has each seat's points a turn until this placement is made.
fn weighed(
  placement: Placement,
  take outcome: Outcome,
  before: [Int; max_players],
  players: PlayerCount,
  seat: Seat,
) -> Choice {
  claim result.placement == placement and result.outcome == old outcome
  claim result.lost == lost_grains(result.outcome, seat)
  claim every pool: Pool {
    if every each in 0..max_players { before[each] == pool.dancing_weight(each) } {
      result.is_weighed_fairly(pool, players, seat)
    }
  }

  own_gain = outcome.pool.income(seat) - before[seat]
  var rival_gain = 0, rival_rise = 0
  for rival in 0..players {
    if rival == seat { continue }
    gain = outcome.pool.income(rival) - before[rival]
    rival_gain += gain
    rival_rise += max(gain, 0)
  }

  Choice {
    placement,
    own_gain,
    rival_gain,
    rival_rise,
    lead_gain: margin(own_gain, rival_gain, players),
    lost: lost_grains(outcome, seat),
    hope: hope(outcome.pool, seat),
    outcome,
  }
}

// The points a turn by seat, with a place for every Seat, even one that this table leaves empty.
fn incomes(pool: Pool) -> [Int; max_players] {
  claim every seat in 0..max_players { result[seat] == pool.dancing_weight(seat) }

  var points = [0; max_players]
  for seat in 0..max_players { points[seat] = pool.income(seat) }
  points
}

// Sorts the choices, with the best first.
pub fn ranked(take unsorted: List<Choice>) -> List<Choice> {
  claim is_permutation(result, old unsorted)
  claim every choice in result { choice.lead_gain <= result[0].lead_gain }

  unsorted.sort_by(choice => (-choice.lead_gain, choice.lost_weight(), -choice.hope))
  unsorted
}

fn Choice.lost_weight(self) -> Int { @lost.sum(grain => grain.weight) }

// The player's margin in points a turn, in this pool.
pub fn lead(pool: Pool, players: PlayerCount, seat: Seat) -> Int {
  claim result == pool.dancing_weight(seat) * (players - 1) - rivals_weight(pool, players, seat)

  margin(pool.income(seat), rival_income(pool, players, seat), players)
}

// How far the player's points are above the average rival's, times the number of rivals.
fn margin(own: Int, rivals: Int, players: PlayerCount) -> Int { own * (players - 1) - rivals }

fn rival_income(pool: Pool, players: PlayerCount, seat: Seat) -> Int {
  claim result == rivals_weight(pool, players, seat)

  var total = 0
  for rival in 0..players {
    if rival != seat { total += pool.income(rival) }
  }

  total
}

// The player's own grains that wash away, in the order of their fates.
pub fn lost_grains(outcome: Outcome, seat: Seat) -> List<Grain> {
  outcome.fates
    .filter(fate => fate.grain.owner == seat and fate.after == :washes_away)
    .map(fate => fate.grain)
}

fn hope(pool: Pool, seat: Seat) -> Int {
  pool.grains.sum(grain => {
    gap = weakest_lift(grain.weight) - pool.spring.flows[grain.vent]
    is_hopeful = grain.owner == seat and pool.spring.is_open(grain.vent) and 0 < gap <= hopeful_gap
    if is_hopeful { grain.weight } else { 0 }
  })
}
