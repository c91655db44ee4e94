// Weighs the placements that a player could make. Nothing here sees the dice of later rounds.
import ./game { PlayerCount }
import ./pool { Fate, Grain, Outcome, Pips, Placement, Pool, Role, Seat, max_players, weakest_lift }
import ./spring { vent_count }

part proofs/advice

// A resting grain is counted as hopeful if its vent is at most this many drops too weak.
const hopeful_gap = 3

// A legal placement, and how it changes the points that are scored each turn.
pub data Choice {
  placement: Placement,
  outcome: Outcome,
  own_gain: Int,
  rival_gain: Int,  // All of the other players' together.
  lead: Int,        // The change in the player's `lead`.
  loss: Int,        // The weight of the player's grains that wash away.
  hope: Int,        // The weight of the player's resting grains that a small change would lift.
}

pub spec fn Choice.is_weighed_fairly(self, before: Pool, players: Int, seat: Int) -> Bool {
  after = @outcome.pool
  @own_gain == after.dancing_weight(seat) - before.dancing_weight(seat)
    and @rival_gain == rivals_weight(after, players, seat) - rivals_weight(before, players, seat)
    and @lead == @own_gain * (players - 1) - @rival_gain
}

pub spec fn rivals_weight(pool: Pool, players: Int, seat: Int) -> Int {
  range_list(0, players).sum(other => if other == seat { 0 } else { pool.dancing_weight(other) })
}

// Every legal way to play a die in this role.
pub fn choices(
  pool: Pool,
  players: PlayerCount,
  seat: Seat,
  role: Role,
  pips: Pips,
) -> List<Choice> {
  claim every vent in 0..vent_count {
    result.any(choice => choice.placement == Placement { role, pips, vent })
      == pool.allows(Placement { role, pips, vent })
  }

  // Each is weighed by what it really does to the dancing grains.
  claim every choice in result {
    choice.placement.role == role
      and choice.placement.pips == pips
      and pool.allows(choice.placement)
      and choice.outcome == pool.outcome(seat, choice.placement)
      and choice.is_weighed_fairly(pool, players, seat)
  }

  var found = List<Choice>()
  for vent in 0..vent_count {
    placement = Placement { role, pips, vent }
    outcome = pool.outcome(seat, placement) catch _ { continue }
    own_gain = outcome.pool.income(seat) - pool.income(seat)
    rival_gain = rival_income(outcome.pool, players, seat) - rival_income(pool, players, seat)
    found.push(Choice {
      placement,
      outcome,
      own_gain,
      rival_gain,
      lead: lead(outcome.pool, players, seat) - lead(pool, players, seat),
      loss: loss(outcome, seat),
      hope: hope(outcome.pool, seat),
    })
  }

  found
}

// Sorts the choices, with the best first.
pub fn ranked(take unsorted: List<Choice>) -> List<Choice> {
  claim is_permutation(result, old unsorted)
  claim every choice in result { choice.lead <= result[0].lead }

  unsorted.sort_by(choice => (-choice.lead, choice.loss, -choice.hope))
  unsorted
}

// How many more points a turn the player scores than the average rival, times the number of rivals.
pub fn lead(pool: Pool, players: PlayerCount, seat: Seat) -> Int {
  pool.income(seat) * (players - 1) - rival_income(pool, players, seat)
}

fn rival_income(pool: Pool, players: PlayerCount, seat: Seat) -> Int {
  claim result == rivals_weight(pool, players, seat)

  var total = 0
  for rival in 0..players {
    if rival != seat { total += pool.income(rival) }
  }

  total
}

// The points a turn that rivals gain between two pools, leaving out any rival who loses.
pub fn rival_rise(before: Pool, after: Pool, seat: Seat) -> Int {
  var total = 0
  for rival in 0..max_players {
    if rival != seat { total += max(after.income(rival) - before.income(rival), 0) }
  }

  total
}

// The player's own grains that wash away, in the order of their fates.
pub fn lost_grains(outcome: Outcome, seat: Seat) -> List<Grain> {
  outcome.fates
    .filter(fate => fate.grain.owner == seat and fate.after == :washes_away)
    .map(fate => fate.grain)
}

fn loss(outcome: Outcome, seat: Seat) -> Int {
  lost_grains(outcome, seat).sum(grain => grain.weight)
}

fn hope(pool: Pool, seat: Seat) -> Int {
  pool.grains.sum(grain => {
    gap = weakest_lift(grain.weight) - pool.spring.flows[grain.vent]
    is_hopeful = grain.owner == seat and pool.spring.is_open(grain.vent) and 0 < gap <= hopeful_gap
    if is_hopeful { grain.weight } else { 0 }
  })
}
