// Weighs the placements that a player could make. Nothing here sees the dice of later rounds.
import ./game { PlayerCount }
import ./pool { Outcome, Pips, Placement, Pool, Role, Seat, weakest_lift }
import ./spring { vent_count }

// A resting grain is counted as hopeful if its vent is at most this many drops too weak.
const hopeful_gap = 3

// A legal placement, and how it changes the points that are scored each turn.
pub data Choice {
  placement: Placement,
  outcome: Outcome,
  own_gain: Int,
  rival_gain: Int,  // All of the other players' together.
  lead: Int,        // The change in the player's `lead`.
  hope: Int,        // The weight of the player's resting grains that a small change would lift.
}

// Every legal way to play a die in this role.
pub fn choices(
  pool: Pool,
  players: PlayerCount,
  seat: Seat,
  role: Role,
  pips: Pips,
) -> List<Choice> {
  var found = List<Choice>()
  for vent in 0..vent_count {
    placement = Placement { role, pips, vent }
    outcome = pool.outcome(seat, placement) catch _ { continue }
    own_gain = outcome.pool.income(seat) - pool.income(seat)
    rival_gain = rival_income(outcome.pool, players, seat) - rival_income(pool, players, seat)
    found.push(Choice {
      placement,
      outcome,
      own_gain,
      rival_gain,
      lead: lead(outcome.pool, players, seat) - lead(pool, players, seat),
      hope: hope(outcome.pool, seat),
    })
  }

  found
}

// Sorts the choices, with the best first.
pub fn ranked(take unsorted: List<Choice>) -> List<Choice> {
  unsorted.sort_by(choice => (-choice.lead, -choice.hope))
  unsorted
}

// How many more points a turn the player scores than the average rival, times the number of rivals.
pub fn lead(pool: Pool, players: PlayerCount, seat: Seat) -> Int {
  pool.income(seat) * (players - 1) - rival_income(pool, players, seat)
}

fn rival_income(pool: Pool, players: PlayerCount, seat: Seat) -> Int {
  var total = 0
  for rival in 0..players {
    if rival != seat { total += pool.income(rival) }
  }

  total
}

fn hope(pool: Pool, seat: Seat) -> Int {
  pool.grains.sum(grain => {
    gap = weakest_lift(grain.weight) - pool.spring.flows[grain.vent]
    is_hopeful = grain.owner == seat and pool.spring.is_open(grain.vent) and 0 < gap <= hopeful_gap
    if is_hopeful { grain.weight } else { 0 }
  })
}
