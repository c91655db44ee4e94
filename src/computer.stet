// The computer's play. It knows only what a person would: the pool, and this round's dice and
// order.
import ./advice { Choice }
import ./game { Game, PlayerCount, round_count, without_die }
import ./pool { Pips, Placement, Pool, Seat, every_die_has_a_place }

// How many of the best-looking moves a sharp player follows to the end of the round.
const shortlist_size = 12

// A gentle player takes what's best right now. A sharp one also thinks about the replies.
pub type Skill = gentle | sharp

pub fn choose(game: Game, skill: Skill) -> Placement {
  require not game.is_over()
  claim game.allows(result)

  ranked = ranked_choices(game.pool, game.player_count, game.current_seat(), game.tray)
  best: read Choice? = match skill {
    :gentle => ranked.first()
    :sharp => ranked.first_items(shortlist_size).min_by(choice => -lead_over_round(game, choice))
  }

  // This panic is never reached.
  prove best is not none
  (best else panic("every die has a place")).placement
}

fn ranked_choices(pool: Pool, players: PlayerCount, seat: Seat, tray: [Pips]) -> List<Choice> {
  claim are_legal(result, pool, tray)
  claim if tray.size > 0 { result.size > 0 }

  var all = List<Choice>()
  for at, pips in Set.of(tray).keys() {
    invariant are_legal(all, pool, tray)
    invariant at == 0 or all.size > 0

    proof every_die_has_a_place(pool, pips)
    all.append(advice.choices(pool, players, seat, :grain, pips))
    all.append(advice.choices(pool, players, seat, :stone, pips))
  }

  advice.ranked(all)
}

spec fn are_legal(choices: [Choice], pool: Pool, tray: [Pips]) -> Bool {
  every choice in choices {
    tray.has(choice.placement.pips) and pool.allows(choice.placement)
  }
}

// What the current player gains on the others in the rest of the round, if everyone follows this
// choice with gentle play.
fn lead_over_round(game: Game, first: Choice) -> Int {
  players = game.player_count
  me = game.current_seat()
  var pool = copy first.outcome.pool, tray = without_die(game.tray, first.placement.pips)
  var total = advice.lead(pool, players, me)
  for seat in game.seats_to_play()[1..] {
    replies = ranked_choices(pool, players, seat, tray)
    reply = replies.first() else panic("every die has a place")
    pool = reply.outcome.pool
    tray = without_die(tray, reply.placement.pips)
    total += advice.lead(pool, players, me)
  }

  // The pool that's left goes on scoring in the next round.
  is_last_round = game.round() == round_count(players)
  if is_last_round { total } else { total + advice.lead(pool, players, me) }
}

// The computer makes the same move whatever the dice of later rounds will be.
pub proof fn later_dice_are_hidden(game: Game, other: Game, skill: Skill) {
  require game.looks_like(other), not game.is_over()
  claim choose(game, skill) == choose(other, skill)
}
