import ./pool { Role }

// Plays a whole game. `play` fails the test if the computer chooses a move that isn't allowed.
fn played_out(skills: [Skill], seed: Int) -> Game {
  var game = Game(skills.size, seed)
  while not game.is_over() { _ = game.play(choose(game, skills[game.current_seat()])) }
  game
}

test "the computer makes only legal moves, and scores, at any size of table" {
  players = each(2, 3, 4)
  game = played_out(List.filled(players, each(Skill.all)), each(1, 2))
  expect game.scores.sum() > 0
}

test "sharp play usually beats gentle play, from either seat" {
  var wins = 0
  for seed in 0..10 {
    if played_out([:sharp, :gentle], seed).leaders() == [0] { wins += 1 }
    if played_out([:gentle, :sharp], seed).leaders() == [1] { wins += 1 }
  }

  expect wins >= 16
}

fn legal_moves(game: Game) -> List<Placement> {
  var moves = List<Placement>()
  for pips in Set.of(game.tray) {
    for role in Role.all {
      for vent in 0..6 {
        _ = game.preview(Placement { role, pips, vent }) catch _ { continue }
        moves.push(Placement { role, pips, vent })
      }
    }
  }

  moves
}

// Really makes the move, and gives what it gains for this seat on each rival, added up.
fn play_for_lead(edit game: Game, placement: Placement, seat: Seat) -> Int {
  before = game.scores
  _ = game.play(placement)
  (game.scores[seat] - before[seat]) * game.player_count - (game.scores.sum() - before.sum())
}

fn lead_at_once(take game: Game, placement: Placement) -> Int {
  play_for_lead(edit game, placement, game.current_seat())
}

// A plain model of `lead_over_round`, which plays the round out and reads the scores.
fn lead_by_playing(take game: Game, placement: Placement) -> Int {
  (me, round) = (game.current_seat(), game.round())
  var latest = play_for_lead(edit game, placement, me)
  var total = latest
  while game.round() == round {
    latest = play_for_lead(edit game, choose(game, :gentle), me)
    total += latest
  }

  if game.is_over() { total } else { total + latest }
}

test "in every seat, gentle play takes a move that gains the most at once" (
  players: PlayerCount,
  seed: Int,
) {
  var game = Game(players, seed)
  while not game.is_over() {
    chosen = choose(game, :gentle)
    expect lead_at_once(game, chosen)
      == legal_moves(game).map(move => lead_at_once(game, move)).max()
    _ = game.play(chosen)
  }
}

// The weight of the current player's grains that are gone once the move is really made.
fn weight_lost(take game: Game, placement: Placement) -> Int {
  seat = game.current_seat()
  had = weight_in_pool(game, seat) + if placement.role == :grain { placement.pips } else { 0 }
  _ = game.play(placement)
  had - weight_in_pool(game, seat)
}

fn weight_in_pool(game: Game, seat: Seat) -> Int {
  game.pool.grains.filter(grain => grain.owner == seat).sum(grain => grain.weight)
}

test "in every seat, gentle play never loses a grain for nothing" (
  players: PlayerCount,
  seed: Int,
) {
  var game = Game(players, seed)
  while not game.is_over() {
    chosen = choose(game, :gentle)
    lead = lead_at_once(game, chosen)
    as_good = legal_moves(game).filter(move => lead_at_once(game, move) == lead)
    expect weight_lost(game, chosen) == as_good.map(move => weight_lost(game, move)).min()
    _ = game.play(chosen)
  }
}

test "in every seat, sharp play takes the move on its shortlist that does best over the round" {
  var game = Game(each(2, 3, 4), 7)
  while not game.is_over() {
    ranked = ranked_choices(game.pool, game.player_count, game.current_seat(), game.tray)
    leads = ranked.first_items(12).map(choice => lead_by_playing(game, choice.placement))
    chosen = choose(game, :sharp)
    expect lead_by_playing(game, chosen) == leads.max()
    _ = game.play(chosen)
  }
}
