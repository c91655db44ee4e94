// Plays a whole game. `play` fails the test if the computer chooses a move that isn't allowed.
fn played_out(skills: [Skill], seed: Int) -> Game {
  var game = Game(skills.size, seed)
  while not game.is_over() { _ = game.play(choose(game, skills[game.current_seat()])) }
  game
}

test "the computer makes only legal moves, and scores, at any size of table" {
  players = each(2, 3, 4)
  game = played_out(List.filled(players, each(Skill.all)), each(1, 2))
  expect game.scores.sum() > 0
}

test "sharp play usually beats gentle play, from either seat" {
  var wins = 0
  for seed in 0..10 {
    if played_out([:sharp, :gentle], seed).leaders() == [0] { wins += 1 }
    if played_out([:gentle, :sharp], seed).leaders() == [1] { wins += 1 }
  }

  expect wins >= 16
}
