import ./computer { Skill }
import ./pool { Grain, Role }
import ./question { Question, answer }
import ./samples { grain, stone }
import ./spring { Vent }

fn turn_order(players: PlayerCount) -> List<Int> {
  List.filled_by(turn_count(players), turn => seat_at(players, turn))
}

fn rounds_text(players: PlayerCount) -> Text {
  rounds = turn_order(players).chunks(2 * players)
  rounds.map(round => round.map(seat => "{seat}").join("")).join(" ")
}

// Every turn of a game, at each size of table.
test rounds_text {
  2 => "0110 1001 0110 1001 0110 1001"
  3 => "012210 120021 201102 012210 120021 201102"
  4 => "01233210 12300321 23011032 30122103"
}

test "everyone has each place in the round equally often" {
  players = each(2, 3, 4)
  order = turn_order(players)
  rounds = order.chunks(2 * players).list()
  step = each(0..2 * players)
  for seat in 0..players {
    expect rounds.count(round => round[step] == seat) * players == rounds.size
  }
}

test "a move takes one die, and a die that isn't on offer is refused" {
  var game = Game { ..Game(2, 1), tray: [2, 2, 3, 5, 5] }
  expect game.play(grain(4, 0)) fails :not_on_offer
  _ = game.play(stone(5, 0))
  expect game.tray == [2, 2, 3, 5]
  expect game.seats_to_play() == [1, 1, 0]
}

expect Game { ..Game(3, 1), scores: [7, 2, 7, 0] }.leaders() == [0, 2]
expect Game { ..Game(4, 1), scores: [7, 2, 7, 8] }.leaders() == [3]
expect Game(2, 1).leaders() == [0, 1]

// Makes the first placement that's allowed, starting from this vent. This fails if there's none.
fn play_somewhere(edit game: Game, die: Size, role: Role, first_vent: Vent) -> Placement {
  pips = game.tray[die % game.tray.size]
  for tried in [role, :stone, :grain] {
    for offset in 0..6 {
      placement = Placement { role: tried, pips, vent: (first_vent + offset) % 6 }
      before = game
      _ = game.play(placement) catch _ {
        expect game.tray == before.tray and game.current_seat() == before.current_seat()
        continue
      }

      return placement
    }
  }

  panic("there's no legal move")
}

test "whole games follow a plain model of the grains and the scores" (
  players: PlayerCount,
  seed: Int,
  choices: [(u8, Role, Vent); 36],
) {
  var game = Game(players, seed), grains = List<Grain>(), scores = [0; 4]
  order = turn_order(players)
  for turn, owner in order {
    round = turn / (2 * players) + 1
    expect not game.is_over() and game.current_seat() == owner and game.round() == round
    expect game.seats_to_play() == order[turn..round * 2 * players]

    (die, role, vent) = choices[turn]
    made = play_somewhere(edit game, die, role, vent)

    flows = game.pool.spring.flows
    if made.role == :grain {
      grains.push(Grain { owner, weight: made.pips, vent: made.vent })
    }

    grains.retain(each => flows[each.vent] <= 2 * each.weight + 2)
    for each in grains {
      if flows[each.vent] >= 2 * each.weight { scores[each.owner] += each.weight }
    }

    expect game.pool.grains == grains and game.scores == scores
  }

  expect game.is_over() and game.seats_to_play().is_empty()
  expect game.play(grain(1, 0)) fails :not_on_offer
}

// The dice that each round begins with, in a game where every move is tried in this way.
fn deals(players: PlayerCount, seed: Int, role: Role = :grain, die: Size = 0) -> List<List<Pips>> {
  var game = Game(players, seed), trays = List<List<Pips>>()
  while not game.is_over() {
    if trays.size < game.round() { trays.push(game.tray) }
    _ = play_somewhere(edit game, die, role, game.turns_taken % 6)
  }

  trays
}

test "each die is the seed's next roll, however the game is played" (
  players: PlayerCount,
  seed: Int,
  role: Role,
  die: u8,
) {
  var rng = random.new(seed)
  _ = Spring.random(edit rng)
  for tray in deals(players, seed, role, die) {
    var rolls = List<Int>()
    for _ in 0..2 * players + 1 { rolls.push(1 + rng.below(6)) }
    expect tray == rolls.sorted()
  }
}

// The seeds are fixed, so this can't fail by bad luck. Its limits are about four standard
// deviations from what fair dice give.
test "the dice are fair in every round, and don't repeat the round before" {
  games = List.filled_by(400, seed => deals(4, seed))
  for round in 0..4 {
    dice = games.flat_map(trays => trays[round])
    for face in 1..=6 { expect 510 <= dice.count(pips => pips == face) <= 690 }

    // Two rolls of nine fair dice are alike about once in 667 times.
    if round > 0 {
      expect games.count(trays => trays[round] == trays[round - 1]) <= 5
    }
  }
}

// This is here because only this module can change the dice that are still to come.
test "other dice in later rounds change neither the computer's move nor the advice" {
  names: List<Text> = ["Ann", "Bo", "Cy", "Dee"]
  var game = Game(each(2, 3, 4), 5)
  while game.round() <= 2 {
    other = Game { ..game, rng: random.new(game.turns_taken) }
    for skill in Skill.all {
      expect computer.choose(game, skill) == computer.choose(other, skill)
    }

    for asked in [Question.weigh(none), :weigh(game.tray[0])] {
      expect answer(game, asked, names) == answer(other, asked, names)
    }

    _ = game.play(computer.choose(game, :gentle))
  }
}

test "other dice in later rounds change nothing that looking ahead shows" {
  players: PlayerCount = each(2, 3, 4)
  names: List<Text> = ["Ann", "Bo", "Cy", "Dee"]
  game = Game(players, 5)
  other = Game { ..game, rng: random.new(1) }
  var played = copy game, moves = List<Placement>()

  // The last lines go on into the next round, with dice that it really has.
  for _ in 0..2 * players + 2 {
    moves.push(computer.choose(played, :gentle))
    _ = played.play(moves[moves.size - 1])
    var questions: List<Question> = [:preview(moves), :forecast(moves)]
    for die in 0..=6 { questions.push(:weigh_after(Pips.of(die), moves)) }
    for asked in questions {
      expect answer(game, asked, names[..players]) == answer(other, asked, names[..players])
    }
  }
}
