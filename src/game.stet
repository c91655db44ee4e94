// The draft: whose turn it is, which dice are on offer, and the scores.
import random
import ./pool { Outcome, Pips, Placement, Pool, Refusal, Seat, max_players }
import ./spring { Spring }

pub type PlayerCount = Int where 2 <= it <= max_players

pub type Game {
  pub readonly player_count: PlayerCount,
  pub readonly pool: Pool,
  pub readonly tray: List<Pips>,  // The dice on offer.
  pub readonly scores: [Int; max_players] = [0; max_players],
  pub readonly turns_taken: Size = 0,
  rng: random.Rng,
}
  claim @turns_taken <= turn_count(@player_count)

  // There are dice on offer until the game is over, and then there are none.
  claim @tray.size
    == if @turns_taken == turn_count(@player_count) {
      0
    } else {
      dice_per_round(@player_count) - @turns_taken % turns_per_round(@player_count)
    }

  // Every grain belongs to someone at the table, and an empty seat never scores.
  claim every grain in @pool.grains { grain.owner < @player_count }
  claim every seat in 0..max_players {
    if seat < @player_count { @scores[seat] >= 0 } else { @scores[seat] == 0 }
  }

// A move that was made, with the game as it was until then, and what the move did.
pub data Turn { before: Game, placement: Placement, outcome: Outcome }

// Everyone starts the same number of rounds.
pub fn round_count(players: PlayerCount) -> Int {
  if players == 4 { 4 } else { 6 }
}

fn turns_per_round(players: PlayerCount) -> Int { 2 * players }
fn turn_count(players: PlayerCount) -> Int { round_count(players) * turns_per_round(players) }

// The spare die leaves the last player a choice.
fn dice_per_round(players: PlayerCount) -> Int { turns_per_round(players) + 1 }

// A round goes around the table and back again, and the next one starts a seat further on.
fn seat_at(players: PlayerCount, turn: Size) -> Seat {
  claim result < players

  round = turn / turns_per_round(players)
  step = turn % turns_per_round(players)
  (round + min(step, turns_per_round(players) - 1 - step)) % players
}

fn roll(edit rng: random.Rng, players: PlayerCount) -> List<Pips> {
  claim result.size == dice_per_round(players)

  var dice = List<Pips>()
  for _ in 0..dice_per_round(players) { dice.push(rng.between(1, 6)) }
  dice.sort()
  dice
}

pub fn Game.new(player_count: PlayerCount, seed: Int) -> Game {
  // Nobody has a head start.
  claim result.player_count == player_count and result.turns_taken == 0
  claim result.pool.grains.is_empty() and result.scores.all(score => score == 0)

  var rng = random.new(seed)
  spring = Spring.random(edit rng)
  tray = roll(edit rng, player_count)
  Game { player_count, pool: Pool(spring), tray, rng }
}

pub fn Game.is_over(self) -> Bool { @turns_taken == turn_count(@player_count) }

// Counts from 1.
pub fn Game.round(self) -> Int { @turns_taken / turns_per_round(@player_count) + 1 }

pub fn Game.current_seat(self) -> Seat { seat_at(@player_count, @turns_taken) }

// Who is still to play in this round, in order, starting with the current player.
pub fn Game.seats_to_play(self) -> List<Seat> {
  var seats = List<Seat>()
  if @is_over() { return seats }

  end = @round() * turns_per_round(@player_count)
  for turn in @turns_taken..end { seats.push(seat_at(@player_count, turn)) }
  seats
}

// The players who have the highest score.
pub fn Game.leaders(self) -> List<Seat> {
  claim result.size > 0
  claim every seat in 0..max_players {
    result.has(seat)
      == (seat < @player_count
        and every rival in 0..@player_count { @scores[rival] <= @scores[seat] })
  }

  var seats = List<Seat>()
  for seat in 0..@player_count {
    if @scores.all(score => score <= @scores[seat]) { seats.push(seat) }
  }

  seats
}

// Whether two games differ in nothing but the dice of later rounds.
pub spec fn Game.looks_like(self, other: Game) -> Bool {
  identical(self, Game { ..other, rng: @rng })
}

// A copy that can't give away the dice of later rounds, since it would roll other ones.
pub fn Game.without_later_dice(self) -> Game { Game { ..self, rng: random.new(0) } }

pub spec fn Game.allows(self, placement: Placement) -> Bool {
  @tray.has(placement.pips) and @pool.allows(placement)
}

// Nobody is ever stuck: until the game is over there's a die to take, and each has a legal use.
pub proof fn there_is_always_a_move(game: Game) {
  claim game.is_over() or game.tray.size > 0
  claim every pips in game.tray {
    any vent in 0..spring.vent_count {
      game.allows(Placement { role: :stone, pips, vent })
        or game.allows(Placement { role: :grain, pips, vent })
    }
  } by {
    pool.every_die_has_a_place(game.pool, pips)
  }
}

// Shows what the placement would do. Fails with a Refusal if it isn't allowed.
pub fn Game.preview(self, placement: Placement) -> Outcome {
  claim succeeds == @allows(placement)
  claim if succeeds { result == @pool.outcome(@current_seat(), placement) }

  if not @tray.has(placement.pips) { fail Refusal.not_on_offer }
  @pool.outcome(@current_seat(), placement)
}

// Takes the current player's turn.
pub fn Game.play(edit self, placement: Placement) -> Outcome {
  // A move is allowed exactly when its preview is, and does just what the preview showed.
  claim succeeds == (old self).allows(placement)
  claim if succeeds {
    result == (old self).preview(placement) and @pool == result.pool
  }

  // Each player then scores the weights of their dancing grains, and nothing else.
  claim if succeeds {
    every seat in 0..max_players {
      @scores[seat] == (old @scores)[seat] + @pool.dancing_weight(seat)
    }
  }

  // Within a round, a move takes just the die that it names.
  claim if succeeds and not @is_over() and @round() == (old self).round() {
    every pips in 1..=6 {
      @tray.count_of(pips)
        == (old @tray).count_of(pips) - if pips == placement.pips { 1 } else { 0 }
    }
  }

  // A move takes one turn, and a refused one costs nothing.
  claim if succeeds { @turns_taken == old @turns_taken + 1 } else { identical(self, old self) }
  claim @player_count == old @player_count

  outcome = @preview(placement)
  @pool = outcome.pool
  @scores = with_income(@scores, @pool)

  @turns_taken += 1
  if @turns_taken == turn_count(@player_count) {
    @tray = []
  } else if @turns_taken % turns_per_round(@player_count) == 0 {
    @tray = roll(edit @rng, @player_count)
  } else {
    @tray = without_die(@tray, placement.pips)
  }

  outcome
}

// Plays the move, and returns a record of it, which can be told of or taken back.
pub fn Game.take_turn(edit self, placement: Placement) -> Turn {
  before = self
  outcome = @play(placement)
  Turn { before, placement, outcome }
}

fn with_income(scores: [Int; max_players], pool: Pool) -> [Int; max_players] {
  claim every seat in 0..max_players { result[seat] == scores[seat] + pool.dancing_weight(seat) }

  var after = scores
  for seat in 0..max_players { after[seat] += pool.income(seat) }
  after
}

pub fn without_die(tray: [Pips], pips: Pips) -> List<Pips> {
  require tray.has(pips)
  claim result.size == tray.size - 1
  claim every face in 1..=6 {
    result.count_of(face) == tray.count_of(face) - if face == pips { 1 } else { 0 }
  }

  at = tray.find(pips) else panic("the die is in the tray")
  tray[..at] + tray[at + 1..]
}
