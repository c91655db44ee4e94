// Reads the board as a player would, and says what the rules make of it. Nothing here calls the
// code that words it.
import ../game { Game }
import ../pool { Pips }
import ../samples { width_of }
import ../session { Session }
import ./games { Move, letters, names }

pub data DrawnGrain { owner: Text, weight: Int, vent: Int, is_dancing: Bool }
pub data Board { widths: List<Int>, flows: List<Int>, grains: List<DrawnGrain> }

pub fn number(word: Str) -> Int { word.to_int() else panic("{word} isn't a number") }

// The words of a row that stand under one heading, up to the next one.
fn words_under(header: Str, row: Str, heading: Str, next: Str = "") -> List<Text> {
  chars = row.pad_end(header.size).char_list()
  end = if next == "" { chars.size } else { header.cut_text(next).0.size }
  cell = chars[header.cut_text(heading).0.size..end].map(char => "{char}").join("")
  cell.words().map(word => "{word}")
}

pub fn read_board(printed: Str) -> Board {
  lines = printed.lines()
  var board = Board { widths: [], flows: [], grains: [] }
  for vent, letter in letters {
    (header, row) = (lines[1], lines[2 + vent])
    (_, some(cells)) = row.cut_text("─ {letter} ") else panic("no row for {letter}")
    [width, flow, ..] = cells.words().list() else panic("no numbers for {letter}")
    board.widths.push(if width == "sealed" { 0 } else { number(width) })
    board.flows.push(number(flow))

    lifted = [1, 2, 3, 4, 5, 6].filter(weight => 0 <= number(flow) - 2 * weight <= 2)
    expect words_under(header, row, "lifts", "dancing").filter(word => word != "-").map(number)
      == lifted

    for (heading, next) in [("dancing", "resting"), ("resting", "")] {
      for label in words_under(header, row, heading, next) {
        (owner, some(weight)) = label.cut(':') else panic("{label} isn't a grain")
        is_dancing = heading == "dancing"
        board.grains.push(DrawnGrain { owner, weight: number(weight), vent, is_dancing })
      }
    }
  }

  expect_bars_if_they_fit(lines[1..8], board.flows)
  board
}

// The bars draw each flow, unless that would take more than 80 columns. Then they leave no gap.
fn expect_bars_if_they_fit(picture: [Str], flows: [Int]) {
  drawn = picture[1..].map(row => 2 * row.count("≈") + row.count("~"))
  if picture[0].contains("flow  lifts") {
    longest_bar = (flows.max() else panic("there are vents")).ceil_div(2)
    expect drawn.sum() == 0 and width_of(picture) + longest_bar + 2 > 80
  } else {
    expect drawn == flows and width_of(picture) <= 80
  }
}

pub fn Board.points_a_turn(self, name: Str) -> Int {
  @grains.filter(grain => grain.owner == name and grain.is_dancing).sum(grain => grain.weight)
}

fn in_order(grains: [DrawnGrain]) -> List<DrawnGrain> {
  grains.sorted_by(grain => (grain.vent, grain.weight, grain.owner[..]))
}

// Reads the board, and expects all of it to be true of the game.
pub fn look(edit session: Session) -> Board {
  printed = session.respond("look")
  (board, game) = (read_board(printed), session.game)
  spring = game.pool.spring
  expect board.widths == spring.widths and board.flows == spring.flows
  expect in_order(board.grains) == in_order(game.pool.grains.map(grain => DrawnGrain {
    owner: names[grain.owner],
    weight: grain.weight,
    vent: grain.vent,
    is_dancing: spring.flows[grain.vent] >= 2 * grain.weight,
  }))

  scores = List.filled_by(game.player_count, seat => {
    points = board.points_a_turn(names[seat])
    rate = if points > 0 and not game.is_over() { " (+{points} a turn)" } else { "" }
    "{names[seat]} {game.scores[seat]}{rate}"
  })

  lines = printed.lines()
  expect lines[8] == "Score: {scores.join(", ")}"
  if game.is_over() {
    expect lines[0] == "The pool at the end" and lines[9..] == [last_line(game)]
  } else {
    order = game.seats_to_play().map(seat => names[seat])
    rounds = if game.player_count == 4 { 4 } else { 6 }
    expect lines[0] == "Round {game.round()} of {rounds}. Still to play: {order.join(", ")}"
    expect lines[9..]
      == ["Dice:  {game.tray.map(pips => "[{pips}]").join(" ")}", "{order[0]} to play."]
  }

  board
}

fn last_line(game: Game) -> Text {
  best = game.scores.max() else panic("there are players")
  var winners = List<Text>()
  for seat in 0..game.player_count {
    if game.scores[seat] == best { winners.push(names[seat]) }
  }

  verb = if winners.size == 1 { "won" } else { "tied" }
  "{winners.join(" and ")} {verb} with {best} {if best == 1 { "point" } else { "points" }}."
}

// Why the rules forbid a move on this board, if they do.
pub fn refusal(move: Move, board: Board, dice: [Pips]) -> Text? {
  (letter, width) = (letters[move.vent], board.widths[move.vent])
  if not dice.any(pips => pips == move.pips) { return "There's no {move.pips} among the dice.\n" }
  if width == 0 { return "{letter} is sealed, and takes no more dice.\n" }
  match move.role {
    :grain if board.grains.count(grain => grain.vent == move.vent) == 3 =>
      "{letter} already holds 3 grains.\n"
    :stone if move.pips >= width and board.widths.sum() == width =>
      "{letter} is the last open vent, and can't be sealed.\n"
    else => none
  }
}
