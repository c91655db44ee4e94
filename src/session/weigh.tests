// `weigh` and `weigh after`. What every line of moves has in common is in line.tests.
import random
import ../game { PlayerCount }
import ../pool { Role }
import ../session { Session }
import ./games {
  Move, ann_and_bo, any_move, first_reply, last_round, letters, names, play_all, play_any,
  two_vents_left,
}
import ./printed { Board, DrawnGrain, number, read_board }

test "the dice on offer are weighed for the current player" {
  var session = ann_and_bo()
  for line in ["grain 5 f", "grain 4 e"] { _ = session.respond(line) }
  expect session.respond("weigh") == """
    The change in points a turn, until someone moves the water again:
    die  best as a grain  best as a stone
    [6]  F: rests         F: rivals -5

    """
  expect session.respond("weigh 6") == """
    The change in points a turn, until someone moves the water again:
    vent  grain 6  stone 6
    A     rests    no change
    B     rests    no change
    C     rests    no change
    D     rests    no change
    E     rests    you -4
    F     rests    rivals -5

    """
  expect session.respond("weigh 1") == "There's no 1 among the dice.\n"
}

test "washing away isn't the best use of a grain that could rest" {
  var session = Session(["Ann", "Bo"], 1137)
  _ = session.respond("stone 6 b")
  expect session.respond("preview grain 5 a").contains("Bo:5 on A washes away\n")
  expect session.respond("weigh").contains("[5]  B: rests ")
}

test "a stone that moves points from one rival to another isn't weighed as no change" {
  var session = Session(["Ann", "Bo", "Cy", "Dee"], 374)
  for line in ["s2f", "g3b", "s4e", "s3f", "g3e", "s3c", "s2e"] { _ = session.respond(line) }
  expect session.respond("preview stone 5 f").ends_with("Ann 0→0, Bo 0→3, Cy 0→0, Dee 3→0\n")
  expect session.respond("weigh 5") == """
    The change in points a turn, until someone moves the water again:
    vent  grain 5  stone 5
    A     rests    rivals +3
    B     rests    no change
    C     rests    no change
    D     rests    no change
    E     rests    rivals +3 -3
    F     rests    rivals +3 -3

    """
  expect session.respond("weigh") == """
    The change in points a turn, until someone moves the water again:
    die  best as a grain  best as a stone
    [1]  A: washes away   B: no change
    [5]  E: rests         B: no change

    """
}

test "a stone that would wash away my resting grain isn't weighed as no change" {
  var session = Session(["You"], 131, computers: 1)
  play_all(edit session, "g5a s6b")
  expect session.respond("preview s6b").contains("\n  You:5 on A washes away\n")
  expect session.respond("weigh 6") == """
    The change in points a turn, until someone moves the water again:
    vent  grain 6  stone 6
    A     rests    no change
    B     rests    washes away You:5
    C     rests    you +5
    D     rests    you +5
    E     rests    you +5
    F     rests    you +5

    """
  expect session.respond("weigh") == """
    The change in points a turn, until someone moves the water again:
    die  best as a grain  best as a stone
    [1]  A: washes away   B: you +5
    [4]  A: you +4        B: you +5
    [5]  A: rests         B: you +5
    [6]  A: rests         C: you +5

    """
}

test "every form of weigh names the advised player's grains that a stone would wash away" {
  var session = Session(["Ann", "Bo"], 12)
  play_all(edit session, "g2e g4b g1d g5b")
  expect session.respond("weigh") == """
    The change in points a turn, until someone moves the water again:
    die  best as a grain  best as a stone
    [1]  D: you +1        B: rivals -5
    [2]  C: you +2        B: rivals -5
    [4]  B: you +4        B: you -1, rivals -5, washes away Bo:1
    [5]  B: you +5        E: rivals -2

    """
  expect session.respond("weigh 4") == """
    The change in points a turn, until someone moves the water again:
    vent  grain 4  stone 4
    A     rests    you -5, washes away Bo:4 Bo:1
    B     you +4   you -1, rivals -5, washes away Bo:1
    C     rests    you -1, washes away Bo:1
    D     rests    no change
    E     rests    no change
    F     rests    no change

    """

  // It's Bo's grains that these stones would wash away, so Ann isn't told of them.
  expect session.respond("weigh after g1d") == """
    Then Ann would choose from [1] [2] [4] [5].
    The change in points a turn, until someone moves the water again:
    die  best as a grain  best as a stone
    [1]  D: Ann +1        A: no change
    [2]  C: Ann +2        C: rivals -2
    [4]  B: Ann +4        A: rivals -6
    [5]  B: Ann +5        A: rivals -6

    """
  expect session.respond("w 4 a g1d, g2c, g5b") == """
    Then Bo would choose from [1] [4].
    The change in points a turn, until someone moves the water again:
    vent  grain 4  stone 4
    A     rests    Bo -6, washes away Bo:4 Bo:1 Bo:1
    B     -        Bo -2, rivals -10, washes away Bo:1 Bo:1
    C     rests    Bo -2, washes away Bo:1 Bo:1
    D     rests    no change
    E     rests    no change
    F     rests    no change

    """
}

test "advice after a line is for whoever would play next, by name" {
  var session = ann_and_bo()
  expect session.respond("weigh after grain 5 F") == """
    Then Bo would choose from [4] [6] [6] [6].
    The change in points a turn, until someone moves the water again:
    die  best as a grain  best as a stone
    [4]  E: Bo +4         F: rivals -5
    [6]  F: rests         F: rivals -5

    """

  play_all(edit session, "g5f")
  expect session.respond("weigh after stone 6 E") == """
    Then Bo would choose from [4] [6] [6].
    The change in points a turn, until someone moves the water again:
    die  best as a grain  best as a stone
    [4]  C: rests         E: rivals -5
    [6]  F: Bo +6         E: rivals -5

    """
  expect session.respond("w 6 a s6e") == """
    Then Bo would choose from [4] [6] [6].
    The change in points a turn, until someone moves the water again:
    vent  grain 6  stone 6
    A     rests    no change
    B     rests    no change
    C     rests    no change
    D     rests    no change
    E     rests    rivals -5
    F     Bo +6    rivals -5

    """
  expect session.respond("weigh 4 after stone 4 F") == "There's no 4 among the dice.\n"
  expect session.respond("weigh") == """
    The change in points a turn, until someone moves the water again:
    die  best as a grain  best as a stone
    [4]  E: you +4        F: rivals -5
    [6]  F: rests         F: rivals -5

    """
}

test "the columns of advice make room for a long name" {
  var session = Session(["Ann", "young Bartholomew"], 1)
  expect session.respond("w a g5f").ends_with("""
    die  best as a grain          best as a stone
    [4]  E: young Bartholomew +4  F: rivals -5
    [6]  F: rests                 F: rivals -5

    """)
}

test "advice after a line meets the vents that it sealed" {
  var session = two_vents_left()
  expect session.respond("weigh 3 after s2d") == """
    Then Ann would choose from [3] [3].
    The change in points a turn, until someone moves the water again:
    vent  grain 3      stone 3
    A     -            -
    B     -            -
    C     -            -
    D     -            -
    E     -            -
    F     washes away  -

    """
}

test "there's no advice after the end of a round, not even that a die is missing" {
  die = each("", "1", "2", "3", "4", "5", "6")
  expect first_reply("weigh {die} after g5f, g4e, s6d, s6e") == "The round is over by then.\n"

  var session = last_round()
  expect session.respond("weigh {die} after s3c, g4b, s2b") == "The round is over by then.\n"
}

// What a preview says that a move would do for the current player.
data Previewed {
  idle_verb: Text?,  // What the grain that's placed does, if it doesn't dance.
  own_gain: Int,
  rival_gains: List<Int>,
  lost: List<Text>,  // The labels of the player's grains that wash away, in the preview's order.
}

// Returns none if the move is refused.
fn read_preview(edit session: Session, move: Move) -> Previewed? {
  player = names[session.game.current_seat()]
  preview = session.respond("preview {move.text()}")
  (fates, some(points)) = preview.trim_end().cut_text("\n  Points a turn: ") else return none

  var seen = Previewed { idle_verb: none, own_gain: 0, rival_gains: [], lost: [] }
  for verb in ["rests", "washes away"] {
    if move.role == :grain and fates.ends_with(verb) { seen.idle_verb = "{verb}" }
  }

  for entry in points.split_text(", ") {
    [name, was, now] =
      entry.replace("→", " ").words().map(word => "{word}") else panic("bad points")
    gain = number(now) - number(was)
    if name == player { seen.own_gain += gain } else { seen.rival_gains.push(gain) }
  }

  for line in fates.lines() {
    if line.ends_with("washes away") and line.strip_prefix("  {player}:") is some(rest) {
      seen.lost.push("{player}:{rest[..1]}")
    }
  }

  seen
}

// What the move is worth, in the words of `weigh`.
fn Previewed.worth(self) -> Text {
  if @idle_verb is some(verb) { return verb }

  rivals = @rival_gains.sum()
  var parts = List<Text>()
  for (who, gain) in [("you", @own_gain), ("rivals", rivals)] {
    if gain != 0 { parts.push("{who} {if gain > 0 { "+" } else { "" }}{gain}") }
  }

  fall = @rival_gains.filter(gain => gain < 0).sum()
  if rivals == 0 and fall < 0 { parts.push("rivals +{-fall} {fall}") }
  if not @lost.is_empty() { parts.push("washes away {@lost.join(" ")}") }

  if parts.is_empty() { "no change" } else { parts.join(", ") }
}

fn Previewed.lead_gain(self) -> Int { @rival_gains.sum(gain => @own_gain - gain) }
fn Previewed.lost_weight(self) -> Int { @lost.sum(label => number(label.last_bytes(1))) }
fn Previewed.touches_a_rival(self) -> Bool { @rival_gains.any(gain => gain != 0) }

// The cells of an advice table, below its headings.
fn advice_rows(printed: Str) -> List<List<Text>> {
  printed.lines()[2..].map(line => {
    line.split_text("  ").filter(cell => not cell.is_blank()).map(cell => "{cell.trim()}")
  })
}

// `previews` has one die's previews in one role, by vent, and `cell` is its best use in `weigh`.
fn expect_a_best_vent(cell: Str, previews: [Previewed?]) {
  legal = previews.filter_map(preview => preview)
  most = legal.map(preview => preview.lead_gain()).max() else {
    expect cell == "-"
    return
  }

  vent = letters.find(cell.cut(':').0) else panic("{cell} names no vent")
  best = previews[vent] else panic("{cell} names a move that's refused")
  expect cell == "{letters[vent]}: {best.worth()}" and best.lead_gain() == most

  // Following the advice never costs a grain for nothing.
  for other in legal {
    if other.lead_gain() == most { expect best.lost_weight() <= other.lost_weight() }
  }
}

fn expect_advice_to_match_previews(edit session: Session) {
  dice = Set.of(session.game.tray).keys()
  best_uses = advice_rows(session.respond("weigh"))
  expect best_uses.map(row => row[0]) == dice.map(pips => "[{pips}]")
  for at, pips in dice {
    by_vent = advice_rows(session.respond("weigh {pips}"))
    expect by_vent.map(row => row[0]) == letters
    for (column, role) in [(1, Role.grain), (2, Role.stone)] {
      var previews = List<Previewed?>()
      for vent, row in by_vent {
        preview = read_preview(edit session, Move { role, pips, vent })
        expect row[column] == (preview?.worth() else "-")

        // The advice is silent about the rivals only if the move leaves each one's points alone.
        expect row[column].contains("rivals") == (preview?.touches_a_rival() else false)
        previews.push(preview)
      }

      expect_a_best_vent(best_uses[at][column], previews)
    }
  }
}

test "in every seat, the advice agrees with the previews and names a best vent" (seed: Int) {
  players: PlayerCount = each(2, 3, 4)
  var session = Session(names[..players], seed), rng = random.stream(seed, 1)
  stones_in_five = rng.between(1, 4)
  while not session.is_finished() {
    expect_advice_to_match_previews(edit session)
    turn = session.game.turns_taken
    while session.game.turns_taken == turn {
      _ = session.respond(any_move(edit rng, session.game, stones_in_five).text())
    }
  }
}

// Really plays the stone, and returns the labels of the player's grains that leave the board. A
// refused stone takes none.
fn grains_lost_to(take session: Session, before: Board, stone: Move) -> List<Text> {
  player = names[session.game.current_seat()]
  (_, some(next_board)) = session.respond(stone.text()).cut_text("\n\n") else return []
  after = read_board(next_board)
  gone = before.grains.filter(grain => {
    not after.grains.any(kept => DrawnGrain { ..kept, is_dancing: grain.is_dancing } == grain)
  })

  gone.filter(grain => grain.owner == player).map(grain => "{player}:{grain.weight}")
}

test "the grains that weigh names are just those of mine that the stone takes off the board" (
  seed: Int,
) {
  players: PlayerCount = each(2, 3, 4)
  var session = Session(names[..players], seed), rng = random.stream(seed, 1)
  while not session.is_finished() {
    pips = session.game.tray[rng.below(session.game.tray.size)]
    board = read_board(session.respond("look"))
    for vent, row in advice_rows(session.respond("weigh {pips}")) {
      lost = grains_lost_to(session, board, Move { role: :stone, pips, vent })
      named = (row[2].cut_text("washes away ").1 else "").words().map(label => "{label}")
      expect named.sorted() == lost.sorted()
      expect lost.is_empty() or not row[2].contains("no change")
    }

    _ = play_any(edit session, edit rng, stones_in_five: 2)
  }
}
