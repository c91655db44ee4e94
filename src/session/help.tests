// `help` and `rules`.
import ../pool
import ../session { Session }
import ./games { ann_and_bo, first_reply, letters }

test "help lists every command" {
  var session = ann_and_bo()
  listed = session.respond("help").lines().map(line => "{line.cut(' ').0}")
  expect listed.has(
    each("grain", "stone", "preview", "forecast", "weigh", "undo", "look", "rules", "quit")
  )
}

test "help shows each way to look ahead" {
  var session = ann_and_bo()
  help = session.respond("help")
  for form in [
    "preview s6e, g5f", "forecast", "forecast s6e, g5f", "weigh after s6e", "weigh 4 after s6e",
  ] {
    expect help.contains("\n{form}  ") and session.respond(form).contains("Bo")
  }
}

test "help has undo just above look, and says that it stays within the round" {
  expect first_reply("help").contains(
    "\nundo               take back the last move that a person made in this round\nlook "
  )
}

test "help ends by saying that quit has no short form" {
  expect first_reply("help")
    .ends_with("\nFirst letters will do, as in g4b, p s4b or w 4 a s6e,g5f, but not for quit.\n")
}

test "the rules are told in full" {
  expect first_reply(each("rules", "r")) == """
    One spring feeds six vents, and their flows always add up to 36.
    On your turn, take one of the dice and play it in one of two ways.

    A stone narrows a vent by its number, for good. The water that it holds back
    goes to the other vents. Those that are wide, or near along the pipes, tend to
    gain the most, but a drop can go to any of them, so preview to be sure. A vent
    that's narrowed to nothing is sealed. The last open vent can't be sealed.

    A grain weighs its number, and sits on an open vent. A vent holds three.
      weight           1     2     3     4      5      6
      dances in flow  2-4   4-6   6-8   8-10  10-12  12-14
    In a weaker flow it rests, and waits. In a stronger one it washes away.

    After every turn, no matter whose, each dancing grain scores its weight.

    A round goes around the table and back, so you take two dice in each. A game
    has six rounds, or four with four players, and the highest score wins.

    """
}

test "the rules give the ranges that the game uses" {
  ranges =
    [1, 2, 3, 4, 5, 6].map(weight => "{pool.weakest_lift(weight)}-{pool.strongest_lift(weight)}")
  var session = ann_and_bo()
  expect session.respond("rules").words().list().join(" ").contains(ranges.join(" "))
}

test "the rules don't promise the water to the nearest vent, which may get none" {
  var session = Session(["Ann", "Bo"], 12)
  expect session.respond("preview stone 2 f").contains("Flows: A 7→8, F 5→4\n")
  expect session.respond("rules").words().list().join(" ").contains("tend to gain the most")
}
