// What the game says about itself.

pub const welcome = """
  Make the Sand Dance
  Take a die, and play it as a grain (grain 4 B) or as a stone (stone 4 B).
  Put preview in front to try it first, or type weigh for advice.
  Type rules to learn the game, or help to list the commands.

  """

pub const help = """
  grain 4 B          take a 4, and set it on vent B as a grain of weight 4
  stone 4 B          take a 4, and narrow vent B by 4
  preview stone 4 B  see what a move would do to every grain, without making it
  preview s6e, g5f   the same for a line of moves: the coming turns, in order
  forecast           guess every move to the end of the round
  forecast s6e, g5f  start with a line of moves, and guess the rest
  weigh              see the best grain and the best stone for each of the dice
  weigh 4            see what a 4 would be worth on each vent
  weigh after s6e    advise whoever would play next, after a line of moves
  weigh 4 after s6e  the same, for a 4
  undo               take back the last move that a person made in this round
  look               show the pool again
  rules              explain the game
  quit               leave the game
  First letters will do, as in g4b, p s4b or w 4 a s6e,g5f, but not for quit.

  """

pub const rules = """
  One spring feeds six vents, and their flows always add up to 36.
  On your turn, take one of the dice and play it in one of two ways.

  A stone narrows a vent by its number, for good. The water that it holds back
  goes to the other vents. Those that are wide, or near along the pipes, tend to
  gain the most, but a drop can go to any of them, so preview to be sure. A vent
  that's narrowed to nothing is sealed. The last open vent can't be sealed.

  A grain weighs its number, and sits on an open vent. A vent holds three.
    weight           1     2     3     4      5      6
    dances in flow  2-4   4-6   6-8   8-10  10-12  12-14
  In a weaker flow it rests, and waits. In a stronger one it washes away.

  After every turn, no matter whose, each dancing grain scores its weight.

  A round goes around the table and back, so you take two dice in each. A game
  has six rounds, or four with four players, and the highest score wins.

  """
