# Make the Sand Dance

This is a dice game for two to four players, which you play at the terminal against friends or the computer. One branching spring feeds six vents, so choking one vent strengthens the others. Each grain of sand dances only in a narrow range of flow. You score by keeping your own grains dancing, and you can turn the water so that your rivals' grains rest or wash away.

## A first game
You need the Stet toolchain. From this folder, build the program and start a game against the computer. The seed gives you the same spring and dice as here.

    stet build
    tmp/main --seed 1

The game greets you and shows the board.

    Make the Sand Dance
    Take a die, and play it as a grain (grain 4 B) or as a stone (stone 4 B).
    Put preview in front to try it first, or type weigh for advice.
    Type rules to learn the game, or help to list the commands.

    Round 1 of 6. Still to play: You, Eddy, Eddy, You
    spring     width  flow         lifts  dancing  resting
    ─┬─┬─┬─ A     10     4  ≈≈     1 2
     │ │ └─ B     10     4  ≈≈     1 2
     │ └─┬─ C     12     4  ≈≈     1 2
     │   └─ D     15     6  ≈≈≈    2 3
     └─┬─── E     13     8  ≈≈≈≈   3 4
       └─── F     15    10  ≈≈≈≈≈  4 5
    Score: You 0, Eddy 0
    Dice:  [4] [5] [6] [6] [6]
    You to play.

Each row is a vent. The `≈` bars draw its flow, and `lifts` lists the weights of grain that would dance there. Vent F lifts a 5, and there's a 5 among the dice, so type `grain 5 F`. The computer, Eddy, then takes its two turns.

    You played grain 5 F.
      You:5 on F dances
    Eddy played stone 4 F.
      F narrows to 11. Flows: E 8→10, F 10→8
      You:5 on F comes to rest
    Eddy played grain 6 E.
      Eddy:6 on E rests

    Round 1 of 6. Still to play: You
    spring     width  flow         lifts  dancing  resting
    ─┬─┬─┬─ A     10     4  ≈≈     1 2
     │ │ └─ B     10     4  ≈≈     1 2
     │ └─┬─ C     12     4  ≈≈     1 2
     │   └─ D     15     6  ≈≈≈    2 3
     └─┬─── E     13    10  ≈≈≈≈≈  4 5             Eddy:6
       └─── F     11     8  ≈≈≈≈   3 4             You:5
    Score: You 5, Eddy 0
    Dice:  [6] [6]
    You to play.

`You:5` is your grain of weight 5. It scored once, and then Eddy's stone weakened its vent. To see whether a stone on E would send the water back, type `preview stone 6 E`.

    If you play stone 6 E:
      E narrows to 7. Flows: A 4→5, C 4→5, E 10→6, F 8→10
      You:5 on F starts to dance
      Eddy:6 on E rests
      Points a turn: You 0→5, Eddy 0→0

It would, so type `stone 6 E` to make that move, and play on from there. Type `rules` or `help` to learn more, and `quit` to leave. First letters will do, as in `g5f`. Only `quit` has to be typed in full, since a game isn't saved.

## The rules
On your turn, take one of the dice on offer, and play it on a vent in one of two ways.

- **As a stone** (`stone 4 B`), it narrows the vent by its number, for good. The water goes to the other vents. Those that are wide, or near along the pipes, tend to gain the most, but a drop can go to any of them.
- **As a grain** (`grain 4 B`), it weighs its number. A grain of weight w dances in a flow from 2w to 2w + 2. It rests in a weaker one, and washes away in a stronger one. A vent holds three grains.

After every turn, no matter whose, each dancing grain scores its weight. A round goes around the table and back. The highest score after six rounds wins, or after four with four players. Equal highest scores are a tie.

## Advice and looking ahead
Asking costs nothing. Put `preview` before a move to see what it would do. `weigh` gives the best use of each die, and `weigh 4` gives what a 4 is worth on each vent. A stone's entry ends with any of the advised player's own grains that it would wash away, dancing or resting, as in `you -5, washes away Bo:4 Bo:1`.

You can also ask about a line of moves, with commas between them, as in `stone 6 E, grain 5 F` or `s6e,g5f`. They're the coming turns in the order of "Still to play", whoever's they are, and can go as far as the end of the round. Real moves are still made one at a time.

- **`preview LINE`** (`p`) shows what each move would do, and the scores by then.
- **`forecast LINE`** (`f`) goes on to the end of the round. It fills each remaining turn, yours too, with a gentle computer's move, and marks it `(a guess)`. `forecast` alone guesses every move.
- **`weigh after LINE`** and **`weigh 4 after LINE`** (`w a`, `w 4 a`) advise whoever would play next.

For example, start `tmp/main Ann Bo --seed 1`, and type `preview grain 5 F, stone 4 F`.

    1. Ann: grain 5 F
      Ann:5 on F dances
      Points a turn: Ann 0→5, Bo 0→0
    2. Bo: stone 4 F
      F narrows to 11. Flows: E 8→10, F 10→8
      Ann:5 on F comes to rest
      Points a turn: Ann 5→0, Bo 0→0
    Score then: Ann 5, Bo 0

Then type `weigh after grain 5 F`.

    Then Bo would choose from [4] [6] [6] [6].
    The change in points a turn, until someone moves the water again:
    die  best as a grain  best as a stone
    [4]  E: Bo +4         F: rivals -5
    [6]  F: rests         F: rivals -5

## Taking a move back
`undo` (`u`) takes back the last move that a person made in this round, whoever it was, along with the computer's moves since. Another `undo` takes back the move before that. There's no redo.

For example, start `tmp/main --seed 1`, type `grain 5 F`, and then type `undo`. The game lists the moves that it took back, and then shows the opening board, with you to play again.

    Taken back:
      Eddy: grain 6 E
      Eddy: stone 4 F
      You: grain 5 F

It only goes back within the round. Once the next round's dice have been shown, the earlier moves stand, since you'd be choosing again with those dice in mind. So preview your last move of a round. The game ends as soon as its last move is made, so that move stands too.

## Choosing the players
Name the people on the command line, and use `-c` to say how many seats the computer plays. It plays gently, taking what's best right now, unless you ask for sharp play, which also thinks about the replies.

    tmp/main                              # you against the computer, on a new spring
    tmp/main Ann Bo                       # two people at one keyboard
    tmp/main Ann -c 2 --skill sharp       # Ann against two sharp computer players

Names can't be blank or have control characters, and have to differ by more than case. Invisible characters don't count, a braille blank counts as a space, and a name of only combining marks is blank. Other look-alikes aren't caught, such as a Latin `A` and a Greek `Α`.

The `≈` bars are left out of any picture of the pool that they would make wider than 80 columns. With the names that the game gives, the picture then always fits. Names are never cut, so with long ones it may still not fit.

## What's proved
`stet prove` shows that these hold for any spring, two to four players and any run of moves. They're about what the game works out, and not about how it's printed. They don't rule out a crash, and they take the order of turns and the end of each round as given.

The water:
- The flows add up to the supply of 36, and a sealed vent gives no water.
- Some vent is always open. A stone in an open vent is refused only if it would seal the last one, or its die isn't on offer.
- Narrowing a vent never weakens another one, even by a drop, and never strengthens the vent itself.

Moves and scores:
- Until the game is over there's a die to take, and every die on offer has a legal use.
- A legal move is made just as it was given, and only on a person's turn. The computer then makes legal moves for its own seats, at the game's skill, until it's a person's turn again or the game is over.
- Within a round, a move takes just the die that it names. A vent never holds more than three grains.
- Everyone starts at 0. After a move, each player gains the weights of their dancing grains, and nothing else. The winners are exactly those with the highest score.
- Only a legal move or an `undo` changes the game. So previews, forecasts, advice and refused moves cost nothing, and don't change what's rolled later.
- Once a line is split into words, it's taken as `quit` exactly when that's its only word, in any case. No other command ends a game before its last move.

Previews and advice:
- A preview of one move gives every grain's fate, and making the move does exactly that.
- Looking ahead tries a line's moves in order. A forecast's guesses are a gentle computer's moves, and go on to the end of the round.
- If those moves are really played, each is legal and falls to the same player, and the flows, grains and scores come out as foreseen. So do the dice that are left, if the round isn't over.
- The gains that `weigh` works out are what the move would really do to the points a turn, for the player and for the rivals together.
- The grains that `weigh` picks out as yours to lose to a stone are exactly those of yours that it would take from the pool.
- The dice of later rounds make no difference to the computer's move, the board, or any reply to `preview`, `forecast` or `weigh`.

Taking a move back:
- If a person has moved in this round, `undo` puts everything back as it was before the last such move, and a person is then to play. The later dice are the same, and so is what another `undo` would take back.
- If no person has moved in this round, `undo` changes nothing. Play never returns to an earlier round.

## What's only tested
**Reading what you type, and all that's printed, are only tested.** `stet test --scripts` runs the tests of those, and of the rest of this list.

- Each drop takes the easiest way, as it does in a plain model. Near and wide vents gain the most on average, over 200 new springs.
- The order of turns and the ends of the rounds are tried for every turn, at each size of table.
- Each die is the seed's next roll, however the game is played. Over 400 games, the faces are about equally common in every round.
- In generated games for two, three and four players, each board and the last line are compared with the game, and each preview, report and refusal with the boards around it.
- The advice is compared with the previews. That covers picking the best move, noticing that the rivals' gains and losses cancel, and printing the lost grains for the right player and in a preview's order.
- From every turn, a random line's preview, forecast and refusals are compared with really playing it, and `weigh after` with the advice that you then get.
- The picture fits in 80 columns, and has its bars just when they fit. The widest picture is tried with each name that the game gives, and every board is measured in generated games against the computer.
- What `undo` prints is compared with starting again and retyping the moves that were kept, in generated games for any mix of people and computers. What it takes back is also compared with what `help` promises.
- No proof rules out that other text gives away later dice, such as the lines around the board or the reply to `undo`. That text is only compared with what's expected.
- Each of the computer's skills is compared with really playing its moves out, in every seat. Of the moves that score best, a gentle computer takes one that washes away the least of its own grains, and `weigh` picks each die's best vent in the same way.
- The rules for names are tried with every combining mark, letter, number and symbol.
- Splitting a line into words and reading it as a command are tested, as are the command line, the end of the input and the exit codes.

## What's checked at run time
The program stops with an error if a sharp player finds no reply for a turn that it looks ahead to, or if an index or a sum that isn't proved safe goes out of range.
