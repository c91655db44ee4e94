# Make the Sand Dance

A dice game for two to four players, at the terminal. One branching spring feeds six vents, so choking one vent strengthens the others, and each grain of sand dances only in a narrow range of flow.

    stet build
    tmp/main                              # you against the computer
    tmp/main Ann Bo                       # two people at one keyboard
    tmp/main Ann -c 2 --skill sharp       # against two computer players that look ahead
    tmp/main --seed 1                     # the same spring and dice each time

## How to play
On your turn, take one of the dice on offer, and play it on a vent.

- **As a stone** (`stone 4 B`), it narrows the vent by its number, for good. The water goes to the other vents. Those that are wide, or near along the pipes, tend to gain the most, but a drop can go to any of them.
- **As a grain** (`grain 4 B`), it weighs its number. A grain of weight w dances in a flow from 2w to 2w + 2. It rests in a weaker one, and washes away in a stronger one. A vent holds three grains.

After every turn, no matter whose, each dancing grain scores its weight. A round goes around the table and back. The highest score after six rounds wins, or after four with four players.

Put `preview` before a move to see what it would do. `weigh` gives the best use of each die, and `weigh 4` what a 4 is worth on each vent. `rules` and `help` say more, and first letters will do, as in `g4b`.

Here is `tmp/main --seed 1` after `grain 5 F` and the computer's replies:

    Round 1 of 6. Still to play: You
    spring     width  flow         lifts  dancing  resting
    ─┬─┬─┬─ A     10     4  ≈≈     1 2
     │ │ └─ B     10     4  ≈≈     1 2
     │ └─┬─ C     12     4  ≈≈     1 2
     │   └─ D     15     6  ≈≈≈    2 3
     └─┬─── E     13    10  ≈≈≈≈≈  4 5             Eddy:6
       └─── F     11     8  ≈≈≈≈   3 4             You:5
    Score: You 5, Eddy 0
    Dice:  [6] [6]
    You to play.
    preview stone 6 E
    If you play stone 6 E:
      E narrows to 7. Flows: A 4→5, C 4→5, E 10→6, F 8→10
      You:5 on F starts to dance
      Eddy:6 on E rests
      Points a turn: You 0→5, Eddy 0→0

`lifts` has the weights that would dance on each vent, and `You:5` is your grain of weight 5.

## Looking ahead
A line of moves has commas between them, as in `stone 6 E, grain 5 F` or `s6e,g5f`. They're the coming turns in the order of "Still to play", whoever's they are, and can go as far as the end of the round. Looking ahead costs nothing, and real moves are still made one at a time.

- **`preview LINE`** shows what each move would do, and the scores by then.
- **`forecast LINE`** (`f`) goes on to the end of the round. It fills each remaining turn, yours too, with a gentle computer's move, and marks it `(a guess)`. `forecast` alone guesses every move.
- **`weigh after LINE`** and **`weigh 4 after LINE`** (`w a`, `w 4 a`) advise whoever would play next.

Here is the start of `tmp/main Ann Bo --seed 1`:

    preview grain 5 F, stone 4 F
    1. Ann: grain 5 F
      Ann:5 on F dances
      Points a turn: Ann 0→5, Bo 0→0
    2. Bo: stone 4 F
      F narrows to 11. Flows: E 8→10, F 10→8
      Ann:5 on F comes to rest
      Points a turn: Ann 5→0, Bo 0→0
    Score then: Ann 5, Bo 0
    weigh after grain 5 F
    Then Bo would choose from [4] [6] [6] [6].
    The change in points a turn, until someone moves the water again:
    die  best as a grain  best as a stone
    [4]  E: Bo +4         F: rivals -5
    [6]  F: rests         F: rivals -5

## Taking a move back
`undo` (`u`) takes back the last move that a person made, whoever it was, along with the computer's moves since. It lists them and shows the board, with that person to play again. Another `undo` takes back the move before that. There's no redo.

    undo
    Taken back:
      Eddy: grain 6 E
      Eddy: stone 4 F
      You: grain 5 F

It only goes back within the round. Once the next round's dice have been shown, the earlier moves stand, since you'd be choosing again with those dice in mind. So preview your last move of a round.

## What's proved
These hold for any branching of the spring, two to four players and any run of moves. A proof covers the calls that return, so it doesn't rule out a crash.

- The flows add up to the supply of 36, and a sealed vent gives no water.
- Some vent is always open. A stone in an open vent is refused only if it would seal the last one, or its die isn't on offer.
- Narrowing a vent never weakens another one, even by a drop of rounding, and never strengthens the vent itself.
- A preview of one move gives every grain's fate after the move that was typed, and making the move does exactly that. Putting the preview and the board into text is only tested.
- If the turns that are worked out for a line or a forecast are really played, each is legal, is the same player's, and does just the same to the flows and the grains. The scores come out the same, and if the round isn't over, so do the dice and the advice. Which lines are refused, and putting the turns and the advice into text, are only tested.
- Those turns are the line's moves, in order. A forecast's guesses follow them to the end of the round, and each is a gentle computer's move.
- A vent never holds more than three grains, and within a round a move takes just the die that it names.
- Everyone starts at 0. After a move, each player gains the weights of their dancing grains, and nothing else. The winners are exactly those with the highest score. Printing the scores and the last line is only tested.
- Nothing but a legal move or an `undo` changes the game, so previews, forecasts, advice and refused moves cost nothing, and don't change what's rolled later.
- A legal move is made just as it was typed, and only in a person's seat. The computer then plays its own seats, at the game's skill, until it's a person's turn again. Reading a typed line as a command, and taking the players and the skill from the command line, are only tested.
- If the round is still the same, an `undo` puts everything back just as it was before the last move that a person made, including the later dice and what further undos would take back. A person is then to play. Otherwise it changes nothing, so play never returns to an earlier round. The list of moves that it prints, and the reason for a refusal, are only tested.
- Until the game is over there's a die to take, and every die on offer has a legal use. The computer only chooses legal moves.
- The computer's move, the board and the replies to `weigh`, `preview` and `forecast` are the same whatever the dice of later rounds will be.
- The gains that `weigh` works out are what the move would really do for the player whose turn it is, and for all of the rivals together. Picking the best, noticing when the rivals' gains and losses cancel, and printing them are only tested.

## What's only tested
- That each drop takes the easiest way, which is compared with a plain model, and that near and wide vents gain the most on average, over 200 new springs.
- The order of turns, for every turn at each size of table. The proofs take it as given.
- The dice. Each is the seed's next roll however the game is played, and over 400 games the faces are about equally common in every round.
- What's printed. In generated games for two, three and four players, each board and the last line are compared with the game, each preview, report and refusal with the boards around it, and the advice with the previews. From every turn, a random line's preview, forecast, advice and refusals are compared with really playing it.
- What `undo` prints. Generated games with undos, for any mix of people and computers, are compared with starting again and retyping the moves that were kept.
- How well the computer plays. Each skill is compared with really playing its moves out, in every seat.
- That of the moves that score best, a gentle computer takes one that washes away the least of its own grains. `weigh` picks each die's best vent in the same way.
- The command line, the end of the input and the exit codes.

## What's checked at run time
- That a sharp player finds a reply for each turn that it looks ahead.
- Indexes and sums that aren't proved safe.
