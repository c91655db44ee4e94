# Notes

## Open questions
SPEC.md is a short brief, so these were decided here. The owner may want them otherwise.
- **When does a dancing grain score?** After every turn, no matter whose. In trial games that scored once a round, wrecking paid so much better than building that late rounds had little to score.
- **Is a stone ever removed?** No. A vent only gets narrower, so the water gathers in fewer vents, and heavy grains come into their own late in the game.
- **What does "weighs the dice you could take next" mean?** That the computer works out what each die on offer would be worth, as a grain and as a stone. It does so on request, so that it doesn't play the game for you.
- **Should the nearest vents always gain the most from a stone?** They only tend to. Widths and whole drops count too, so in random play a farther vent gains the most from about a quarter of the stones that move water. Making it certain would take another model of the water.
- **Should the computer look at the scores?** It doesn't, and treats all rivals alike. So with three or four players it may help the leader, and in about one game in 600 it passed up a win on the last move.
- **Should the seats be evened out?** They aren't. In 600 games between two gentle computers, the first seat led at the end in 372 and the second in 235. Between two sharp ones it was 310 to 300. With four players, the last seat did worst at either skill.

## Rules that must always hold
1. The flows from all vents add up to the spring's supply.
2. The last open vent can't be sealed, and a sealed vent gives no water.
3. Narrowing a vent never weakens another one.
4. A preview shows exactly which grains will dance, rest or wash away if I make that placement.
5. A grain scores its weight while it dances, and at no other time.
6. A preview, a request for advice or a refused move never costs me a die or a turn.
7. I always have a legal move until the game is over.

## Other rules
- Water is counted in whole drops, so a small stone may change no flow. When two ways are equally easy, a drop takes the vent that's earlier in the alphabet.
- The flows depend only on the vents' widths, and not on the order in which the stones were placed.
- A new spring has its own branching, and its vents are from 10 to 15 wide.
- A stone that's larger than what's left of its vent just seals it.
- A sealed vent takes no more dice. Its grains stay there at rest.
- There's no passing. A grain may be set in a flow that washes it away at once, which gets rid of a die.
- A round has two dice for each player and one more, which is thrown away. Each round starts one seat further on.
- People sit in the order that they're named, and the computer's seats come after theirs.
- Equal highest scores are a tie.
- Names have to differ by more than case, and can't be blank or have control characters. Invisible characters, such as a zero-width space, don't count as a difference or as a name.
- The computer and `weigh` don't look at the dice of later rounds. `weigh` looks only at the move itself, and not at the replies.
- The best move, for `weigh` and a gentle computer, gains the most points a turn on the average rival. Of equal ones, it's the one that washes away the least of the player's own grains, and then the one that leaves the most of them nearly dancing.
- `weigh` adds the rivals' points together. If their gains and losses cancel, it shows both, as in `rivals +3 -3`.
- An empty line shows the board again. The end of the input is the same as `quit`, and a game isn't saved.
- A seed deals the same dice only to the same number of players. It's printed when the game ends or is quit, and not after Ctrl-C.
- The program exits with 2 for a bad command line, with 1 if it can't read or print, and otherwise with 0.
