# Notes

## Open questions
SPEC.md is a short brief, so these were decided here. The owner may want them otherwise.
- **When does a dancing grain score?** After every turn, whoever's it was. In trial games that scored once a round, wrecking paid so much better than building that late rounds had little to score.
- **Is a stone ever removed?** No. A vent only gets narrower, so the water gathers in fewer vents, and heavy grains come into their own late in the game.
- **What does "weighs the dice you could take next" mean?** That the computer works out what each die on offer would be worth, as a grain and as a stone. It does so on request, so that it doesn't play the game for you.

## Rules that must always hold
1. The flows from all vents add up to the spring's supply.
2. The last open vent can't be sealed, and a sealed vent gives no water.
3. Narrowing a vent never weakens another one.
4. A preview shows exactly which grains will dance, rest or wash away if I make that placement.
5. A grain scores its weight while it dances, and at no other time.
6. A preview, a request for advice or a refused move never costs me a die or a turn.
7. I always have a legal move until the game is over.
