import ./samples { busy_pool, grain, stone, three_pairs }

test "a stone is weighed by what it does for me and against my rivals" {
  best = ranked(choices(busy_pool(), 2, 1, :stone, 6))[0]
  expect best.placement == stone(6, 0)
  expect (best.own_gain, best.rival_gain, best.lead_gain) == (4, -4, 8)
}

test "with more rivals, my own points count for more" {
  expect choices(busy_pool(), 4, 1, :stone, 6)[0].lead_gain == 3 * 4 + 4
}

test "the third and fourth players' grains count, as mine or as a rival's" {
  pool = Pool(three_pairs()).outcome(2, grain(4, 0)).pool.outcome(3, grain(5, 1)).pool
  gains = [0, 1, 2, 3].map(seat => {
    choice = choices(pool, 4, seat, :stone, 6)[0]
    (choice.own_gain, choice.rival_gain)
  })

  expect gains == [(0, 1), (0, 1), (-4, 5), (5, -4)]
}

test "only my own grains are hopeful, and only in an open vent that's up to three drops too weak" {
  // The flows are 0, 14, 6, 5, 6 and 5 once A is sealed.
  pool = Pool(three_pairs([4, 12, 12, 12, 12, 12])).outcome(0, grain(1, 0)).pool
  var sealed = pool.outcome(0, stone(4, 0)).pool
  for placement in [grain(3, 2), grain(4, 3), grain(5, 2)] {
    sealed = sealed.outcome(0, placement).pool
  }

  expect (hope(sealed, 0), hope(sealed, 1)) == (4, 0)
}

test "a grain that can't dance yet goes where it nearly would" {
  expect ranked(choices(Pool(three_pairs([8, 15, 12, 12, 12, 12])), 2, 0, :grain, 6))[0].placement
    == grain(6, 1)
}

test "only legal placements are weighed" {
  pool = Pool(three_pairs([0, 0, 0, 3, 0, 0]))
  expect choices(pool, 2, 0, :stone, 2).map(choice => choice.placement) == [stone(2, 3)]
  expect choices(pool, 2, 0, :stone, 3).is_empty()
}
