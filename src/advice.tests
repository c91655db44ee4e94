import ./samples { busy_pool, grain, stone, three_pairs }

test "a stone is weighed by what it does for me and against my rivals" {
  best = ranked(choices(busy_pool(), 2, 1, :stone, 6))[0]
  expect best.placement == stone(6, 0)
  expect (best.own_gain, best.rival_gain, best.lead) == (4, -4, 8)
}

test "with more rivals, my own points count for more" {
  expect choices(busy_pool(), 4, 1, :stone, 6)[0].lead == 3 * 4 + 4
}

test "a grain that can't dance yet goes where it nearly would" {
  expect ranked(choices(Pool(three_pairs([8, 15, 12, 12, 12, 12])), 2, 0, :grain, 6))[0].placement
    == grain(6, 1)
}

test "only legal placements are weighed" {
  pool = Pool(three_pairs([0, 0, 0, 3, 0, 0]))
  expect choices(pool, 2, 0, :stone, 2).map(choice => choice.placement) == [stone(2, 3)]
  expect choices(pool, 2, 0, :stone, 3).is_empty()
}
