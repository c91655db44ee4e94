import ./samples { grain, stone, three_pairs }

// Makes the placements for the first player. The flows start as 9, 9, 5, 4, 5 and 4.
fn pool_after(placements: [Placement], spring: Spring = three_pairs()) -> Pool {
  var pool = Pool(spring)
  for placement in placements { pool = pool.outcome(0, placement).pool }
  pool
}

fn fates_of(pool: Pool, placement: Placement) -> List<(Motion?, Motion)> {
  pool.outcome(0, placement).fates.map(fate => (fate.before, fate.after))
}

test "a grain rests in a weak flow, dances in a fitting one and washes away in a strong one" {
  pool = pool_after([])
  expect fates_of(pool, grain(5, 0)) == [(none, :rests)]
  expect fates_of(pool, grain(4, 0)) == [(none, :dances)]
  expect fates_of(pool, grain(3, 0)) == [(none, :washes_away)]
  expect pool_after([grain(3, 0)]).grains.is_empty()
}

test "a grain dances at both ends of its range" {
  expect pool_after([grain(1, 3), grain(2, 3)]).income(0) == 3
}

test "only a player's own dancing grains earn points" {
  pool = pool_after([grain(4, 0), grain(5, 0)]).outcome(1, grain(2, 2)).pool
  expect [0, 1, 2].map(seat => pool.income(seat)) == [4, 2, 0]
}

test "one stone can settle one grain, lift a second and wash away a third" {
  pool = pool_after([grain(4, 0), grain(5, 1), grain(1, 3)])
  expect fates_of(pool, stone(6, 0))
    == [(:dances, :rests), (:rests, :dances), (:dances, :washes_away)]
  expect pool.outcome(0, stone(6, 0)).pool.grains.map(each => each.weight) == [4, 5]
}

test "a vent holds three grains, and a full one still takes a stone" {
  pool = pool_after([grain(4, 0), grain(5, 0), grain(6, 0)])
  expect pool.outcome(1, grain(4, 0)) fails :vent_is_full
  expect pool.outcome(1, stone(4, 0)).pool.spring.widths[0] == 8
}

test "a sealed vent keeps its grains at rest, and takes no more dice" {
  pool = pool_after([grain(4, 0), stone(6, 0), stone(6, 0)])
  expect pool.grains.map(each => motion(each, pool.spring)) == [:rests]
  expect pool.outcome(0, each(grain(1, 0), stone(1, 0))) fails :vent_is_sealed
}

test "the last open vent can't be sealed, but always takes a grain" {
  pool = pool_after([grain(6, 1), grain(6, 1), grain(6, 1)], three_pairs([0, 1, 0, 0, 0, 0]))
  expect pool.outcome(0, stone(each(1..=6), 1)) fails :last_open_vent
  expect fates_of(pool, grain(6, 1)) == [(none, :washes_away)]
}
