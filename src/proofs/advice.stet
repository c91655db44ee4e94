// Why the advice names the right grains.
part of advice

// The grains that are named for a stone are just those of the player's that it takes from the pool.
pub proof fn lost_grains_are_those_that_leave(pool: Pool, seat: Seat, stone: Placement) {
  require stone.role == :stone, pool.allows(stone)

  spec outcome = pool.outcome(seat, stone)
  claim every grain: Grain {
    lost_grains(outcome, seat).count_of(grain)
      == if grain.owner == seat {
        pool.grains.count_of(grain) - outcome.pool.grains.count_of(grain)
      } else {
        0
      }
  } by {
    each_grain_stays_or_goes(outcome.fates, seat, grain)
  }
}

proof fn each_grain_stays_or_goes(fates: [Fate], seat: Seat, grain: Grain) {
  spec lost = fates.filter(fate => fate.grain.owner == seat and fate.after == :washes_away)
  spec kept = fates.filter(fate => fate.after != :washes_away)
  claim lost.map(fate => fate.grain).count_of(grain)
    == if grain.owner == seat {
      fates.map(fate => fate.grain).count_of(grain) - kept.map(fate => fate.grain).count_of(grain)
    } else {
      0
    }

  if fates.size > 0 {
    each_grain_stays_or_goes(fates[..fates.size - 1], seat, grain)
  }
}
