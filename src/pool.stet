// The pool: a spring, the grains on its vents, and what a placement does to them.
import ./spring { Spring, Vent, vent_count }

pub const grains_per_vent = 3
pub const max_players = 4

pub type Pips = Int where 1 <= it <= 6
pub type Seat = Int where 0 <= it < max_players
pub type Role = grain | stone
pub type Motion = rests | dances | washes_away
pub type Refusal = not_on_offer | vent_is_sealed | vent_is_full | last_open_vent | round_is_over

pub data Placement { role: Role, pips: Pips, vent: Vent }
pub data Grain { owner: Seat, weight: Pips, vent: Vent }

// What a placement does to one grain. `before` is none for the grain that's being placed.
pub data Fate { grain: Grain, before: Motion?, after: Motion }

// Previews and real moves both come from `Pool.outcome`, so that they can't disagree.
pub data Outcome { pool: Pool, fates: List<Fate> }

pub type Pool { pub readonly spring: Spring, pub readonly grains: List<Grain> }
  // No grain stays in a flow that's too strong for it.
  claim every grain in @grains { motion(grain, @spring) != :washes_away }

  // A vent holds three grains at most.
  claim every vent in 0..vent_count { @grains.count(grain => grain.vent == vent) <= 3 }

pub fn weakest_lift(weight: Pips) -> Int { 2 * weight }
pub fn strongest_lift(weight: Pips) -> Int { 2 * weight + 2 }

pub fn motion(grain: Grain, spring: Spring) -> Motion {
  claim (result == :rests) == (spring.flows[grain.vent] < 2 * grain.weight)
  claim (result == :washes_away) == (spring.flows[grain.vent] > 2 * grain.weight + 2)

  flow = spring.flows[grain.vent]
  if flow < weakest_lift(grain.weight) { return :rests }
  if flow > strongest_lift(grain.weight) { :washes_away } else { :dances }
}

pub fn Pool.new(spring: Spring) -> Pool { Pool { spring, grains: [] } }

// The points that a player's dancing grains earn after a turn.
pub fn Pool.income(self, seat: Seat) -> Int {
  claim result == @dancing_weight(seat)

  @grains.sum(grain => if grain.owner == seat and motion(grain, @spring) == :dances {
    grain.weight
  } else {
    0
  })
}

pub spec fn Pool.dancing_weight(self, seat: Int) -> Int {
  @grains
    .filter(grain => grain.owner == seat and 0 <= @spring.flows[grain.vent] - 2 * grain.weight <= 2)
    .sum(grain => grain.weight)
}

// Works out what would happen if this player made the placement, or fails with a Refusal.
pub fn Pool.outcome(self, seat: Seat, placement: Placement) -> Outcome {
  claim succeeds == @allows(placement)

  // A grain leaves the water alone, and a stone narrows its vent by its pips.
  claim if succeeds {
    match placement.role {
      :grain => result.pool.spring == @spring
      :stone => @spring.narrowed(placement.vent, placement.pips) == result.pool.spring
    }
  }

  // Every grain has a fate, which is how it really moves before and afterward.
  claim if succeeds {
    result.fates.map(fate => fate.grain) == @grains + added(seat, placement)
  }

  claim if succeeds {
    every at, fate in result.fates {
      fate.after == motion(fate.grain, result.pool.spring)
        and fate.before == if at < @grains.size { some(motion(fate.grain, @spring)) } else { none }
    }
  }

  // The grains that leave the pool are exactly those that are said to wash away.
  claim if succeeds {
    result.pool.grains
      == result.fates.filter(fate => fate.after != :washes_away).map(fate => fate.grain)
  }

  Placement { role, pips, vent } = placement
  if not @spring.is_open(vent) { fail Refusal.vent_is_sealed }

  spring = match role {
    :grain => @spring
    :stone => @spring.narrowed(vent, pips) else fail Refusal.last_open_vent
  }

  var fates = @grains.map(grain => Fate {
    grain,
    before: motion(grain, @spring),
    after: motion(grain, spring),
  })

  if role == :grain {
    if @grains.count(grain => grain.vent == vent) >= grains_per_vent { fail Refusal.vent_is_full }
    grain = Grain { owner: seat, weight: pips, vent }
    fates.push(Fate { grain, before: none, after: motion(grain, spring) })
  }

  grains = fates.filter(fate => fate.after != :washes_away).map(fate => fate.grain)
  prove fates.map(fate => fate.grain) == @grains + added(seat, placement)
  prove every at in 0..vent_count { grains.count(grain => grain.vent == at) <= 3 } by {
    washing_adds_no_grains(fates, at)
  }

  Outcome { pool: Pool { spring, grains }, fates }
}

proof fn washing_adds_no_grains(fates: [Fate], vent: Int) {
  spec kept = fates.filter(fate => fate.after != :washes_away).map(fate => fate.grain)
  claim kept.count(grain => grain.vent == vent)
    <= fates.map(fate => fate.grain).count(grain => grain.vent == vent)

  if fates.size > 0 { washing_adds_no_grains(fates[..fates.size - 1], vent) }
}

pub spec fn Pool.allows(self, placement: Placement) -> Bool {
  width = @spring.widths[placement.vent]
  width > 0 and match placement.role {
    :grain => @grains.count(grain => grain.vent == placement.vent) < grains_per_vent
    :stone => placement.pips < width or not @spring.is_only_opening(placement.vent)
  }
}

pub spec fn added(seat: Seat, placement: Placement) -> [Grain] {
  match placement.role {
    :grain => [Grain { owner: seat, weight: placement.pips, vent: placement.vent }]
    :stone => []
  }
}

// Any die can be placed somewhere. While two vents are open, either takes a stone. The last open
// vent has washed all of its grains away, so it has room for another.
pub proof fn every_die_has_a_place(pool: Pool, pips: Pips) {
  claim any vent in 0..vent_count {
    pool.allows(Placement { role: :stone, pips, vent })
      or pool.allows(Placement { role: :grain, pips, vent })
  }

  vent = range_list(0, vent_count).first_where(each => pool.spring.widths[each] > 0) else 0
  if pool.spring.is_only_opening(vent) {
    prove every grain in pool.grains { grain.vent != vent }
  }
}
