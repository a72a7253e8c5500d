// The walk from where tours gather to a slab.

pub type LegSeconds = Int where 0 <= it <= 24 * 3600

// How long each leg takes.
pub type Walk = List<LegSeconds>

// The whole walk, rounded up to a minute. Only the total is rounded.
pub fn minutes(legs: [LegSeconds]) -> Int {
  claim legs.sum() <= result * 60 < legs.sum() + 60

  legs.sum(leg => Int(leg)).ceil_div(60)
}

expect minutes([]) == 0 and minutes([60]) == 1 and minutes([61]) == 2
expect minutes([20, 20, 20]) == 1 and minutes([270, 730, 45]) == 18
