// The vine's sugar accounts, and how a week's sugar is shared. This knows nothing about plants
// beyond a list of needs.

// Whole units of sugar.
pub type Sugar = Int where it >= 0

// The most that the vine can carry from one week to the next.
pub const store_capacity = 200

// The totals since the vine was planted.
pub type Ledger {
  pub readonly made: Sugar = 0,
  pub readonly used: Sugar = 0,
  pub readonly stored: Sugar = 0,
}
  claim @made == @used + @stored
  claim @stored <= store_capacity

// Where a week's sugar went. The roots use up whatever isn't needed and doesn't fit in the store.
pub data Meal { shares: List<Sugar>, to_roots: Sugar }

pub fn Ledger.new() -> Ledger { Ledger {} }

// Meets `needs` from the sugar that was just `made`, and from the store.
pub fn Ledger.feed(edit self, made: Sugar, needs: [Sugar]) -> Meal {
  claim is_fair(result.shares, old @stored + made, needs)
  claim every at, need in needs { result.shares[at] <= need }
  claim @made == old @made + made
  claim @used == old @used + result.shares.sum() + result.to_roots

  // No part goes hungry while sugar is put by, and the roots get only what can't be stored.
  claim if @stored > 0 { result.shares == needs }
  claim if result.to_roots > 0 { @stored == store_capacity }

  supply = @stored + made
  shares = share(supply, needs)
  eaten = shares.sum()
  @stored = min(supply - eaten, store_capacity)
  to_roots = supply - eaten - @stored
  @made += made
  @used += eaten + to_roots
  Meal { shares, to_roots }
}

// With enough to go round, each need is met. Otherwise the whole supply is handed out, and each
// share is less than one unit away from its exact proportion.
pub spec fn is_fair(shares: [Sugar], supply: Int, needs: [Sugar]) -> Bool {
  demand = needs.sum()
  if supply >= demand { return shares == needs }
  shares.size == needs.size
    and shares.sum() == supply
    and every at in 0..needs.size { -demand < shares[at] * demand - supply * needs[at] < demand }
}

pub fn share(supply: Sugar, needs: [Sugar]) -> List<Sugar> {
  claim is_fair(result, supply, needs)

  // Rounding never gives a part more than it asked for.
  claim every at in 0..needs.size { result[at] <= needs[at] }

  demand = needs.sum()
  if supply >= demand { return copy needs }

  // Each share is rounded down, and the fraction is carried to the next, so that no unit is lost.
  var shares = List<Sugar>(), fraction = 0
  for at, need in needs {
    invariant 0 <= fraction < demand
    invariant shares.sum() * demand + fraction == supply * needs[..at].sum()

    exact = supply * need + fraction
    shares.push(exact / demand)
    fraction = exact % demand
  }

  shares
}
