// The vine's sugar accounts, and how a week's sugar is shared. This knows nothing about plants
// beyond a list of needs.

// Whole units of sugar.
pub type Sugar = Int where it >= 0

// The most that the vine can carry from one week to the next.
pub const store_capacity = 200

// The totals since the vine was planted.
pub type Ledger {
  pub readonly made: Sugar = 0,
  pub readonly used: Sugar = 0,
  pub readonly stored: Sugar = 0,
}
  claim @made == @used + @stored
  claim @stored <= store_capacity

// Where a week's sugar went. The roots use up whatever isn't needed and doesn't fit in the store.
pub data Meal { shares: List<Sugar>, to_roots: Sugar }

pub fn Ledger.new() -> Ledger { Ledger {} }

// Meets `needs` from the sugar that was just `made`, and from the store.
pub fn Ledger.feed(edit self, made: Sugar, needs: [Sugar]) -> Meal {
  claim is_fair(result.shares, old @stored + made, needs)
  claim every at, need in needs { result.shares[at] <= need }
  claim @made == old @made + made
  claim @used == old @used + result.shares.sum() + result.to_roots

  // No part goes hungry while sugar is put by, and the roots get only what can't be stored.
  claim if @stored > 0 { result.shares == needs }
  claim if result.to_roots > 0 { @stored == store_capacity }

  supply = @stored + made
  shares = share(supply, needs)
  eaten = shares.sum()
  @stored = min(supply - eaten, store_capacity)
  to_roots = supply - eaten - @stored
  @made += made
  @used += eaten + to_roots
  Meal { shares, to_roots }
}

// With enough to go round, each need is met. Otherwise the whole supply is handed out, and each
// share is less than one unit away from its exact proportion.
pub spec fn is_fair(shares: [Sugar], supply: Int, needs: [Sugar]) -> Bool {
  demand = needs.sum()
  if supply >= demand { return shares == needs }
  shares.size == needs.size
    and shares.sum() == supply
    and every at in 0..needs.size { -demand < shares[at] * demand - supply * needs[at] < demand }
}

// No share is rounded up while an earlier one is rounded down.
pub spec fn favors_the_first(shares: [Sugar], supply: Int, needs: [Sugar]) -> Bool {
  demand = needs.sum()
  every later, rounded in shares {
    if rounded * demand > supply * needs[later] {
      every at in 0..later { shares[at] * demand >= supply * needs[at] }
    }
  }
}

pub fn share(supply: Sugar, needs: [Sugar]) -> List<Sugar> {
  claim is_fair(result, supply, needs)
  claim favors_the_first(result, supply, needs)

  // Rounding never gives a part more than it asked for.
  claim every at in 0..needs.size { result[at] <= needs[at] }

  demand = needs.sum()
  if supply >= demand { return copy needs }

  // Rounding every share down would leave some units over, so the first ones are rounded up.
  rounded_down = needs.map(need => supply * need / demand)
  fractions = needs.map(need => supply * need % demand)
  var shares = List<Sugar>(), odd_units = supply - rounded_down.sum()
  prove rounded_down.sum() * demand + fractions.sum() == supply * needs.sum()
  for at, fraction in fractions {
    invariant shares.sum() + rounded_down[at..].sum() + odd_units == supply
    invariant odd_units >= 0 and odd_units * demand <= fractions[at..].sum()
    invariant every done, given in shares {
      given == rounded_down[done] or (fractions[done] > 0 and given == rounded_down[done] + 1)
    }

    invariant if odd_units > 0 {
      every done, given in shares { given * demand >= supply * needs[done] }
    }

    extra = if odd_units > 0 and fraction > 0 { 1 } else { 0 }
    shares.push(rounded_down[at] + extra)
    odd_units -= extra
  }

  shares
}

// If a part wouldn't overtake the one before it with every need met, it doesn't in a shortage.
pub proof fn lead_is_kept(shares: [Sugar], supply: Sugar, needs: [Sugar], at: Int, lead: Int) {
  require is_fair(shares, supply, needs), favors_the_first(shares, supply, needs)
  require 1 <= at < needs.size, lead >= 0, needs[at] - needs[at - 1] <= lead
  claim shares[at] - shares[at - 1] <= lead
}
