// Shares an amount among entries in whole cents.

pub type Cents = Int where it >= 0

// A share is proportional if it's less than a cent from the exact fraction of the amount.
pub spec fn is_proportional(share: Int, amount: Int, weight: Int, whole: Int) -> Bool {
  -whole < share * whole - amount * weight < whole
}

// Each share is rounded down, and what it leaves is carried to the next, so no cent goes missing.
pub fn share_out(amount: Cents, weights: [Cents]) -> List<Cents> {
  require weights.sum() > 0
  claim result.size == weights.size
  claim result.sum() == amount
  claim every i, share in result { is_proportional(share, amount, weights[i], weights.sum()) }

  // Rounding never takes more from an entry than it has.
  claim if amount <= weights.sum() {
    every i, share in result { share <= weights[i] }
  }

  whole = i128(weights.sum())
  var shares = List<Cents>(), carry: i128 = 0
  for at, weight in weights {
    invariant 0 <= carry < whole and shares.sum() * whole + carry == amount * weights[..at].sum()

    due = i128(amount) * weight + carry
    shares.push(Int(due / whole))
    carry = due % whole
  }

  shares
}
