// Shares the cost of the road among the owners. That's done once the stand has been appraised,
// which is never told the amount, so it can't sway the plan or a tree's value.
import ./prices { Money, Price }
import ./proceeds { Measure, Proceeds, Share }

// What an owner or the whole stand is left with. The share's costs include `road`.
pub data Payout { share: Share, road: Money }

// Whether it's the share of some trees, with its part of the road among the costs and no other
// change.
pub spec fn Payout.is_for(self, of_trees: Share) -> Bool {
  every measure: Measure {
    @share.amount(measure) == of_trees.amount(measure) + added(@road.units, measure)
  }
}

spec fn added(road_units: Int, measure: Measure) -> Int {
  if measure == :booked(:costs) { road_units } else { 0 }
}

pub fn Payout.of(of_trees: Share, road: Money) -> Payout {
  claim result.is_for(of_trees) and result.road == road

  var share = of_trees
  share.account.costs += road
  Payout { share, road }
}

// The owners' payouts, in their order.
pub fn payouts(totals: Proceeds, amount: Price) -> List<Payout> {
  spec shares = totals.by_owner.values()
  spec liters = totals.stand.account.volume.units
  require totals.by_owner.size > 0
  claim result.size == shares.size
  claim every i, payout in result { payout.is_for(shares[i]) }

  // Each part is less than a hundredth from its exact proportion.
  claim if liters > 0 {
    every i, payout in result {
      (payout.road.units * liters - amount.units * shares[i].account.volume.units).abs() < liters
    }
  }

  claim if liters == 0 {
    every payout in result {
      (payout.road.units * shares.size - amount.units).abs() < shares.size
    }
  }

  // No money is made or lost, so the owners still add up to the stand.
  claim result.sum(payout => payout.road.units) == amount.units
  claim every measure: Measure {
    result.sum(payout => payout.share.amount(measure))
      == totals.stand.amount(measure) + added(amount.units, measure)
  }

  // Nobody gains by the road, or pays for it when only others take wood out.
  claim every i, payout in result {
    payout.road >= 0 and if liters > 0 and shares[i].account.volume == 0 { payout.road == 0 }
  }

  owners = totals.by_owner
  if amount == 0 { return owners.map((_, share) => Payout.of(share, 0)) }

  has_volume = totals.stand.account.volume != 0
  weights = owners.map((_, share) => if has_volume { share.account.volume.units } else { 1 })
  proof if has_volume { sums_to(weights, shares, :booked(:liters)) }
  whole: Money = amount
  parts = whole.split_by_weights(weights) else panic("no volume is negative")
  paid = List.filled_by(parts.size, i => Payout.of(owners.value_at(i), parts[i]))
  prove every measure: Measure {
    paid.sum(payout => payout.share.amount(measure))
      == shares.sum(share => share.amount(measure))
        + added(paid.sum(payout => payout.road.units), measure)
  } by {
    adds_up(paid, shares, measure)
  }

  paid
}

proof fn sums_to(weights: [Int], shares: [Share], measure: Measure) {
  require weights.size == shares.size,
    every i, share in shares { weights[i] == share.amount(measure) }
  claim weights.sum() == shares.sum(share => share.amount(measure))

  if shares.size > 0 {
    sums_to(weights[..shares.size - 1], shares[..shares.size - 1], measure)
  }
}

proof fn adds_up(paid: [Payout], shares: [Share], measure: Measure) {
  require paid.size == shares.size, every i, payout in paid { payout.is_for(shares[i]) }
  claim paid.sum(payout => payout.share.amount(measure))
    == shares.sum(share => share.amount(measure))
      + added(paid.sum(payout => payout.road.units), measure)

  if paid.size > 0 {
    adds_up(paid[..paid.size - 1], shares[..paid.size - 1], measure)
  }
}

// Appraising only makes sure that the trees' own costs fit.
pub fn would_overflow(totals: Proceeds, amount: Price) -> Bool {
  totals.stand.account.costs.checked_add(amount) is none
}
