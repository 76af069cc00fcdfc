import ./accounts { Account }
import ./proceeds { Credit }
import ./sales { Volume }

fn totals_of(owned: [Account]) -> Proceeds {
  names = List.filled_by(owned.size, i => "owner {i}")
  proceeds.total(List.filled_by(owned.size, i => {
    Credit { owner: names[i], share: Share { trees: i + 1, account: owned[i] } }
  }))
}

fn parts_of(amount: Price, liters: [Int]) -> List<Money> {
  totals = totals_of(liters.map(units => Account { volume: Volume.units(units) }))
  payouts(totals, amount).map(payout => payout.road)
}

test "the road is shared by volume, and comes off the proceeds" {
  totals =
    totals_of([Account { volume: 1, sales: 50, costs: 7 }, Account { volume: 2, sales: 7000 }])
  expect payouts(totals, 9000).map(payout => (payout.road, payout.share.account.value()))
    == [(3000, -2957), (6000, 1000)]
}

test "the hundredths that are left go to those who were rounded down the most, or come first" {
  expect parts_of(1, [1, 4, 2]) == [0.14, 0.57, 0.29]
  expect parts_of(100, [5, 5, 5]) == [33.34, 33.33, 33.33]
  expect parts_of(0.02, [0, 5, 5, 5]) == [0, 0.01, 0.01, 0]
}

test "with no volume at all, the owners pay equal parts" {
  expect parts_of(100, [0, 0, 0]) == [33.34, 33.33, 33.33]
  expect parts_of(0, [0, 0]) == [0, 0]
}

test "the amount times a volume needn't fit in 64 bits" {
  expect parts_of(20_000_000, [1, 30_000_000_000_000, 60_000_000_000_000])
    == [0, 6_666_666.67, 13_333_333.33]
}

test "the stand's costs have to fit with the road" {
  totals = totals_of([Account { costs: Money.units(Int.max_value() - 100) }])
  expect not would_overflow(totals, 1) and would_overflow(totals, 1.01)
  expect payouts(totals, 1)[0].share.account.value().units == -Int.max_value()
}

test "more wood never pays less" (amount: Price, first: u32, others: List<u32>) {
  liters = ([first] + others).map(units => Int(units))
  parts = parts_of(amount, liters)
  for i, part in parts {
    for j, other in parts {
      if liters[i] > liters[j] { expect part >= other }
    }
  }
}
