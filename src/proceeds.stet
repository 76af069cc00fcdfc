// Totals each owner's trees.
import ./accounts { Account, Quantity }

pub data Share { trees: Int = 0, estimated_heights: Int = 0, account: Account = Account {} }

pub type Measure = trees | estimated_heights | booked(Quantity)

pub spec fn Share.amount(self, measure: Measure) -> Int {
  match measure {
    :trees => @trees
    :estimated_heights => @estimated_heights
    :booked(quantity) => @account.amount(quantity)
  }
}

// What some trees earn their owner.
pub data Credit { owner: Str, share: Share }

pub type Proceeds { pub readonly by_owner: Map<Text, Share>, pub readonly stand: Share }
  claim every measure: Measure {
    @by_owner.values().sum(share => share.amount(measure)) == @stand.amount(measure)
  }

pub fn Share.add(edit self, more: Share) {
  claim every measure: Measure {
    @amount(measure) == (old self).amount(measure) + more.amount(measure)
  }

  @trees += more.trees
  @estimated_heights += more.estimated_heights
  @account.add(more.account)
}

// The owners are in the order of their first credits.
pub fn total(credits: [Credit]) -> Proceeds {
  claim every measure: Measure {
    result.stand.amount(measure) == credits.sum(credit => credit.share.amount(measure))
  }

  claim every owner: Text {
    is_owed(result.by_owner.get(owner) else Share {}, owner, credits)
  }

  var by_owner = Map<Text, Share>(), stand = Share {}
  for at, credit in credits {
    invariant every owner: Text {
      is_owed(by_owner.get(owner) else Share {}, owner, credits[..at])
    }

    by_owner.get_or_insert(credit.owner, Share {}).add(credit.share)
    stand.add(credit.share)
  }

  Proceeds { by_owner, stand }
}

// Whether the share is made of all of this owner's trees, and nobody else's.
pub spec fn is_owed(share: Share, owner: Text, credits: [Credit]) -> Bool {
  every measure: Measure {
    share.amount(measure)
      == credits.sum(credit => if credit.owner == owner { credit.share.amount(measure) } else { 0 })
  }
}

test "each owner gets their own trees, wherever they are in the list" {
  (first, second) = (Account { volume: 1, sales: 10.01 }, Account { sales: 5.50, costs: 20 })
  both = Account { volume: 1, sales: 15.51, costs: 20 }
  proceeds = total([
    Credit { owner: "Bo", share: Share { trees: 1, estimated_heights: 1, account: first } },
    Credit { owner: "Ann", share: Share { trees: 1 } },
    Credit { owner: "Bo", share: Share { trees: 1, account: second } },
  ])

  expect proceeds.by_owner.keys() == ["Bo", "Ann"]
  expect proceeds.by_owner["Bo"] == Share { trees: 2, estimated_heights: 1, account: both }
  expect proceeds.by_owner["Ann"] == Share { trees: 1 }
  expect proceeds.stand == Share { trees: 3, estimated_heights: 1, account: both }
}
