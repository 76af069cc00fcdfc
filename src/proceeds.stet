// Totals each owner's trees.
import ./prices { Money }

pub data Share { trees: Int = 0, estimated_heights: Int = 0, value: Money = 0 }

pub type Measure = trees | estimated_heights | hundredths

pub spec fn Share.amount(self, measure: Measure) -> Int {
  match measure {
    :trees => @trees
    :estimated_heights => @estimated_heights
    :hundredths => @value.units
  }
}

// What some trees earn their owner.
pub data Credit { owner: Str, share: Share }

pub type Proceeds { pub readonly by_owner: Map<Text, Share>, pub readonly stand: Share }
  claim @by_owner.values().sum(share => share.value) == @stand.value
  claim @by_owner.values().sum(share => share.trees) == @stand.trees
  claim @by_owner.values().sum(share => share.estimated_heights) == @stand.estimated_heights

pub fn Share.add(edit self, more: Share) {
  @trees += more.trees
  @estimated_heights += more.estimated_heights
  @value += more.value
}

// The owners are in the order of their first credits.
pub fn total(credits: [Credit]) -> Proceeds {
  claim result.stand.value == credits.sum(credit => credit.share.value)
  claim result.stand.trees == credits.sum(credit => credit.share.trees)
  claim result.stand.estimated_heights == credits.sum(credit => credit.share.estimated_heights)
  claim every owner: Text {
    is_owed(result.by_owner.get(owner) else Share {}, owner, credits)
  }

  var by_owner = Map<Text, Share>(), stand = Share {}
  for at, credit in credits {
    invariant every owner: Text {
      is_owed(by_owner.get(owner) else Share {}, owner, credits[..at])
    }

    by_owner.get_or_insert(credit.owner, Share {}).add(credit.share)
    stand.add(credit.share)
  }

  Proceeds { by_owner, stand }
}

// Whether the share is made of all of this owner's trees, and nobody else's.
pub spec fn is_owed(share: Share, owner: Text, credits: [Credit]) -> Bool {
  share.value.units
      == credits.sum(credit => if credit.owner == owner { credit.share.value.units } else { 0 })
    and share.trees
      == credits.sum(credit => if credit.owner == owner { credit.share.trees } else { 0 })
    and share.estimated_heights == credits.sum(credit => if credit.owner == owner {
      credit.share.estimated_heights
    } else {
      0
    })
}

test "each owner gets their own trees, wherever they are in the list" {
  proceeds = total([
    Credit { owner: "Bo", share: Share { trees: 1, estimated_heights: 1, value: 10.01 } },
    Credit { owner: "Ann", share: Share { trees: 1 } },
    Credit { owner: "Bo", share: Share { trees: 1, value: 5.50 } },
  ])

  expect proceeds.by_owner.keys() == ["Bo", "Ann"]
  expect proceeds.by_owner["Bo"] == Share { trees: 2, estimated_heights: 1, value: 15.51 }
  expect proceeds.by_owner["Ann"] == Share { trees: 1 }
  expect proceeds.stand == Share { trees: 3, estimated_heights: 1, value: 15.51 }
}
