// Totals each owner's trees.
import ./prices { Money }

// What one tree earns its owner.
pub data Credit { owner: Str, value: Money, is_estimated: Bool }

pub data Share { trees: Int = 0, estimated_heights: Int = 0, value: Money = 0 }

pub type Proceeds { pub readonly by_owner: Map<Text, Share>, pub readonly stand: Share }
  claim @by_owner.values().sum(share => share.value) == @stand.value
  claim @by_owner.values().sum(share => share.trees) == @stand.trees
  claim @by_owner.values().sum(share => share.estimated_heights) == @stand.estimated_heights

fn Share.add(edit self, credit: Credit) {
  @trees += 1
  @estimated_heights += Int(credit.is_estimated)
  @value += credit.value
}

// The owners are in the order of their first trees.
pub fn total(credits: [Credit]) -> Proceeds {
  claim result.stand.value == credits.sum(credit => credit.value)
  claim result.stand.trees == credits.size
  claim result.stand.estimated_heights == credits.count(credit => credit.is_estimated)
  claim every owner: Text {
    is_owed(result.by_owner.get(owner) else Share {}, owner, credits)
  }

  var by_owner = Map<Text, Share>(), stand = Share {}
  for at, credit in credits {
    invariant every owner: Text {
      is_owed(by_owner.get(owner) else Share {}, owner, credits[..at])
    }

    by_owner.get_or_insert(credit.owner, Share {}).add(credit)
    stand.add(credit)
  }

  Proceeds { by_owner, stand }
}

// Whether the share is made of all of this owner's trees, and nobody else's.
pub spec fn is_owed(share: Share, owner: Text, credits: [Credit]) -> Bool {
  share.value.units
      == credits.sum(credit => if credit.owner == owner { credit.value.units } else { 0 })
    and share.trees == credits.count(credit => credit.owner == owner)
    and share.estimated_heights
      == credits.count(credit => credit.owner == owner and credit.is_estimated)
}

test "each owner gets their own trees, wherever they are in the list" {
  proceeds = total([
    Credit { owner: "Bo", value: 10.01, is_estimated: true },
    Credit { owner: "Ann", value: 0, is_estimated: false },
    Credit { owner: "Bo", value: 5.50, is_estimated: false },
  ])

  expect proceeds.by_owner.keys() == ["Bo", "Ann"]
  expect proceeds.by_owner["Bo"] == Share { trees: 2, estimated_heights: 1, value: 15.51 }
  expect proceeds.by_owner["Ann"] == Share { trees: 1 }
  expect proceeds.stand == Share { trees: 3, estimated_heights: 1, value: 15.51 }
}
