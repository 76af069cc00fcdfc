// What some trees yield and cost. What's kept isn't stored, so it can't disagree with them.
import ./prices { Money }
import ./sales { Sale, Volume }

pub data Account { volume: Volume = 0, sales: Money = 0, costs: Money = 0 }

pub fn Account.value(self) -> Money {
  claim result.units == @sales.units - @costs.units

  @sales - @costs
}

// The columns of an account, for claims about them all. Money is in hundredths.
pub type Quantity = liters | sales | costs

pub spec fn Account.amount(self, quantity: Quantity) -> Int {
  match quantity {
    :liters => @volume.units
    :sales => @sales.units
    :costs => @costs.units
  }
}

// What one log adds to an account.
pub spec fn of_log(sold: Sale, quantity: Quantity) -> Int {
  match quantity {
    :liters => sold.volume.units
    :sales => sold.price.units
    :costs => sold.hauling.units
  }
}

pub inline fn Account.add_log(edit self, sold: Sale) {
  claim every quantity: Quantity {
    @amount(quantity) == (old self).amount(quantity) + of_log(sold, quantity)
  }

  @volume += sold.volume
  @sales += sold.price
  @costs += sold.hauling
}

pub inline fn Account.add(edit self, more: Account) {
  claim every quantity: Quantity {
    @amount(quantity) == (old self).amount(quantity) + more.amount(quantity)
  }

  @volume += more.volume
  @sales += more.sales
  @costs += more.costs
}

pub fn total(accounts: [Account]) -> Account {
  claim every quantity: Quantity {
    result.amount(quantity) == accounts.sum(account => account.amount(quantity))
  }

  var sum = Account {}
  for account in accounts { sum.add(account) }
  sum
}
