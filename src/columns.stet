// The columns that costs add to the report and the lists.
import ./accounts { Account }
import ./prices { Money }

pub table Column | list_heading: Str | report_heading: Str | is_for_trees: Bool {
  volume         | "volume_m3"       | "Volume (m3)"       | true
  sales          | "sales"           | "Sales"             | true
  costs          | "costs"           | "Costs"             | true
  road           | "road"            | "Of which road"     | false
}

// `road` is how much of the account's costs is for the road.
pub fn Column.cell(self, account: Account, road: Money) -> Text {
  match self {
    :volume => account.volume.text()
    :sales => account.sales.text()
    :costs => account.costs.text()
    :road => road.text()
  }
}
