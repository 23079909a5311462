// Imports many comparables at once, adding to the years of those that are stored.
import format
import json { Json }
import server/store { Table }
import ./comparable { Comparable, YearAccounts }
import ./refusals { misfit }
import ./values { Code }

pub data NewComparable { id: Code, firm: format.Flat<Comparable> }
pub type Batch = List<NewComparable> where it.size <= 1_000, "must have at most 1,000 comparables"

pub data Import { items: Batch }
pub Import is Json

// Fails with 422 at the first item that can't be stored. Call it in a change, which then undoes the
// items before that one.
pub fn import_into(edit firms: Table<Text, Comparable>, items: [NewComparable]) {
  // An import never removes or changes a year's accounts that it doesn't name.
  claim every id: Text {
    every it: YearAccounts {
      names_year(items, id, it.year)
        or has_accounts(firms, id, it) == has_accounts(old firms, id, it)
    }
  }

  // It stores all those that it does name.
  claim if succeeds {
    every item in items {
      every it in item.firm.value.accounts { has_accounts(firms, item.id, it) }
    }
  }

  var seen = Set<Text>()
  for at, item in items {
    if seen.has(item.id) {
      fail misfit("items[{at}].id", "is used twice", "duplicate_comparable")
    }

    seen.add(item.id)
    sent = item.firm.value
    firm = match firms.get(item.id) {
      some(stored) => stored.updated_by(sent) catch e {
        fail misfit("items[{at}].accounts", "would make over {e.limit} years", "too_many_years")
      }
      none => sent
    }

    firms.put(item.id, firm)
  }
}

// The rest is what the claims mean.
spec fn has_accounts(firms: Table<Text, Comparable>, id: Text, accounts: YearAccounts) -> Bool {
  firms.row(id) is some(firm) and firm.accounts.has(accounts)
}

spec fn names_year(items: [NewComparable], id: Text, year: Int) -> Bool {
  any item in items {
    item.id == id and any it in item.firm.value.accounts { it.year == year }
  }
}
