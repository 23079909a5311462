// An independent firm, whose margin a group's company may be compared with.
import json { Json }
import ./money { Amount, Percent }
import ./values { Code, CountryCode, Title, Year }

pub type Share = Percent where 0 <= it <= 100

pub data YearAccounts { year: Year, revenue: Amount, costs: Amount }

// History's message has to write this out too.
const max_years = 30

pub type History = List<YearAccounts>
  where it.size <= max_years and has_distinct_years(it),
    "must have at most 30 years, each of them once"

fn has_distinct_years(accounts: [YearAccounts]) -> Bool {
  accounts.all(one => accounts.count(other => other.year == one.year) == 1)
}

// `largest_holding` is the percentage of the firm that its largest shareholder owns.
pub data Comparable {
  name: Title,
  country: CountryCode,
  activity: Code,
  largest_holding: Share,
  accounts: History,
}

pub Comparable is Json

pub data TooManyYears { limit: Int }

// The firm that was sent, with the stored years that it doesn't name too.
pub fn Comparable.updated_by(self, sent: Comparable) -> Comparable {
  claim if succeeds {
    result == Comparable { ..sent, accounts: result.accounts }
      and result.accounts.map(it => it.year).is_sorted()
  }

  kept = @accounts.filter(stored => sent.accounts.all(it => it.year != stored.year))
  accounts = (kept + sent.accounts).sorted_by(it => it.year)
  if accounts.size > max_years { fail TooManyYears { limit: max_years } }
  Comparable { ..sent, accounts }
}
