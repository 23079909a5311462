// An independent firm, whose margin a group's company may be compared with.
import json { Json }
import ./money { Amount, Percent }
import ./values { Code, CountryCode, Title, Year }

pub type Share = Percent where 0 <= it <= 100

pub data YearAccounts { year: Year, revenue: Amount, costs: Amount }

pub type History = List<YearAccounts>
  where it.size <= 30 and has_distinct_years(it), "must have at most 30 years, each of them once"

fn has_distinct_years(accounts: [YearAccounts]) -> Bool {
  accounts.all(one => accounts.count(other => other.year == one.year) == 1)
}

// `largest_holding` is the percentage of the firm that its largest shareholder owns.
pub data Comparable {
  name: Title,
  country: CountryCode,
  activity: Code,
  largest_holding: Share,
  accounts: History,
}

pub Comparable is Json
