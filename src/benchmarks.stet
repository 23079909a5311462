// Turns the stored reference data into ranges, and has the route that shows one.
import format
import json { Json }
import server/http { Request, SignedIn }
import server/verbs { Verbs }
import ./comparable { Comparable }
import ./group { Company, Group }
import ./method { Method, Quartiles }
import ./money { Margin }
import ./range { Range }
import ./refusals { misfit }
import ./screens { Candidate, Period, RuleSet, Screening }
import ./state { database, State }
import ./values { Code, CountryCode, Year }

pub fn add_routes(edit router: http.Router<Text>) { router.read("GET /benchmark", show) }

// One rule set, applied to every stored comparable over one period. Countries that pool the same
// years can share it, whichever way they find the quartiles.
pub data Search { rule_set: Text, period: Period, screening: format.Flat<Screening> }
pub Search is Json

fn period_for(method: Method, year: Year) -> Period {
  Period { first: year - method.years + 1, last: year }
}

fn search(stored: [(Text, Comparable)], rule_set: Str, rules: RuleSet, period: Period) -> Search {
  claim result.rule_set == rule_set and result.period == period
  claim result.screening.value.is_screening_of(rules, with_years(stored, period.first, period.last))

  firms = stored.map(((id, firm)) => screens.candidate(id, firm, period))
  Search { rule_set, period, screening: format.Flat(rules.apply(firms)) }
}

fn Search.range(self, quartiles: Quartiles) -> Range? {
  quartiles.range_of(@screening.value.accepted.map(firm => firm.margin))
}

// `field` is where the request named the country.
fn find_method(state: State, country: Str, field: Str) -> Method {
  state.countries.get(country) else fail misfit(field, "has no stored method", "unknown_country")
}

// `field` is where the request named the rule set.
fn find_rules(state: State, rule_set: Str, field: Str) -> RuleSet {
  state.rule_sets.get(rule_set) else fail misfit(field, "isn't stored", "unknown_rule_set")
}

// What a company is tested against. `search` is a position in the group's list of searches.
pub data Target { range: Range, quartiles: Quartiles, search: Size }

// There's a target for each company, which is none for a principal.
pub data GroupTargets { targets: List<Target?>, searches: List<Search> }

// Each search lists every comparable, so this stops the work on a report that would be too large.
const max_listed_comparables = 300_000

pub fn for_group(state: State, group: Group) -> GroupTargets {
  claim if succeeds {
    every it in result.searches { it.is_true_of(state) }
  }

  claim if succeeds { result.targets.size == group.companies.size }
  claim if succeeds {
    every at, company in group.companies {
      is_target_for(company, result.targets[at], group.year, state, result.searches)
    }
  }

  claim if can_benchmark(state, group) { succeeds }

  stored = state.comparables.all().to_list()
  var targets = List<Target?>(), searches = List<Search>()
  for at, company in group.companies {
    invariant targets.size == at and searches.size <= at

    // This is why a later company may reuse an earlier one's search.
    invariant every it in searches { it.is_true_of(state) }

    rule_set = company.rule_set else {
      targets.push(none)
      continue
    }

    field = "companies[{at}].rule_set"
    method = find_method(state, company.country, "companies[{at}].country")
    period = period_for(method, group.year)
    position =
      searches.find_where(it => it.rule_set == rule_set and it.period == period) else searches.size
    if position == searches.size {
      if (searches.size + 1) * stored.size > max_listed_comparables {
        fail misfit(
          field,
          "would make the report list over 300,000 comparables",
          "too_many_searches",
        )
      }

      searches.push(search(stored, rule_set, find_rules(state, rule_set, field), period))
    }

    range = searches[position].range(method.quartiles)
      else fail misfit(field, "leaves too few comparables for a range", "too_few_comparables")
    targets.push(Target { range, quartiles: method.quartiles, search: position })
  }

  GroupTargets { targets, searches }
}

data Wanted is http.Query { rule_set: Code, country: CountryCode, year: Year }

// With too few comparables there's no range, but the reply still shows what removed the others.
data Benchmark { range: Range?, quartiles: Quartiles, search: format.Flat<Search> }
Benchmark is Json { writes_null = true }

fn benchmark(state: State, wanted: Wanted) -> Benchmark {
  claim succeeds
    == (state.countries.row(wanted.country) is not none
      and state.rule_sets.row(wanted.rule_set) is not none)
  claim if succeeds {
    state.countries.row(wanted.country) is some(method)
      and result.search.value.is_true_of(state)
      and result.search.value.is_for(wanted.rule_set, method, wanted.year)
      and result.quartiles == method.quartiles
      and match result.range {
        some(range) => method.quartiles.gives(range, result.search.value.margins())
        none => result.search.value.margins().size < method.quartiles.fewest
      }
  }

  method = find_method(state, wanted.country, "country")
  rules = find_rules(state, wanted.rule_set, "rule_set")
  stored = state.comparables.all().to_list()
  found = search(stored, wanted.rule_set, rules, period_for(method, wanted.year))
  Benchmark {
    range: found.range(method.quartiles),
    quartiles: method.quartiles,
    search: format.Flat(found),
  }
}

fn show(_: SignedIn<Text>, request: Request, wanted: Wanted) -> Benchmark {
  database.read(request, state => benchmark(state, wanted))
}

// The rest is what the claims mean. It reads the stored rows itself, and calls none of the code
// above.

// Every stored comparable, with its accounts for those years.
spec fn stored_firms(state: State, first: Int, last: Int) -> [Candidate] {
  with_years(state.comparables.entries(), first, last)
}

spec fn with_years(firms: [(Text, Comparable)], first: Int, last: Int) -> [Candidate] {
  firms.map(((id, firm)) => Candidate {
    id,
    country: firm.country,
    activity: firm.activity,
    largest_holding: firm.largest_holding,
    accounts: firm.accounts.filter(it => first <= it.year <= last),
  })
}

// It's what the stored rule set of that name makes of every stored comparable.
pub spec fn Search.is_true_of(self, state: State) -> Bool {
  state.rule_sets.row(@rule_set) is some(rules)
    and @screening.value.is_screening_of(rules, stored_firms(state, @period.first, @period.last))
}

spec fn Search.is_for(self, rule_set: Str, method: Method, year: Int) -> Bool {
  @rule_set == rule_set
    and @period.last == year
    and @period.last - @period.first + 1 == method.years
}

spec fn Search.margins(self) -> [Margin] { @screening.value.accepted.map(it => it.margin) }

// The range is what the company's own country's method makes of the firms that are listed as
// accepted, in a search by its own rule set over that country's years. Only a principal has none.
pub spec fn is_target_for(
  company: Company,
  target: Target?,
  year: Int,
  state: State,
  searches: [Search],
) -> Bool {
  rule_set = company.rule_set else return target is none
  target is some(it)
    and state.countries.row(company.country) is some(method)
    and searches.get(it.search) is some(found)
    and found.is_for(rule_set, method, year)
    and it.quartiles == method.quartiles
    and method.quartiles.gives(it.range, found.margins())
}

// Each tested company has enough comparables, and there'd be room even if none shared a search.
pub spec fn can_benchmark(state: State, group: Group) -> Bool {
  group.companies.size * state.comparables.entries().size <= 300_000
    and every company in group.companies {
      if company.rule_set is some(rule_set) {
        state.countries.row(company.country) is some(method)
          and state.rule_sets.row(rule_set) is some(rules)
          and rules.passing_count(stored_firms(state, group.year - method.years + 1, group.year))
            >= method.quartiles.fewest
      }
    }
}
