// Turns the stored reference data into ranges, and has the route that shows one.
import format
import json { Json }
import server/http { Request, SignedIn }
import server/verbs { Verbs }
import ./group { Group }
import ./method { Method, Quartiles }
import ./range { Range }
import ./refusals { misfit }
import ./screens { Period, RuleSet, Screening }
import ./state { database, State }
import ./values { Code, CountryCode, Year }

pub fn add_routes(edit router: http.Router<Text>) { router.read("GET /benchmark", show) }

// One rule set, applied to every stored comparable over one period. Countries that pool the same
// years can share it, whichever way they find the quartiles.
pub data Search { rule_set: Text, period: Period, screening: format.Flat<Screening> }
pub Search is Json

fn period_for(method: Method, year: Year) -> Period {
  Period { first: year - method.years + 1, last: year }
}

fn search(state: State, rule_set: Str, rules: RuleSet, period: Period) -> Search {
  firms = state.comparables.all().map(row => screens.candidate(row.key(), row.value(), period))
  Search { rule_set, period, screening: format.Flat(rules.apply(firms)) }
}

fn Search.range(self, quartiles: Quartiles) -> Range? {
  quartiles.range_of(@screening.value.accepted.map(firm => firm.margin))
}

// `field` is where the request named the country.
fn find_method(state: State, country: Str, field: Str) -> Method {
  state.countries.get(country) else fail misfit(field, "has no stored method", "unknown_country")
}

// `field` is where the request named the rule set.
fn find_rules(state: State, rule_set: Str, field: Str) -> RuleSet {
  state.rule_sets.get(rule_set) else fail misfit(field, "isn't stored", "unknown_rule_set")
}

// What a company is tested against. `search` is a position in the group's list of searches.
pub data Target { range: Range, quartiles: Quartiles, search: Size }

// There's a target for each company, which is none for a principal.
pub data GroupTargets { targets: List<Target?>, searches: List<Search> }

// Each search lists every comparable, so this stops the work on a report that would be too large.
const max_listed_comparables = 300_000

pub fn for_group(state: State, group: Group) -> GroupTargets {
  var targets = List<Target?>(), searches = List<Search>()
  for at, company in group.companies {
    rule_set = company.rule_set else {
      targets.push(none)
      continue
    }

    field = "companies[{at}].rule_set"
    method = find_method(state, company.country, "companies[{at}].country")
    period = period_for(method, group.year)
    position =
      searches.find_where(it => it.rule_set == rule_set and it.period == period) else searches.size
    if position == searches.size {
      if (searches.size + 1) * state.comparables.size() > max_listed_comparables {
        fail misfit(
          field,
          "would make the report list over 300,000 comparables",
          "too_many_searches",
        )
      }

      searches.push(search(state, rule_set, find_rules(state, rule_set, field), period))
    }

    range = searches[position].range(method.quartiles)
      else fail misfit(field, "leaves too few comparables for a range", "too_few_comparables")
    targets.push(Target { range, quartiles: method.quartiles, search: position })
  }

  GroupTargets { targets, searches }
}

data Wanted is http.Query { rule_set: Code, country: CountryCode, year: Year }

// With too few comparables there's no range, but the reply still shows what removed the others.
data Benchmark { range: Range?, quartiles: Quartiles, search: format.Flat<Search> }
Benchmark is Json { writes_null = true }

fn show(_: SignedIn<Text>, request: Request, wanted: Wanted) -> Benchmark {
  database.read(request, state => {
    method = find_method(state, wanted.country, "country")
    rules = find_rules(state, wanted.rule_set, "rule_set")
    found = search(state, wanted.rule_set, rules, period_for(method, wanted.year))
    Benchmark {
      range: found.range(method.quartiles),
      quartiles: method.quartiles,
      search: format.Flat(found),
    }
  })
}
