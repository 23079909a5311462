// Turns the stored reference data into ranges, and has the route that shows one.
import format
import json { Json }
import server/http { Request, SignedIn }
import server/verbs { Verbs }
import ./method { Method, Quartiles }
import ./range { Range }
import ./refusals { misfit }
import ./screens { Period, RuleSet, Screening }
import ./state { database, State }
import ./values { Code, CountryCode, Year }

pub fn add_routes(edit router: http.Router<Text>) { router.read("GET /benchmark", show) }

// One rule set, applied to every stored comparable over one period. Countries that pool the same
// years can share it, whichever way they find the quartiles.
pub data Search { rule_set: Text, period: Period, screening: format.Flat<Screening> }
pub Search is Json

pub fn period_for(method: Method, year: Year) -> Period {
  Period { first: year - method.years + 1, last: year }
}

pub fn search(state: State, rule_set: Str, rules: RuleSet, period: Period) -> Search {
  firms = state.comparables.all().map(row => screens.candidate(row.key(), row.value(), period))
  Search { rule_set, period, screening: format.Flat(rules.apply(firms)) }
}

pub fn Search.range(self, quartiles: Quartiles) -> Range? {
  quartiles.range_of(@screening.value.accepted.map(firm => firm.margin))
}

// `field` is where the request named the country.
pub fn find_method(state: State, country: Str, field: Str) -> Method {
  state.countries.get(country) else fail misfit(field, "has no stored method", "unknown_country")
}

// `field` is where the request named the rule set.
pub fn find_rules(state: State, rule_set: Str, field: Str) -> RuleSet {
  state.rule_sets.get(rule_set) else fail misfit(field, "isn't stored", "unknown_rule_set")
}

data Wanted is http.Query { rule_set: Code, country: CountryCode, year: Year }

// With too few comparables there's no range, but the reply still shows what removed the others.
data Benchmark { range: Range?, quartiles: Quartiles, search: format.Flat<Search> }
Benchmark is Json { writes_null = true }

fn show(_: SignedIn<Text>, request: Request, wanted: Wanted) -> Benchmark {
  database.read(request, state => {
    method = find_method(state, wanted.country, "country")
    rules = find_rules(state, wanted.rule_set, "rule_set")
    found = search(state, wanted.rule_set, rules, period_for(method, wanted.year))
    Benchmark {
      range: found.range(method.quartiles),
      quartiles: method.quartiles,
      search: format.Flat(found),
    }
  })
}
