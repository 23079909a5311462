import error
import random
import ./comparable { Comparable, YearAccounts }
import ./group { Company, MaxChange, Sale }
import ./method { Method }
import ./money { Percent, max_amount }
import ./screens { Exclusion, RuleSet }
import ./sharing { Allocation }
import ./values { Title }

// In 2026 the firms' margins are 1% to 5%, and in 2025 they're two points higher. The rule set
// "all" gives 2% to 4% in Germany, 1.5% to 4.5% in France, and 3% to 5% in the US, which pools both
// years.
fn reference_data() -> State {
  var state = State {}
  for margin in 1..=5 {
    accounts: List<YearAccounts> = [
      YearAccounts { year: 2025, revenue: 100, costs: Money(98 - margin) },
      YearAccounts { year: 2026, revenue: 100, costs: Money(100 - margin) },
    ]
    firm = Comparable {
      name: "Firm {margin}",
      country: "DE",
      activity: "retail",
      largest_holding: 0,
      accounts,
    }

    state.comparables.put("f{margin}", firm)
  }

  state.countries.put("DE", Method { quartiles: :inclusive })
  state.countries.put("FR", Method { quartiles: :exclusive })
  state.countries.put("US", Method { quartiles: :irs, years: 2 })
  state.rule_sets.put("all", RuleSet { screens: [] })
  most = Exclusion { ids: Set.of(["f1", "f2", "f3"]), reason: "Merged" }
  state.rule_sets.put("few", RuleSet { screens: [:manual(most)] })
  state
}

fn tested(id: Str, country: Str, costs: Amount, rule_set: Str = "all") -> Company {
  Company { id, country, revenue: 1000, costs, rule_set: some(rule_set) }
}

const principal = Company { id: "hq", country: "CH", revenue: 1000, costs: 800, principal: true }

// Each company sells 500 to the next.
fn chain(companies: [Company]) -> Group {
  sales = List.filled_by(companies.size - 1, at => {
    Sale { seller: companies[at].id, buyer: companies[at + 1].id, amount: 500 }
  })

  Group { name: "Acme", year: 2026, companies: copy companies, sales }
}

test "a report follows an adjustment up the chain" {
  report = analyze(
    reference_data(),
    chain([principal, tested("hub", "DE", 970), tested("shop", "US", 990)]),
  )
  expect report.adjustments[1] == PriceChange {
    triggered_by: "hub",
    margin_when_tested: 0,
    follows: ["shop"],
    seller: "hq",
    buyer: "hub",
    price_before: 500,
    change: -29.10,
    price_after: 470.90,
  }

  expect report.companies.map(it => it.before.standing) == [none, some(:within), some(:below)]
  expect report.companies.map(it => it.after.profit) == [170.90, 29.10, 40]
  expect report.total_profit_after == 240 and report.conflicts == []
}

test "each country's method decides, and those with the same period share a search" {
  group = chain([tested("de", "DE", 983), tested("fr", "FR", 983), tested("us", "US", 955)])
  report = analyze(reference_data(), group)
  expect report.companies.map(it => it.before.standing)
    == [some(:below), some(:within), some(:within)]
  expect report.companies.filter_map(it => it.target?.search) == [0, 0, 1]
}

test "a conflict names both companies" {
  report = analyze(reference_data(), chain([tested("hub", "DE", 970), tested("shop", "DE", 1000)]))
  expect report.conflicts
    == [ConflictResult { company: "hub", obstacle: :opposing_targets, partners: ["shop"] }]
}

fn complaint(company: Company) -> Text {
  _ = analyze(reference_data(), chain([principal, company])) catch e {
    return "{e.client_code()} {error.field_of(e)}"
  }

  "accepted"
}

test "a company that has no range is refused, and isn't passed as compliant" {
  expect complaint(tested("a", "JP", 970)) == "unknown_country companies[1].country"
  expect complaint(tested("a", "DE", 970, "other")) == "unknown_rule_set companies[1].rule_set"
  expect complaint(tested("a", "FR", 970, "few")) == "too_few_comparables companies[1].rule_set"
  expect complaint(tested("a", "DE", 970, "few")) == "accepted"
}

type Member = Size where it < 5
type NearRange = Amount where 900 <= it <= 1050
type Small = Amount where 0.01 <= it <= 100

// This reads only the report, as an auditor would.
test "a report's adjustments explain its figures" (
  costs: [NearRange?; 5],
  sales: List<(Member, Member, Small)>,
) {
  companies = List.filled_by(5, at => match costs[at] {
    some(amount) => tested("c{at}", "DE", amount)
    none => Company { ..principal, id: "c{at}" }
  })

  internal = sales
    .filter(it => it.0 != it.1)
    .first_items(8)
    .map(it => Sale { seller: "c{it.0}", buyer: "c{it.1}", amount: it.2 })
  report = analyze(reference_data(), Group { name: "Acme", year: 2026, companies, sales: internal })

  for at, company in report.companies {
    CompanyResult { id, before, after, .. } = company
    expect before.costs == companies[at].costs
    expect after.revenue - before.revenue
      == report.adjustments.filter(it => it.seller == id).sum(it => it.change)
    expect after.costs - before.costs
      == report.adjustments.filter(it => it.buyer == id).sum(it => it.change)
    is_out = costs[at] is not none and after.margin is some(margin) and not 2 <= margin <= 4
    expect report.conflicts.count(it => it.company == id) == if is_out { 1 } else { 0 }
    if report.adjustments.any(it => it.triggered_by == id) {
      expect (F64(after.profit) - F64(after.revenue) * 0.03).abs() < 0.01
    }
  }

  for it in report.adjustments {
    expect it.margin_when_tested is some(margin) and not 2 <= margin <= 4
    sold = internal.filter(sale => sale.seller == it.seller and sale.buyer == it.buyer)
    expect it.price_before == sold.sum(sale => Money.units(sale.amount.units))
      and it.price_after > 0
  }
}

fn draw_limit(edit rng: random.Rng) -> MaxChange? {
  units = [0, 1, 33_333, 250_000, 1_000_000, 10_000_000].get(rng.below(10))
  MaxChange.of(Percent.units(try units))
}

// Five companies whose amounts are a few dollars, or else close to the limit on amounts.
fn draw_group(seed: u64, allocation: Allocation) -> Group {
  var rng = random.new(seed), sales = List<Sale>()
  most = [1_000, 999_999_999_999_999][rng.below(2)]
  companies = List.filled_by(5, at => Company {
    ..if rng.below(4) == 0 {
      Company { ..principal, id: "c{at}" }
    } else {
      tested("c{at}", "DE", 0)
    },
    revenue: Money.units(most - rng.below(most / 8)),
    costs: Money.units(most - rng.below(most / 8)),
  })

  for _ in 0..12 {
    (seller, buyer) = (rng.below(5), rng.below(5))
    amount = Money.units(1 + rng.below(most / 14))
    max_change = draw_limit(edit rng)
    if seller != buyer {
      sales.push(Sale { seller: "c{seller}", buyer: "c{buyer}", amount, max_change })
    }
  }

  Group { name: "Acme", year: 2026, companies, sales, max_change: draw_limit(edit rng), allocation }
}

// This reads only the submission and the report, as the other party to a contract would.
test "no price moves further than its sales allow, and each outlier that moves one ends at 3%" {
  (state, allocation) = (reference_data(), each(Allocation.all))
  min_share: Amount = each(Money(0), 0.25, max_amount)
  var checked = 0
  for seed in 0..1_500 {
    group = Group { ..draw_group(u64(seed), allocation), min_share }
    report = analyze(state, group)
    expect report.companies.sum(it => it.after.profit) == report.total_profit_before
    for it in report.adjustments {
      sold = group.sales.filter(sale => sale.seller == it.seller and sale.buyer == it.buyer)
      allowed = sold.sum(sale => {
        amount = i128(sale.amount.units)
        leeway = match sale.max_change else group.max_change {
          some(percent) => amount * percent.units / 1_000_000
          none => amount << 64
        }

        if it.change < 0 { min(leeway, amount) } else { leeway }
      })

      expect 0 < it.change.units.abs() <= allowed and it.price_after > 0
      expect Set.of(it.follows).size == it.follows.size and not it.follows.has(it.triggered_by)
      expect it.margin_when_tested is some(margin) and not 2 <= margin <= 4
      after = report.companies.first_where(company => company.id == it.triggered_by)?.after
      expect after is some(end) and (100 * end.profit.units - 3 * end.revenue.units).abs() < 100
      checked += 1
    }
  }

  expect checked > 1_000
}

// Reads the group out of a report's JSON, as strictly as a request is read.
fn submitted_in(report: Report) -> Group {
  json.decode_strict<Group>(json.parse(json.encode(report)).at("submitted").json())
}

test "a report's JSON alone is enough to make the report again" (
  seed: u64,
  name: Title,
  allocation: Allocation,
  min_share: Amount,
) {
  (state, group) = (reference_data(), Group { ..draw_group(seed, allocation), name, min_share })
  report = analyze(state, group)
  expect submitted_in(report) == group
  expect json.encode(analyze(state, submitted_in(report))) == json.encode(report)
}
