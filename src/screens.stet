// The screens that decide which firms are comparable, and the record of what each one removed.
import json { Json }
import ./comparable { Comparable, Share, YearAccounts }
import ./money { Amount, Margin, Money, has_margin, is_margin_of, margin_of }
import ./values { Code, CountryCode, Title }

// The years whose accounts are pooled. Both ends are included.
pub data Period { first: Int, last: Int }
pub Period is Json

pub type YearCount = Int where 0 <= it <= 10

pub data Activities { allowed: Set<Code> }
pub data Countries { allowed: Set<CountryCode> }
pub data Independence { max_holding: Share }
pub data Coverage { min_years: YearCount }
pub data Losses { max_years: YearCount }
pub data Exclusion { ids: Set<Code>, reason: Title }

// Limits on the average revenue of the period's years that a firm has accounts for.
pub data Revenue { min: Amount = 0, max: Amount? = none }
  where min <= (max else min), "min can't be over max"

pub type Screen =
  | activity(Activities)
  | country(Countries)
  | independence(Independence)
  | revenue(Revenue)
  | coverage(Coverage)
  | losses(Losses)
  | manual(Exclusion)
  | has_margin  // Every screening ends with this one.

pub Screen is Json { tag = :member("screen") }

pub type Screens = List<Screen> where it.size <= 50, "must have at most 50 screens"

pub data RuleSet { screens: Screens }
pub RuleSet is Json

// A firm as the screens see it, with only the period's accounts.
pub data Candidate {
  id: Text,
  country: CountryCode,
  activity: Code,
  largest_holding: Share,
  accounts: List<YearAccounts>,
}

pub fn candidate(id: Str, firm: Comparable, period: Period) -> Candidate {
  Candidate {
    id,
    country: firm.country,
    activity: firm.activity,
    largest_holding: firm.largest_holding,
    accounts: firm.accounts.filter(it => period.first <= it.year <= period.last),
  }
}

fn Candidate.revenue(self) -> Money { @accounts.sum(it => Money.units(it.revenue.units)) }

// Total profit over total revenue, so that a larger year counts for more.
fn Candidate.margin(self) -> Margin? {
  margin_of(@revenue(), @accounts.sum(it => Money.units(it.costs.units)))
}

fn Screen.keeps(self, firm: Candidate) -> Bool {
  claim result == passes(firm, self)

  years = firm.accounts.size
  match self {
    :activity(rule) => rule.allowed.has(firm.activity)
    :country(rule) => rule.allowed.has(firm.country)
    :independence(rule) => firm.largest_holding <= rule.max_holding
    :revenue(rule) => firm.revenue() >= rule.min * years
      and not (rule.max is some(most) and firm.revenue() > most * years)
    :coverage(rule) => years >= rule.min_years
    :losses(rule) => firm.accounts.count(it => it.costs > it.revenue) <= rule.max_years
    :manual(rule) => not rule.ids.has(firm.id)
    :has_margin => firm.margin() is not none
  }
}

fn Screen.label(self) -> Text {
  match self {
    :activity(_) => "activity"
    :country(_) => "country"
    :independence(_) => "independence"
    :revenue(_) => "revenue"
    :coverage(_) => "coverage"
    :losses(_) => "losses"
    :manual(_) => "manual"
    :has_margin => "has_margin"
  }
}

pub data Accepted { id: Text, margin: Margin }

// `step` is the screen's position in the screening's list, since a kind of screen can be used
// twice.
pub data Rejected { id: Text, screen: Text, step: Size }

pub data Screening { screens: List<Screen>, accepted: List<Accepted>, rejected: List<Rejected> }
pub Screening is Json

// Puts each firm through the screens in order. The first one that it fails removes it.
pub fn RuleSet.apply(self, firms: [Candidate]) -> Screening {
  claim result.is_screening_of(self, firms)

  screens: List<Screen> = @screens + [:has_margin]
  var accepted = List<Accepted>(), rejected = List<Rejected>()
  for firm in firms {
    if screens.find_where(screen => not screen.keeps(firm)) is some(step) {
      rejected.push(Rejected { id: firm.id, screen: screens[step].label(), step })
    } else {
      margin = firm.margin() else panic("the last screen removes a firm that has no margin")
      accepted.push(Accepted { id: firm.id, margin })
    }
  }

  Screening { screens, accepted, rejected }
}

// The rest is what the claims mean. It's written apart from the code above, so that a slip there
// can't change it.
spec fn total_revenue(firm: Candidate) -> Int { firm.accounts.sum(it => it.revenue.units) }
spec fn total_costs(firm: Candidate) -> Int { firm.accounts.sum(it => it.costs.units) }

spec fn passes(firm: Candidate, screen: Screen) -> Bool {
  years = firm.accounts.size
  match screen {
    :activity(rule) => rule.allowed.has(firm.activity)
    :country(rule) => rule.allowed.has(firm.country)
    :independence(rule) => firm.largest_holding <= rule.max_holding
    :revenue(rule) => rule.min.units * years <= total_revenue(firm)
      and if rule.max is some(most) { total_revenue(firm) <= most.units * years }
    :coverage(rule) => rule.min_years <= years
    :losses(rule) => firm.accounts.count(it => it.revenue < it.costs) <= rule.max_years
    :manual(rule) => not rule.ids.has(firm.id)
    :has_margin => has_margin(total_revenue(firm), total_costs(firm))
  }
}

spec fn Accepted.is_entry_for(self, firm: Candidate, screens: [Screen]) -> Bool {
  @id == firm.id
    and every screen in screens { passes(firm, screen) }
    and is_margin_of(@margin, total_revenue(firm), total_costs(firm))
}

spec fn Rejected.is_entry_for(self, firm: Candidate, screens: [Screen]) -> Bool {
  @id == firm.id
    and @step < screens.size
    and every step in 0..@step { passes(firm, screens[step]) }
    and not passes(firm, screens[@step])
    and @screen == screens[@step].label()
}

pub spec fn RuleSet.passing_count(self, firms: [Candidate]) -> Int {
  firms.count(firm => passes(firm, :has_margin) and @screens.all(screen => passes(firm, screen)))
}

// Each firm has one entry, which is true, and there are no others.
pub spec fn Screening.is_screening_of(self, rules: RuleSet, firms: [Candidate]) -> Bool {
  @screens == rules.screens + [:has_margin]
    and @accepted.size + @rejected.size == firms.size
    and @accepted.size == rules.passing_count(firms)
    and every firm in firms {
      any it in @accepted { it.is_entry_for(firm, @screens) }
        or any it in @rejected { it.is_entry_for(firm, @screens) }
    }
    and every it in @accepted {
      any firm in firms { it.is_entry_for(firm, @screens) }
    }
    and every it in @rejected {
      any firm in firms { it.is_entry_for(firm, @screens) }
    }
}
