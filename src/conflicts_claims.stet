// What the claims in src/conflicts.stet mean, and the lemma that their proofs use. None of it runs.
part of conflicts

// The partners are those with whom there's a workable price, and the obstacle follows from that.
pub spec fn Conflict.is_true_of(
  self,
  ledger: Ledger,
  trades: [Trade],
  allocation: Allocation,
) -> Bool {
  are_workable_partners(@partners, ledger, @company, trades)
    and are_limited_partners(@limited, @company, trades)
    and (@obstacle is :no_internal_sales) == (every it in trades { not it.has(@company) })
    and (@obstacle is :opposing_targets) == (@partners.size > 0)
    and (@obstacle is :price_limits)
      == (@partners.size == 0 and would_work_without_limits(ledger, @company, trades, allocation))
}

spec fn are_workable_partners(
  partners: [Size],
  ledger: Ledger,
  company: Size,
  trades: [Trade],
) -> Bool {
  every it in trades {
    if it.has(company) and ledger.has_workable_price(company, ledger.repriced(it)) {
      partners.has(it.partner_of(company))
    }
  }
    and every partner in partners {
      any it in trades {
        it.has(company)
          and it.partner_of(company) == partner
          and ledger.has_workable_price(company, ledger.repriced(it))
      }
    }
}

// Each is listed once, in the companies' order.
spec fn are_limited_partners(partners: [Size], company: Size, trades: [Trade]) -> Bool {
  every it in trades {
    if it.has(company) and it.limits is not none { partners.has(it.partner_of(company)) }
  }
    and every partner in partners {
      any it in trades {
        it.has(company) and it.partner_of(company) == partner and it.limits is not none
      }
    }
    and every at in 1..partners.size { partners[at - 1] < partners[at] }
}

spec fn would_work_without_limits(
  ledger: Ledger,
  company: Size,
  trades: [Trade],
  allocation: Allocation,
) -> Bool {
  own = trades.filter(it => it.has(company))
  any it in trades {
    it.has(company) and ledger.has_workable_price(company, ledger.repriced(it).without_limits())
  }
    or (allocation is :pro_rata
      and own.size <= Size.max_items()
      and sharing.is_stopped_by_limits(ledger, company, own))
}

// The rest only helps the proofs.
proof fn other_trades_are_irrelevant(
  conflict: Conflict,
  ledger: Ledger,
  own: [Trade],
  trades: [Trade],
  allocation: Allocation,
) {
  require own == trades.filter(it => it.has(conflict.company))
  require conflict.is_true_of(ledger, own, allocation)
  claim conflict.is_true_of(ledger, trades, allocation)

  prove own.filter(it => it.has(conflict.company)) == own
}
