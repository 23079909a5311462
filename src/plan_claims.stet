// What the claims in src/plan.stet mean, and the lemmas that their proofs use. None of it runs.
part of plan

// Only the given trades are adjusted, effects are passed along to the principals, and just those
// who end out of range have a conflict, which is true and which no trade could clear. The claims on
// Ledger hold too.
pub spec fn Outcome.settles(self, trades: [Trade], allocation: Allocation) -> Bool {
  movable = trades.filter(it => not it.is_fixed())
  adjusts_only(@ledger, trades)
    and any order: List<Size> {
      is_line_up(order, principals(@ledger), movable) and has_passed_along(@ledger, order, movable)
    }
    and every company in 0..@ledger.books.size {
      @conflicts.any(it => it.company == company) == @ledger.is_out_of_range(company)
    }
    and every it in @conflicts {
      it.company < @ledger.books.size and it.is_true_of(@ledger, trades, allocation)
    }
    and every it in trades {
      is_blocked(@ledger, it.seller, @ledger.repriced(it))
        and is_blocked(@ledger, it.buyer, @ledger.repriced(it))
    }
}

spec fn adjusts_only(ledger: Ledger, trades: [Trade]) -> Bool {
  every it in ledger.adjustments { trades.has(it.trade) }
}

// If the company is out of range, there's a reason why this trade can't bring it to its median.
spec fn is_blocked(ledger: Ledger, company: Size, trade: Trade) -> Bool {
  if ledger.is_out_of_range(company) and ledger.has_workable_price(company, trade) {
    ledger.has_triggered(trade.partner_of(company))
      or would_leave_partner_out(ledger, company, trade)
  }
}

spec fn would_leave_partner_out(ledger: Ledger, company: Size, trade: Trade) -> Bool {
  trade.has(company)
    and ledger.has_workable_price(company, trade)
    and ledger.quote(company, trade) is some(quote)
    and ledger.ranges.get(trade.partner_of(company)) is some(some(range))
    and range.standing(if company == trade.seller { quote.buyer } else { quote.seller })
      is not :within
}

// Only the company has triggered anything since `before`. Everyone whose books have changed is now
// in range, and is that company or trades with it.
spec fn has_only_used_room(ledger: Ledger, before: Ledger, company: Size, trades: [Trade]) -> Bool {
  every it in ledger.adjustments { it.company == company or before.adjustments.has(it) }
    and every other, books in ledger.books {
      before.books.get(other) == books
        or (not ledger.is_out_of_range(other)
          and any it in trades { it.has(company) and it.has(other) })
    }
}

spec fn principals(ledger: Ledger) -> [Size] {
  List.filled_by(ledger.ranges.size, i => Size(i)).filter(it => ledger.ranges.get(it) is some(none))
}

// It has `starts`, everyone whom trades connect to them, and nobody else.
spec fn is_line_up(order: [Size], starts: [Size], trades: [Trade]) -> Bool {
  every it in starts { order.has(it) }
    and grows_from(order, starts, trades)
    and has_all_partners(order, trades)
}

// Each is listed once, and is one of `starts` or trades with someone ahead of it.
spec fn grows_from(order: [Size], starts: [Size], trades: [Trade]) -> Bool {
  every at, it in order {
    not order[..at].has(it) and (starts.has(it) or trades_with(it, order[..at], trades))
  }
}

spec fn trades_with(company: Size, others: [Size], trades: [Trade]) -> Bool {
  any it in trades { it.has(company) and others.has(it.partner_of(company)) }
}

spec fn has_all_partners(order: [Size], trades: [Trade]) -> Bool {
  every it in trades { order.has(it.seller) == order.has(it.buyer) }
}

spec fn has_passed_along(ledger: Ledger, order: [Size], trades: [Trade]) -> Bool {
  every at, company in order { had_its_chance(ledger, company, order[..at], trades) }
}

// If the company is out of range, then at some point it had these same books, and no workable price
// with anyone ahead of it.
spec fn had_its_chance(ledger: Ledger, company: Size, ahead: [Size], trades: [Trade]) -> Bool {
  if ledger.is_out_of_range(company) {
    any earlier: Ledger {
      ledger.follows(earlier)
        and earlier.books.get(company) == ledger.books.get(company)
        and has_no_price(earlier, company, ahead, trades)
    }
  }
}

spec fn has_no_price(ledger: Ledger, company: Size, partners: [Size], trades: [Trade]) -> Bool {
  every it in trades {
    if it.has(company) and partners.has(it.partner_of(company)) {
      not ledger.has_workable_price(company, it)
    }
  }
}

// The rest only helps the proofs.
spec fn is_found(company: Size, order: [Size], waiting: [(Int, Size)]) -> Bool {
  order.has(company) or any it in waiting { it.1 == company }
}

spec fn is_distinct(order: [Size]) -> Bool {
  every at, it in order { not order[..at].has(it) }
}

proof fn chance_is_kept(
  before: Ledger,
  after: Ledger,
  company: Size,
  ahead: [Size],
  trades: [Trade],
) {
  require after.follows(before), had_its_chance(before, company, ahead, trades)
  require if after.is_out_of_range(company) {
    after.books.get(company) == before.books.get(company)
  }

  claim had_its_chance(after, company, ahead, trades)
}

// A line-up that starts inside a part that trades with nobody else stays there, and so does one
// that starts outside.
proof fn stays_on_one_side(
  order: [Size],
  starts: [Size],
  part: [Size],
  trades: [Trade],
  is_inside: Bool,
) {
  require grows_from(order, starts, trades), has_all_partners(part, trades)
  require every it in starts { part.has(it) == is_inside }
  claim every it in order { part.has(it) == is_inside }

  if order.size > 0 {
    stays_on_one_side(order[..order.size - 1], starts, part, trades, is_inside)
  }
}
