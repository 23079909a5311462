// Chooses which prices to adjust, and in what order. src/conflicts.stet then explains who is left
// out of range.
//
// Companies are lined up outward from the principals, along the largest trades. They're then tested
// from the far end inward, and an outlier adjusts a trade with a company whose turn is still to
// come. So each is tested after the effects of those beyond it have arrived, and the work ends
// even if the trades go round in a circle. Where that would leave a conflict, an outlier may take a
// detour, which is to use any partner who has room for it instead, or with `pro_rata`, all its
// partners together. A fixed trade connects nobody.
//
// A partner has room for a change if it would be in range afterward. The functions that change a
// ledger are those whose names begin with `adjust`.
part plan_claims

import ./conflicts { Conflict }
import ./ledger { Adjustment, Ledger, Trade, are_distinct, trades_by_company }
import ./money { Amount, Books }
import ./range { Range }
import ./sharing { Allocation }

// The trades that aren't fixed, and how an outlier may use them. Each company's are kept in two
// orders, because a plan is tried many times over. One trade is chosen by size, but sharing breaks
// ties by the order of their first sales.
type Network {
  by_size: List<List<Trade>>,        // for each company, the largest first
  by_first_sale: List<List<Trade>>,  // for each company
  movable: ProofOnly<List<Trade>>,   // all of them, for the claims
  allocation: Allocation,
  min_share: Amount,
}
  claim @by_first_sale.size == @by_size.size and are_distinct(@movable)
  claim every company, own in @by_first_sale { own == @movable.filter(it => it.has(company)) }
  claim every company, own in @by_size {
    every it in own { it.has(company) and @movable.has(it) }
  }
  claim every it in @movable {
    it.seller < @by_size.size
      and it.buyer < @by_size.size
      and @by_size[it.seller].has(it)
      and @by_size[it.buyer].has(it)
  }

fn Network.new(
  company_count: Size,
  movable: [Trade],
  allocation: Allocation,
  min_share: Amount,
) -> Network {
  proved require are_distinct(movable)
  claim result.by_size.size == company_count and result.movable == movable
  claim result.allocation == allocation

  by_first_sale = trades_by_company(company_count, movable)
  by_size = by_first_sale.map(own => own.sorted_by(it => -it.size().units))
  Network { by_size, by_first_sale, movable: proof_only(movable), allocation, min_share }
}

// Lists `starts`, and then everyone whom trades connect to them. The next is always the one who has
// the largest trade with someone already listed, so a small fee doesn't carry a large adjustment
// when the main supply chain can.
fn Network.outward_from(self, starts: [Size]) -> List<Size> {
  claim is_line_up(result, starts, @movable)

  var order = List<Size>(), is_listed = List.filled(@by_size.size, false)
  var waiting = Heap.of(starts.map(start => (Int.min_value(), start)), (a, b) => a < b)
  while waiting.pop((a, b) => a < b) is some((_, company)) {
    invariant is_listed.size == @by_size.size and every it in order { it < @by_size.size }
    invariant every it, listed in is_listed { listed == order.has(it) }
    invariant every it in waiting.items() { starts.has(it.1) or trades_with(it.1, order, @movable) }
    invariant every it in starts { is_found(it, order, waiting.items()) }
    invariant every one in order {
      every it in @by_size[one] { is_found(it.partner_of(one), order, waiting.items()) }
    }

    if is_listed[company] { continue }
    is_listed[company] = true
    order.push(company)
    spec before = waiting.items()
    for at, trade in @by_size[company] {
      invariant every it in before { waiting.items().has(it) }
      invariant every it in @by_size[company][..at] {
        is_found(it.partner_of(company), order, waiting.items())
      }

      partner = trade.partner_of(company)
      if not is_listed[partner] {
        waiting.push((-trade.size().units, partner), (a, b) => a < b)
      }
    }
  }

  order
}

fn Network.adjust_inward(self, edit ledger: Ledger, order: [Size], detours: [Size]) {
  claim ledger.follows(old ledger)
  claim if adjusts_only(old ledger, @movable) { adjusts_only(ledger, @movable) }
  claim if has_all_partners(order, @movable) {
    every company, books in ledger.books {
      order.has(company) or books == (old ledger).books[company]
    }
  }

  claim if (old ledger).adjustments.is_empty() and is_distinct(order) {
    has_passed_along(ledger, order, @movable)
  }

  spec is_fresh = ledger.adjustments.is_empty() and is_distinct(order)
  var has_had_turn = List.filled(@by_size.size, false)
  for at, company in reverse order {
    invariant every it, had in has_had_turn { had == order[at..].has(it) }

    // After their turn, nobody's books change unless they end in range, so what held still holds.
    invariant if is_fresh {
      every i in at..order.size { had_its_chance(ledger, order[i], order[..i], @movable) }
    }

    has_had_turn[company] = true
    spec before = ledger
    took_detour = detours.has(company) and @adjust_with_room(edit ledger, company)
    if not took_detour { @adjust_in_turn(edit ledger, company, has_had_turn) }
    prove if is_fresh { had_its_chance(ledger, company, order[..at], @movable) } by {
      prove every it in order[..at] { not order[at..].has(it) and not before.has_triggered(it) }
      prove if ledger.is_out_of_range(company) {
        has_no_price(ledger, company, order[..at], @movable)
      }
    }
  }
}

// An outlier adjusts the largest trade that it can, with someone whose turn is still to come. With
// `pro_rata`, it first tries all of those trades together.
fn Network.adjust_in_turn(self, edit ledger: Ledger, company: Size, has_had_turn: [Bool]) {
  claim ledger.follows(old ledger)
  claim if adjusts_only(old ledger, @movable) { adjusts_only(ledger, @movable) }
  claim every it in ledger.adjustments { it.company == company or (old ledger).adjustments.has(it) }
  claim every other, books in ledger.books {
    other == company
      or books == (old ledger).books[other]
      or (has_had_turn.get(other) == false
        and any it in @movable { it.has(company) and it.has(other) })
  }

  claim if ledger.is_out_of_range(company) {
    identical(ledger, old ledger) and every it in @movable {
      if it.has(company) and ledger.has_workable_price(company, it) {
        has_had_turn.get(it.partner_of(company)) == true
          or ledger.has_triggered(it.partner_of(company))
      }
    }
  }

  if not ledger.is_outlier(company) { return }
  if @allocation is :pro_rata {
    inward = @by_first_sale[company].filter(it => not has_had_turn[it.partner_of(company)])
    if sharing.adjust_pro_rata(edit ledger, company, inward, @min_share) { return }
  }

  for at, trade in @by_size[company] {
    invariant identical(ledger, old ledger)
    invariant every it in @by_size[company][..at] {
      if ledger.has_workable_price(company, it) {
        has_had_turn.get(it.partner_of(company)) == true
          or ledger.has_triggered(it.partner_of(company))
      }
    }

    if not has_had_turn[trade.partner_of(company)] and ledger.adjust(company, trade) { return }
  }
}

// How many of the companies in `order` would end out of range, if the plan were carried through.
fn Network.count_left_out(self, ledger: Ledger, order: [Size], detours: [Size]) -> Int {
  var trial = copy ledger
  @adjust_inward(edit trial, order, detours)
  @adjust_rest_with_room(edit trial)
  order.count(it => trial.is_outlier(it))
}

// Tries a detour for each company in turn, and returns those that leave fewer out of range.
fn Network.useful_detours(self, ledger: Ledger, order: [Size]) -> List<Size> {
  var useful = List<Size>(), fewest = @count_left_out(ledger, order, [])
  for company in reverse order {
    if fewest == 0 { break }
    detours: List<Size> = useful + [company]
    left_out = @count_left_out(ledger, order, detours)
    if left_out < fewest { (useful, fewest) = (detours, left_out) }
  }

  useful
}

// For connected companies that have no principal, so that one of them has to take what's left. Each
// is tried in that role, from the largest down. Returns the first order that leaves the fewest out
// of range.
fn Network.best_order(self, ledger: Ledger, members: [Size]) -> List<Size> {
  claim has_all_partners(result, @movable)
  claim if has_all_partners(members, @movable) {
    every it in result { members.has(it) }
  }

  var best = List<Size>(), fewest = members.size + 1
  for last in members.sorted_by(it => (-ledger.opening[it].revenue.units, it)) {
    order = @outward_from([last])
    prove if has_all_partners(members, @movable) {
      every it in order { members.has(it) }
    } by {
      stays_on_one_side(order, [last], members, @movable, true)
    }

    left_out = @count_left_out(ledger, order, [])
    if left_out < fewest { (best, fewest) = (order, left_out) }
    if left_out == 0 { break }
  }

  best
}

// Adjusts each part of the group that no trade connects to `near_principals`.
fn Network.adjust_other_parts(self, edit ledger: Ledger, near_principals: [Size]) {
  proved require has_all_partners(near_principals, @movable)
  claim ledger.follows(old ledger)
  claim if adjusts_only(old ledger, @movable) { adjusts_only(ledger, @movable) }
  claim every it in near_principals { ledger.books.get(it) == (old ledger).books.get(it) }

  var done = Set.of(near_principals)
  for company in 0..@by_size.size {
    invariant every it in near_principals {
      done.has(it) and ledger.books.get(it) == (old ledger).books.get(it)
    }

    if done.has(company) { continue }
    members = @outward_from([company])
    proof stays_on_one_side(members, [company], near_principals, @movable, false)
    order = @best_order(ledger, members)
    detours = @useful_detours(ledger, order)
    @adjust_inward(edit ledger, order, detours)
    done.extend(members)
  }
}

// Whether the partner would be in range with the books that a change would leave it with.
fn has_room(ledger: Ledger, partner: Size, after: Books) -> Bool {
  ledger.ranges[partner] is not some(range) or range.accepts(after)
}

fn has_room_for_trade(ledger: Ledger, company: Size, trade: Trade) -> Bool {
  require trade.has(company)
  claim result
    == (ledger.has_workable_price(company, trade)
      and not would_leave_partner_out(ledger, company, trade))

  quote = ledger.quote(company, trade) else return false
  has_room(
    ledger,
    trade.partner_of(company),
    if company == trade.seller { quote.buyer } else { quote.seller },
  )
}

// Two of the entries may be with the same partner, so each is judged by all of them together.
fn has_room_for_shares(ledger: Ledger, company: Size, entries: [Adjustment]) -> Bool {
  after = ledger.books_after(entries)
  entries.all(it => {
    partner = it.trade.partner_of(company)
    has_room(ledger, partner, after[partner])
  })
}

// An outlier shares among all its trades with those who haven't triggered an adjustment, but only
// if every partner whose figures change has room. Returns whether it did.
fn Network.adjust_pro_rata_with_room(self, edit ledger: Ledger, company: Size) -> Bool {
  claim ledger.follows(old ledger)
  claim if adjusts_only(old ledger, @movable) { adjusts_only(ledger, @movable) }
  claim has_only_used_room(ledger, old ledger, company, @movable)
  claim if result {
    ledger.adjustments.size > (old ledger).adjustments.size and not ledger.is_out_of_range(company)
  } else {
    identical(ledger, old ledger)
  }

  open = @by_first_sale[company].filter(it => not ledger.triggered[it.partner_of(company)])
  entries = sharing.proposed_entries(ledger, company, open, @min_share) else return false
  has_room_for_shares(ledger, company, entries) and ledger.adjust_together(company, entries)
}

// An outlier adjusts the largest trade that it can, with a partner who has room. With `pro_rata`,
// it next tries its partners' room together. Returns whether it did either.
fn Network.adjust_with_room(self, edit ledger: Ledger, company: Size) -> Bool {
  require company < @by_size.size
  claim ledger.follows(old ledger)
  claim if adjusts_only(old ledger, @movable) { adjusts_only(ledger, @movable) }
  claim has_only_used_room(ledger, old ledger, company, @movable)
  claim if result {
    ledger.adjustments.size > (old ledger).adjustments.size and not ledger.is_out_of_range(company)
  } else {
    identical(ledger, old ledger)
      and every it in @by_size[company] { is_blocked(ledger, company, it) }
  }

  if not ledger.is_outlier(company) { return false }
  for trade in @by_size[company] {
    invariant identical(ledger, old ledger)

    if has_room_for_trade(ledger, company, trade) and ledger.adjust(company, trade) {
      prove not ledger.is_out_of_range(trade.partner_of(company))
      return true
    }
  }

  @allocation is :pro_rata and @adjust_pro_rata_with_room(edit ledger, company)
}

// Lets the outliers that remain use their partners' room. That can give another outlier room, so it
// goes on until nothing changes.
fn Network.adjust_rest_with_room(self, edit ledger: Ledger) {
  claim ledger.follows(old ledger)
  claim if adjusts_only(old ledger, @movable) { adjusts_only(ledger, @movable) }
  claim every company, books in ledger.books {
    if ledger.is_out_of_range(company) { books == (old ledger).books[company] }
  }

  claim every company, own in @by_size {
    every it in own { is_blocked(ledger, company, it) }
  }

  loop {
    var has_adjusted = false
    for company in 0..@by_size.size {
      invariant if not has_adjusted {
        every done in 0..company {
          every it in @by_size[done] { is_blocked(ledger, done, it) }
        }
      }

      if @adjust_with_room(edit ledger, company) { has_adjusted = true }
    }

    if not has_adjusted { return }
  }
}

pub data Outcome { ledger: Ledger, conflicts: List<Conflict> }

pub fn settle(
  opening: [Books],
  ranges: [Range?],
  trades: [Trade],
  allocation: Allocation = :largest,
  min_share: Amount = 0,
) -> Outcome {
  proved require are_distinct(trades)
  claim result.ledger.opening == opening and result.ledger.ranges == ranges
  claim result.settles(trades, allocation)

  var ledger = Ledger(opening, ranges)
  movable = trades.filter(it => not it.is_fixed())
  network = Network(opening.size, movable, allocation, min_share)
  companies = List.filled_by(opening.size, i => Size(i))
  near_principals = network.outward_from(companies.filter(it => ranges[it] is none))
  prove principals(ledger) == companies.filter(it => ranges[it] is none)
  prove is_line_up(near_principals, principals(ledger), movable)
  detours = network.useful_detours(ledger, near_principals)
  network.adjust_inward(edit ledger, near_principals, detours)
  spec passed_along = ledger
  network.adjust_other_parts(edit ledger, near_principals)
  network.adjust_rest_with_room(edit ledger)
  prove every at, it in near_principals {
    had_its_chance(ledger, it, near_principals[..at], movable)
  } by {
    chance_is_kept(passed_along, ledger, it, near_principals[..at], movable)
  }

  prove principals(ledger) == principals(passed_along)
  prove is_line_up(near_principals, principals(ledger), movable)
    and has_passed_along(ledger, near_principals, movable)

  // A fixed trade takes no part in the plan, but it can be the reason for a conflict.
  Outcome { conflicts: conflicts.explain(ledger, trades, allocation), ledger }
}
